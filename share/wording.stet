// Changes and gaps in words, for the page's lists and the server's refusals.
import ./cast { Cast }
import ./continuity { Fit, Gap }
import ./scene { Change }

// People count panels from 1.
pub fn number(position: Size) -> Int { position + 1 }

pub fn describe(cast: Cast, change: Change) -> Text {
  match change {
    :moves(character, from, to) => "{cast.characters[character].name} goes from {cast.places[from].name} to {cast.places[to].name}"
    :changes_hands(object, from, to) => "{cast.characters[to].name} gets {cast.objects[object].name} from {cast.characters[from].name}"
  }
}

// Says why a gap can't be bridged.
pub fn shortfall(gap: Gap) -> Text {
  between: Text = "between panels {number(gap.from)} and {number(gap.to)}"
  "{gap.changes.size} things would have to change {between}, and there's only room for {gap.room()}"
}

pub const face_to_face_rule =
  "An object changes hands only between two characters in the same place."

// For when something would have fitted if the strip weren't face to face.
pub const have_to_meet = "The characters have to meet for an object to change hands."

// Says why a panel doesn't fit, if it doesn't.
pub fn misfit(fit: Fit) -> Text? {
  gap = try fit.broken_gap()
  if fit.is_good_without_meeting { "{shortfall(gap)}. {have_to_meet}" } else { "{shortfall(gap)}." }
}
