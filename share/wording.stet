// Changes and gaps in words, for the page's lists and the server's refusals.
import ./cast { Cast }
import ./continuity { Gap }
import ./scene { Change }

// People count panels from 1.
pub fn number(position: Size) -> Int { position + 1 }

pub fn describe(cast: Cast, change: Change) -> Text {
  match change {
    :moves(character, from, to) => "{cast.characters[character].name} goes from {cast.places[from].name} to {cast.places[to].name}"
    :changes_hands(object, from, to) => "{cast.characters[to].name} gets {cast.objects[object].name} from {cast.characters[from].name}"
  }
}

// Says why a gap can't be bridged.
pub fn shortfall(gap: Gap) -> Text {
  between: Text = "between panels {number(gap.from)} and {number(gap.to)}"
  "{gap.changes.size} things would have to change {between}, and there's only room for {gap.room()}"
}
