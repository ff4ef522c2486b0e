// What a host decides about a strip.
import ./cast { Cast }
import ./continuity { Gap }
import ./heading { Heading }
import ./panel { Panel }
import ./scene { distance }
import ./way { Rule, fewest, shortest_way }
import ./wording

pub const min_length = 3
pub const max_length = 12

pub type Length = Int where min_length <= it <= max_length, "A strip has 3 to 12 panels."

pub data Setup { length: Length, cast: Cast, opening: Panel, ending: Panel, rule: Rule = :anywhere }

pub data Pitch { heading: Heading, setup: Setup }

// What the writers will have to explain.
pub fn Setup.gap(self) -> Gap {
  Gap { from: 0, to: @length - 1, changes: shortest_way(@rule, @opening.scene, @ending.scene) }
}

// Says why a strip can't be started from this, if it can't.
pub fn Setup.problem(self) -> Text? {
  claim (result is none)
    == (@cast.problem() is none
      and @opening.keeps_to(@cast)
      and @ending.keeps_to(@cast)
      and fewest(@rule, @opening.scene, @ending.scene) < @length)

  if @cast.problem() is some(problem) { return problem }
  if not (@opening.keeps_to(@cast) and @ending.keeps_to(@cast)) {
    return "The opening and the ending have to use this strip's cast."
  }

  gap = @gap()
  if gap.spare() >= 0 { return none }

  var reason: Text = "{wording.shortfall(gap)}."
  if distance(@opening.scene, @ending.scene) < @length { reason += " {wording.have_to_meet}" }
  if @rule is :face_to_face { reason += " {gap.changes.size + 1} panels would do." }
  "{reason} Add panels, or bring the ending closer to the opening."
}
