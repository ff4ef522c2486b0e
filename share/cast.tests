import ./lettering { characters }
import ./samples { sample_cast }

test "a scene has to place every character and object, once, within the cast" {
  cast = sample_cast()
  expect cast.can_play(Scene { places: [0, 2], holders: [1] })
  expect not cast.can_play(Scene { places: [0, 3], holders: [1] })
  expect not cast.can_play(Scene { places: [0, 2], holders: [2] })
  expect not cast.can_play(Scene { places: [0], holders: [0] })
  expect not cast.can_play(Scene { places: [0, 2], holders: [] })
  expect not cast.can_play(Scene { places: [0, 2], holders: [0, 1] })
}

test "names can't be blank, or the same but for their case" {
  var cast = sample_cast()
  expect cast.problem() is none
  cast.objects[0].name = each("", " ", "\u{3000}")
  expect cast.problem() == "Give every object a name."
  cast.places[2].name = "The Den "
  expect cast.problem() == "Two places are called “The Den”."
  cast.characters[1].name = "FOX"
  expect cast.problem() == "Two characters are called “FOX”."
}

test "two places can't look the same, and none can have a name that draws nothing" {
  var cast = sample_cast()
  cast.places[1].name = each("the  den", "the\u{a0}den", "the den\u{200b}")
  expect cast.problem() is some(problem) and problem.starts_with("Two places are called")
  cast.places[1].name = "\u{ad}"
  expect cast.problem() == "Give every place a name."
}

test "a name is the same whatever space or invisible character is put in it" {
  (ignorable, spaces) = (characters("Default_Ignorable_Code_Point"), characters("White_Space"))
  lookalikes: List<Text> = ignorable.map(c => "{c}the {c} d{c}en{c}")
    + spaces.flat_map(c => ["the{c}den", "{c}the{c}{c}den{c}"])

  var cast = sample_cast()
  for lookalike in lookalikes {
    cast.places[1].name = lookalike
    expect cast.problem() is some(problem) and problem.starts_with("Two places are called")
  }
}

test "names that a reader can tell apart are all allowed" {
  var cast = sample_cast()
  cast.places[1].name = each("theden", "the dén", "the den 2", "the-den", "🏠", "洞穴")
  expect cast.problem() is none
}
