import ./samples { sample_panel, sample_setup }

test "a strip has to be long enough for all that changes" {
  expect sample_setup(length: 4).problem() is none
  expect sample_setup(length: 3).problem()
    == "3 things would have to change between panels 1 and 3, and there's only room for 2. Add panels, or bring the ending closer to the opening."
}

test "the opening and the ending have to use the cast" {
  stray = each(sample_panel(3, 0, 0), sample_panel(0, 0, 2))
  setup =
    each(Setup { ..sample_setup(), opening: stray }, Setup { ..sample_setup(), ending: stray })
  expect setup.problem() == "The opening and the ending have to use this strip's cast."
}

test "a face-to-face strip is told how many panels would do, and to meet if that's the reason" {
  var setup = Setup { ..sample_setup(length: 3), rule: :face_to_face }
  shortfall = "3 things would have to change between panels 1 and 3, and there's only room for 2."
  advice = "4 panels would do. Add panels, or bring the ending closer to the opening."
  expect setup.problem() == "{shortfall} {advice}"
  setup.ending = sample_panel(0, 1, 1)
  expect setup.problem()
    == "{shortfall} The characters have to meet for an object to change hands. {advice}"
  setup.length = 4
  expect setup.problem() is none
}
