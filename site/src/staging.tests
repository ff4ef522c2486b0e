import /share/panel { Line }
import /share/samples { sample_cast }

test "only the places with someone in them are drawn, in the cast's order" {
  scene = Scene { places: [2, 0], holders: [0] }
  expect sets(sample_cast(), scene)
    == [StageSet { place: 0, characters: [1] }, StageSet { place: 2, characters: [0] }]
  expect percent_across(sample_cast(), scene, 0) == 75
  expect percent_across(sample_cast(), scene, 1) == 25
}

test "a set is described with who is in it, and what they hold" {
  scene = Scene { places: [1, 1], holders: [1] }
  expect sets(sample_cast(), scene).map(set => describe(sample_cast(), scene, set))
    == ["the wood: Fox, Owl (with the key)"]
}

test "a character's face goes with their own last line" {
  words = Words {
    lines: [
      Line { speaker: 0, tone: :shouts },
      Line { speaker: 0, tone: :thinks },
      Line { speaker: 1 },
    ],
  }

  expect tone_of(words, 0) == :thinks and tone_of(words, 1) == :says and tone_of(words, 2) is none
}
