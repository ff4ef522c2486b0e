import ./samples { sample_cast }

test "blank lines are dropped, and don't count as words" {
  (blank, spoken) = (Line { speaker: 0, text: " " }, Line { speaker: 1, text: "Who?" })
  expect Words { caption: " ", lines: [blank, spoken] }.tidied() == Words { lines: [spoken] }
  expect Words { caption: " ", lines: [blank] }.is_silent()
  expect not Words { caption: "Later." }.is_silent()
  expect not Words { lines: [blank, spoken] }.is_silent()
}

test "characters that take up no room aren't words" {
  unseen = each("\u{200b}", " \u{200d}\u{2060}", "\u{feff}")
  words = Words { caption: unseen, lines: [Line { speaker: 0, text: unseen }] }
  expect words.is_silent() and words.tidied() == Words {}
}

test "only someone in the cast can speak" {
  speaker = each(1, 2)
  panel = Panel {
    scene: Scene { places: [0, 1], holders: [0] },
    words: Words { lines: [Line { speaker, text: "Hello." }] },
  }

  expect panel.keeps_to(sample_cast()) == (speaker == 1)
}
