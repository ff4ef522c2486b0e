// A form can be sent just when its draft has a value, so the page's own tests have to agree.
import editing
import /share/samples { sample_cast, sample_panel }

test "words are too long just when they can't be sent" (c: Char) {
  var words = Draft.of(sample_panel(0, 1, 0).words)
  text = "{each(c, ' ', '🎂')}".repeat(each(0, 140, 141))
  if each(true, false) {
    editing.enter(edit words.caption, text)
  } else {
    editing.enter(edit words.lines[0].text, text)
  }

  expect has_long_text(words) == (words.value() is none)
}

test "a cast has a long name just when it can't be sent" (c: Char) {
  var cast = Draft.of(sample_cast())
  text = "{each(c, ' ', '🎂')}".repeat(each(0, 20, 21))
  match each(0..3) {
    0 => editing.enter(edit cast.characters[1].name, text)
    1 => editing.enter(edit cast.places[2].name, text)
    else => editing.enter(edit cast.objects[0].name, text)
  }

  expect has_long_name(cast) == (cast.value() is none)
}
