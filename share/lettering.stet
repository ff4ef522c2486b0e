// What a reader can see of the text that people type.
import unicode

// Whether it has a character that leaves a mark. `Str.is_blank` knows only a few of those that
// don't.
pub fn is_visible(text: Str) -> Bool {
  claim if text.is_blank() { not result }

  for c in text.chars {
    if not (is_gap(c) or is_unseen(c)) { return true }
  }

  false
}

// Two names have the same key if they differ only in case, in how their words are spaced, or in
// characters that aren't drawn.
pub fn name_key(name: Str) -> Text {
  var drawn = ""
  for c in name.chars {
    if is_gap(c) { drawn.push(' ') } else if not is_unseen(c) { drawn.push_char(c) }
  }

  unicode.name_key(unicode.words(drawn).join(" "))
}

// Turns each line break or tab into a space, and leaves out other control characters and direction
// marks.
pub fn on_one_line(text: Str) -> Text {
  var line = ""
  for c in text.chars {
    if not c.is_unsafe_to_print() { line.push_char(c) } else if c.is_space() { line.push(' ') }
  }

  line
}

// Unicode doesn't count the blank braille cell as a space, but it's drawn as one.
fn is_gap(c: Char) -> Bool { c.is_space() or c == '\u{2800}' }

fn is_unseen(c: Char) -> Bool { unicode.is_default_ignorable(c) or c.is_unsafe_to_print() }
