// What a reader can see of the text that people type.
import unicode

// Whether it has a character that leaves a mark. `Str.is_blank` knows only a few of those that
// don't.
pub fn is_visible(text: Str) -> Bool {
  claim if text.is_blank() { not result }

  for c in text.chars {
    if not (c.is_space() or is_unseen(c)) { return true }
  }

  false
}

// Unicode doesn't count the blank braille cell as a space, but it's drawn as one.
fn is_unseen(c: Char) -> Bool {
  unicode.is_default_ignorable(c) or c.is_unsafe_to_print() or c == '\u{2800}'
}
