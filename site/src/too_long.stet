// Typed text that's over its limit. A field keeps all that it's given, so the page has to say when
// that's too long, and the form can't be sent until it's shortened.
import editing { Draft }
import /share/cast { Cast, max_name_length }
import /share/panel { Words, max_text_length }

pub const names_problem: Text = "Keep each name to {max_name_length} characters."
pub const words_problem: Text = "Keep the caption and each line to {max_text_length} characters."

pub fn is_over(text: Str, limit: Int) -> Bool { text.char_count() > limit }

pub fn has_long_name(cast: Draft<Cast>) -> Bool {
  cast.characters.any(it => is_over(it.name.text(), max_name_length))
    or cast.places.any(it => is_over(it.name.text(), max_name_length))
    or cast.objects.any(it => is_over(it.name.text(), max_name_length))
}

pub fn has_long_text(words: Draft<Words>) -> Bool {
  is_over(words.caption.text(), max_text_length)
    or words.lines.any(line => is_over(line.text.text(), max_text_length))
}

// Goes under a field. Don't use `maxlength`, which cuts silently and counts an emoji as two.
pub view LimitNote(text: Str, limit: Int, ...small) {
  if is_over(text, limit) {
    <small class="field-error" role="status" ...>
      "The limit is {limit} characters. That's {text.char_count().with_commas()}."
    </small>
  }
}

// Cuts text down to the limit, for showing outside its field.
pub fn trailing_off(text: Str, limit: Int) -> Text {
  if not is_over(text, limit) { return text }
  var start = ""
  for c in text.chars.list()[..limit - 1] { start.push_char(c) }
  "{start}…"
}
