// A field keeps all that it's given, so a draft may have text that's over its limit. The draft then
// has no value, and can't be sent.
import editing { Draft }
import /share/cast { Cast, Character, Object, Place, max_name_length }
import /share/panel { Line, Panel, Words, max_text_length }
import /share/setup { Setup }

pub const names_problem: Text = "Keep each name to {max_name_length} characters."
pub const words_problem: Text = "Keep the caption and each line to {max_text_length} characters."

pub fn is_over(text: Str, limit: Int) -> Bool { text.char_count() > limit }

// Goes under a field. Don't use `maxlength`, which cuts silently and counts an emoji as two.
pub view LimitNote(text: Str, limit: Int, ...small) {
  if is_over(text, limit) {
    <small class="field-error" role="status" ...>
      "The limit is {limit} characters. That's {text.char_count().with_commas()}."
    </small>
  }
}

// These give what to draw meanwhile, in which such text trails off. They're never saved.
pub fn words_to_draw(words: Draft<Words>) -> Words {
  Words {
    caption: trailing_off(words.caption.text(), max_text_length),
    lines: words.lines.map(line => Line {
      speaker: chosen(line.speaker.value()),
      tone: chosen(line.tone.value()),
      text: trailing_off(line.text.text(), max_text_length),
    }),
  }
}

pub fn panel_to_draw(panel: Draft<Panel>) -> Panel {
  Panel { scene: chosen(panel.scene.value()), words: words_to_draw(panel.words) }
}

pub fn setup_to_draw(setup: Draft<Setup>) -> Setup {
  Setup {
    length: chosen(setup.length.value()),
    rule: chosen(setup.rule.value()),
    cast: cast_to_draw(setup.cast),
    opening: panel_to_draw(setup.opening),
    ending: panel_to_draw(setup.ending),
  }
}

fn cast_to_draw(cast: Draft<Cast>) -> Cast {
  Cast {
    characters: cast.characters.map(it => Character {
      name: trailing_off(it.name.text(), max_name_length),
      figure: chosen(it.figure.value()),
    }),
    places: cast.places.map(it => Place {
      name: trailing_off(it.name.text(), max_name_length),
      backdrop: chosen(it.backdrop.value()),
    }),
    objects: cast.objects.map(it => Object {
      name: trailing_off(it.name.text(), max_name_length),
      shape: chosen(it.shape.value()),
    }),
  }
}

fn trailing_off(text: Str, limit: Int) -> Text {
  if not is_over(text, limit) { return text }
  var start = ""
  for c in text.chars.list()[..limit - 1] { start.push_char(c) }
  "{start}…"
}

pub fn chosen<T>(take choice: T?) -> T {
  choice else panic("only text is typed, and the other controls offer only what's valid")
}
