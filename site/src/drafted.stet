// What a form's draft comes to so far, even while it can't be sent. The page draws these values and
// works out its verdicts from them. They're never saved, since text that's too long trails off.
import editing { Draft }
import /share/cast { Cast, Character, Object, Place, max_name_length }
import /share/panel { Line, Panel, Words, max_text_length }
import /share/setup { Setup }
import ./too_long { trailing_off }

// The value of a part that's picked and not typed, which always has one.
pub fn chosen<T>(take choice: T?) -> T {
  choice else panic("only text is typed, and the other controls offer only what's valid")
}

pub fn words_so_far(words: Draft<Words>) -> Words {
  Words {
    caption: trailing_off(words.caption.text(), max_text_length),
    lines: words.lines.map(line => Line {
      speaker: chosen(line.speaker.value()),
      tone: chosen(line.tone.value()),
      text: trailing_off(line.text.text(), max_text_length),
    }),
  }
}

pub fn panel_so_far(panel: Draft<Panel>) -> Panel {
  Panel { scene: chosen(panel.scene.value()), words: words_so_far(panel.words) }
}

pub fn setup_so_far(setup: Draft<Setup>) -> Setup {
  Setup {
    length: chosen(setup.length.value()),
    rule: chosen(setup.rule.value()),
    cast: cast_so_far(setup.cast),
    opening: panel_so_far(setup.opening),
    ending: panel_so_far(setup.ending),
  }
}

fn cast_so_far(cast: Draft<Cast>) -> Cast {
  Cast {
    characters: cast.characters.map(it => Character {
      name: trailing_off(it.name.text(), max_name_length),
      figure: chosen(it.figure.value()),
    }),
    places: cast.places.map(it => Place {
      name: trailing_off(it.name.text(), max_name_length),
      backdrop: chosen(it.backdrop.value()),
    }),
    objects: cast.objects.map(it => Object {
      name: trailing_off(it.name.text(), max_name_length),
      shape: chosen(it.shape.value()),
    }),
  }
}
