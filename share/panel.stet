// What's in one panel: how things stand, and what's said.
import unicode
import ./cast { Cast }
import ./scene { Scene }

pub const max_lines = 4
pub const max_text_length = 140

pub type PanelText = Text where it.char_count() <= max_text_length, "Keep it to 140 characters."

pub type Tone = says | shouts | whispers | thinks

// `speaker` is a position in the cast's characters.
pub data Line { speaker: Size, tone: Tone = :says, text: PanelText = "" }

pub data Words { caption: PanelText = "", lines: List<Line> = [] }
  where lines.size <= max_lines, "A panel has room for four lines."

pub data Panel { scene: Scene, words: Words = Words {} }

// Leaves out the lines that were added and never filled in.
pub fn Words.tidied(self) -> Words {
  Words {
    caption: if is_blank(@caption) { "" } else { @caption },
    lines: @lines.filter(line => not is_blank(line.text)),
  }
}

pub fn Words.is_silent(self) -> Bool {
  is_blank(@caption) and @lines.all(line => is_blank(line.text))
}

fn is_blank(text: Str) -> Bool { unicode.trim(text).is_empty() }

// Whether everyone and everything that the panel mentions is in the cast.
pub fn Panel.keeps_to(self, cast: Cast) -> Bool {
  claim result
    == (cast.can_play(@scene)
      and every line in @words.lines { cast.characters.get(line.speaker) is not none })

  cast.can_play(@scene) and @words.lines.all(line => line.speaker < cast.characters.size)
}
