// What's in one panel: how things stand, and what's said.
import ./cast { Cast }
import ./lettering { is_visible }
import ./scene { Scene }

pub const max_lines = 4
pub const max_text_length = 140

pub type PanelText = Text where it.char_count() <= max_text_length, "Keep it to 140 characters."

pub type Tone = says | shouts | whispers | thinks

// `speaker` is a position in the cast's characters.
pub data Line { speaker: Size, tone: Tone = :says, text: PanelText = "" }

pub data Words { caption: PanelText = "", lines: List<Line> = [] }
  where lines.size <= max_lines, "A panel has room for four lines."

pub data Panel { scene: Scene, words: Words = Words {} }

// Leaves out the lines that were added and never filled in.
pub fn Words.tidied(self) -> Words {
  claim result.caption == if is_visible(@caption) { @caption } else { "" }
  claim result.lines == @lines.filter(line => is_visible(line.text))
  claim result.is_silent() == @is_silent()

  Words {
    caption: if is_visible(@caption) { @caption } else { "" },
    lines: @lines.filter(line => is_visible(line.text)),
  }
}

pub fn Words.is_silent(self) -> Bool {
  claim result == not (is_visible(@caption) or any line in @lines { is_visible(line.text) })

  not (is_visible(@caption) or @lines.any(line => is_visible(line.text)))
}

// Whether everyone and everything that the panel mentions is in the cast.
pub fn Panel.keeps_to(self, cast: Cast) -> Bool {
  claim result
    == (cast.can_play(@scene)
      and every line in @words.lines { cast.characters.get(line.speaker) is not none })

  cast.can_play(@scene) and @words.lines.all(line => line.speaker < cast.characters.size)
}
