// One of a strip's places for a panel. It goes from empty, to held, to written.
import unicode
import server/private_rows { Private }
import ../share/cast { Cast }
import ../share/panel { Panel, Words }
import ../share/scene { Scene }

// A writer's claim on a panel. After `until` anyone may take it over, but until someone does, it's
// still theirs.
pub data Hold { writer_id: Text, until: Moment }

pub data Written { writer_id: Text, panel: Panel }

// A panel that has been taken out. Its owner is whoever took it out, and only they can look inside.
pub type TakenOut = Private<Written>

// A slot has room for one Hold, so two writers can't hold a panel.
pub type Slot = empty | held(Hold) | written(Written)

pub fn Slot.panel(self) -> Panel? {
  if self is :written(written) { written.panel } else { none }
}

pub fn Slot.scene(self) -> Scene? {
  if self is :written(written) { written.panel.scene } else { none }
}

pub fn Slot.keeps_to(self, cast: Cast) -> Bool {
  if self is :written(written) { written.panel.keeps_to(cast) } else { true }
}

// Whether it's written, with nothing but spaces for words. This is for saved strips, in which an
// earlier build may have let invisible text by. Test new words with `Words.is_silent`.
pub fn Slot.has_only_spaces(self) -> Bool {
  claim if result {
    self is :written(written) and written.panel.words.is_silent()
  }

  :written(written) = self else return false
  words = written.panel.words
  is_spaces(words.caption) and words.lines.all(line => is_spaces(line.text))
}

fn is_spaces(text: Str) -> Bool {
  claim if result { text.is_blank() }

  unicode.trim(text).is_empty()
}

// Whether it's this writer's, with this scene and these words, less any that are blank.
pub spec fn Slot.has(self, writer_id: Str, scene: Scene, words: Words) -> Bool {
  self is :written(written)
    and written.writer_id == writer_id
    and written.panel.scene == scene
    and written.panel.words == words.tidied()
}

// Who holds it, or wrote it.
pub fn Slot.writer_id(self) -> Text? {
  match self {
    :empty => none
    :held(hold) => hold.writer_id
    :written(written) => written.writer_id
  }
}

pub fn Slot.is_held_by(self, writer_id: Str) -> Bool {
  self is :held(hold) and hold.writer_id == writer_id
}

// Whether anyone may claim it.
pub fn Slot.is_free(self, now: Moment) -> Bool {
  claim result == (self is :empty or (self is :held(hold) and hold.until <= now))

  match self {
    :empty => true
    :held(hold) => now >= hold.until
    :written(_) => false
  }
}
