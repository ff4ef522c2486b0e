// A strip as a script, for an artist to draw from.
import unicode
import /share/cast { Cast }
import /share/panel { Panel }
import /share/scene { Scene, changes }
import /share/wording
import /src/strips { ShownStrip }
import ./shown_strip
import ./staging

pub fn script(strip: ShownStrip) -> Text {
  var lines = title_page(strip)
  for slot in strip.slots {
    lines.push("")
    lines.append(panel_script(strip, slot.position))
  }

  "{lines.map(line => on_one_line(line)).join("\n")}\n"
}

// A line break in someone's words or name would let them pass off a line as another writer's.
fn on_one_line(text: Str) -> Text {
  var line = ""
  for c in text.chars {
    if not c.is_unsafe_to_print() { line.push_char(c) } else if c.is_space() { line.push(' ') }
  }

  line
}

// Each writer is named once, in the order of their first panel.
pub fn credits(strip: ShownStrip) -> Text {
  var writers = List<Text>()
  for slot in strip.slots {
    if slot.status is :written(written) and not writers.has(written.writer) {
      writers.push(written.writer)
    }
  }

  last = writers.pop() else panic("the host wrote the opening")
  if writers.is_empty() {
    "Written by {last}"
  } else {
    "Written by {writers.join(", ")} and {last}"
  }
}

fn title_page(strip: ShownStrip) -> List<Text> {
  var lines: List<Text> = [strip.heading.title, credits(strip)]
  if not strip.heading.premise.is_blank() { lines.push(strip.heading.premise) }
  if strip.rule is :face_to_face { lines.push("Face to face. {wording.face_to_face_rule}") }
  lines
}

fn panel_script(strip: ShownStrip, position: Size) -> List<Text> {
  label: Text = "PANEL {wording.number(position)}"
  written = shown_strip.panel_at(strip, position) else return ["{label} (not written yet)"]
  previous = if position > 0 { shown_strip.panel_at(strip, position - 1) } else { none }

  var lines: List<Text> = ["{label} (by {written.writer})"]
  lines.append(directions(strip.cast, previous?.panel.scene, written.panel.scene))
  lines.append(dialogue(strip.cast, written.panel))
  lines
}

// Says what has just happened, if the panel before is written, and then how things stand.
fn directions(cast: Cast, previous: Scene?, scene: Scene) -> List<Text> {
  happened = if previous is some(before) { changes(before, scene) } else { [] }
  happened.map(change => "{wording.describe(cast, change)}.")
    + staging.sets(cast, scene).map(set => "[{staging.describe(cast, scene, set)}]")
}

fn dialogue(cast: Cast, panel: Panel) -> List<Text> {
  var lines = List<Text>()
  if not panel.words.caption.is_empty() { lines.push("    CAPTION: {panel.words.caption}") }
  for line in panel.words.lines {
    manner = if line.tone is :says { "" } else { " ({line.tone.name})" }
    lines.push("    {unicode.upper(cast.characters[line.speaker].name)}{manner}: {line.text}")
  }

  lines
}
