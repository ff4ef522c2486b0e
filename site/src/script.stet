// A strip as a script, for an artist to draw from. This decides all of its text, on the page and
// in the download.
import unicode
import /share/cast { Cast }
import /share/lettering { is_visible, on_one_line }
import /share/panel { Panel }
import /share/scene { Scene, changes }
import /share/wording
import /src/strips { ShownStrip }
import ./shown_strip
import ./staging

pub table LineKind | indent: Str {
  ordinary         | ""
  heading          | ""
  spoken           | "    "
}

// Part of a line. A member's name is kept apart, so that the page can give it its own direction.
pub type Piece = words(Text) | name(Text)

pub data ScriptLine { kind: LineKind = :ordinary, pieces: List<Piece> }

// The file that's downloaded, which has each line with all of its blanks.
pub fn script(strip: ShownStrip) -> Text {
  "{script_lines(strip).map(line => "{line.kind.indent}{plain_text(line.pieces)}").join("\n")}\n"
}

fn plain_text(pieces: [Piece]) -> Text {
  pieces
    .map(piece => match piece {
      :words(text) | :name(text) => copy text
    })
    .join("")
}

// The script as it's shown and printed. Blanks typed at a line's start are left out, so that only
// its kind decides where it starts.
pub fn lines_to_show(strip: ShownStrip) -> List<ScriptLine> {
  var lines = script_lines(strip)
  for edit line in lines {
    if line.pieces.first() is some(:words(words)) {
      line.pieces[0] = :words(unicode.split_prefix_where(words, c => not is_visible("{c}")).1)
    }
  }

  lines
}

fn script_lines(strip: ShownStrip) -> List<ScriptLine> {
  var lines = title_page(strip)
  for slot in strip.slots {
    lines.push(line_of(""))
    lines.append(panel_script(strip, slot.position))
  }

  // A line break in someone's words or name would let them pass off a line as another writer's.
  for edit line in lines {
    line.pieces = line.pieces.map(piece => match piece {
      :words(words) => Piece.words(on_one_line(words))
      :name(name) => Piece.name(on_one_line(name))
    })
  }

  lines
}

fn line_of(words: Str, kind: LineKind = :ordinary) -> ScriptLine {
  ScriptLine { kind, pieces: [:words(words)] }
}

// Each writer is named once, in the order of their first panel.
pub fn credits(strip: ShownStrip) -> List<Piece> {
  var writers = List<Text>()
  for slot in strip.slots {
    if slot.status is :written(written) and not writers.has(written.writer) {
      writers.push(written.writer)
    }
  }

  var pieces = List<Piece>()
  for i, writer in writers {
    lead = if i == 0 { "Written by " } else if i + 1 < writers.size { ", " } else { " and " }
    pieces.append([:words(lead), :name(writer)])
  }

  pieces
}

fn title_page(strip: ShownStrip) -> List<ScriptLine> {
  var lines: List<ScriptLine> = [
    line_of(strip.heading.title),
    ScriptLine { pieces: credits(strip) },
  ]
  if not strip.heading.premise.is_blank() { lines.push(line_of(strip.heading.premise)) }
  if strip.rule is :face_to_face {
    lines.push(line_of("Face to face. {wording.face_to_face_rule}"))
  }

  lines
}

fn panel_script(strip: ShownStrip, position: Size) -> List<ScriptLine> {
  label: Text = "PANEL {wording.number(position)}"
  written = shown_strip.panel_at(strip, position)
    else return [line_of("{label} (not written yet)", kind: :heading)]
  previous = if position > 0 { shown_strip.panel_at(strip, position - 1) } else { none }

  pieces: List<Piece> = [:words("{label} (by "), :name(written.writer), :words(")")]
  var lines: List<ScriptLine> = [ScriptLine { kind: :heading, pieces }]
  lines.append(
    directions(strip.cast, previous?.panel.scene, written.panel.scene).map(it => line_of(it))
  )
  lines.append(dialogue(strip.cast, written.panel).map(it => line_of(it, kind: :spoken)))
  lines
}

// Says what has just happened, if the panel before is written, and then how things stand.
fn directions(cast: Cast, previous: Scene?, scene: Scene) -> List<Text> {
  happened = if previous is some(before) { changes(before, scene) } else { [] }
  happened.map(change => "{wording.describe(cast, change)}.")
    + staging.sets(cast, scene).map(set => "[{staging.describe(cast, scene, set)}]")
}

fn dialogue(cast: Cast, panel: Panel) -> List<Text> {
  var lines = List<Text>()
  if not panel.words.caption.is_empty() { lines.push("CAPTION: {panel.words.caption}") }
  for line in panel.words.lines {
    manner = if line.tone is :says { "" } else { " ({line.tone.name})" }
    lines.push("{unicode.upper(cast.characters[line.speaker].name)}{manner}: {line.text}")
  }

  lines
}
