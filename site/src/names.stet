// Shows a member's name, which is whatever they typed, so that it can't move the text around it.

// Part of a line that has names in it.
pub type Piece = words(Text) | name(Text)

// A <bdi> gives the name its own direction. That isn't enough by itself, since a direction mark or
// a paragraph break in the name could end it early.
pub view MemberName(name: Str) { <bdi>{on_one_line(name)}</bdi> }

pub view Pieces(pieces: [Piece]) {
  for i, piece in pieces key i {
    match piece {
      :words(words) => { {on_one_line(words)} }
      :name(name) => <MemberName name={name}/>
    }
  }
}

pub fn plain_text(pieces: [Piece]) -> Text {
  pieces
    .map(piece => match piece {
      :words(text) | :name(text) => on_one_line(text)
    })
    .join("")
}

// A line break in someone's words or name would let them pass off a line as another writer's.
fn on_one_line(text: Str) -> Text {
  var line = ""
  for c in text.chars {
    if not c.is_unsafe_to_print() { line.push_char(c) } else if c.is_space() { line.push(' ') }
  }

  line
}
