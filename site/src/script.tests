import /share/cast { Cast, Character, Object, Place }
import /share/heading { Heading }
import /share/panel { Line, Words }
import /src/strips { Loss, ShownPanel, ShownSlot, Status }

// A strip of two panels, with this text wherever anyone can type something.
fn strip_saying(text: Str) -> ShownStrip {
  cast = Cast {
    characters: List.filled(2, Character { name: text, figure: :fox }),
    places: List.filled(2, Place { name: text, backdrop: :room }),
    objects: [Object { name: text, shape: :key }],
  }

  words = Words { caption: text, lines: [Line { speaker: 0, text }] }
  slots = List.filled_by(2, position => {
    panel = Panel { scene: Scene { places: [0, position], holders: [0] }, words }
    status = Status.written(ShownPanel { writer: text, panel })
    ShownSlot { position, status, is_mine: false, clearable: none, restorable: none }
  })

  ShownStrip {
    id: "1",
    heading: Heading { title: text, premise: text },
    host: text,
    cast,
    rule: :anywhere,
    slots,
    may_manage: false,
    loss: Loss { id: "1", panels: [] },
  }
}

// The line breaks and other control characters, which lay a script out.
fn layout(text: Str) -> List<Char> { text.chars.list().filter(c => c.is_unsafe_to_print()) }

test "nothing that's typed changes how the script is laid out" (c: Char) {
  odd = each(c, '\n', '\r', '\u{c}', '\u{1b}', '\u{85}', '\u{2028}', '\u{2029}', '\u{202e}')
  expect layout(script(strip_saying("a{odd}b"))) == layout(script(strip_saying("ab")))
}
