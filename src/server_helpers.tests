// What the scenes do and ask by calling the server, with no page open.
import calls { Edit, ExportCall, Seen }
import server/scenarios { TestClient }
import ../share/cast { Backdrop, Cast, Character, Figure, Object, Place, Shape }
import ../share/heading { Heading }
import ../share/panel { Panel }
import ../share/samples { sample_panel, sample_setup, saying }
import ../share/scene { Scene }
import ../share/setup { Length, Pitch, Setup }
import ../share/way { Rule }
import ./panels
import ./strips

// ## Starting a strip

// Starts the sample strip, and returns its id.
pub fn hosted(
  by_whom: TestClient,
  length: Length = 6,
  title: Str = "The Key",
  rule: Rule = :anywhere,
) -> Text {
  by_whom.send(Server.strips.host(Pitch {
    heading: Heading { title },
    setup: Setup { ..sample_setup(length), rule },
  }))
}

// Starts a strip whose cast is as many as it needs of Fox, Robot, Cat and Bird, and has four
// places.
pub fn hosted_between(
  host: TestClient,
  opening: Scene,
  ending: Scene,
  length: Length,
  rule: Rule = :face_to_face,
) -> Text {
  names = ["Fox", "Robot", "Cat", "Bird"]
  cast = Cast {
    characters: List.filled_by(opening.places.size, i => Character {
      name: names[i],
      figure: Figure.all[i],
    }),
    places: Backdrop.all[..4].map(backdrop => Place { name: "the {backdrop.name}", backdrop }),
    objects: Shape.all[..opening.holders.size].map(shape => Object {
      name: "the {shape.name}",
      shape,
    }),
  }

  setup = Setup {
    length,
    cast,
    opening: Panel { scene: opening },
    ending: Panel { scene: ending },
    rule,
  }

  host.send(Server.strips.host(Pitch { heading: Heading { title: "The Key" }, setup }))
}

// Returns the id of a strip that Ann hosted and Bo finished.
pub fn finished(ann: TestClient, bo: TestClient, title: Str = "The Key") -> Text {
  id = hosted(ann, length: 4, title: title)
  write(bo, id, 1, sample_panel(1, 1, 0, "Guess what I found."))
  write(bo, id, 2, sample_panel(1, 1, 1, "Hey!"))
  id
}

// ## Reading one

// Gives a word or two for each panel, as this person is shown it.
pub fn outline(reader: TestClient, id: Str) -> List<Text> {
  reader.send(Server.strips.get(id)).slots.map(slot => match slot.status {
    :open => "open"
    :claimed(held) => "held by {held.writer}"
    :written(written) => "by {written.writer}"
  })
}

// This is none unless the panel is written.
pub fn saved_panel(reader: TestClient, id: Str, position: Size) -> Panel? {
  status = copy reader.send(Server.strips.get(id)).slots[position].status
  if status is :written(written) { written.panel } else { none }
}

// The positions at which this person is offered "Put it back".
pub fn offers(reader: TestClient, id: Str) -> List<Size> {
  reader.send(Server.strips.get(id)).slots.filter_map(slot => slot.restorable?.position)
}

// ## Changing one

// Claims a panel and hands it in.
pub fn write(writer: TestClient, id: Str, position: Size, panel: Panel) {
  writer.send(Server.panels.reserve(id, position))
  writer.send(Server.panels.hand_in(id, position, panel))
}

// Leaves a written panel with just this line.
pub fn reword(writer: TestClient, id: Str, position: Size, line: Str) {
  was = saved_panel(writer, id, position) else panic("it's written")
  change = Edit.of(was.words, saying(line, was.scene).words)
  _ = writer.send(Server.panels.reword(id, position, change))
}

// Takes a panel out, and returns the call that would put it back.
pub fn take_out(by_whom: TestClient, id: Str, position: Size) -> ExportCall<()> {
  by_whom.send(clearing(by_whom, id, position))
  putting_back(by_whom, id, position)
}

// ## Calls to send later, or as someone else

// The call that this person's page would make to clear a panel, as they see it now.
pub fn clearing(by_whom: TestClient, id: Str, position: Size) -> ExportCall<()> {
  slot = copy by_whom.send(Server.strips.get(id)).slots[position]
  Server.panels.clear(Seen.of(slot.clearable else panic("they aren't offered that")))
}

// The call that this person's page would make to put a panel back, as they see it now.
pub fn putting_back(by_whom: TestClient, id: Str, position: Size) -> ExportCall<()> {
  slot = copy by_whom.send(Server.strips.get(id)).slots[position]
  Server.panels.put_back(Seen.of(slot.restorable else panic("they aren't offered that")))
}

// The call that this person's page would make to delete a strip, as they see it now.
pub fn deletion(by_whom: TestClient, id: Str) -> ExportCall<()> {
  Server.strips.delete(Seen.of(by_whom.send(Server.strips.get(id)).loss))
}
