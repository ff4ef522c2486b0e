// Adds to a cast and takes from it, while a host is setting up a strip. Scenes refer to the cast by
// position, so the opening and the ending have to change along with it.
import /share/cast { Backdrop, Cast, Character, Figure, Object, Place, Shape }
import /share/panel { Line, Panel }
import /share/scene { Scene }
import /share/setup { Setup }

pub type Part = character | place | object

// What a host starts with.
pub fn first_setup() -> Setup {
  Setup {
    length: 6,
    rule: :face_to_face,
    cast: Cast {
      characters: [new_character(:fox), new_character(:robot)],
      places: [new_place(:room), new_place(:street)],
      objects: [new_object(:key)],
    },
    opening: Panel { scene: Scene { places: [0, 1], holders: [0] } },
    ending: Panel { scene: Scene { places: [1, 0], holders: [1] } },
  }
}

fn new_character(figure: Figure) -> Character {
  Character { name: "{figure.name[..1].upper_ascii()}{figure.name[1..]}", figure }
}

fn new_place(backdrop: Backdrop) -> Place { Place { name: "the {backdrop.name}", backdrop } }
fn new_object(shape: Shape) -> Object { Object { name: "the {shape.name}", shape } }

// A new character starts in the first place, and a new object with the first character.
pub fn add(edit setup: Setup, part: Part) {
  edit cast = setup.cast
  match part {
    :character => {
      cast.characters.push(new_character(unused(Figure.all, cast.characters.map(it => it.figure))))
      setup.opening.scene.places.push(0)
      setup.ending.scene.places.push(0)
    }
    :place => cast.places.push(new_place(unused(Backdrop.all, cast.places.map(it => it.backdrop))))
    :object => {
      cast.objects.push(new_object(unused(Shape.all, cast.objects.map(it => it.shape))))
      setup.opening.scene.holders.push(0)
      setup.ending.scene.holders.push(0)
    }
  }
}

fn unused<T: Equal + Copy>(all: [T], used: [T]) -> T {
  all.first_where(it => not used.has(it)) else panic("there are more drawings than a cast can use")
}

// Whether removing this character would take any words along.
pub fn has_lines(setup: Setup, character: Size) -> Bool {
  lines = setup.opening.words.tidied().lines + setup.ending.words.tidied().lines
  lines.any(line => line.speaker == character)
}

pub fn remove(edit setup: Setup, part: Part, position: Size) {
  match part {
    :character => _ = setup.cast.characters.remove(position)
    :place => _ = setup.cast.places.remove(position)
    :object => _ = setup.cast.objects.remove(position)
  }

  write_out(edit setup.opening, part, position)
  write_out(edit setup.ending, part, position)
}

fn write_out(edit panel: Panel, part: Part, gone: Size) {
  match part {
    :character => {
      _ = panel.scene.places.remove(gone)
      panel.scene.holders = panel.scene.holders.map(holder => renumbered(holder, gone))
      panel.words.lines = panel.words.lines
        .filter(line => line.speaker != gone)
        .map(line => Line { ..line, speaker: renumbered(line.speaker, gone) })
    }
    :place => panel.scene.places = panel.scene.places.map(place => renumbered(place, gone))
    :object => _ = panel.scene.holders.remove(gone)
  }
}

// Whatever referred to the one that's gone falls back to the first.
fn renumbered(position: Size, gone: Size) -> Size {
  if position < gone { position } else if position == gone { 0 } else { position - 1 }
}
