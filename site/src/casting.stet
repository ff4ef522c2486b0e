// Adds to a cast and takes from it, while a host is setting up a strip. Scenes refer to the cast by
// position, so the opening and the ending have to change along with it. This works on the form's
// draft, which may have text that's too long for a Setup.
import editing { Draft }
import /share/cast { Backdrop, Cast, Character, Figure, Object, Place, Shape }
import /share/cast { max_characters, max_objects, max_places }
import /share/cast { min_characters, min_objects, min_places }
import /share/panel { Panel }
import /share/scene { Scene }
import /share/setup { Setup }
import ./drafted { chosen }

pub table Part | title: Str  | least: Int     | most: Int {
  character    | "Character" | min_characters | max_characters
  place        | "Place"     | min_places     | max_places
  object       | "Object"    | min_objects    | max_objects
}

// What a host starts with.
pub fn first_setup() -> Setup {
  Setup {
    length: 6,
    rule: :face_to_face,
    cast: Cast {
      characters: [new_character(:fox), new_character(:robot)],
      places: [new_place(:room), new_place(:street)],
      objects: [new_object(:key)],
    },
    opening: Panel { scene: Scene { places: [0, 1], holders: [0] } },
    ending: Panel { scene: Scene { places: [1, 0], holders: [1] } },
  }
}

fn new_character(figure: Figure) -> Character {
  Character { name: "{figure.name[..1].upper_ascii()}{figure.name[1..]}", figure }
}

fn new_place(backdrop: Backdrop) -> Place { Place { name: "the {backdrop.name}", backdrop } }
fn new_object(shape: Shape) -> Object { Object { name: "the {shape.name}", shape } }

// A new character starts in the first place, and a new object with the first character.
pub fn add(edit setup: Draft<Setup>, part: Part) {
  edit cast = setup.cast
  match part {
    :character => {
      figure = unused(Figure.all, cast.characters.map(it => chosen(it.figure.value())))
      cast.characters.push(Draft.of(new_character(figure)))
      setup.opening.scene.places.add().set(0)
      setup.ending.scene.places.add().set(0)
    }
    :place => {
      backdrop = unused(Backdrop.all, cast.places.map(it => chosen(it.backdrop.value())))
      cast.places.push(Draft.of(new_place(backdrop)))
    }
    :object => {
      shape = unused(Shape.all, cast.objects.map(it => chosen(it.shape.value())))
      cast.objects.push(Draft.of(new_object(shape)))
      setup.opening.scene.holders.add().set(0)
      setup.ending.scene.holders.add().set(0)
    }
  }
}

fn unused<T: Equal + Copy>(all: [T], used: [T]) -> T {
  all.first_where(it => not used.has(it)) else panic("there are more drawings than a cast can use")
}

// Whether removing this character would take any words along.
pub fn has_lines(setup: Setup, character: Size) -> Bool {
  lines = setup.opening.words.tidied().lines + setup.ending.words.tidied().lines
  lines.any(line => line.speaker == character)
}

pub fn remove(edit setup: Draft<Setup>, part: Part, position: Size) {
  match part {
    :character => _ = setup.cast.characters.remove(position)
    :place => _ = setup.cast.places.remove(position)
    :object => _ = setup.cast.objects.remove(position)
  }

  write_out(edit setup.opening, part, position)
  write_out(edit setup.ending, part, position)
}

fn write_out(edit panel: Draft<Panel>, part: Part, gone: Size) {
  match part {
    :character => {
      _ = panel.scene.places.remove(gone)
      for edit holder in panel.scene.holders { renumber(edit holder, gone) }
      panel.words.lines.retain(line => line.speaker.value() != gone)
      for edit line in panel.words.lines { renumber(edit line.speaker, gone) }
    }
    :place => for edit place in panel.scene.places { renumber(edit place, gone) }
    :object => _ = panel.scene.holders.remove(gone)
  }
}

// Whatever referred to the one that's gone falls back to the first.
fn renumber(edit position: Draft<Size>, gone: Size) {
  was = chosen(position.value())
  position.set(if was < gone { was } else if was == gone { 0 } else { was - 1 })
}
