import /share/cast { max_characters, max_objects, max_places }
import /share/cast { min_characters, min_objects, min_places }
import /share/panel { Words }
import /share/setup { sample_setup }

test "those who are left keep their places, objects and lines when a character goes" {
  var setup = sample_setup()
  add(edit setup, :character)
  add(edit setup, :object)
  setup.opening = Panel {
    scene: Scene { places: [0, 1, 2], holders: [2, 1] },
    words: Words { lines: [Line { speaker: 1, text: "Bye." }, Line { speaker: 2, text: "Hi." }] },
  }

  remove(edit setup, :character, 1)
  expect setup.cast.characters.map(it => Text(it.name)) == ["Fox", "Robot"]
  expect setup.opening.scene == Scene { places: [0, 2], holders: [1, 0] }
  expect setup.opening.words.lines == [Line { speaker: 1, text: "Hi." }]
}

test "whoever was in a place that goes is moved to the first" {
  var setup = sample_setup()
  remove(edit setup, :place, 1)
  expect setup.opening.scene.places == [0, 0] and setup.ending.scene.places == [0, 1]
}

data Step { part: Part, is_adding: Bool, position: u8 }

test "the ends always keep to the cast, whatever is added and removed" (steps: List<Step>) {
  var setup = sample_setup()
  for step in steps {
    (size, least, most) = match step.part {
      :character => (setup.cast.characters.size, min_characters, max_characters)
      :place => (setup.cast.places.size, min_places, max_places)
      :object => (setup.cast.objects.size, min_objects, max_objects)
    }

    if step.is_adding and size < most { add(edit setup, step.part) }
    if not step.is_adding and size > least { remove(edit setup, step.part, step.position % size) }
    expect setup.opening.keeps_to(setup.cast) and setup.ending.keeps_to(setup.cast)
    expect setup.cast.problem() is none
  }
}
