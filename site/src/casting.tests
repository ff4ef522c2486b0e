import /share/panel { Line, Words }
import /share/samples { sample_setup }

test "those who are left keep their places, objects and lines when a character goes" {
  var draft = Draft.of(sample_setup())
  add(edit draft, :character)
  add(edit draft, :object)
  draft.opening.set(Panel {
    scene: Scene { places: [0, 1, 2], holders: [2, 1] },
    words: Words { lines: [Line { speaker: 1, text: "Bye." }, Line { speaker: 2, text: "Hi." }] },
  })

  remove(edit draft, :character, 1)
  setup = chosen(draft.value())
  expect setup.cast.characters.map(it => Text(it.name)) == ["Fox", "Robot"]
  expect setup.opening.scene == Scene { places: [0, 2], holders: [1, 0] }
  expect setup.opening.words.lines == [Line { speaker: 1, text: "Hi." }]
}

test "whoever was in a place that goes is moved to the first" {
  var draft = Draft.of(sample_setup())
  remove(edit draft, :place, 1)
  setup = chosen(draft.value())
  expect setup.opening.scene.places == [0, 0] and setup.ending.scene.places == [0, 1]
}

data Step { part: Part, is_adding: Bool, position: u8 }

test "the ends always keep to the cast, whatever is added and removed" (steps: List<Step>) {
  var draft = Draft.of(sample_setup())
  for step in steps {
    (size, least, most) = match step.part {
      :character => (draft.cast.characters.size, min_characters, max_characters)
      :place => (draft.cast.places.size, min_places, max_places)
      :object => (draft.cast.objects.size, min_objects, max_objects)
    }

    if step.is_adding and size < most { add(edit draft, step.part) }
    if not step.is_adding and size > least { remove(edit draft, step.part, step.position % size) }
    setup = chosen(draft.value())
    expect setup.opening.keeps_to(setup.cast) and setup.ending.keeps_to(setup.cast)
    expect setup.cast.problem() is none
  }
}
