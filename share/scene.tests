const start = Scene { places: [0, 1, 1], holders: [0, 2] }
const end = Scene { places: [2, 1, 0], holders: [0, 1] }

test "the changes are the characters who moved, and then the objects that changed hands" {
  expect changes(start, end) == [:moves(0, 0, 2), :moves(2, 1, 0), :changes_hands(1, 2, 1)]
  expect distance(start, end) == 3
}

test "nothing has to change between a scene and itself" { expect changes(start, start).is_empty() }

test "a character who moves takes their objects along, as one change" {
  moved = Scene { places: [1, 1, 1], holders: [0, 2] }
  expect changes(start, moved) == [:moves(0, 0, 1)]
}
