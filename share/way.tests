fn way(from: Scene, to: Scene) -> List<Change> { shortest_way(:face_to_face, from, to) }

test "someone goes and comes back, to hand an object over" {
  (from, to) = (Scene { places: [0, 1], holders: [0] }, Scene { places: [0, 1], holders: [1] })
  expect way(from, to) == [:moves(1, 1, 0), :changes_hands(0, 0, 1), :moves(1, 0, 1)]
  expect shortest_way(:anywhere, from, to) == [:changes_hands(0, 0, 1)]
}

test "a third character carries an object, if they're going that way" {
  from = Scene { places: [0, 0, 1], holders: [0] }
  to = Scene { places: [0, 1, 1], holders: [2] }
  expect way(from, to) == [:changes_hands(0, 0, 1), :moves(1, 0, 1), :changes_hands(0, 1, 2)]
}

test "passing three objects along four characters who stay apart takes eight changes" {
  from = Scene { places: [0, 1, 2, 3], holders: [0, 1, 2] }
  expect way(from, Scene { ..from, holders: [1, 2, 3] }).size == 8
}

test "a change has to start as things stand, and a handover needs one place" {
  scene = Scene { places: [0, 0, 1], holders: [0] }
  (change, anywhere, face_to_face) = each(
    (Change.moves(2, 1, 0), true, true),
    (Change.moves(2, 0, 1), false, false),
    (Change.changes_hands(0, 0, 1), true, true),
    (Change.changes_hands(0, 0, 2), true, false),
    (Change.changes_hands(0, 1, 0), false, false),
  )

  expect Rule.anywhere.allows(scene, change) == anywhere
  expect Rule.face_to_face.allows(scene, change) == face_to_face
}

test "each step makes one change, until the goal is reached" {
  start = Scene { places: [0, 1, 1], holders: [0, 2] }
  end = Scene { places: [2, 1, 0], holders: [0, 1] }
  first = step_toward(:anywhere, start, end)
  expect first == Scene { places: [2, 1, 1], holders: [0, 2] }
  expect step_toward(:anywhere, step_toward(:anywhere, first, end), end) == end
  expect step_toward(each(Rule.anywhere, Rule.face_to_face), start, start) == start
}

// ## Against a plain search
// This tries every change in every scene, and knows nothing of meetings or distances.

// The scenes that can follow this one, in a cast with this many places.
pub fn one_change_on(rule: Rule, scene: Scene, place_count: Int) -> List<Scene> {
  var found = List<Scene>()
  for character, here in scene.places {
    for place in 0..place_count {
      var next = copy scene
      next.places[character] = place
      if place != here { found.push(next) }
    }
  }

  for object, holder in scene.holders {
    for taker, place in scene.places {
      var next = copy scene
      next.holders[object] = taker
      if taker != holder and (rule is :anywhere or place == scene.places[holder]) {
        found.push(next)
      }
    }
  }

  found
}

// How many changes it takes to reach each scene that there is.
pub fn changes_needed(rule: Rule, from: Scene, place_count: Int) -> Map<Scene, Int> {
  var needed = Map<Scene, Int>(), queue = Deque<Scene>()
  needed[from] = 0
  queue.push_back(from)
  while queue.pop_front() is some(scene) {
    count = (needed.get(scene) else panic("it was counted as it was queued")) + 1
    for next in one_change_on(rule, scene, place_count) {
      if needed.has(next) { continue }
      needed[next] = count
      queue.push_back(next)
    }
  }

  needed
}

fn expect_shortest_ways(rule: Rule, from: Scene, place_count: Int) {
  for to, needed in changes_needed(rule, from, place_count) {
    steps = shortest_way(rule, from, to)
    expect steps.size == needed and is_within(rule, from, to, needed)
    expect needed == 0 or not is_within(rule, from, to, needed - 1)

    var scene = copy from
    for step in steps {
      expect rule.allows(scene, step)
      expect one_change_on(rule, scene, place_count).has(scene.after(step))
      scene = scene.after(step)
    }

    expect scene == to
  }
}

test "every way in a small cast keeps to the rule, and none is shorter" {
  from = Scene { places: [0, each(0..2), each(0..3)], holders: [each(0..3), each(0..3)] }
  expect_shortest_ways(each(Rule.anywhere, Rule.face_to_face), from, place_count: 3)
}

test "so does the way to every scene of the largest cast" {
  set_time_limit(5m)
  from = each(
    Scene { places: [0, 1, 2, 3], holders: [0, 1, 2] },
    Scene { places: [1, 1, 0, 2], holders: [3, 0, 3] },
  )

  expect_shortest_ways(:face_to_face, from, place_count: 4)
}

test "a step is offered just when a plain search can make it, and is then one change nearer" {
  rule = each(Rule.anywhere, Rule.face_to_face)
  neighbor = Scene { places: [0, each(0..2), each(0..3)], holders: [each(0..3), 1] }
  needed = changes_needed(rule, neighbor, place_count: 3)
  for scene, count in needed {
    nearer = one_change_on(rule, scene, place_count: 3).filter(next => needed[next] == count - 1)
    offered = nearer.flat_map(next => changes(scene, next))
    for step in shortest_way(rule, scene, neighbor) {
      expect can_do_now(rule, scene, neighbor, step) == offered.has(step)
      expect rule is :face_to_face or offered.has(step)
    }

    for step in shortest_way(rule, neighbor, scene) {
      expect can_undo(rule, neighbor, scene, step) == offered.has(step.undone())
    }
  }
}
