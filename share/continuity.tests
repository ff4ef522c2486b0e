// Two characters and one object. From `start` to `end`, both move and the object changes hands.
const start = Scene { places: [0, 1], holders: [0] }
const end = Scene { places: [1, 2], holders: [1] }
const halfway = Scene { places: [1, 1], holders: [1] }

test "three changes take four panels" {
  expect not is_bridgeable([start, none, end])
  expect is_bridgeable([start, none, none, end])
}

test "a strip needs both its ends, and the same cast throughout" {
  expect not is_bridgeable([]) and not is_bridgeable([start])
  expect not is_bridgeable([none, none, none, end]) and not is_bridgeable([start, none, none])
  expect not is_bridgeable([start, none, Scene { places: [0], holders: [0] }])
}

test "a panel is checked against the nearest written ones, and not the ends" {
  result = fit([start, none, halfway, none, none, end], 1, start)
  expect result.before == Gap { from: 0, to: 1, changes: [] }
  expect result.after == Gap { from: 1, to: 2, changes: [:moves(0, 0, 1), :changes_hands(0, 0, 1)] }
  expect result.after.spare() == -1 and not result.is_good()
}

test "a detour fits only if there's room to come back" {
  detour = Scene { places: [0, 0], holders: [0] }
  expect not fit([start, none, none, end], 1, detour).is_good()
  expect fit([start, none, none, none, end], 1, detour).is_good()
}

test "a suggestion changes as little as it can" {
  scenes: List<Scene?> = [start, none, none, none, end]
  expect suggest(scenes, 1) == start
  expect suggest(scenes, 3) == Scene { places: [1, 2], holders: [0] }
}

test "a gap is listed for each stretch of empty panels" {
  expect gaps([start, none, halfway, halfway, none, none, end]) == [
    Gap { from: 0, to: 2, changes: [:moves(0, 0, 1), :changes_hands(0, 0, 1)] },
    Gap { from: 3, to: 6, changes: [:moves(1, 1, 2)] },
  ]
  expect gaps([halfway, end]).is_empty()
}

// ## Against a search
// This plays the strip out, one change at a time, and knows nothing of distances.

type Place = Int where 0 <= it < 3
type Holder = Int where 0 <= it < 2
data Drawn { first: Place, second: Place, holder: Holder }
type Stretch = Int where 0 <= it <= 3

fn Drawn.scene(self) -> Scene { Scene { places: [@first, @second], holders: [@holder] } }

fn one_panel_on(scene: Scene) -> List<Scene> {
  var next: List<Scene> = [scene]
  for place in 0..3 {
    next.push(Scene { ..scene, places: [place, scene.places[1]] })
    next.push(Scene { ..scene, places: [scene.places[0], place] })
  }

  for holder in 0..2 { next.push(Scene { ..scene, holders: [holder] }) }
  next
}

pub fn can_be_played_out(scenes: [Scene?]) -> Bool {
  var possible: List<Scene> = [scenes[0] else panic("there's an opening")]
  for written in scenes[1..] {
    var reached = List<Scene>()
    for next in possible.flat_map(one_panel_on) {
      if (written is none or written == next) and not reached.has(next) { reached.push(next) }
    }

    possible = reached
  }

  not possible.is_empty()
}

test "a panel fits just when a search can finish the strip with it" (
  opening: Drawn,
  middle: Drawn,
  ending: Drawn,
  before: Stretch,
  after: Stretch,
) {
  var scenes = List<Scene?>.filled(before + after + 3, none)
  scenes[0] = opening.scene()
  scenes[before + after + 2] = ending.scene()
  expect is_bridgeable(scenes) == can_be_played_out(scenes)
  if not is_bridgeable(scenes) { return }

  is_good = fit(scenes, before + 1, middle.scene()).is_good()
  scenes[before + 1] = middle.scene()
  expect is_good == can_be_played_out(scenes)
}
