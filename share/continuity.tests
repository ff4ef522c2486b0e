import ./way { changes_needed, one_change_on }

// Two characters and one object. From `start` to `end`, both move and the object changes hands.
const start = Scene { places: [0, 1], holders: [0] }
const end = Scene { places: [1, 2], holders: [1] }
const halfway = Scene { places: [1, 1], holders: [1] }

test "three changes take four panels" {
  expect not has_room_for_every_gap(:anywhere, [start, none, end])
  expect has_room_for_every_gap(:anywhere, [start, none, none, end])
}

test "a strip needs both its ends, and the same cast throughout" {
  expect not has_room_for_every_gap(:anywhere, [])
    and not has_room_for_every_gap(:anywhere, [start])
  expect not has_room_for_every_gap(:anywhere, [none, none, none, end])
    and not has_room_for_every_gap(:anywhere, [start, none, none])
  expect not has_room_for_every_gap(:anywhere, [start, none, Scene { places: [0], holders: [0] }])
}

test "a panel is checked against the nearest written ones, and not the ends" {
  result = fit(:anywhere, [start, none, halfway, none, none, end], 1, start)
  expect result.before == Gap { from: 0, to: 1, changes: [] }
  expect result.after == Gap { from: 1, to: 2, changes: [:moves(0, 0, 1), :changes_hands(0, 0, 1)] }
  expect result.after.spare() == -1 and not result.is_good()
}

test "a detour fits only if there's room to come back" {
  detour = Scene { places: [0, 0], holders: [0] }
  expect not fit(:anywhere, [start, none, none, end], 1, detour).is_good()
  expect fit(:anywhere, [start, none, none, none, end], 1, detour).is_good()
}

test "a suggestion changes as little as it can" {
  scenes: List<Scene?> = [start, none, none, none, end]
  expect suggest(:anywhere, scenes, 1) == start
  expect suggest(:anywhere, scenes, 3) == Scene { places: [1, 2], holders: [0] }
}

test "a gap is listed for each stretch of empty panels" {
  expect gaps(:anywhere, [start, none, halfway, halfway, none, none, end]) == [
    Gap { from: 0, to: 2, changes: [:moves(0, 0, 1), :changes_hands(0, 0, 1)] },
    Gap { from: 3, to: 6, changes: [:moves(1, 1, 2)] },
  ]
  expect gaps(:anywhere, [halfway, end]).is_empty()
}

// ## Face to face

// The first two are in one place and the third in another. The object goes from first to third.
const apart = Scene { places: [0, 0, 1], holders: [0] }
const delivered = Scene { places: [0, 1, 1], holders: [2] }

test "a gap needs room for handovers that neither of its ends shows" {
  expect has_room_for_every_gap(:anywhere, [apart, none, delivered])
  expect not has_room_for_every_gap(:face_to_face, [apart, none, delivered])
  expect suggest(:face_to_face, [apart, none, none, delivered], 1)
    == Scene { ..apart, holders: [1] }
}

test "a panel would have fitted without meeting only if both its gaps would" {
  (scenes, jump) =
    ([some(apart), none, none, none, some(delivered)], Scene { ..apart, holders: [2] })
  result = fit(:face_to_face, scenes, 1, jump)
  expect not result.is_good() and result.is_good_without_meeting
  strayed = Scene { places: [2, 0, 1], holders: [2] }
  expect not fit(:face_to_face, scenes, each(1, 3), strayed).is_good_without_meeting
}

// ## Against a search
// This plays the strip out, one change at a time, and knows nothing of distances.

type Three = Int where 0 <= it < 3
data Drawn { first: Three, second: Three, third: Three, holder: Three }
type Stretch = Int where 0 <= it <= 3

fn Drawn.scene(self) -> Scene {
  Scene { places: [@first, @second, @third], holders: [@holder] }
}

pub fn can_be_played_out(rule: Rule, scenes: [Scene?]) -> Bool {
  var possible: List<Scene> = [scenes[0] else panic("there's an opening")]
  for written in scenes[1..] {
    var reached = List<Scene>()
    for next in possible + possible.flat_map(scene => one_change_on(rule, scene, place_count: 3)) {
      if (written is none or written == next) and not reached.has(next) { reached.push(next) }
    }

    possible = reached
  }

  not possible.is_empty()
}

test "a panel fits just when a search can finish the strip with it" (
  rule: Rule,
  opening: Drawn,
  middle: Drawn,
  ending: Drawn,
  before: Stretch,
  after: Stretch,
) {
  var scenes = List<Scene?>.filled(before + after + 3, none)
  scenes[0] = opening.scene()
  scenes[before + after + 2] = ending.scene()
  expect has_room_for_every_gap(rule, scenes) == can_be_played_out(rule, scenes)
  if not has_room_for_every_gap(rule, scenes) { return }

  result = fit(rule, scenes, before + 1, middle.scene())
  scenes[before + 1] = middle.scene()
  expect result.is_good() == can_be_played_out(rule, scenes)
  expect result.is_good_without_meeting == can_be_played_out(:anywhere, scenes)
}

test "a suggestion is as near as any scene that a search finds to fit" (
  rule: Rule,
  opening: Drawn,
  ending: Drawn,
  before: Stretch,
  after: Stretch,
) {
  var scenes = List<Scene?>.filled(before + after + 3, none)
  scenes[0] = opening.scene()
  scenes[before + after + 2] = ending.scene()
  if not has_room_for_every_gap(rule, scenes) { return }

  (since, until) =
    (changes_needed(rule, opening.scene(), 3), changes_needed(rule, ending.scene(), 3))
  suggestion = suggest(rule, scenes, before + 1)
  expect since[suggestion] <= before + 1 and until[suggestion] <= after + 1
  expect since.all((scene, count) => count >= since[suggestion] or until[scene] > after + 1)
}
