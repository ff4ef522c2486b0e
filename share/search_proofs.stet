// Why the search, which only tries meetings, never misses a way.
part of way

spec fn can_meet(scene: Scene, meeting: Meeting) -> Bool {
  has_its_holders(scene)
    and meeting.object < scene.holders.size
    and meeting.taker < scene.places.size
    and meeting.taker != scene.holders[meeting.object]
}

spec fn met(scene: Scene, meeting: Meeting) -> Scene {
  require can_meet(scene, meeting)

  Meeting { object, taker, place } = meeting
  Scene {
    places: scene.places.with_item_at(scene.holders[object], place).with_item_at(taker, place),
    holders: scene.holders.with_item_at(object, taker),
  }
}

spec fn cost(scene: Scene, meeting: Meeting) -> Int {
  require can_meet(scene, meeting)

  Meeting { object, taker, place } = meeting
  1 + Int(scene.places[scene.holders[object]] != place) + Int(scene.places[taker] != place)
}

proof fn meeting_reaches(scene: Scene, meeting: Meeting) {
  require can_meet(scene, meeting)
  claim reaches(:face_to_face, scene, met(scene, meeting), cost(scene, meeting))

  a_way_reaches(:face_to_face, scene, meeting.steps(scene), met(scene, meeting))
}

proof fn distance_after_meeting(scene: Scene, meeting: Meeting, goal: Scene) {
  require Rule.face_to_face.connects(scene, goal), can_meet(scene, meeting)
  require meeting.is_useful(scene, goal)
  claim cost(scene, meeting) + distance(met(scene, meeting), goal)
    == distance(scene, goal) + meeting.detour(scene, goal)

  Meeting { object, taker, place } = meeting
  giver = scene.holders[object]
  mismatches_after(scene.places, goal.places, giver, place)
  mismatches_after(scene.places.with_item_at(giver, place), goal.places, taker, place)
  mismatches_after(scene.holders, goal.holders, object, taker)
}

spec fn stays_within(scene: Scene, last: Size) -> Bool {
  every place in scene.places { place <= last }
}

spec fn go_no_further(steps: [Change], last: Size) -> Bool {
  every step in steps {
    if step is :moves(_, _, place) { place <= last }
  }
}

spec fn is_possible(meeting: Meeting, from: Scene, to: Scene) -> Bool {
  meeting.object < from.holders.size
    and meeting.taker < from.places.size
    and meeting.place <= last_place(from, to)
}

// What's true of every attempt that the search makes.
spec fn Attempt.is_under_way(self, from: Scene, to: Scene) -> Bool {
  Rule.face_to_face.connects(@scene, to)
    and is_way(:face_to_face, from, @steps, @scene)
    and stays_within(@scene, last_place(from, to))
    and go_no_further(@steps, last_place(from, to))
}

spec fn Attempt.can_finish(self, to: Scene, room: Int) -> Bool {
  reaches(:face_to_face, @scene, to, room - @steps.size)
}

spec fn Attempt.follows(self, earlier: Attempt, meeting: Meeting) -> Bool {
  can_meet(earlier.scene, meeting)
    and @scene == met(earlier.scene, meeting)
    and @steps.size == earlier.steps.size + cost(earlier.scene, meeting)
    and @steps[..earlier.steps.size] == earlier.steps
    and is_way(:face_to_face, earlier.scene, @steps[earlier.steps.size..], @scene)
    and go_no_further(@steps[earlier.steps.size..], meeting.place)
}

// An attempt's successors are sound, and if it could have been finished, so can one of them.
proof fn nothing_is_missed(
  from: Scene,
  to: Scene,
  room: Int,
  attempt: Attempt,
  useful: [Meeting],
  next: [Attempt],
) {
  require from.is_like(to), attempt.is_under_way(from, to), attempt.scene.holders != to.holders
  require next.size == useful.size
  require every i, meeting in useful {
    is_possible(meeting, from, to) and next[i].follows(attempt, meeting)
  }

  require every it: Meeting {
    if is_possible(it, from, to)
        and it.is_useful(attempt.scene, to)
        and it.detour(attempt.scene, to)
          <= room - attempt.steps.size - distance(attempt.scene, to) {
      useful.has(it)
    }
  }

  claim every it in next { it.is_under_way(from, to) }
  claim if attempt.can_finish(to, room) {
    any it in next { it.can_finish(to, room) }
  }

  Attempt { steps, scene } = attempt
  (last, left) = (last_place(from, to), room - steps.size)
  prove every i, it in next { it.is_under_way(from, to) } by {
    prove it.follows(attempt, useful[i])
    prove it.steps == steps + it.steps[steps.size..]
    ways_join(:face_to_face, from, steps, scene, it.steps[steps.size..], it.scene)
  }

  if attempt.can_finish(to, room) {
    some_meeting_comes_first(scene, to, last, left)
    prove every meeting: Meeting {
      if can_begin_with(meeting, scene, to, last, left) {
        any it in next { it.can_finish(to, room) }
      }
    } by {
      distance_after_meeting(scene, meeting, to)
      each_difference_counts(:face_to_face, met(scene, meeting), to, left - cost(scene, meeting))
      prove useful.has(meeting)
      if useful.find(meeting) is some(i) { prove next[i].can_finish(to, room) }
    }
  }
}

// The most attempts that can come of one with this much room left. It shows that the search ends.
spec fn effort(choices: Size, room: Int) -> Int {
  claim result >= 1

  if room < 0 { 1 } else { 1 + choices * effort(choices, room - 1) }
}

proof fn effort_grows(choices: Size, room: Int, more: Int) {
  require room <= more
  claim effort(choices, room) <= effort(choices, more)
  decreases max(more + 1, 0)

  if room >= 0 { effort_grows(choices, room - 1, more - 1) }
}

proof fn less_is_left(next: [Attempt], choices: Size, room: Int, taken: Int) {
  require taken <= room, next.size <= choices, every it in next { it.steps.size > taken }
  claim next.sum(it => effort(choices, room - it.steps.size))
    <= next.size * effort(choices, room - taken - 1)
  claim next.sum(it => effort(choices, room - it.steps.size)) < effort(choices, room - taken)

  if next.last() is some(last) {
    less_is_left(next[..next.size - 1], choices, room, taken)
    effort_grows(choices, room - last.steps.size, room - taken - 1)
  }
}

// Whether this is a meeting that the search tries, and it leaves room to go on to the goal.
spec fn can_begin_with(meeting: Meeting, scene: Scene, goal: Scene, last: Size, room: Int) -> Bool {
  scene.is_like(goal)
    and can_meet(scene, meeting)
    and scene.holders[meeting.object] != goal.holders[meeting.object]
    and meeting.place <= last
    and reaches(:face_to_face, met(scene, meeting), goal, room - cost(scene, meeting))
}

// If there's a way at all, there's one as short that begins with such a meeting.
proof fn some_meeting_comes_first(scene: Scene, goal: Scene, last: Size, room: Int) {
  require Rule.face_to_face.connects(scene, goal), scene.holders != goal.holders
  require stays_within(scene, last), stays_within(goal, last)
  require reaches(:face_to_face, scene, goal, room)
  claim any meeting: Meeting { can_begin_with(meeting, scene, goal, last, room) }
  decreases max(room, 0)

  prove every change: Change {
    if Rule.face_to_face.allows(scene, change)
        and reaches(:face_to_face, changed(scene, change), goal, room - 1) {
      any meeting: Meeting { can_begin_with(meeting, scene, goal, last, room) }
    }
  } by {
    match change {
      :moves(character, _, place) => {
        next = placed(scene, character, min(place, last))
        later_places_never_help(changed(scene, change), next, goal, last, room - 1)
        some_meeting_comes_first(next, goal, last, room - 1)
        prove every meeting: Meeting {
          if can_begin_with(meeting, next, goal, last, room - 1) {
            can_begin_with(meeting, scene, goal, last, room)
          }
        } by {
          a_move_can_wait(scene, character, min(place, last), meeting, goal, last, room)
        }
      }
      :changes_hands(object, giver, taker) => if giver == goal.holders[object] {
        a_delivered_object_can_stay(changed(scene, change), scene, goal, object, room - 1)
        some_meeting_comes_first(scene, goal, last, room - 1)
        prove every meeting: Meeting {
          if can_begin_with(meeting, scene, goal, last, room - 1) {
            can_begin_with(meeting, scene, goal, last, room)
          }
        } by {
          left = room - cost(scene, meeting)
          more_room(:face_to_face, met(scene, meeting), goal, left - 1, left)
        }
      } else {
        here = Meeting { object, taker, place: scene.places[giver] }
        prove met(scene, here) == changed(scene, change)
        prove can_begin_with(here, scene, goal, last, room)
      }
    }
  }
}

spec fn placed(scene: Scene, character: Size, place: Size) -> Scene {
  require character < scene.places.size

  Scene { ..scene, places: scene.places.with_item_at(character, place) }
}

proof fn one_move_more(scene: Scene, character: Size, place: Size, goal: Scene, room: Int) {
  require character < scene.places.size
  require reaches(:face_to_face, placed(scene, character, place), goal, room - 1)
  claim reaches(:face_to_face, scene, goal, room)

  if scene.places[character] == place {
    prove placed(scene, character, place) == scene
    more_room(:face_to_face, scene, goal, room - 1, room)
  } else {
    move = Change.moves(character, scene.places[character], place)
    prove Rule.face_to_face.allows(scene, move)
      and changed(scene, move) == placed(scene, character, place)
  }
}

proof fn a_move_can_wait(
  scene: Scene,
  character: Size,
  place: Size,
  meeting: Meeting,
  goal: Scene,
  last: Size,
  room: Int,
) {
  require character < scene.places.size
  require can_begin_with(meeting, placed(scene, character, place), goal, last, room - 1)
  claim can_begin_with(meeting, scene, goal, last, room)

  next = placed(scene, character, place)
  (was_left, left) = (room - 1 - cost(next, meeting), room - cost(scene, meeting))
  if character == meeting.taker or character == scene.holders[meeting.object] {
    prove met(next, meeting) == met(scene, meeting)
    more_room(:face_to_face, met(scene, meeting), goal, was_left, left)
  } else {
    prove met(next, meeting) == placed(met(scene, meeting), character, place)
    one_move_more(met(scene, meeting), character, place, goal, left)
  }
}

// Whoever would go to a place after `last` can go to `last` instead.
proof fn later_places_never_help(scene: Scene, nearer: Scene, goal: Scene, last: Size, room: Int) {
  require reaches(:face_to_face, scene, goal, room), stays_within(goal, last)
  require nearer.holders == scene.holders, nearer.places.size == scene.places.size
  require every i, place in scene.places { nearer.places[i] == min(place, last) }
  claim reaches(:face_to_face, nearer, goal, room)
  decreases max(room, 0)

  if scene == goal {
    prove nearer == goal
  } else {
    prove every change: Change {
      if Rule.face_to_face.allows(scene, change)
          and reaches(:face_to_face, changed(scene, change), goal, room - 1) {
        reaches(:face_to_face, nearer, goal, room)
      }
    } by {
      if change is :moves(character, _, place) {
        next = placed(nearer, character, min(place, last))
        later_places_never_help(changed(scene, change), next, goal, last, room - 1)
        one_move_more(nearer, character, min(place, last), goal, room)
      } else {
        prove Rule.face_to_face.allows(nearer, change)
        later_places_never_help(
          changed(scene, change),
          changed(nearer, change),
          goal,
          last,
          room - 1,
        )
      }
    }
  }
}

// Leaving out one object's handovers stops nothing else from happening.
proof fn a_delivered_object_can_stay(
  scene: Scene,
  delivered: Scene,
  goal: Scene,
  object: Size,
  room: Int,
) {
  require reaches(:face_to_face, scene, goal, room),
    scene.is_like(goal),
    object < scene.holders.size
  require delivered.places == scene.places
  require delivered.holders == scene.holders.with_item_at(object, goal.holders[object])
  claim reaches(:face_to_face, delivered, goal, room)
  decreases max(room, 0)

  if scene == goal {
    prove delivered == goal
  } else {
    prove every change: Change {
      if Rule.face_to_face.allows(scene, change)
          and reaches(:face_to_face, changed(scene, change), goal, room - 1) {
        reaches(:face_to_face, delivered, goal, room)
      }
    } by {
      next = changed(scene, change)
      if change is :changes_hands(passed, _, _) and passed == object {
        a_delivered_object_can_stay(next, delivered, goal, object, room - 1)
        more_room(:face_to_face, delivered, goal, room - 1, room)
      } else {
        prove Rule.face_to_face.allows(delivered, change)
        a_delivered_object_can_stay(next, changed(delivered, change), goal, object, room - 1)
      }
    }
  }
}
