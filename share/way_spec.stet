// What a way is, and how short one can be. None of this knows how the search works.
part of way

// Whether one panel may follow another: at most one thing changes, and if the strip is face to
// face, an object only goes to someone in its holder's place. This is written without `allows`.
pub spec fn Rule.lets_follow(self, scene: Scene, next: Scene) -> Bool {
  scene.may_lead_to(next)
    and (self is :anywhere or every object, holder in scene.holders {
      next.holders.get(object) == holder
        or (next.holders.get(object) is some(taker)
          and scene.places.get(holder) is some(place)
          and scene.places.get(taker) == place)
    })
}

// Whether each step is allowed when its turn comes, and they end at `to`.
pub spec fn is_way(rule: Rule, from: Scene, steps: [Change], to: Scene) -> Bool {
  first = steps.first() else return from == to
  rule.allows(from, first) and is_way(rule, changed(from, first), steps[1..], to)
}

// Whether any run of at most `room` allowed changes leads from one scene to the other.
spec fn reaches(rule: Rule, from: Scene, to: Scene, room: Int) -> Bool {
  if room <= 0 { return room == 0 and from == to }
  from == to or any change: Change {
    rule.allows(from, change) and reaches(rule, changed(from, change), to, room - 1)
  }
}

spec fn changed(scene: Scene, change: Change) -> Scene {
  require Rule.anywhere.allows(scene, change)

  match change {
    :moves(character, _, to) => Scene { ..scene, places: scene.places.with_item_at(character, to) }
    :changes_hands(object, _, to) => Scene {
      ..scene,
      holders: scene.holders.with_item_at(object, to),
    }
  }
}

// The fewest changes that lead from one scene to the other under the rule.
pub spec fn fewest(rule: Rule, from: Scene, to: Scene) -> Int {
  opaque

  require rule.connects(from, to)
  claim distance(from, to) <= result <= most_needed(from)
  claim reaches(rule, from, to, result) and not reaches(rule, from, to, result - 1)
  claim if rule is :anywhere { result == distance(from, to) }

  proof some_way_exists(rule, from, to)

  least = least_room(rule, from, to, most_needed(from))
  proof each_difference_counts(rule, from, to, least)
  if rule is :anywhere {
    proof differences_will_do(rule, from, to)
    if distance(from, to) < least {
      proof more_room(rule, from, to, distance(from, to), least - 1)
    }
  }

  least
}

spec fn least_room(rule: Rule, from: Scene, to: Scene, room: Int) -> Int {
  require reaches(rule, from, to, room)
  claim 0 <= result <= room
  claim reaches(rule, from, to, result) and not reaches(rule, from, to, result - 1)

  if room > 0 and reaches(rule, from, to, room - 1) {
    least_room(rule, from, to, room - 1)
  } else {
    room
  }
}

// No list of allowed steps is shorter.
pub proof fn no_way_is_shorter(rule: Rule, from: Scene, steps: [Change], to: Scene) {
  require rule.connects(from, to), is_way(rule, from, steps, to)
  claim fewest(rule, from, to) <= steps.size

  a_way_reaches(rule, from, steps, to)
  fewest_is_least(rule, from, to, steps.size)
}

// Going by way of a third scene never takes fewer changes.
pub proof fn no_shorter_by(rule: Rule, from: Scene, via: Scene, to: Scene) {
  require rule.connects(from, via), rule.connects(via, to)
  claim fewest(rule, from, to) <= fewest(rule, from, via) + fewest(rule, via, to)

  reaches_on(rule, from, via, to, fewest(rule, from, via), fewest(rule, via, to))
  fewest_is_least(rule, from, to, fewest(rule, from, via) + fewest(rule, via, to))
}

// Needing at most one change means just that one panel may follow the other.
pub proof fn one_panel_apart(rule: Rule, from: Scene, to: Scene) {
  require rule.connects(from, to)
  claim (fewest(rule, from, to) <= 1) == rule.lets_follow(from, to)

  one_change_apart(from, to)
  fewest_is_least(rule, from, to, 1)
  prove every change: Change {
    if rule.allows(from, change) { rule.lets_follow(from, changed(from, change)) }
  }

  if rule.lets_follow(from, to) and from != to {
    change = a_difference(from, to)
    prove rule.allows(from, change)
    prove changed(from, change) == to
    prove reaches(rule, changed(from, change), to, 0)
  }
}

// ## Lemmas

// A change can be taken back, so it shortens a way by at most one, from either end.
proof fn one_step_at_most(rule: Rule, scene: Scene, step: Change, other: Scene) {
  require rule.connects(scene, other)
  claim if rule.allows(scene, step) {
    next = changed(scene, step)
    rule.connects(next, other)
      and fewest(rule, scene, other) <= fewest(rule, next, other) + 1
      and fewest(rule, other, scene) <= fewest(rule, other, next) + 1
  }

  if rule.allows(scene, step) {
    next = changed(scene, step)
    prove rule.allows(next, step.undone()) and changed(next, step.undone()) == scene
    prove reaches(rule, next, next, 0) and reaches(rule, scene, scene, 0)
    fewest_is_least(rule, scene, next, 1)
    fewest_is_least(rule, next, scene, 1)
    no_shorter_by(rule, scene, next, other)
    no_shorter_by(rule, other, next, scene)
  }
}

proof fn fewest_is_least(rule: Rule, from: Scene, to: Scene, room: Int) {
  require rule.connects(from, to)
  claim reaches(rule, from, to, room) == (fewest(rule, from, to) <= room)

  least = fewest(rule, from, to)
  if least <= room {
    more_room(rule, from, to, least, room)
  } else if reaches(rule, from, to, room) {
    more_room(rule, from, to, room, least - 1)
  }
}

proof fn more_room(rule: Rule, from: Scene, to: Scene, room: Int, more: Int) {
  require reaches(rule, from, to, room), room <= more
  claim reaches(rule, from, to, more)
  decreases max(room, 0)

  if from != to {
    prove every change: Change {
      if rule.allows(from, change) and reaches(rule, changed(from, change), to, room - 1) {
        reaches(rule, changed(from, change), to, more - 1)
      }
    } by {
      more_room(rule, changed(from, change), to, room - 1, more - 1)
    }
  }
}

proof fn reaches_on(rule: Rule, from: Scene, via: Scene, to: Scene, first: Int, second: Int) {
  require reaches(rule, from, via, first), reaches(rule, via, to, second)
  claim reaches(rule, from, to, first + second)
  decreases max(first, 0)

  if from == via {
    more_room(rule, via, to, second, first + second)
  } else {
    prove every change: Change {
      if rule.allows(from, change) and reaches(rule, changed(from, change), via, first - 1) {
        reaches(rule, changed(from, change), to, first + second - 1)
      }
    } by {
      reaches_on(rule, changed(from, change), via, to, first - 1, second)
    }
  }
}

proof fn a_way_reaches(rule: Rule, from: Scene, steps: [Change], to: Scene) {
  require is_way(rule, from, steps, to)
  claim reaches(rule, from, to, steps.size)

  if steps.first() is some(first) { a_way_reaches(rule, changed(from, first), steps[1..], to) }
}

proof fn ways_join(
  rule: Rule,
  from: Scene,
  first: [Change],
  via: Scene,
  second: [Change],
  to: Scene,
) {
  require is_way(rule, from, first, via), is_way(rule, via, second, to)
  claim is_way(rule, from, first + second, to)

  if first.first() is some(step) {
    ways_join(rule, changed(from, step), first[1..], via, second, to)
    prove (first + second)[1..] == first[1..] + second
  }
}

proof fn each_difference_counts(rule: Rule, from: Scene, to: Scene, room: Int) {
  require from.is_like(to), reaches(rule, from, to, room)
  claim distance(from, to) <= room
  decreases max(room, 0)

  if from != to {
    prove every change: Change {
      if rule.allows(from, change) and reaches(rule, changed(from, change), to, room - 1) {
        distance(from, to) <= room
      }
    } by {
      each_difference_counts(rule, changed(from, change), to, room - 1)
      distance_after(from, change, to)
    }
  }
}

proof fn distance_after(from: Scene, change: Change, to: Scene) {
  require from.is_like(to), Rule.anywhere.allows(from, change)
  claim distance(changed(from, change), to) - distance(from, to) == match change {
    :moves(i, was, now) => Int(now != to.places[i]) - Int(was != to.places[i])
    :changes_hands(i, was, now) => Int(now != to.holders[i]) - Int(was != to.holders[i])
  }

  match change {
    :moves(i, _, now) => mismatches_after(from.places, to.places, i, now)
    :changes_hands(i, _, now) => mismatches_after(from.holders, to.holders, i, now)
  }
}

// With no meeting to arrange, the differences can be put right one by one.
proof fn differences_will_do(rule: Rule, from: Scene, to: Scene) {
  require from.is_like(to), rule is :anywhere or from.holders == to.holders
  claim reaches(rule, from, to, distance(from, to))
  decreases distance(from, to)

  if from != to {
    change = a_difference(from, to)
    distance_after(from, change, to)
    prove rule.allows(from, change)
    differences_will_do(rule, changed(from, change), to)
  }
}

spec fn a_difference(from: Scene, to: Scene) -> Change {
  require from.is_like(to), from != to
  claim result.leads(from, to)

  if from.places != to.places {
    i = first_mismatch(from.places, to.places)
    :moves(i, from.places[i], to.places[i])
  } else {
    i = first_mismatch(from.holders, to.holders)
    :changes_hands(i, from.holders[i], to.holders[i])
  }
}

spec fn first_mismatch(these: [Size], those: [Size]) -> Int {
  require these.size == those.size, these != those
  claim 0 <= result < these.size and these[result] != those[result]

  if these[0] != those[0] { 0 } else { 1 + first_mismatch(these[1..], those[1..]) }
}

proof fn in_any_order(rule: Rule, from: Scene, steps: [Change], to: Scene) {
  require from.is_like(to), rule is :anywhere or from.holders == to.holders
  require steps.size == distance(from, to), every step in steps { step.leads(from, to) }
  require every later in 0..steps.size {
    every earlier in 0..later { steps[earlier] != steps[later] }
  }

  claim is_way(rule, from, steps, to)

  if steps.first() is some(first) {
    prove first.leads(from, to)
    distance_after(from, first, to)
    prove every i in 1..steps.size {
      steps[i] != first and steps[i].leads(changed(from, first), to)
    }

    in_any_order(rule, changed(from, first), steps[1..], to)
  }
}

proof fn some_way_exists(rule: Rule, from: Scene, to: Scene) {
  require rule.connects(from, to)
  claim reaches(rule, from, to, most_needed(from))

  if rule is :anywhere {
    differences_will_do(rule, from, to)
    more_room(rule, from, to, distance(from, to), most_needed(from))
  } else {
    one_object_at_a_time(from, to, from.holders.size)
  }
}

proof fn one_object_at_a_time(from: Scene, to: Scene, left: Size) {
  require Rule.face_to_face.connects(from, to), left <= from.holders.size
  require every i in left..from.holders.size { from.holders[i] == to.holders[i] }
  claim reaches(:face_to_face, from, to, 2 * left + from.places.size)
  decreases left

  room = 2 * left + from.places.size
  if left == 0 {
    differences_will_do(:face_to_face, from, to)
    more_room(:face_to_face, from, to, distance(from, to), room)
  } else if from.holders[left - 1] == to.holders[left - 1] {
    one_object_at_a_time(from, to, left - 1)
    more_room(:face_to_face, from, to, room - 2, room)
  } else {
    taker = to.holders[left - 1]
    meeting = Meeting { object: left - 1, taker, place: from.places[taker] }
    meeting_reaches(from, meeting)
    one_object_at_a_time(met(from, meeting), to, left - 1)
    reaches_on(:face_to_face, from, met(from, meeting), to, cost(from, meeting), room - 2)
    more_room(:face_to_face, from, to, cost(from, meeting) + room - 2, room)
  }
}
