// The shortest way from one scene to another, under a strip's rule.
part way_spec
part search_proofs

import ./scene { Change, Scene, changes, distance, mismatches_after, one_change_apart }

// Between whom an object may change hands: any two characters, or only two in the same place.
pub type Rule = anywhere | face_to_face

// Whether the two scenes are of one cast, as far as the rule needs, so that there's a way between
// them.
pub fn Rule.connects(self, from: Scene, to: Scene) -> Bool {
  from.is_like(to) and (self is :anywhere or (has_its_holders(from) and has_its_holders(to)))
}

fn has_its_holders(scene: Scene) -> Bool { scene.holders.all(holder => holder < scene.places.size) }

// Whether this change can happen next.
pub fn Rule.allows(self, scene: Scene, change: Change) -> Bool {
  match change {
    :moves(character, from, to) => from != to and scene.places.get(character) == from
    :changes_hands(object, from, to) => from != to
      and scene.holders.get(object) == from
      and (self is :anywhere or are_together(scene, from, to))
  }
}

fn are_together(scene: Scene, one: Size, other: Size) -> Bool {
  scene.places.get(one) is some(place) and scene.places.get(other) == place
}

// One of the shortest ways, in an order in which it could happen.
pub fn shortest_way(rule: Rule, from: Scene, to: Scene) -> List<Change> {
  require rule.connects(from, to)
  claim is_way(rule, from, result, to)
  claim result.size == fewest(rule, from, to)
  claim if rule is :anywhere { result == changes(from, to) }
  claim go_no_further(result, last_place(from, to))
  claim never panics
  claim terminates

  if rule is :anywhere {
    proof in_any_order(rule, from, changes(from, to), to)
    return changes(from, to)
  }

  for room in distance(from, to)..most_needed(from) + 1 {
    invariant room <= fewest(rule, from, to)

    proof fewest_is_least(rule, from, to, room)
    if search(from, to, room) is some(steps) {
      proof no_way_is_shorter(rule, from, steps, to)
      return steps
    }
  }

  panic("that's room enough for any two scenes")
}

// At worst, each object takes a trip and a handover, and then everyone goes to their place.
fn most_needed(scene: Scene) -> Int { 2 * scene.holders.size + scene.places.size }

// Whether some way takes at most `room` changes. That's quicker to tell than which is shortest.
pub fn is_within(rule: Rule, from: Scene, to: Scene, room: Size) -> Bool {
  require rule.connects(from, to)
  claim result == (fewest(rule, from, to) <= room)
  claim never panics
  claim terminates

  proof fewest_is_least(rule, from, to, room)
  if rule is :anywhere { distance(from, to) <= room } else { search(from, to, room) is not none }
}

// Makes the first change on the shortest way to `goal`, if there are any.
pub fn step_toward(rule: Rule, scene: Scene, goal: Scene) -> Scene {
  require rule.connects(scene, goal)
  claim rule.connects(scene, result) and last_place(result, goal) <= last_place(scene, goal)
  claim if rule is :anywhere { result.is_mix_of(scene, goal) }
  claim fewest(rule, scene, result) <= 1
  claim fewest(rule, result, goal) == max(0, fewest(rule, scene, goal) - 1)

  steps = shortest_way(rule, scene, goal)
  change = steps.first() else return scene
  next = scene.after(change)
  prove next == changed(scene, change)
  prove reaches(rule, next, next, 0)
  proof fewest_is_least(rule, scene, next, 1)
  proof no_way_is_shorter(rule, next, steps[1..], goal)
  proof no_shorter_by(rule, scene, next, goal)
  next
}

// Whether a step can be made in `scene` as it stands, and leaves a shorter way on to `goal`.
pub fn can_do_now(rule: Rule, scene: Scene, goal: Scene, step: Change) -> Bool {
  require rule.connects(scene, goal)
  claim result
    == (rule.allows(scene, step)
      and fewest(rule, changed(scene, step), goal) == fewest(rule, scene, goal) - 1)

  proof one_step_at_most(rule, scene, step, goal)
  rule.allows(scene, step)
    and shortest_way(rule, scene.after(step), goal).size < shortest_way(rule, scene, goal).size
}

// Whether a step can be taken back in `scene` as it stands, and leaves a shorter way from `start`.
pub fn can_undo(rule: Rule, start: Scene, scene: Scene, step: Change) -> Bool {
  require rule.connects(start, scene)
  claim result
    == (rule.allows(scene, step.undone())
      and fewest(rule, start, changed(scene, step.undone())) == fewest(rule, start, scene) - 1)

  back = step.undone()
  proof one_step_at_most(rule, scene, back, start)
  rule.allows(scene, back)
    and shortest_way(rule, start, scene.after(back)).size < shortest_way(rule, start, scene).size
}

// ## The search, for a face-to-face strip
// A move can always be put off until its character's next handover, or to the end. So the search
// only chooses meetings, and drops any that leave too little room for what still differs.

// An object's holder and `taker` go to `place`, unless they're there, and the object changes hands.
data Meeting { object: Size, taker: Size, place: Size }

// The start of a way, and the scene that it leads to.
data Attempt { steps: List<Change>, scene: Scene }

// Finds a way of at most `room` changes, if there is one.
fn search(from: Scene, to: Scene, room: Size) -> List<Change>? {
  require Rule.face_to_face.connects(from, to)
  claim (result is none) == not reaches(:face_to_face, from, to, room)
  claim if result is some(steps) {
    is_way(:face_to_face, from, steps, to)
      and steps.size <= room
      and go_no_further(steps, last_place(from, to))
  }

  claim never panics
  claim terminates

  meetings = possible_meetings(from, to)
  var attempts: List<Attempt> = [Attempt { steps: [], scene: from }]
  while not attempts.is_empty() {
    invariant every it in attempts { it.is_under_way(from, to) }
    invariant if reaches(:face_to_face, from, to, room) {
      any it in attempts { it.can_finish(to, room) }
    }

    decreases attempts.sum(it => effort(meetings.size, room - it.steps.size))

    attempt = attempts.remove(attempts.size - 1)
    spare = room - attempt.steps.size - distance(attempt.scene, to)
    proof fewest_is_least(:face_to_face, attempt.scene, to, room - attempt.steps.size)
    if spare < 0 { continue }
    if attempt.scene.holders == to.holders {
      rest = changes(attempt.scene, to)
      proof in_any_order(:face_to_face, attempt.scene, rest, to)
      proof ways_join(:face_to_face, from, attempt.steps, attempt.scene, rest, to)
      proof a_way_reaches(:face_to_face, from, attempt.steps + rest, to)
      proof more_room(:face_to_face, from, to, attempt.steps.size + rest.size, room)
      return attempt.steps + rest
    }

    useful = worth_trying(meetings, attempt.scene, to, spare)
    next = useful.map(meeting => attempt.followed_by(meeting))
    proof nothing_is_missed(from, to, room, attempt, useful, next)
    proof less_is_left(next, meetings.size, room, attempt.steps.size)
    attempts.extend(next)
  }

  none
}

fn possible_meetings(from: Scene, to: Scene) -> List<Meeting> {
  require from.is_like(to)
  claim every meeting in result { is_possible(meeting, from, to) }
  claim every meeting: Meeting {
    if is_possible(meeting, from, to) { result.has(meeting) }
  }

  last = last_place(from, to)
  var meetings = List<Meeting>()
  for object in 0..from.holders.size {
    invariant every it in meetings { is_possible(it, from, to) }
    invariant every it: Meeting {
      if is_possible(it, from, to) and it.object < object { meetings.has(it) }
    }

    for taker in 0..from.places.size {
      invariant every it in meetings { is_possible(it, from, to) }
      invariant every it: Meeting {
        if is_possible(it, from, to) and (it.object, it.taker) < (object, taker) {
          meetings.has(it)
        }
      }

      for place in 0..last + 1 {
        invariant every it in meetings { is_possible(it, from, to) }
        invariant every it: Meeting {
          if is_possible(it, from, to)
              and (it.object, it.taker, it.place) < (object, taker, place) {
            meetings.has(it)
          }
        }

        meetings.push(Meeting { object, taker, place })
      }
    }
  }

  meetings
}

// The meetings that waste at most `spare` changes. The most direct is last, to be tried first.
fn worth_trying(meetings: [Meeting], scene: Scene, goal: Scene, spare: Int) -> List<Meeting> {
  proved require Rule.face_to_face.connects(scene, goal)
  proved require every it in meetings {
    it.object < scene.holders.size and it.taker < scene.places.size
  }

  claim result.size <= meetings.size
  claim every it in result { meetings.has(it) and it.is_useful(scene, goal) }
  claim every it in meetings {
    if it.is_useful(scene, goal) and it.detour(scene, goal) <= spare { result.has(it) }
  }

  var found = meetings.filter(it => it.is_useful(scene, goal) and it.detour(scene, goal) <= spare)
  found.sort_by(it => it.detour(scene, goal))
  found.reversed()
}

fn Attempt.followed_by(self, meeting: Meeting) -> Attempt {
  proved require can_meet(@scene, meeting)
  claim result.follows(self, meeting)

  steps = meeting.steps(@scene)
  Attempt { steps: @steps + steps, scene: meeting.outcome(@scene) }
}

// The cast may have places after the last that either scene uses, but going there never helps.
pub fn last_place(from: Scene, to: Scene) -> Size {
  claim stays_within(from, result) and stays_within(to, result)
  claim result == 0 or from.places.has(result) or to.places.has(result)

  max(from.places.max() else 0, to.places.max() else 0)
}

// An object that has reached its last holder never needs to leave them.
fn Meeting.is_useful(self, scene: Scene, goal: Scene) -> Bool {
  giver = scene.holders[@object]
  giver != @taker and giver != goal.holders[@object]
}

// How many changes this adds to a way, beyond one for each difference from the goal.
fn Meeting.detour(self, scene: Scene, goal: Scene) -> Int {
  giver = scene.holders[@object]
  extra_trips(scene.places[giver], @place, goal.places[giver])
    + extra_trips(scene.places[@taker], @place, goal.places[@taker])
    + Int(@taker != goal.holders[@object])
}

fn extra_trips(from: Size, via: Size, to: Size) -> Int {
  Int(from != via) + Int(via != to) - Int(from != to)
}

fn Meeting.steps(self, scene: Scene) -> List<Change> {
  proved require can_meet(scene, self)
  claim is_way(:face_to_face, scene, result, met(scene, self)) and result.size == cost(scene, self)
  claim go_no_further(result, @place)

  giver = scene.holders[@object]
  var steps = List<Change>()
  if scene.places[giver] != @place { steps.push(:moves(giver, scene.places[giver], @place)) }
  if scene.places[@taker] != @place { steps.push(:moves(@taker, scene.places[@taker], @place)) }
  steps.push(:changes_hands(@object, giver, @taker))
  steps
}

fn Meeting.outcome(self, scene: Scene) -> Scene {
  proved require can_meet(scene, self)
  claim result == met(scene, self)

  var next = scene
  next.places[scene.holders[@object]] = @place
  next.places[@taker] = @place
  next.holders[@object] = @taker
  next
}
