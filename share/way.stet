// The shortest way from one scene to another, under a strip's rule.
part way_spec

import ./scene { Change, Scene, changes, distance }

// Between whom an object may change hands: any two characters, or only two in the same place.
pub type Rule = anywhere | face_to_face

// Whether the two scenes are of one cast, as far as the rule needs, so that there's a way between
// them.
pub fn Rule.connects(self, from: Scene, to: Scene) -> Bool {
  from.is_like(to) and (self is :anywhere or (has_its_holders(from) and has_its_holders(to)))
}

fn has_its_holders(scene: Scene) -> Bool { scene.holders.all(holder => holder < scene.places.size) }

// Whether this change can happen next.
pub fn Rule.allows(self, scene: Scene, change: Change) -> Bool {
  match change {
    :moves(character, from, to) => from != to and scene.places.get(character) == from
    :changes_hands(object, from, to) => from != to
      and scene.holders.get(object) == from
      and (self is :anywhere or are_together(scene, from, to))
  }
}

fn are_together(scene: Scene, one: Size, other: Size) -> Bool {
  scene.places.get(one) is some(place) and scene.places.get(other) == place
}

// One of the shortest ways, in an order in which it could happen.
pub fn shortest_way(rule: Rule, from: Scene, to: Scene) -> List<Change> {
  require rule.connects(from, to)
  claim is_way(rule, from, result, to)
  claim result.size == fewest(rule, from, to)
  claim if rule is :anywhere { result == changes(from, to) }
  claim never panics
  claim terminates

  if rule is :anywhere { return changes(from, to) }
  for room in distance(from, to)..=most_needed(from) {
    if search(from, to, room) is some(steps) { return steps }
  }

  panic("that's room enough for any two scenes")
}

// At worst, each object takes a trip and a handover, and then everyone goes to their place.
fn most_needed(scene: Scene) -> Int { 2 * scene.holders.size + scene.places.size }

// Whether some way takes at most `room` changes. That's quicker to tell than which is shortest.
pub fn is_within(rule: Rule, from: Scene, to: Scene, room: Size) -> Bool {
  require rule.connects(from, to)
  claim result == (fewest(rule, from, to) <= room)
  claim never panics
  claim terminates

  if rule is :anywhere { distance(from, to) <= room } else { search(from, to, room) is not none }
}

// Makes the first change on the shortest way to `goal`, if there are any.
pub fn step_toward(rule: Rule, scene: Scene, goal: Scene) -> Scene {
  require rule.connects(scene, goal)
  claim rule.connects(scene, result) and last_place(result, goal) <= last_place(scene, goal)
  claim if rule is :anywhere { result.is_mix_of(scene, goal) }
  claim fewest(rule, scene, result) <= 1
  claim fewest(rule, result, goal) == max(0, fewest(rule, scene, goal) - 1)

  change = shortest_way(rule, scene, goal).first() else return scene
  scene.after(change)
}

// Whether a step can be made in `scene` as it stands, and leaves a shorter way on to `goal`.
pub fn can_do_now(rule: Rule, scene: Scene, goal: Scene, step: Change) -> Bool {
  require rule.connects(scene, goal)

  rule.allows(scene, step)
    and shortest_way(rule, scene.after(step), goal).size < shortest_way(rule, scene, goal).size
}

// Whether a step can be taken back in `scene` as it stands, and leaves a shorter way from `start`.
pub fn can_undo(rule: Rule, start: Scene, scene: Scene, step: Change) -> Bool {
  require rule.connects(start, scene)

  back = step.undone()
  rule.allows(scene, back)
    and shortest_way(rule, start, scene.after(back)).size < shortest_way(rule, start, scene).size
}

// ## The search, for a face-to-face strip
// A move can always be put off until its character's next handover, or to the end. So the search
// only chooses meetings, and drops any that leave too little room for what still differs.

// An object's holder and `taker` go to `place`, unless they're there, and the object changes hands.
data Meeting { object: Size, taker: Size, place: Size }

// The start of a way, and the scene that it leads to.
data Attempt { steps: List<Change>, scene: Scene }

// Finds a way of at most `room` changes, if there is one.
fn search(from: Scene, to: Scene, room: Size) -> List<Change>? {
  require Rule.face_to_face.connects(from, to)

  meetings = possible_meetings(from, to)
  var attempts: List<Attempt> = [Attempt { steps: [], scene: from }]
  while attempts.pop() is some(attempt) {
    Attempt { steps, scene } = attempt
    spare = room - steps.size - distance(scene, to)
    if spare < 0 { continue }
    if scene.holders == to.holders { return steps + changes(scene, to) }

    // The most direct goes on top, to be tried first.
    var useful = meetings.filter(it => it.is_useful(scene, to) and it.detour(scene, to) <= spare)
    useful.sort_by(it => it.detour(scene, to))
    for _, meeting in reverse useful {
      attempts.push(Attempt { steps: steps + meeting.steps(scene), scene: meeting.outcome(scene) })
    }
  }

  none
}

fn possible_meetings(from: Scene, to: Scene) -> List<Meeting> {
  last = last_place(from, to)
  var meetings = List<Meeting>()
  for object, holder in from.holders {
    if holder == to.holders[object] { continue }
    for taker in 0..from.places.size {
      for place in 0..=last { meetings.push(Meeting { object, taker, place }) }
    }
  }

  meetings
}

// The cast may have places after the last that either scene uses, but going there never helps.
pub fn last_place(from: Scene, to: Scene) -> Size {
  max(from.places.max() else 0, to.places.max() else 0)
}

// An object that has reached its last holder never needs to leave them.
fn Meeting.is_useful(self, scene: Scene, goal: Scene) -> Bool {
  giver = scene.holders[@object]
  giver != @taker and giver != goal.holders[@object]
}

// How many changes this adds to a way, beyond one for each difference from the goal.
fn Meeting.detour(self, scene: Scene, goal: Scene) -> Int {
  giver = scene.holders[@object]
  extra_trips(scene.places[giver], @place, goal.places[giver])
    + extra_trips(scene.places[@taker], @place, goal.places[@taker])
    + Int(@taker != goal.holders[@object])
}

fn extra_trips(from: Size, via: Size, to: Size) -> Int {
  Int(from != via) + Int(via != to) - Int(from != to)
}

fn Meeting.steps(self, scene: Scene) -> List<Change> {
  giver = scene.holders[@object]
  var steps = List<Change>()
  if scene.places[giver] != @place { steps.push(:moves(giver, scene.places[giver], @place)) }
  if scene.places[@taker] != @place { steps.push(:moves(@taker, scene.places[@taker], @place)) }
  steps.push(:changes_hands(@object, giver, @taker))
  steps
}

fn Meeting.outcome(self, scene: Scene) -> Scene {
  var next = scene
  next.places[scene.holders[@object]] = @place
  next.places[@taker] = @place
  next.holders[@object] = @taker
  next
}
