// Whether a strip can still be finished. The page and the server both go by these functions, so
// what a writer is told as they work is what the server then decides.
//
// Each takes a strip's rule, and its scenes in order, with none for a panel that isn't written. A
// panel's position counts from 0.
part continuity_proofs

import ./cast { Cast }
import ./scene { Change, Scene, changes, distance, no_shortcut }
import ./way {
  Rule, fewest, is_way, is_within, last_place, no_shorter_by, one_panel_apart, shortest_way,
  step_toward,
}

// Whether the strip has both its ends, and there are enough panels between any two that are
// written for all that has to change. continuity_proofs.stet shows that this is just when it can be
// finished.
pub spec fn is_bridgeable(rule: Rule, scenes: [Scene?]) -> Bool {
  scenes.size >= 2
    and scenes[0] is not none
    and scenes[scenes.size - 1] is not none
    and every later in 0..scenes.size {
      every earlier in 0..later {
        can_reach(rule, scenes[earlier], scenes[later], later - earlier)
      }
    }
}

spec fn can_reach(rule: Rule, from: Scene?, to: Scene?, steps: Int) -> Bool {
  (some(start), some(end)) = (from, to) else return true
  rule.connects(start, end) and fewest(rule, start, end) <= steps
}

// Works that out. A strip's type runs this, so it only searches from each written panel to the
// next.
pub fn has_room_for_every_gap(rule: Rule, scenes: [Scene?]) -> Bool {
  claim result == is_bridgeable(rule, scenes)
  claim never panics
  claim terminates

  if scenes.size < 2 or scenes[0] is none or scenes[scenes.size - 1] is none { return false }
  var previous = 0
  for position in 1..scenes.size {
    invariant 0 <= previous < position and scenes[previous] is not none
    invariant every between in previous + 1..position { scenes[between] is none }
    invariant every later in 0..position {
      every earlier in 0..later {
        can_reach(rule, scenes[earlier], scenes[later], later - earlier)
      }
    }

    (some(start), some(end)) = (scenes[previous], scenes[position]) else continue
    if not (rule.connects(start, end) and is_within(rule, start, end, position - previous)) {
      return false
    }

    prove every earlier in 0..position {
      can_reach(rule, scenes[earlier], scenes[position], position - earlier)
    } by {
      if earlier < previous and scenes[earlier] is some(far) {
        no_shorter_by(rule, far, start, end)
      }
    }

    previous = position
  }

  true
}

// What's unexplained between the panels at two positions, as one shortest way across.
pub data Gap { from: Size, to: Size, changes: List<Change> }

// How many changes there's room for, at one from each panel to the next.
pub fn Gap.room(self) -> Int { @to - @from }

// This is negative if the gap can't be bridged.
pub fn Gap.spare(self) -> Int { @room() - @changes.size }

// Whether this runs from one written panel to the next that's written, and lists a shortest way
// from one to the other.
pub spec fn Gap.is_true_of(self, rule: Rule, scenes: [Scene?]) -> Bool {
  @from < @to < scenes.size
    and (every between in @from + 1..@to { scenes[between] is none })
    and scenes[@from] is some(start)
    and scenes[@to] is some(end)
    and rule.connects(start, end)
    and is_way(rule, start, @changes, end)
    and @changes.size == fewest(rule, start, end)
    and (rule is :face_to_face or @changes == changes(start, end))
}

// The gaps that a new panel would leave, back to the nearest written panel and on to the next.
pub data Fit {
  before: Gap,
  after: Gap,
  is_good_without_meeting: Bool,  // Whether it would fit if objects could change hands anywhere.
}

// The first of them that can't be bridged.
pub fn Fit.broken_gap(self) -> Gap? {
  // A refusal blames a side that really has more changes than there's room for.
  claim if result is some(gap) {
    (gap == @before or gap == @after) and gap.changes.size > gap.to - gap.from
  }

  if @before.spare() < 0 { @before } else if @after.spare() < 0 { @after } else { none }
}

pub fn Fit.is_good(self) -> Bool { @broken_gap() is none }

// Whether `position` is an empty panel of a strip that can be finished.
pub fn is_open(rule: Rule, scenes: [Scene?], position: Size) -> Bool {
  has_room_for_every_gap(rule, scenes) and position < scenes.size and scenes[position] is none
}

// A written panel's position and scene.
data Anchor { position: Size, scene: Scene }

fn anchor_before(rule: Rule, scenes: [Scene?], position: Size) -> Anchor {
  require is_open(rule, scenes, position)
  claim result.position < position and scenes[result.position] == result.scene
  claim every between in result.position + 1..position { scenes[between] is none }

  for earlier in reverse 0..position {
    if scenes[earlier] is some(scene) { return Anchor { position: earlier, scene } }
  }

  panic("the first panel is written")
}

fn anchor_after(rule: Rule, scenes: [Scene?], position: Size) -> Anchor {
  require is_open(rule, scenes, position)
  claim position < result.position < scenes.size and scenes[result.position] == result.scene
  claim every between in position..result.position { scenes[between] is none }

  for later in position..scenes.size {
    if scenes[later] is some(scene) { return Anchor { position: later, scene } }
  }

  panic("the last panel is written")
}

// Checks a scene against the nearest written panel on each side.
pub fn fit(rule: Rule, scenes: [Scene?], position: Size, scene: Scene) -> Fit {
  require is_open(rule, scenes, position),
    scenes[0] is some(opening) and rule.connects(scene, opening)

  spec with_it = scenes.with_item_at(position, scene)
  claim result.before.to == position and result.before.is_true_of(rule, with_it)
  claim result.after.from == position and result.after.is_true_of(rule, with_it)

  // Those two are enough to tell whether the whole strip could still be finished.
  claim result.is_good() == is_bridgeable(rule, with_it)
  claim result.is_good_without_meeting == is_bridgeable(:anywhere, with_it)
  claim never panics

  (previous, next) = (anchor_before(rule, scenes, position), anchor_after(rule, scenes, position))
  proof nearest_are_enough(rule, scenes, position, scene)
  proof nearest_are_enough_without_meeting(rule, scenes, position, scene)
  Fit {
    before: Gap {
      from: previous.position,
      to: position,
      changes: shortest_way(rule, previous.scene, scene),
    },
    after: Gap {
      from: position,
      to: next.position,
      changes: shortest_way(rule, scene, next.scene),
    },
    is_good_without_meeting: distance(previous.scene, scene) <= position - previous.position
      and distance(scene, next.scene) <= next.position - position,
  }
}

// A scene for a writer to start from. It's the previous panel's, with only as many changes as it
// takes to fit.
pub fn suggest(rule: Rule, scenes: [Scene?], position: Size) -> Scene {
  require is_open(rule, scenes, position)

  // So no writer is ever handed a panel that can't be written.
  claim is_bridgeable(rule, scenes.with_item_at(position, result))

  // It brings in no place or character of its own, so it keeps to the strip's cast.
  spec start = anchor_before(rule, scenes, position).scene
  spec end = anchor_after(rule, scenes, position).scene
  claim if rule is :anywhere { result.is_mix_of(start, end) }
  claim every cast: Cast {
    if cast.can_play(start) and cast.can_play(end) { cast.can_play(result) }
  }

  // No scene that fits is fewer changes from the previous panel's.
  claim every other: Scene {
    if rule.connects(other, start) and is_bridgeable(rule, scenes.with_item_at(position, other)) {
      fewest(rule, start, result) <= fewest(rule, start, other)
    }
  }

  claim never panics
  claim terminates

  (previous, next) = (anchor_before(rule, scenes, position), anchor_after(rule, scenes, position))
  var scene = copy previous.scene
  while not is_within(rule, scene, next.scene, next.position - position) {
    decreases fewest(rule, scene, next.scene)
    invariant rule.connects(scene, next.scene)
    invariant last_place(scene, end) <= last_place(start, end)
    invariant if rule is :anywhere { scene.is_mix_of(start, end) }
    invariant fewest(rule, previous.scene, scene) <= position - previous.position
    invariant fewest(rule, previous.scene, scene) + fewest(rule, scene, next.scene)
      <= next.position - previous.position
    invariant fewest(rule, previous.scene, scene) + fewest(rule, scene, next.scene)
      == fewest(rule, previous.scene, next.scene)
    invariant fewest(rule, previous.scene, scene) == 0
      or fewest(rule, scene, next.scene) >= next.position - position

    closer = step_toward(rule, scene, next.scene)
    proof no_shorter_by(rule, previous.scene, scene, closer)
    proof no_shorter_by(rule, previous.scene, closer, next.scene)
    scene = closer
  }

  prove every place in scene.places { place <= last_place(start, end) }

  // Any scene that fits has to come at least as near to the next panel's.
  prove every other: Scene {
    if rule.connects(other, start) and is_bridgeable(rule, scenes.with_item_at(position, other)) {
      fewest(rule, start, scene) <= fewest(rule, start, other)
    }
  } by {
    if rule.connects(other, start) {
      nearest_are_enough(rule, scenes, position, other)
      no_shorter_by(rule, start, other, next.scene)
    }
  }

  proof nearest_are_enough(rule, scenes, position, scene)
  scene
}

// The stretches of panels that aren't written yet, in order.
pub fn gaps(rule: Rule, scenes: [Scene?]) -> List<Gap> {
  require has_room_for_every_gap(rule, scenes)
  claim every gap in result { gap.is_true_of(rule, scenes) and gap.to - gap.from >= 2 }
  claim every i in 1..result.size { result[i - 1].to <= result[i].from }

  // No empty panel is left out, so the list is only empty when the strip is finished.
  claim every position, scene in scenes {
    scene is not none or any gap in result { gap.from < position < gap.to }
  }

  // Writers are never shown a gap that they can't bridge.
  claim every gap in result { gap.spare() >= 0 }
  claim never panics

  var found = List<Gap>()
  for position in 1..scenes.size {
    if scenes[position - 1] is some(start) and scenes[position] is none {
      next = anchor_after(rule, scenes, position)
      found.push(Gap {
        from: position - 1,
        to: next.position,
        changes: shortest_way(rule, start, next.scene),
      })
    }
  }

  found
}
