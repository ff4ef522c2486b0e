// `is_bridgeable` only counts changes. These lemmas show that it's true of just the strips that can
// be finished by the rule for two panels in a row, which is `lets_follow`.
part of continuity

// Whether `run` has a scene for every panel, keeps those that are written, and obeys the rule.
spec fn finishes(rule: Rule, run: [Scene], scenes: [Scene?]) -> Bool {
  run.size == scenes.size
    and every i in 0..run.size { scenes[i] is none or scenes[i] == run[i] }
    and every i in 1..run.size { rule.lets_follow(run[i - 1], run[i]) }
}

// A strip that's accepted never leaves its writers stuck: following the suggestions finishes it.
pub fn finish(rule: Rule, scenes: [Scene?]) -> List<Scene> {
  proved require is_bridgeable(rule, scenes)
  claim finishes(rule, result, scenes)
  claim never panics
  claim terminates

  var filled = scenes.list(), run = List<Scene>()
  for position in 0..scenes.size {
    invariant is_bridgeable(rule, filled) and filled.size == scenes.size and run.size == position
    invariant every i in 0..scenes.size { scenes[i] is none or scenes[i] == filled[i] }
    invariant every i in 0..position { filled[i] == run[i] }

    scene = copy filled[position] else suggest(rule, filled, position)
    filled[position] = scene
    run.push(scene)
  }

  prove every i in 1..run.size { rule.lets_follow(run[i - 1], run[i]) } by {
    one_panel_apart(rule, run[i - 1], run[i])
  }

  run
}

// Nothing is refused needlessly: if there's any way to finish a strip, it's accepted.
pub proof fn any_finish_will_do(rule: Rule, run: [Scene], scenes: [Scene?]) {
  require scenes.size >= 2, scenes[0] is not none, scenes[scenes.size - 1] is not none
  require finishes(rule, run, scenes), rule.connects(run[0], run[0])
  claim is_bridgeable(rule, scenes)

  prove every later in 0..run.size {
    every earlier in 0..later { can_reach(rule, run[earlier], run[later], later - earlier) }
  } by {
    each_step_counts(rule, run, earlier, later)
  }
}

proof fn each_step_counts(rule: Rule, run: [Scene], from: Int, to: Int) {
  require 0 <= from < to < run.size, every i in 1..run.size { rule.lets_follow(run[i - 1], run[i]) }
  require rule.connects(run[0], run[0])
  claim rule.connects(run[from], run[to]) and fewest(rule, run[from], run[to]) <= to - from

  one_panel_apart(rule, run[to - 1], run[to])
  if from < to - 1 {
    each_step_counts(rule, run, from, to - 1)
    no_shorter_by(rule, run[from], run[to - 1], run[to])
  }
}

// A scene that's within reach of its nearest neighbors is within reach of every written panel,
// since the others can be reached from those.
proof fn nearest_are_enough(rule: Rule, scenes: [Scene?], position: Size, scene: Scene) {
  require is_open(rule, scenes, position),
    scenes[0] is some(opening) and rule.connects(scene, opening)

  spec previous = anchor_before(rule, scenes, position)
  spec next = anchor_after(rule, scenes, position)
  claim is_bridgeable(rule, scenes.with_item_at(position, scene))
    == (fewest(rule, previous.scene, scene) <= position - previous.position
      and fewest(rule, scene, next.scene) <= next.position - position)

  prove every other in scenes {
    if other is some(far) {
      fewest(rule, far, scene)
          <= fewest(rule, far, previous.scene) + fewest(rule, previous.scene, scene)
        and fewest(rule, scene, far)
          <= fewest(rule, scene, next.scene) + fewest(rule, next.scene, far)
    }
  } by {
    if other is some(far) {
      no_shorter_by(rule, far, previous.scene, scene)
      no_shorter_by(rule, scene, next.scene, far)
    }
  }
}

// The same goes for whether it would fit without the rule, which never makes a way shorter.
proof fn nearest_are_enough_without_meeting(
  rule: Rule,
  scenes: [Scene?],
  position: Size,
  scene: Scene,
) {
  require is_open(rule, scenes, position), scenes[0] is some(opening) and scene.is_like(opening)

  spec previous = anchor_before(rule, scenes, position)
  spec next = anchor_after(rule, scenes, position)
  claim is_bridgeable(:anywhere, scenes.with_item_at(position, scene))
    == (distance(previous.scene, scene) <= position - previous.position
      and distance(scene, next.scene) <= next.position - position)

  prove is_bridgeable(:anywhere, scenes)
  prove every other in scenes {
    if other is some(far) {
      distance(far, scene) <= distance(far, previous.scene) + distance(previous.scene, scene)
        and distance(scene, far) <= distance(scene, next.scene) + distance(next.scene, far)
    }
  } by {
    if other is some(far) {
      no_shortcut(far, previous.scene, scene)
      no_shortcut(scene, next.scene, far)
    }
  }
}
