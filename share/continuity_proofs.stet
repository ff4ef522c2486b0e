// `is_bridgeable` only counts differences. These lemmas show that it's true of just the strips that
// can be finished by the brief's rule, which is `may_lead_to`.
part of continuity

// Whether `run` has a scene for every panel, keeps those that are written, and obeys the rule.
spec fn finishes(run: [Scene], scenes: [Scene?]) -> Bool {
  run.size == scenes.size
    and every i in 0..run.size { scenes[i] is none or scenes[i] == run[i] }
    and every i in 1..run.size { run[i - 1].may_lead_to(run[i]) }
}

// A strip that's accepted never leaves its writers stuck: following the suggestions finishes it.
pub spec fn finish(scenes: [Scene?]) -> List<Scene> {
  require is_bridgeable(scenes)
  claim finishes(result, scenes)

  var filled = scenes.list(), run = List<Scene>()
  for position in 0..scenes.size {
    invariant is_bridgeable(filled) and filled.size == scenes.size and run.size == position
    invariant every i in 0..scenes.size { scenes[i] is none or scenes[i] == filled[i] }
    invariant every i in 0..position { filled[i] == run[i] }

    scene = copy filled[position] else suggest(filled, position)
    filled[position] = scene
    run.push(scene)
  }

  prove every i in 1..run.size { run[i - 1].may_lead_to(run[i]) } by {
    one_change_apart(run[i - 1], run[i])
  }

  run
}

// Nothing is refused needlessly: if there's any way to finish a strip, it's accepted.
pub proof fn any_finish_will_do(run: [Scene], scenes: [Scene?]) {
  require scenes.size >= 2, scenes[0] is not none, scenes[scenes.size - 1] is not none
  require finishes(run, scenes)
  claim is_bridgeable(scenes)

  prove every later in 0..run.size {
    every earlier in 0..later { can_reach(run[earlier], run[later], later - earlier) }
  } by {
    each_step_counts(run, earlier, later)
  }
}

proof fn each_step_counts(run: [Scene], from: Int, to: Int) {
  require 0 <= from < to < run.size, every i in 1..run.size { run[i - 1].may_lead_to(run[i]) }
  claim run[from].is_like(run[to]) and distance(run[from], run[to]) <= to - from

  one_change_apart(run[to - 1], run[to])
  if from < to - 1 {
    each_step_counts(run, from, to - 1)
    no_shortcut(run[from], run[to - 1], run[to])
  }
}

// A scene that's within reach of its nearest neighbors is within reach of every written panel,
// since the others can be reached from those.
proof fn nearest_are_enough(scenes: [Scene?], position: Size, scene: Scene) {
  require is_open(scenes, position), scenes[0] is some(opening) and scene.is_like(opening)

  spec previous = anchor_before(scenes, position)
  spec next = anchor_after(scenes, position)
  claim is_bridgeable(scenes.with_item_at(position, scene))
    == (distance(previous.scene, scene) <= position - previous.position
      and distance(scene, next.scene) <= next.position - position)

  prove every other in scenes {
    if other is some(far) {
      distance(far, scene) <= distance(far, previous.scene) + distance(previous.scene, scene)
        and distance(scene, far) <= distance(scene, next.scene) + distance(next.scene, far)
    }
  } by {
    if other is some(far) {
      no_shortcut(far, previous.scene, scene)
      no_shortcut(scene, next.scene, far)
    }
  }
}
