// What a way is, and how short one can be. None of this knows how the search works.
part of way

// The ticket's rule for two panels in a row, written without `allows`.
pub spec fn Rule.lets_follow(self, scene: Scene, next: Scene) -> Bool {
  scene.may_lead_to(next)
    and (self is :anywhere or every object, holder in scene.holders {
      next.holders.get(object) == holder
        or (next.holders.get(object) is some(taker)
          and scene.places.get(holder) is some(place)
          and scene.places.get(taker) == place)
    })
}

// Whether each step is allowed when its turn comes, and they end at `to`.
pub spec fn is_way(rule: Rule, from: Scene, steps: [Change], to: Scene) -> Bool {
  first = steps.first() else return from == to
  rule.allows(from, first) and is_way(rule, changed(from, first), steps[1..], to)
}

// Whether any run of at most `room` allowed changes leads from one scene to the other.
spec fn reaches(rule: Rule, from: Scene, to: Scene, room: Int) -> Bool {
  if room <= 0 { return room == 0 and from == to }
  from == to or any change: Change {
    rule.allows(from, change) and reaches(rule, changed(from, change), to, room - 1)
  }
}

spec fn changed(scene: Scene, change: Change) -> Scene {
  require Rule.anywhere.allows(scene, change)

  match change {
    :moves(character, _, to) => Scene { ..scene, places: scene.places.with_item_at(character, to) }
    :changes_hands(object, _, to) => Scene {
      ..scene,
      holders: scene.holders.with_item_at(object, to),
    }
  }
}

// The fewest changes that lead from one scene to the other under the rule.
pub spec fn fewest(rule: Rule, from: Scene, to: Scene) -> Int {
  require rule.connects(from, to)

  least_room(rule, from, to, most_needed(from))
}

spec fn least_room(rule: Rule, from: Scene, to: Scene, room: Int) -> Int {
  if room > 0 and reaches(rule, from, to, room - 1) {
    least_room(rule, from, to, room - 1)
  } else {
    room
  }
}

// Going by way of a third scene never takes fewer changes.
pub proof fn no_shorter_by(rule: Rule, from: Scene, via: Scene, to: Scene) {
  require rule.connects(from, via), rule.connects(via, to)
  claim fewest(rule, from, to) <= fewest(rule, from, via) + fewest(rule, via, to)
}

// Needing at most one change means just that one panel may follow the other.
pub proof fn one_panel_apart(rule: Rule, from: Scene, to: Scene) {
  require rule.connects(from, to)
  claim (fewest(rule, from, to) <= 1) == rule.lets_follow(from, to)
}
