// How things stand in one panel, and what has to change to get from there to another.
part scene_proofs

// Characters, places and objects go by their positions in the strip's cast. An object has one
// holder, and is wherever they are, so there's no way to write down an object in two places.
pub data Scene {
  places: List<Size>,   // where each character is
  holders: List<Size>,  // which character holds each object
}

// Between one panel and the next, at most one of these can happen.
pub type Change =
  | moves(character: Size, from: Size, to: Size)
  | changes_hands(object: Size, from: Size, to: Size)

pub fn Change.undone(self) -> Change {
  match self {
    :moves(character, from, to) => :moves(character, to, from)
    :changes_hands(object, from, to) => :changes_hands(object, to, from)
  }
}

// Whether both scenes have as many characters, and as many objects.
pub fn Scene.is_like(self, other: Scene) -> Bool {
  @places.size == other.places.size and @holders.size == other.holders.size
}

// The fewest changes that lead from one scene to the other, if nobody has to meet.
pub fn distance(from: Scene, to: Scene) -> Int {
  require from.is_like(to)

  mismatches(from.places, to.places) + mismatches(from.holders, to.holders)
}

fn mismatches(these: [Size], those: [Size]) -> Int {
  require these.size == those.size
  claim result == range_list(0, these.size).count(i => these[i] != those[i])

  var count = 0
  for i in 0..these.size {
    if these[i] != those[i] { count += 1 }
  }

  count
}

// Lists those changes, with the moves first.
pub fn changes(from: Scene, to: Scene) -> List<Change> {
  require from.is_like(to)
  claim result.size == distance(from, to)
  claim every change in result { change.leads(from, to) }
  claim every later in 0..result.size {
    every earlier in 0..later { result[earlier] != result[later] }
  }

  claim every i, place in from.places {
    place == to.places[i] or result.has(:moves(i, place, to.places[i]))
  }

  claim every i, holder in from.holders {
    holder == to.holders[i] or result.has(:changes_hands(i, holder, to.holders[i]))
  }

  var found = List<Change>()
  for character, place in from.places {
    invariant found.size == range_list(0, character).count(i => from.places[i] != to.places[i])

    goal = to.places[character]
    if place != goal { found.push(:moves(character, place, goal)) }
  }

  for object, holder in from.holders {
    invariant found.size
      == mismatches(from.places, to.places)
        + range_list(0, object).count(i => from.holders[i] != to.holders[i])

    goal = to.holders[object]
    if holder != goal { found.push(:changes_hands(object, holder, goal)) }
  }

  found
}

// Whether this change starts as things stand in one scene, and ends as they stand in the other.
pub spec fn Change.leads(self, start: Scene, end: Scene) -> Bool {
  match self {
    :moves(character, from, to) =>
      from != to and start.places.get(character) == from and end.places.get(character) == to
    :changes_hands(object, from, to) =>
      from != to and start.holders.get(object) == from and end.holders.get(object) == to
  }
}

pub fn Scene.after(self, change: Change) -> Scene {
  var next = self
  match change {
    :moves(character, _, to) => next.places[character] = to
    :changes_hands(object, _, to) => next.holders[object] = to
  }

  next
}

// Whether each character and object stands as in one of two other scenes.
pub spec fn Scene.is_mix_of(self, one: Scene, other: Scene) -> Bool {
  (every i, place in @places { one.places.get(i) == place or other.places.get(i) == place })
    and every i, holder in @holders {
      one.holders.get(i) == holder or other.holders.get(i) == holder
    }
}

// SPEC.md's rule for two panels in a row, written without `distance`.
pub spec fn Scene.may_lead_to(self, next: Scene) -> Bool {
  (next.holders == @holders and differ_once(@places, next.places))
    or (next.places == @places and differ_once(@holders, next.holders))
}

spec fn differ_once(these: [Size], those: [Size]) -> Bool {
  these.size == those.size and every i in 0..these.size {
    every j in 0..i { these[i] == those[i] or these[j] == those[j] }
  }
}
