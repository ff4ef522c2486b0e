// What's true of the distance between two scenes. The proofs about ways and gaps build on these.
part of scene

// A distance of at most one means just that: one character moves, or one object changes hands.
pub proof fn one_change_apart(from: Scene, to: Scene) {
  require from.is_like(to)
  claim (distance(from, to) <= 1) == from.may_lead_to(to)
}

// Going by way of a third scene never takes fewer changes.
pub proof fn no_shortcut(from: Scene, via: Scene, to: Scene) {
  require from.is_like(via), via.is_like(to)
  claim distance(from, to) <= distance(from, via) + distance(via, to)
}

// Unless a strip is face to face, the editor has a button beside each unexplained change, which
// makes it now or undoes it. Either leaves one change fewer on that side.
pub proof fn one_fewer(from: Scene, to: Scene, change: Change) {
  require from.is_like(to), changes(from, to).has(change)
  claim distance(from.after(change), to) == distance(from, to) - 1
  claim distance(from, to.after(change.undone())) == distance(from, to) - 1

  prove change.leads(from, to)

  match change {
    :moves(character, _, _) => one_mismatch_fewer(from.places, to.places, character)
    :changes_hands(object, _, _) => one_mismatch_fewer(from.holders, to.holders, object)
  }
}

proof fn one_mismatch_fewer(these: [Size], those: [Size], at: Size) {
  require these.size == those.size, at < these.size, these[at] != those[at]
  claim mismatches(these.with_item_at(at, those[at]), those) == mismatches(these, those) - 1
  claim mismatches(these, those.with_item_at(at, these[at])) == mismatches(these, those) - 1
}

pub proof fn mismatches_after(these: [Size], those: [Size], at: Size, value: Size) {
  require these.size == those.size, at < these.size
  claim mismatches(these.with_item_at(at, value), those)
    == mismatches(these, those) - Int(these[at] != those[at]) + Int(value != those[at])
}
