// How a slot may change, whichever mutation changes it. `State.rules` holds every save to these.
// They don't call the code that they check.
import ./slot { Slot }
import ./strip { Strip }

// Whether `rule` allows what happened to each slot of a strip that was there before and after.
pub fn all_slots(before: Strip?, after: Strip?, rule: fn(Slot, Slot) -> Bool) -> Bool {
  (some(was), some(is_now)) = (before, after) else return true
  every i in 0..min(was.slots.size, is_now.slots.size) {
    was.slots[i] == is_now.slots[i] or rule(was.slots[i], is_now.slots[i])
  }
}

pub fn is_fair_claim(before: Slot, after: Slot, user_id: Str, now: Moment) -> Bool {
  :held(hold) = after else return true
  hold.writer_id == user_id and match before {
    :empty => true
    :held(earlier) => earlier.writer_id == user_id or earlier.until <= now
    :written(_) => false
  }
}

pub fn is_cleared_by_its_writer(before: Slot, after: Slot, user_id: Str) -> Bool {
  match (before, after) {
    (:held(hold), :empty) => hold.writer_id == user_id
    (:written(written), :empty) => written.writer_id == user_id
    else => true
  }
}

pub fn is_written_by_its_holder(before: Slot, after: Slot, user_id: Str) -> Bool {
  :written(written) = after else return true
  written.writer_id == user_id and match before {
    :empty => false
    :held(hold) => hold.writer_id == user_id
    :written(earlier) => earlier.writer_id == user_id and earlier.panel.scene == written.panel.scene
  }
}
