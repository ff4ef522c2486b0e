// How a strip may change, whichever mutation changes it. `State.rules` holds every save to these.
// `before` is none for a new strip, and `after` is none for one that's deleted. They decide for
// themselves who may do what, so that a slip in access.stet can't loosen them.
import server/private_rows { Private }
import server/saved_state { Tx }
import ../share/lettering { is_visible }
import ./roles { Role }
import ./slot { Slot, TakenOut, Written }
import ./strip { Strip }

pub fn starts_as_own(before: Strip?, after: Strip?, tx: Tx) -> Bool {
  (none, some(strip)) = (before, after) else return true
  strip.host_id == tx.user_id and strip.slots.all(slot => match slot {
    :empty => true
    :held(_) => false
    :written(written) => written.writer_id == tx.user_id
  })
}

pub fn keeps_frame(before: Strip?, after: Strip?) -> Bool {
  (some(was), some(strip)) = (before, after) else return true
  last = was.slots.size - 1
  strip.host_id == was.host_id
    and strip.cast == was.cast
    and strip.rule == was.rule
    and strip.slots.size == was.slots.size
    and strip.slots[0].scene() == was.slots[0].scene()
    and strip.slots[last].scene() == was.slots[last].scene()
}

pub fn manages_own(before: Strip?, after: Strip?, tx: Tx) -> Bool {
  was = before else return true
  after?.heading == was.heading or is_in_charge(was, tx)
}

pub fn claims_fairly(before: Strip?, after: Strip?, tx: Tx) -> Bool {
  all_changed_slots(before, after, (_, was, slot) => match (was, slot) {
    (:empty, :held(hold)) => hold.writer_id == tx.user_id
    (:held(earlier), :held(hold)) =>
      hold.writer_id == tx.user_id and (earlier.writer_id == tx.user_id or earlier.until <= tx.now)
    (:written(_), :held(_)) => false
    else => true
  })
}

// `claims_fairly` goes by the saved `until`, so a claim that ended sooner would be snatched from a
// writer at work, and one that ended later would stall the strip.
pub fn claims_for_30_minutes(before: Strip?, after: Strip?, tx: Tx) -> Bool {
  all_changed_slots(before, after, (_, _, slot) => match slot {
    :held(hold) => hold.until == tx.now + 30m
    else => true
  })
}

// `kept_at` gives what a place kept before the change.
pub fn writes_own(before: Strip?, after: Strip?, tx: Tx, kept_at: fn(Size) -> TakenOut?) -> Bool {
  strip = before else return true
  all_changed_slots(before, after, (position, was, slot) => match (was, slot) {
    (:empty, :written(written)) => puts_back_own(strip, kept_at(position), written, tx)
    (:held(hold), :written(written)) => (hold.writer_id == tx.user_id
        and written.writer_id == tx.user_id)
      or (hold.until <= tx.now and puts_back_own(strip, kept_at(position), written, tx))
    (:written(earlier), :written(written)) => earlier.writer_id == tx.user_id
      and written.writer_id == tx.user_id
      and written.panel.scene == earlier.panel.scene
    else => true
  })
}

// Whether they took out just this panel, and still could.
fn puts_back_own(strip: Strip, kept: TakenOut?, written: Written, tx: Tx) -> Bool {
  kept == Private(tx.user_id, written)
    and (written.writer_id == tx.user_id or is_in_charge(strip, tx))
}

pub fn clears_own(before: Strip?, after: Strip?, tx: Tx) -> Bool {
  if before is some(strip) and is_in_charge(strip, tx) { return true }
  all_changed_slots(before, after, (_, was, slot) => match (was, slot) {
    (:held(hold), :empty) => hold.writer_id == tx.user_id
    (:written(written), :empty) => written.writer_id == tx.user_id
    else => true
  })
}

// `kept_at` gives what a place keeps after the change.
pub fn keeps_last_taken_out(
  before: Strip?,
  after: Strip?,
  tx: Tx,
  kept_at: fn(Size) -> TakenOut?,
) -> Bool {
  all_changed_slots(before, after, (position, was, slot) => match (was, slot) {
    (:written(written), :empty) => kept_at(position) == Private(tx.user_id, written)
    (:empty | :held(_), :written(_)) => kept_at(position) is none
    else => true
  })
}

// Whether what a place keeps may become `kept`. It can't be made up, edited, handed to someone else
// or forgotten early.
pub fn is_kept_fairly(
  before: Strip?,
  after: Strip?,
  position: Size,
  kept: TakenOut?,
  tx: Tx,
) -> Bool {
  (was, slot) = (before?.slots.get(position), after?.slots.get(position))
  if kept is none { return after is none or slot is some(:written(_)) }
  was is some(:written(written)) and slot is some(:empty) and kept == Private(tx.user_id, written)
}

// A strip's type lets some invisible text by, so that what earlier builds saved can still be read.
pub fn shows_its_text(before: Strip?, after: Strip?) -> Bool {
  strip = after else return true
  (before?.heading.title == strip.heading.title or is_visible(strip.heading.title))
    and every i in 1..strip.slots.size - 1 {
      before?.slots.get(i) == strip.slots[i] or not has_nothing_to_read(strip.slots[i])
    }
}

fn has_nothing_to_read(slot: Slot) -> Bool {
  :written(written) = slot else return false
  words = written.panel.words
  not (is_visible(words.caption) or words.lines.any(line => is_visible(line.text)))
}

fn is_in_charge(strip: Strip, tx: Tx) -> Bool {
  strip.host_id == tx.user_id or tx.role >= Role.staff.rank()
}

fn all_changed_slots(before: Strip?, after: Strip?, rule: fn(Size, Slot, Slot) -> Bool) -> Bool {
  (some(was), some(strip)) = (before, after) else return true
  every i in 0..min(was.slots.size, strip.slots.size) {
    was.slots[i] == strip.slots[i] or rule(i, was.slots[i], strip.slots[i])
  }
}
