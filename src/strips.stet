// Reading a strip, and what its host does.
import calls { Edit, Seen }
import server/backend { Now, Tx, User }
import server/private_rows { Private }
import ../share/cast { Cast }
import ../share/heading { Heading }
import ../share/lettering { is_visible }
import ../share/panel { Panel }
import ../share/setup { Pitch }
import ../share/way { Rule }
import ./access
import ./account
import ./allowance
import ./roles { Role }
import ./slot { Slot, Written }
import ./state { State }
import ./strip { Strip }

// A strip as one person sees it.
pub data ShownStrip {
  id: Text,
  heading: Heading,
  host: Text,
  cast: Cast,
  rule: Rule,
  slots: List<ShownSlot>,
  may_manage: Bool,
  loss: Loss,
}

// `clearable` is what to pass to panels.clear, and `restorable` to panels.put_back. Each is none if
// they may not.
pub data ShownSlot {
  key position: Size,
  status: Status,
  is_mine: Bool,
  clearable: Occupant?,
  restorable: Occupant?,
}

pub type Status = open | claimed(ShownClaim) | written(ShownPanel)

pub data ShownClaim { writer: Text, until: Moment, is_overdue: Bool }
pub data ShownPanel { writer: Text, panel: Panel }

spec fn ShownSlot.shows(self, slot: Slot) -> Bool {
  match slot {
    :written(saved) => @status is :written(shown) and shown.panel == saved.panel
    else => @status is not :written(_)
  }
}

// A claim or a panel, and the place that it's in or was taken out of. `panel` is none for a claim.
// The page sends one back to say which it means, when it clears a place or puts a panel back.
pub data Occupant { strip_id: Text, position: Size, writer_id: Text, panel: Panel? }

// What's in a place now. This is none if it's empty.
pub fn occupant(strip_id: Str, strip: Strip, position: Size) -> Occupant? {
  slot = strip.slot(position)
  Occupant { strip_id, position, writer_id: try slot.writer_id(), panel: slot.panel() }
}

// The same for a panel that has been taken out.
pub fn former_occupant(strip_id: Str, position: Size, written: Written) -> Occupant {
  Occupant { strip_id, position, writer_id: written.writer_id, panel: written.panel }
}

// Whether this is just what's in its place, which isn't an end, and they're its writer, the host or
// staff.
pub spec fn Occupant.is_clearable(self, db: State, user: User) -> Bool {
  strip = db.strips.row(@strip_id) else return false
  0 < @position < strip.slots.size - 1
    and (@writer_id == user.id or strip.host_id == user.id or user.role >= Role.staff.rank())
    and match strip.slots[@position] {
      :empty => false
      :held(hold) => @writer_id == hold.writer_id and @panel is none
      :written(written) => @writer_id == written.writer_id and @panel == written.panel
    }
}

// Whether this is the panel that they last took out of its place, they could still take it out, and
// the place is free.
pub spec fn Occupant.is_restorable(self, db: State, user: User, now: Moment) -> Bool {
  (some(strip), some(panel)) = (db.strips.row(@strip_id), @panel) else return false
  db.taken_out.row((@strip_id, @position))
      == Private(user.id, Written { writer_id: @writer_id, panel })
    and (@writer_id == user.id or strip.host_id == user.id or user.role >= Role.staff.rank())
    and strip.slots.get(@position) is some(slot)
    and slot.is_free(now)
}

export query get(user: User, db: State, now: Now, id: Text) -> ShownStrip {
  // The page checks a panel against this, so it has to have just what the server will go by.
  claim succeeds == (db.strips.row(id) is not none)
  claim if succeeds {
    db.strips.row(id) is some(saved)
      and result.cast == saved.cast
      and result.rule == saved.rule
      and result.loss == Loss(id, saved)
      and result.slots.size == saved.slots.size
      and every i, shown in result.slots { shown.position == i and shown.shows(saved.slots[i]) }
  }

  // They're offered each panel that they may put back, and are sent no other that was taken out.
  claim if succeeds {
    every i, shown in result.slots {
      every offer: Occupant {
        (shown.restorable == offer)
          == (offer.strip_id == id and offer.position == i and offer.is_restorable(db, user, now))
      }
    }
  }

  strip = access.strip(db, user, id)
  var slots = List<ShownSlot>()
  for position, slot in strip.slots {
    status = status_of(db, user, now, slot)
    may_clear =
      status is not :open and not strip.is_end(position) and access.may_clear(user, strip, position)
    kept = if slot.is_free(now) { access.restorable(db, user, id, strip, position) } else { none }

    slots.push(ShownSlot {
      position,
      status,
      is_mine: access.is_own(user, slot),
      clearable: if may_clear { occupant(id, strip, position) } else { none },
      restorable: kept.map(written => former_occupant(id, position, written)),
    })
  }

  ShownStrip {
    id,
    heading: strip.heading,
    host: account.name_of(db, strip.host_id),
    cast: strip.cast,
    rule: strip.rule,
    slots,
    may_manage: access.may_manage(user, strip),
    loss: Loss(id, strip),
  }
}

// A claim whose time is up looks open to everyone but its writer.
fn status_of(db: State, user: User, now: Moment, slot: Slot) -> Status {
  writer = account.name_of(db, slot.writer_id() else "")
  match slot {
    :written(written) => :written(ShownPanel { writer, panel: written.panel })
    :held(hold) if access.is_own(user, slot) or not slot.is_free(now) =>
      :claimed(ShownClaim { writer, until: hold.until, is_overdue: slot.is_free(now) })
    else => :open
  }
}

// Returns the new strip's id.
export mutation host(user: User, edit db: State, edit tx: Tx, pitch: Pitch) -> Text {
  claim succeeds
    == (is_visible(pitch.heading.title)
      and pitch.setup.problem() is none
      and allowance.today(old db, user.id, tx.now).strips < 100)
  claim if succeeds {
    db.strips.row(result) is some(strip)
      and strip.is_fresh_from(user.id, pitch.heading, pitch.setup)
  }

  allowance.count_strip(edit db, user.id, tx.now)
  id = tx.new_id()
  db.strips.insert(id, Strip(user.id, pitch.heading, pitch.setup))
  id
}

export mutation retitle(user: User, edit db: State, id: Text, heading: Edit<Heading>) -> Heading {
  claim if succeeds {
    (old db).strips.row(id) is some(was) and db.strips.row(id) == Strip { ..was, heading: result }
  }

  var strip = access.strip_to_manage(db, user, id)
  strip.retitle(heading.over(strip.heading))
  db.strips.put(id, strip)
  strip.heading
}

// What someone knew they were deleting. They're stopped if any panel has changed since.
pub data Loss { id: Text, panels: List<Panel?> }

fn Loss.new(id: Str, strip: Strip) -> Loss {
  Loss { id, panels: strip.slots.map(slot => slot.panel()) }
}

// So a delete destroys no panel but those that were on the screen.
pub proof fn a_loss_has_every_panel(id: Str, shown: Strip, saved: Strip, position: Size) {
  require Loss(id, shown) == Loss(id, saved), position < saved.slots.size
  claim if saved.slots[position] is :written(lost) {
    shown.slots.get(position) is some(:written(seen)) and seen.panel == lost.panel
  }
}

export mutation delete(user: User, edit db: State, seen: Seen<Loss>) {
  claim if succeeds {
    (old db).strips.row(seen.value.id) is some(was) and seen.value == Loss(seen.value.id, was)
  }

  claim if succeeds { db.strips.row(seen.value.id) is none }
  claim every other_id: Text {
    other_id == seen.value.id or db.strips.row(other_id) == (old db).strips.row(other_id)
  }

  id = seen.value.id
  strip = access.strip_to_manage(db, user, id)
  seen.check_unchanged(Loss(id, strip))
  _ = db.notes.remove_range(:under(id))
  _ = db.taken_out.remove_range(:under(id))
  db.strips.remove(id)
}
