// What writers do to a strip's panels. Each mutation reads the strip inside its own transaction, so
// it counts whatever anyone else has just done, however old the caller's screen is.
import calls { Edit, Seen }
import server/backend { Tx, User }
import server/private_rows { Private }
import ../share/continuity { is_bridgeable }
import ../share/panel { Panel, Words }
import ../share/wording { number }
import ./access
import ./slot { Hold, Slot }
import ./state { State }
import ./strips { Occupant }

// `State.rules` would be kept by a server that refused everything, or saved something else. So the
// mutations claim when they're accepted, and what's then in this slot.
spec fn saved_slot(db: State, id: Str, position: Size) -> Slot? {
  strip = try db.strips.row(id)
  strip.slots.get(position)
}

// `State.rules` would let any of a host's requests take out other writers' panels. So each mutation
// also claims that it changes no slot but its own, in any strip.
spec fn leaves_the_rest(before: State, after: State, id: Str, position: Size) -> Bool {
  every other_id: Text {
    every other: Size {
      (other_id == id and other == position)
        or saved_slot(after, other_id, other) == saved_slot(before, other_id, other)
    }
  }
}

export mutation reserve(user: User, edit db: State, edit tx: Tx, id: Text, position: Size) {
  claim succeeds
    == ((old db).strips.row(id) is some(was)
      and was.slots.get(position) is some(slot)
      and (slot.is_held_by(user.id)
        or (slot.is_free(tx.now) and not was.slots.any(it => it.is_held_by(user.id)))))
  claim if succeeds {
    saved_slot(db, id, position) == some(:held(Hold { writer_id: user.id, until: tx.now + 30m }))
  }

  claim leaves_the_rest(old db, db, id, position)

  var strip = access.strip(db, user, id)
  strip.hold(user.id, position, tx.now)
  db.strips.put(id, strip)
}

// The page calls this as a writer works. It never takes back a claim that has been freed.
export mutation renew(user: User, edit db: State, edit tx: Tx, id: Text, position: Size) {
  spec was = saved_slot(old db, id, position)
  claim succeeds == (was is not none)
  claim saved_slot(db, id, position)
    == if was is some(:held(hold)) and hold.writer_id == user.id {
      some(:held(Hold { writer_id: user.id, until: tx.now + 30m }))
    } else {
      was
    }

  claim leaves_the_rest(old db, db, id, position)

  var strip = access.strip(db, user, id)
  if not strip.slot(position).is_held_by(user.id) { return }
  strip.hold(user.id, position, tx.now)
  db.strips.put(id, strip)
}

export mutation hand_in(user: User, edit db: State, id: Text, position: Size, panel: Panel) {
  claim succeeds
    == ((old db).strips.row(id) is some(was)
      and was.slots.get(position) is some(:held(hold))
      and hold.writer_id == user.id
      and panel.keeps_to(was.cast)
      and not panel.words.is_silent()
      and is_bridgeable(was.rule, was.scenes().with_item_at(position, panel.scene)))
  claim if succeeds {
    saved_slot(db, id, position) is some(slot) and slot.has(user.id, panel.scene, panel.words)
  }

  claim leaves_the_rest(old db, db, id, position)

  var strip = access.strip(db, user, id)
  strip.write(user.id, position, panel)
  db.strips.put(id, strip)
  db.taken_out.remove((id, position))
}

export mutation reword(
  user: User,
  edit db: State,
  id: Text,
  position: Size,
  words: Edit<Words>,
) -> Words {
  claim succeeds
    == ((old db).strips.row(id) is some(was)
      and was.slots.get(position) is some(:written(earlier))
      and earlier.writer_id == user.id
      and asked_for(words, earlier.panel.words) is some(asked)
      and was.may_say(position, asked))
  claim if succeeds {
    saved_slot(old db, id, position) is some(:written(earlier))
      and asked_for(words, earlier.panel.words) is some(asked)
      and saved_slot(db, id, position) is some(slot)
      and slot.has(user.id, earlier.panel.scene, asked)
  }

  claim leaves_the_rest(old db, db, id, position)

  var strip = access.strip(db, user, id)
  saved = strip.written(position).panel.words
  access.check_may_reword(user, strip, position)
  strip.reword(position, words.over(saved))
  db.strips.put(id, strip)
  strip.written(position).panel.words
}

// This is none if the writer began from other words than those that are saved.
spec fn asked_for(words: Edit<Words>, saved: Words) -> Words? {
  some(words.over(saved)) catch _ { none }
}

// Ends a claim, or takes out a written panel and keeps it for them. `seen` comes from the browser,
// so it's only compared.
export mutation clear(user: User, edit db: State, seen: Seen<Occupant>) {
  spec asked = seen.value
  spec is_own_claim_gone = asked.writer_id == user.id
    and asked.panel is none
    and saved_slot(old db, asked.strip_id, asked.position) == some(:empty)
  claim succeeds == (asked.is_clearable(old db, user) or is_own_claim_gone)
  claim if succeeds {
    saved_slot(db, asked.strip_id, asked.position) == some(:empty)
  }

  claim leaves_the_rest(old db, db, asked.strip_id, asked.position)

  Occupant { strip_id: id, position, .. } = seen.value
  var strip = access.strip(db, user, id)
  slot = strip.slot(position)

  // Someone who gives back a claim only wants to be rid of it, so it's no matter if it has gone.
  if slot is :empty and access.is_giving_back(user, seen.value) { return }

  occupant = strips.occupant(id, strip, position)
    else fail calls.invalid("Panel {number(position)} has been emptied since you saw it.")
  access.check_may_clear(user, strip, position)
  seen.check_unchanged(occupant)
  strip.clear(position)
  db.strips.put(id, strip)
  if slot is :written(written) { db.taken_out.put((id, position), Private(user.id, written)) }
}

// Restores the panel that they took out. `seen` is only compared, so what comes back is what was
// kept.
export mutation put_back(user: User, edit db: State, edit tx: Tx, seen: Seen<Occupant>) {
  spec asked = seen.value
  claim succeeds
    == (asked.is_restorable(old db, user, tx.now)
      and (old db).strips.row(asked.strip_id) is some(was)
      and asked.panel is some(panel)
      and was.would_accept(asked.position, panel))
  claim if succeeds {
    saved_slot(db, asked.strip_id, asked.position) is some(:written(back))
      and (old db).taken_out.row((asked.strip_id, asked.position)) == Private(user.id, back)
  }

  claim leaves_the_rest(old db, db, asked.strip_id, asked.position)

  Occupant { strip_id: id, position, .. } = seen.value
  var strip = access.strip(db, user, id)
  written = access.panel_to_put_back(db, user, id, strip, position)
  seen.check_unchanged(
    strips.former_occupant(id, position, written),
    message: "You've taken another panel out of that place since. Only the last one is kept.",
  )

  strip.put_back(position, written, tx.now)
  db.strips.put(id, strip)
  db.taken_out.remove((id, position))
}
