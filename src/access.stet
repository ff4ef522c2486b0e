// Who may see and do what. Queries and mutations get their rows from these functions, and don't
// test the user themselves.
import calls
import server/backend { User }
import server/private_rows
import server/private_rows { Private }
import server/store
import ./roles { Role }
import ./slot { Slot, Written }
import ./state { Note, State }
import ./strip { Strip }
import ./strips { Occupant }

pub type StripWalk = store.Iter<Text, Strip, store.InMemory, store.ByIndex<Text>>

// Everyone who is signed in may read every strip.
pub fn strips(db: State, _user: User, is_finished: Bool) -> StripWalk {
  from db

  db.strips.all_with_key(it => it.is_finished, is_finished)
}

pub fn own_strips(db: State, user: User) -> StripWalk {
  from db

  db.strips.all_with_key(it => it.contributor, user.id)
}

pub fn claimed_strips(db: State, user: User) -> StripWalk {
  from db

  db.strips.all_with_key(it => it.holder, user.id)
}

pub fn strip(db: State, _user: User, id: Str) -> Strip {
  db.strips.get(id) else fail calls.not_found("There's no such strip. It may have been deleted.")
}

pub fn may_manage(user: User, saved: Strip) -> Bool {
  saved.host_id == user.id or user.role >= Role.staff.rank()
}

pub fn strip_to_manage(db: State, user: User, id: Str) -> Strip {
  saved = strip(db, user, id)
  if not may_manage(user, saved) { fail calls.forbidden("Only the strip's host can do that.") }
  saved
}

// Whether they hold this slot, or wrote its panel.
pub fn is_own(user: User, slot: Slot) -> Bool { slot.writer_id() == user.id }

// Whether what they ask to clear is a claim of their own. That's only the browser's word for what
// was there, so it mustn't allow any change.
pub fn is_giving_back(user: User, asked: Occupant) -> Bool {
  asked.writer_id == user.id and asked.panel is none
}

// Whether they may end the claim on a panel, or take it out if it's written.
pub fn may_clear(user: User, saved: Strip, position: Size) -> Bool {
  is_own(user, saved.slots[position]) or may_manage(user, saved)
}

pub fn check_may_clear(user: User, saved: Strip, position: Size) {
  if not may_clear(user, saved, position) {
    fail calls.forbidden("That panel is another writer's. Only they or the host can do that.")
  }
}

// The panel that they took out of this place, if they'd still be allowed to take it out. Nothing
// else can look inside one that's kept (main.stet).
pub fn restorable(db: State, user: User, id: Str, saved: Strip, position: Size) -> Written? {
  claim if result is some(shown) { db.taken_out.row((id, position)) == Private(user.id, shown) }

  kept = try db.taken_out.get((id, position))
  written = try kept.read(private_rows.read_as(user.id))
  if written.writer_id == user.id or may_manage(user, saved) { written } else { none }
}

pub fn panel_to_put_back(db: State, user: User, id: Str, saved: Strip, position: Size) -> Written {
  if restorable(db, user, id, saved, position) is some(written) { return written }
  kept = db.taken_out.get((id, position)) else fail calls.invalid(
    "There's no panel to put back. It may be back already, or have been replaced."
  )

  if kept.owner != user.id {
    fail calls.forbidden("Only the person who took a panel out can put it back.")
  }

  fail calls.forbidden("You can no longer take out that panel, so you can't put it back.")
}

// Not even the host can put words in a writer's mouth.
pub fn check_may_reword(user: User, saved: Strip, position: Size) {
  if not is_own(user, saved.slots[position]) {
    fail calls.forbidden("Only its writer can change a panel's words.")
  }
}

pub fn may_remove_note(user: User, saved: Strip, note: Note) -> Bool {
  note.author_id == user.id or may_manage(user, saved)
}

pub fn check_may_remove_note(user: User, saved: Strip, note: Note) {
  if not may_remove_note(user, saved, note) {
    fail calls.forbidden("Only its author or the host can remove a note.")
  }
}
