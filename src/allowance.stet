// How much one member may add in a day, so that nobody can fill the server. Panels need no limit,
// since a strip has room for only so many.
import calls
import time
import ./state { State }

pub const strips_a_day = 100
pub const notes_a_day = 1000

// What a member has added on one day, in UTC.
pub data Tally { day: time.Date, strips: Int = 0, notes: Int = 0 }

// A tally from another day starts over.
pub fn today(db: State, user_id: Str, now: Moment) -> Tally {
  day = time.date(now)
  if db.tallies.get(user_id) is some(tally) and tally.day == day { tally } else { Tally { day } }
}

pub fn count_strip(edit db: State, user_id: Str, now: Moment) {
  tally = today(db, user_id, now)
  if tally.strips >= strips_a_day { fail used_up("hosted {strips_a_day} strips") }
  db.tallies.put(user_id, Tally { ..tally, strips: tally.strips + 1 })
}

pub fn count_note(edit db: State, user_id: Str, now: Moment) {
  tally = today(db, user_id, now)
  if tally.notes >= notes_a_day { fail used_up("posted {notes_a_day.with_commas()} notes") }
  db.tallies.put(user_id, Tally { ..tally, notes: tally.notes + 1 })
}

fn used_up(done: Str) -> calls.CallError {
  calls.forbidden("You've {done} today, which is the limit. Try again tomorrow.")
}
