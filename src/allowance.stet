// How much one member may add in a day, so that nobody can fill the server. Panels need no limit,
// since a strip has room for only so many.
import time

pub const strips_a_day = 100
pub const notes_a_day = 1000

// What a member has added on one day, in UTC.
pub data Tally { day: time.Date, strips: Int = 0, notes: Int = 0 }

// A tally from another day starts over.
pub fn today(saved: Tally?, now: Moment) -> Tally {
  day = time.date(now)
  if saved is some(tally) and tally.day == day { tally } else { Tally { day } }
}
