// What the server saves, and the rules that it follows. Rows are held in memory, and each change is
// synced to a log on disk before the reply is sent.
import server/members
import server/saved_state
import server/store
import ../share/lettering { is_visible }
import ./allowance
import ./allowance { Tally, notes_a_day, strips_a_day }
import ./roles { Role }
import ./slot { TakenOut }
import ./strip_rules {
  claims_fairly, claims_for_30_minutes, clears_own, is_kept_fairly, keeps_frame,
  keeps_last_taken_out, manages_own, shows_its_text, starts_as_own, writes_own,
}
import ./strip { Strip }

// A form shows the message that follows each `where`.
pub type UserName = Text
  where not it.is_blank() and it.char_count() <= 100, "Enter a name of up to 100 characters."

pub type NoteText = Text
  where not it.is_blank() and it.char_count() <= 500, "Write a note of up to 500 characters."

pub data Note { author_id: Text, text: NoteText, at: Moment }

pub data StripIndexes {
  is_finished: store.Index<Bool>,
  contributor: store.Index<Text>,  // Anyone who hosts it, or holds or wrote a panel.
  holder: store.Index<Text>,
}

pub StripIndexes is store.Indexes<Text, Strip> {
  fn add_keys(edit self, _id: Text, strip: Strip) {
    @is_finished.add(strip.slots.all(slot => slot is :written(_)))
    for writer_id in Set.of(strip.slots.filter_map(slot => slot.writer_id())) {
      @contributor.add(writer_id)
    }

    for slot in strip.slots {
      if slot is :held(hold) { @holder.add(hold.writer_id) }
    }
  }
}

pub type State {
  // By user id. Show these to others, and not email addresses.
  pub names: store.Table<Text, UserName> = store.Table(),
  pub strips: store.Table<Text, Strip, store.InMemory, StripIndexes> = store.Table(),  // by id
  pub notes: store.Table<(Text, Text), Note> = store.Table(),  // by strip and id
  pub tallies: store.Table<Text, Tally> = store.Table(),  // by user id

  // The last panel that was taken out of each place that's still unwritten, by strip and position.
  pub taken_out: store.Table<(Text, Size), TakenOut> = store.Table(),
}

pub State is store.Tables

pub const database = saved_state.Database<State>.new()

// Users sign in with an email address that they've shown is theirs. Their session is in a cookie.
pub const store_options: saved_state.Options = saved_state.Options {
  members: members.Options {
    token_transport: :cookie,
    names: :confirmed_emails,
    // So that an admin who leaves can be removed by another. Any admin can then demote or disable
    // the rest, so say that in your README.
    top_role: Role.admin.rank(),
  },
}

pub State is saved_state.Stored {
  keeps_members = true
  keeps_jobs = true
  staff_role = Role.staff.rank()  // The lowest rank for an export that takes `Staff`.

  // This runs after every change, whichever mutation, job or sign-up made it. If a rule is broken,
  // nothing is saved.
  fn rules(before: State, after: State, edit tx: saved_state.Tx) {
    State { names, strips, notes, tallies, taken_out } = after
    is_staff = tx.role >= Role.staff.rank()

    only_own_name = names.all_changes(before.names, (member_id, _, _) => member_id == tx.user_id)
    tx.guard_rule("only staff can set someone else's name", only_own_name or is_staff)

    start = strips.all_changes(before.strips, (_, was, strip) => starts_as_own(was, strip, tx))
    kept_start = tx.keeps_rule("nobody starts a strip in someone else's name", start)
    proved require kept_start

    frame = strips.all_changes(before.strips, (_, was, strip) => keeps_frame(was, strip))
    kept_frame = tx.keeps_rule("a strip's host, cast, rule, length and ends never change", frame)
    proved require kept_frame

    managing = strips.all_changes(before.strips, (_, was, strip) => manages_own(was, strip, tx))
    kept_managing = tx.keeps_rule("only the host or staff retitle or delete", managing)
    proved require kept_managing

    claiming = strips.all_changes(before.strips, (_, was, strip) => claims_fairly(was, strip, tx))
    kept_claiming = tx.keeps_rule("a writer claims only a free panel, for themselves", claiming)
    proved require kept_claiming

    timing =
      strips.all_changes(before.strips, (_, was, strip) => claims_for_30_minutes(was, strip, tx))
    kept_timing = tx.keeps_rule("a claim runs for 30 minutes from its last renewal", timing)
    proved require kept_timing

    writing = strips.all_changes(before.strips, (id, was, strip) => {
      writes_own(was, strip, tx, position => before.taken_out.get((id, position)))
    })

    kept_writing =
      tx.keeps_rule("a panel is written, reworded or put back only by whoever may", writing)
    proved require kept_writing

    clearing = strips.all_changes(before.strips, (_, was, strip) => clears_own(was, strip, tx))
    kept_clearing = tx.keeps_rule("only its writer, the host or staff clear a panel", clearing)
    proved require kept_clearing

    has_last = strips.all_changes(before.strips, (id, was, strip) => {
      keeps_last_taken_out(was, strip, tx, position => taken_out.get((id, position)))
    })

    has_no_other = taken_out.all_changes(before.taken_out, ((id, position), _, kept) => {
      is_kept_fairly(before.strips.get(id), strips.get(id), position, kept, tx)
    })

    kept_keeping = tx.keeps_rule(
      "an empty place keeps the last panel taken out of it",
      has_last and has_no_other,
    )
    proved require kept_keeping

    noting = notes.all_changes(before.notes, ((strip_id, _), was, note) => match (was, note) {
      (none, some(added)) => added.author_id == tx.user_id
      (some(removed), none) => removed.author_id == tx.user_id
        or before.strips.get(strip_id)?.host_id == tx.user_id
        or is_staff
      else => was == note
    })

    kept_noting =
      tx.keeps_rule("a note is its author's, and only they, the host or staff remove it", noting)
    proved require kept_noting

    showing = strips.all_changes(before.strips, (_, was, strip) => shows_its_text(was, strip))
      and notes.all_new_values(before.notes, note => note.text, text => is_visible(text))
      and names.all_new_values(before.names, name => name, name => is_visible(name))
    kept_showing = tx.keeps_rule("a new title, panel, note or name can be seen", showing)
    proved require kept_showing

    earlier = allowance.today(before, tx.user_id, tx.now)
    tally = allowance.today(after, tx.user_id, tx.now)
    is_counted = tallies.all_changes(before.tallies, (member_id, _, _) => member_id == tx.user_id)
      and is_within(
        strips_a_day,
        strips.size() - before.strips.size(),
        earlier.strips,
        tally.strips,
      )
      and is_within(notes_a_day, notes.size() - before.notes.size(), earlier.notes, tally.notes)
    kept_count = tx.keeps_rule("nobody adds more than a day's strips or notes", is_counted)
    proved require kept_count
  }

  fn invariants(before: State, after: State, edit checks: saved_state.Checks) {
    State { strips, notes, taken_out, .. } = after
    has_strip = notes.all_changes(
      before.notes,
      ((strip_id, _), _, note) => note is none or strips.has(strip_id),
    )
    none_left = strips.all_changes(
      before.strips,
      (id, _, strip) => strip is not none or notes.count_under(id) == 0,
    )
    kept_strip = checks.keeps_rule("a note's strip exists", has_strip and none_left)
    proved require kept_strip

    none_kept = strips.all_changes(
      before.strips,
      (id, _, strip) => strip is not none or taken_out.count_under(id) == 0,
    )
    kept_none = checks.keeps_rule("a deleted strip keeps no panel", none_kept)
    proved require kept_none
  }
}

// Whether a count has gone up by just the rows that were added, and those didn't take it past its
// limit.
fn is_within(limit: Int, added: Int, was: Int, count: Int) -> Bool {
  if added > 0 { count == was + added and count <= limit } else { count == was }
}
