// What the server saves, and the rules that it follows. Rows are held in memory, and each change is
// synced to a log on disk before the reply is sent.
import server/members
import server/saved_state
import server/store
import ./roles { Role }
import ./slot_rules
import ./slot_rules { all_slots }
import ./strip { Strip }

// A form shows the message that follows each `where`.
pub type UserName = Text
  where not it.is_blank() and it.char_count() <= 100, "Enter a name of up to 100 characters."

pub type State {
  // By user id. Show these to others, and not email addresses.
  pub names: store.Table<Text, UserName> = store.Table(),
  pub strips: store.Table<Text, Strip> = store.Table(),  // by id
}

pub State is store.Tables

pub const database = saved_state.Database<State>.new()

// Users sign in with an email address that they've shown is theirs. Their session is in a cookie.
pub const store_options: saved_state.Options = saved_state.Options {
  members: members.Options {
    token_transport: :cookie,
    names: :confirmed_emails,
    // So that an admin who leaves can be removed by another. Any admin can then demote or disable
    // the rest, so say that in your README.
    top_role: Role.admin.rank(),
  },
}

pub State is saved_state.Stored {
  keeps_members = true
  keeps_jobs = true
  staff_role = Role.staff.rank()  // The lowest rank for an export that takes `Staff`.

  // This runs after every change, whichever mutation, job or sign-up made it. If a rule is broken,
  // nothing is saved.
  fn rules(before: State, after: State, edit tx: saved_state.Tx) {
    State { names, strips } = after
    is_staff = tx.role >= Role.staff.rank()

    only_own_name = names.all_changes(before.names, (member_id, _, _) => member_id == tx.user_id)
    tx.guard_rule("only staff can set someone else's name", only_own_name or is_staff)

    is_host = strips.all_new_values(before.strips, strip => strip.host_id, id => id == tx.user_id)
    kept_is_host = tx.keeps_rule("nobody hosts a strip in someone else's name", is_host)
    proved require kept_is_host

    fair_claims = strips.all_changes(before.strips, (_, was, is_now) => {
      all_slots(was, is_now, (from, to) => slot_rules.is_fair_claim(from, to, tx.user_id, tx.now))
    })

    kept_fair_claims = tx.keeps_rule(
      "a writer claims only for themselves, and only a panel that's free",
      fair_claims,
    )
    proved require kept_fair_claims

    own_writing = strips.all_changes(before.strips, (_, was, is_now) => {
      all_slots(
        was,
        is_now,
        (from, to) => slot_rules.is_written_by_its_holder(from, to, tx.user_id),
      )
    })

    kept_own_writing =
      tx.keeps_rule("only its holder writes a panel, and then only they reword it", own_writing)
    proved require kept_own_writing

    own_clearing = strips.all_changes(before.strips, (_, was, is_now) => {
      was?.host_id == tx.user_id
        or all_slots(
          was,
          is_now,
          (from, to) => slot_rules.is_cleared_by_its_writer(from, to, tx.user_id),
        )
    })

    kept_own_clearing = tx.keeps_rule(
      "only its writer, the host or staff can clear a panel",
      own_clearing or is_staff,
    )
    proved require kept_own_clearing
  }
}
