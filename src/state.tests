// These tests break each rule in `State.rules` on purpose. The mutations never do, so nothing else
// would notice if a rule were weakened or removed.
import time
import server/private_rows { Private }
import ../share/samples { sample_panel, sample_setup }
import ./slot { Hold, Slot, Written }
import ../share/heading { Heading }
import ../share/panel { Panel }

const now = Moment.epoch() + 24h

// Ann hosts it. Bo holds the second panel, and Cy's claim on the third has just run out. Di wrote
// the fifth.
fn sample_strip() -> Strip {
  var strip = Strip("ann", Heading { title: "The Key" }, sample_setup())
  strip.slots[1] = held("bo", now + 1ms)
  strip.slots[2] = held("cy", now)
  strip.slots[4] = written("di", sample_panel(1, 1, 1))
  strip
}

fn held(writer_id: Str, until: Moment = now + 30m) -> Slot { :held(Hold { writer_id, until }) }

fn written(writer_id: Str, panel: Panel) -> Slot { :written(Written { writer_id, panel }) }

fn note_by(author_id: Str, text: NoteText = "Hello.") -> Note { Note { author_id, text, at: now } }

fn sample_state() -> State {
  var state = State {}
  state.strips.insert("1", sample_strip())
  state.notes.insert(("1", "a"), note_by("bo"))
  state
}

// Returns whether the rules let `user_id` make this edit, with whatever it adds put on their tally.
fn is_allowed(user_id: Str, role: Int = 0, make_edit: fn(edit State)) -> Bool {
  var after = sample_state()
  make_edit(edit after)
  (strips, notes) = (max(0, after.strips.size() - 1), max(0, after.notes.size() - 1))
  after.tallies.put(user_id, Tally { day: time.date(now), strips, notes })
  obeys_rules(user_id, role, sample_state(), after)
}

fn obeys_rules(user_id: Str, role: Int, before: State, after: State) -> Bool {
  var tx = saved_state.fake_tx(user_id, now, role)
  saved_state.run_rules(before, after, edit tx)
  tx.broken_rule is none  // It's an Error, whose text() is the rule's message, or else its name.
}

fn with_slot(position: Size, slot: Slot) -> Strip {
  var strip = sample_strip()
  strip.slots[position] = slot
  strip
}

// This keeps a panel that's taken out, as the rules ask.
fn may_set(user_id: Str, position: Size, slot: Slot, role: Int = 0) -> Bool {
  is_allowed(user_id, role, current => {
    current.strips.put("1", with_slot(position, slot))
    if slot is :empty and sample_strip().slots[position] is :written(was) {
      current.taken_out.put(("1", position), Private(user_id, was))
    }
  })
}

// The sample state, with a panel of Di's that someone has taken out of this place.
fn keeping(taker_id: Str, position: Size) -> State {
  var state = sample_state()
  state.taken_out.put(("1", position), Private(taker_id, by_di))
  state
}

const by_di = Written { writer_id: "di", panel: sample_panel(0, 1, 1) }

test "only staff can set someone else's name" {
  expect is_allowed("ann", current => current.names.put("ann", "Ann"))
  expect not is_allowed("bo", current => current.names.put("ann", "Ann"))
  expect is_allowed("bo", Role.staff.rank(), current => current.names.put("ann", "Ann"))
}

test "nobody starts a strip in someone else's name" {
  var strip = Strip("ann", Heading { title: "Tea" }, sample_setup())
  expect is_allowed("ann", current => current.strips.put("2", strip))
  expect not is_allowed("bo", current => current.strips.put("2", strip))
  strip.slots[1] = each(held("bo"), written("bo", sample_panel(0, 1, 0)))
  expect not is_allowed("ann", current => current.strips.put("2", strip))
}

test "a strip's host, cast, rule, length and ends never change" {
  var strip = sample_strip()
  match each(0..6) {
    0 => strip.host_id = "bo"
    1 => strip.cast.characters[0].name = "Wolf"
    2 => strip.slots.push(written("ann", sample_panel(1, 2, 1)))
    3 => strip.slots[0] = written("ann", sample_panel(1, 1, 0))
    4 => strip.rule = :face_to_face
    else => strip.slots[5] = written("ann", sample_panel(1, 1, 1))
  }

  expect not is_allowed("ann", Role.admin.rank(), current => current.strips.put("1", strip))
}

test "only the host or staff retitle or delete" {
  retitled = Strip { ..sample_strip(), heading: Heading { title: "Mine" } }
  (user_id, role, may) = each(("ann", 0, true), ("ed", Role.staff.rank(), true), ("bo", 0, false))
  expect is_allowed(user_id, role, current => current.strips.put("1", retitled)) == may
  expect is_allowed(user_id, role, current => {
    current.notes.remove(("1", "a"))
    current.strips.remove("1")
  }) == may
}

test "a writer claims only a free panel, for themselves" {
  expect may_set("di", 3, held("di")) and may_set("di", 2, held("di"))
  expect may_set("bo", 1, held("bo"))
  expect not may_set("di", 3, held("ed"))
  expect not may_set("di", 4, held("di"))
  taker = each("di", "ann")
  expect not may_set(taker, 1, held(taker), role: each(0, Role.admin.rank()))
}

test "a claim runs for 30 minutes from its last renewal" {
  // Bo renews his, and Di takes over Cy's or claims an empty panel.
  (writer_id, position) = each(("bo", 1), ("di", 2), ("di", 3))
  span = each(0ms, 30m - 1ms, 30m, 30m + 1ms, 8760h)
  expect may_set(writer_id, position, held(writer_id, now + span)) == (span == 30m)
}

test "only its writer, the host or staff clear a panel" {
  expect may_set(each("bo", "ann"), 1, :empty) and may_set("di", 1, :empty, Role.staff.rank())
  expect may_set("di", 4, :empty) and not may_set("cy", each(1, 4), :empty)
}

test "only its holder writes a panel, or rewords it" {
  panel = sample_panel(0, 1, 1)
  expect may_set("bo", 1, written("bo", panel))
  expect not may_set("bo", 1, written("cy", panel))
  expect not may_set("ann", each(1, 3), written("ann", panel))

  reworded = sample_panel(1, 1, 1, "On second thought…")
  expect may_set("di", 4, written("di", reworded))
  expect not may_set("ann", 4, written(each("ann", "di"), reworded))
  expect not may_set("di", 4, written("di", sample_panel(1, 2, 1)))
}

test "a panel that's taken out is kept as it was, in its place, for whoever took it out" {
  was = sample_strip().written(4)
  (position, kept, may) = each<(Size, TakenOut?, Bool)>(
    (4, some(Private("ann", was)), true),
    (4, none, false),
    (3, some(Private("ann", was)), false),
    (4, some(Private("di", was)), false),
    (4, some(Private("ann", Written { ..was, writer_id: "ann" })), false),
    (4, some(Private("ann", Written { ..was, panel: sample_panel(1, 1, 1, "I quit.") })), false),
  )

  expect is_allowed("ann", current => {
    current.strips.put("1", with_slot(4, :empty))
    if kept is some(row) { current.taken_out.put(("1", position), row) }
  }) == may
}

test "a kept panel isn't made up, handed to someone else or forgotten early" {
  role = Role.admin.rank()
  expect not obeys_rules("ann", role, sample_state(), keeping("ann", each(3, 4, 9)))
  expect not obeys_rules("ann", role, keeping("di", 3), each(keeping("ann", 3), sample_state()))
}

test "a kept panel is forgotten when another is handed in, or its strip is deleted" {
  (is_deleted, is_forgotten) = (each(false, true), each(false, true))
  var after = if is_forgotten { sample_state() } else { keeping("di", 1) }
  if is_deleted {
    after.notes.remove(("1", "a"))
    after.strips.remove("1")
  } else {
    after.strips.put("1", with_slot(1, written("bo", sample_panel(0, 1, 1))))
  }

  expect obeys_rules("bo", Role.staff.rank(), keeping("di", 1), after) == is_forgotten
}

fn may_put_back(
  taker_id: Str,
  user_id: Str,
  position: Size,
  panel: Written = by_di,
  role: Int = 0,
) -> Bool {
  var after = sample_state()
  after.strips.put("1", with_slot(position, :written(panel)))
  obeys_rules(user_id, role, keeping(taker_id, position), after)
}

test "only whoever took a panel out puts it back, while they could still take it out" {
  staff = Role.staff.rank()
  expect may_put_back("di", "di", 3) and may_put_back("ann", "ann", 3)
  expect may_put_back("ed", "ed", 3, role: staff) and not may_put_back("ed", "ed", 3)
  expect not may_put_back("ann", "di", 3) and not may_put_back("di", "ann", 3, role: staff)
}

test "a panel is put back as it was, and not over a claim that's still running" {
  expect may_put_back("ann", "ann", 2) and not may_put_back("ann", "ann", 1)
  other = each(
    Written { ..by_di, writer_id: "ann" },
    Written { ..by_di, panel: sample_panel(0, 1, 1, "I quit.") },
    Written { ..by_di, panel: sample_panel(1, 1, 1) },
  )

  expect not may_put_back("ann", "ann", 3, panel: other)

  var moved = keeping("ann", 3)
  moved.strips.put("1", with_slot(2, :written(by_di)))
  expect not obeys_rules("ann", 0, keeping("ann", 3), moved)
}

test "a note is its author's, and only they, the host or staff remove it" {
  expect is_allowed("cy", current => current.notes.put(("1", "b"), note_by("cy")))
  expect not is_allowed("cy", current => current.notes.put(("1", "b"), note_by("bo")))
  expect not is_allowed("ann", current => current.notes.put(("1", "a"), note_by("bo", "I quit.")))
  expect is_allowed(each("ann", "bo"), current => current.notes.remove(("1", "a")))
  expect is_allowed("cy", Role.staff.rank(), current => current.notes.remove(("1", "a")))
  expect not is_allowed("cy", current => current.notes.remove(("1", "a")))
}

test "a note's strip exists" {
  expect not is_allowed("cy", current => current.notes.put(("2", "a"), note_by("cy")))
  expect not is_allowed("ann", current => current.strips.remove("1"))
}

test "a new title, panel, note or name can be seen" {
  (text, may) = each(("Hi.", true), ("\u{200e}", false), ("\u{3164}", false))
  expect may_set("bo", 1, written("bo", sample_panel(0, 1, 1, text))) == may
  expect may_set("di", 4, written("di", sample_panel(1, 1, 1, text))) == may
  expect is_allowed("cy", current => current.notes.put(("1", "b"), note_by("cy", text))) == may
  expect is_allowed("ann", current => current.names.put("ann", text)) == may

  heading = Heading { title: text }
  retitled = Strip { ..sample_strip(), heading }
  new = Strip { ..Strip("ann", Heading { title: "Tea" }, sample_setup()), heading }
  expect is_allowed("ann", current => current.strips.put("1", retitled)) == may
  expect is_allowed("ann", current => current.strips.put("2", new)) == may
}

test "invisible text that an earlier build saved doesn't stop work on its strip" {
  var strip = Strip { ..sample_strip(), heading: Heading { title: "\u{3164}" } }
  strip.slots[4] = written("di", sample_panel(1, 1, 1, "\u{200e}"))
  var claimed = copy strip
  claimed.slots[3] = held("ed")
  expect shows_its_text(strip, claimed)
}

test "nobody adds more than a day's strips or notes" {
  (is_strip, limit) = each((true, 100), (false, 1000))
  (days_ago, was, count, may) = each(
    (0, limit - 1, limit, true),
    (0, limit, limit + 1, false),
    (0, 5, 5, false),
    (0, limit, 1, false),
    (1, limit, 1, true),
  )

  var before = sample_state(), after = sample_state()
  if is_strip {
    after.strips.put("2", Strip("cy", Heading { title: "Tea" }, sample_setup()))
  } else {
    after.notes.put(("1", "b"), note_by("cy"))
  }

  before.tallies.put("cy", tally_of(is_strip, was, now - 24h * days_ago))
  after.tallies.put("cy", tally_of(is_strip, count, now))
  expect obeys_rules("cy", 0, before, after) == may
}

test "nobody wipes a tally, whether it's their own or not" {
  var before = sample_state()
  before.tallies.put("cy", tally_of(true, 100, now))
  expect not obeys_rules(each("cy", "ann"), 0, before, sample_state())
}

fn tally_of(is_strip: Bool, count: Int, at: Moment) -> Tally {
  day = time.date(at)
  if is_strip { Tally { day, strips: count } } else { Tally { day, notes: count } }
}
