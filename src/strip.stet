// A strip as it's saved, and the ways in which it can change. access.stet says who may change it.
part strip_proofs

import calls
import server/store
import ../share/cast { Cast }
import ../share/continuity { fit, has_room_for_every_gap, is_bridgeable }
import ../share/heading { Heading }
import ../share/lettering { is_visible }
import ../share/panel { Panel, Words }
import ../share/scene { Scene }
import ../share/setup { Setup, max_length, min_length }
import ../share/way { Rule, one_panel_apart }
import ../share/wording { misfit, number }
import ./slot { Hold, Slot, Written }

// How long a claim is safe for, after its writer last worked on the panel.
const hold_time = 30m

// A strip that can't be finished can't be made, let alone saved.
pub data Strip {
  host_id: Text,
  heading: Heading,
  cast: Cast,
  slots: List<Slot>,
  rule: Rule = :anywhere,  // The default is for strips that were saved before there was a choice.
} where is_sound(rule, cast, slots)

pub Strip is store.Row {
  version = 2

  fn upgrade(take old: StripV1) -> Strip {
    Strip { host_id: old.host_id, heading: old.heading, cast: old.cast, slots: old.slots }
  }
}

// A strip as it was saved before `is_sound` asked for words. `write` and `reword` already refused a
// panel that had none, so every such strip is sound as it is.
data StripV1 { host_id: Text, heading: Heading, cast: Cast, slots: List<Slot> }
  where is_sound(:anywhere, cast, slots)

pub StripV1 is store.Row

fn is_sound(rule: Rule, cast: Cast, slots: [Slot]) -> Bool {
  min_length <= slots.size <= max_length
    and slots.all(slot => slot.keeps_to(cast))
    and has_room_for_every_gap(rule, scenes_in(slots))
    and has_one_hold_each(slots)
    and every position in 1..slots.size - 1 { not slots[position].has_only_spaces() }
}

fn has_one_hold_each(slots: [Slot]) -> Bool {
  every later in 0..slots.size {
    every earlier in 0..later {
      not (slots[later] is :held(hold) and slots[earlier].is_held_by(hold.writer_id))
    }
  }
}

fn scenes_in(slots: [Slot]) -> List<Scene?> { slots.map(slot => slot.scene()) }

pub fn Strip.scenes(self) -> List<Scene?> { scenes_in(@slots) }

pub fn Strip.new(host_id: Str, heading: Heading, setup: Setup) -> Strip {
  claim succeeds == (is_visible(heading.title) and setup.problem() is none)
  claim if succeeds { result.is_fresh_from(host_id, heading, setup) }
  claim never panics

  check_title(heading)
  if setup.problem() is some(problem) { fail calls.invalid(problem) }
  var slots = List.filled(setup.length, Slot.empty)
  slots[0] = :written(written_by(host_id, setup.opening))
  slots[setup.length - 1] = :written(written_by(host_id, setup.ending))
  prove slots.all(slot => slot.keeps_to(setup.cast))
  prove is_bridgeable(setup.rule, scenes_in(slots))
  Strip { host_id, heading, cast: setup.cast, slots, rule: setup.rule }
}

// Whether it's as this host set it up, with nothing yet between its ends.
pub spec fn Strip.is_fresh_from(self, host_id: Str, heading: Heading, setup: Setup) -> Bool {
  (@host_id, @heading, @cast, @rule) == (host_id, heading, setup.cast, setup.rule)
    and @slots.size == setup.length
    and @slots[0].has(host_id, setup.opening.scene, setup.opening.words)
    and @slots[setup.length - 1].has(host_id, setup.ending.scene, setup.ending.words)
    and every position in 1..setup.length - 1 { @slots[position] is :empty }
}

pub fn Strip.retitle(edit self, heading: Heading) {
  check_title(heading)
  @heading = heading
}

fn check_title(heading: Heading) {
  if not is_visible(heading.title) { fail calls.invalid("Give it a title.") }
}

fn written_by(writer_id: Str, panel: Panel) -> Written {
  Written { writer_id, panel: Panel { scene: panel.scene, words: panel.words.tidied() } }
}

spec fn Strip.differs_only_at(self, before: Strip, position: Size) -> Bool {
  (@host_id, @heading, @cast, @rule) == (before.host_id, before.heading, before.cast, before.rule)
    and @slots.size == before.slots.size
    and every other, slot in @slots { other == position or slot == before.slots[other] }
}

pub fn Strip.slot(self, position: Size) -> Slot {
  @slots.get(position) else fail calls.not_found("This strip has no such panel.")
}

fn Strip.unwritten_slot(self, position: Size) -> Slot {
  slot = @slot(position)
  if slot is :written(_) {
    fail calls.invalid("Panel {number(position)} has already been written.")
  }

  slot
}

pub fn Strip.is_end(self, position: Size) -> Bool { position == 0 or position == @slots.size - 1 }

// The position of the panel that this writer holds, if there is one.
pub fn Strip.held_by(self, writer_id: Str) -> Size? {
  @slots.find_where(slot => slot.is_held_by(writer_id))
}

// Claims a panel, or renews the claim on it.
pub fn Strip.hold(edit self, writer_id: Str, position: Size, now: Moment) {
  spec slots = old @slots
  claim succeeds
    == (position < slots.size
      and (slots[position].is_held_by(writer_id)
        or (slots[position].is_free(now) and not slots.any(it => it.is_held_by(writer_id)))))
  claim if succeeds {
    @slots[position] == :held(Hold { writer_id, until: now + 30m })
  }

  claim if succeeds { @differs_only_at(old self, position) } else { self == old self }
  claim never panics

  slot = @unwritten_slot(position)
  if not slot.is_held_by(writer_id) {
    if not slot.is_free(now) {
      fail calls.invalid("Another writer has claimed panel {number(position)}.")
    }

    if @held_by(writer_id) is some(other) {
      fail calls.invalid("You hold panel {number(other)}. Hand it in or give it back first.")
    }
  }

  @slots[position] = :held(Hold { writer_id, until: now + hold_time })
}

// Puts a panel in the slot that its writer holds.
pub fn Strip.write(edit self, writer_id: Str, position: Size, panel: Panel) {
  spec before = old self
  claim succeeds
    == (position < before.slots.size
      and before.slots[position].is_held_by(writer_id)
      and panel.keeps_to(before.cast)
      and not panel.words.is_silent()
      and is_bridgeable(before.rule, before.scenes().with_item_at(position, panel.scene)))
  claim if succeeds {
    @scenes() == before.scenes().with_item_at(position, panel.scene)
  }

  claim if succeeds { @slots[position].has(writer_id, panel.scene, panel.words) }
  claim if succeeds { @differs_only_at(before, position) } else { self == before }
  claim never panics

  slot = @unwritten_slot(position)
  if not slot.is_held_by(writer_id) {
    fail calls.forbidden("You don't hold panel {number(position)}, so you can't hand it in.")
  }

  @check_contents(position, panel)
  @fill(position, written_by(writer_id, panel))
}

// Restores a panel that was taken out. It has to fit again, since others may have been written
// while it was out.
pub fn Strip.put_back(edit self, position: Size, written: Written, now: Moment) {
  spec before = old self
  claim succeeds
    == (position < before.slots.size
      and before.slots[position].is_free(now)
      and before.would_accept(position, written.panel))
  claim if succeeds { @slots[position] == :written(written) }
  claim if succeeds { @differs_only_at(before, position) } else { self == before }
  claim never panics

  slot = @unwritten_slot(position)
  if not slot.is_free(now) {
    fail calls.invalid("Panel {number(position)} can't be put back while it's claimed.")
  }

  // An earlier build could have saved one whose words are all invisible.
  if written.panel.words.is_silent() {
    fail calls.invalid("That panel has no words that can be seen, so it can't be put back.")
  }

  @check_cast(written.panel)
  @fill(position, written)
}

// Whether it keeps to the cast, has words, and would leave a strip that can be finished.
pub spec fn Strip.would_accept(self, position: Size, panel: Panel) -> Bool {
  panel.keeps_to(@cast)
    and not panel.words.is_silent()
    and is_bridgeable(@rule, @scenes().with_item_at(position, panel.scene))
}

// Puts a panel in a slot that isn't written, unless the strip then couldn't be finished.
fn Strip.fill(edit self, position: Size, written: Written) {
  claim if succeeds { @slots[position] == :written(written) }

  scene = written.panel.scene
  if misfit(fit(@rule, @scenes(), position, scene)) is some(reason) {
    fail calls.invalid("This doesn't fit the strip as it is now: {reason}")
  }

  spec filled = @slots.with_item_at(position, :written(written))
  prove scenes_in(filled) == @scenes().with_item_at(position, scene)
  prove is_bridgeable(@rule, scenes_in(filled))
  @slots[position] = :written(written)
}

fn Strip.check_cast(self, panel: Panel) {
  if not panel.keeps_to(@cast) { fail calls.invalid("A panel has to use this strip's cast.") }
}

// The opening and the ending may be silent, since a host only has to say how things stand.
fn Strip.check_contents(self, position: Size, panel: Panel) {
  @check_cast(panel)
  if panel.words.is_silent() and not @is_end(position) {
    fail calls.invalid("Add a line of dialogue or a caption first.")
  }
}

pub fn Strip.written(self, position: Size) -> Written {
  :written(written) =
    @slot(position) else fail calls.not_found("Panel {number(position)} has been taken out.")
  written
}

// How things stand can't change, since the panels on either side may have been written to fit.
pub fn Strip.reword(edit self, position: Size, words: Words) {
  spec before = old self
  claim succeeds
    == (before.slots.get(position) is some(:written(_)) and before.may_say(position, words))
  claim if succeeds {
    before.slots[position] is :written(was)
      and @slots[position].has(was.writer_id, was.panel.scene, words)
  }

  claim if succeeds { @differs_only_at(before, position) } else { self == before }
  claim never panics

  var written = @written(position)
  written.panel.words = words.tidied()
  @check_contents(position, written.panel)
  @slots[position] = :written(written)
}

// Whether only the cast speaks, and something is said unless this is the opening or the ending.
pub spec fn Strip.may_say(self, position: Size, words: Words) -> Bool {
  (every line in words.lines {
    not is_visible(line.text) or line.speaker < @cast.characters.size
  }) and (position == 0 or position == @slots.size - 1 or not words.is_silent())
}

pub fn Strip.clear(edit self, position: Size) {
  require position < @slots.size

  spec before = old self
  claim succeeds == (0 < position < before.slots.size - 1)
  claim if succeeds { @slots[position] is :empty }
  claim if succeeds { @differs_only_at(before, position) } else { self == before }

  // Taking out a panel never leaves a gap that can't be bridged.
  claim never panics

  if @is_end(position) {
    fail calls.forbidden("The opening and the ending can't be taken out.")
  }

  @slots[position] = :empty
}
