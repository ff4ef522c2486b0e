// A strip as it's saved, and the ways in which it can change. access.stet says who may change it.
import calls
import ../share/cast { Cast }
import ../share/claims { claim_minutes }
import ../share/continuity { is_bridgeable }
import ../share/heading { Heading }
import ../share/panel { Panel }
import ../share/scene { Scene }
import ../share/setup { Setup, max_length, min_length }
import ../share/wording { number }
import ./slot { Hold, Slot, Written }

// A strip that can't be finished can't be made, let alone saved.
pub data Strip { host_id: Text, heading: Heading, cast: Cast, slots: List<Slot> }
  where min_length <= slots.size <= max_length,
    every slot in slots {
      if slot is :written(written) { written.panel.keeps_to(cast) }
    },
    is_bridgeable(scenes_in(slots))

fn scenes_in(slots: [Slot]) -> List<Scene?> { slots.map(slot => slot.scene()) }

pub fn Strip.scenes(self) -> List<Scene?> { scenes_in(@slots) }

pub fn Strip.new(host_id: Str, heading: Heading, setup: Setup, now: Moment) -> Strip {
  claim fails == (setup.problem() is not none)

  if setup.problem() is some(problem) { fail calls.invalid(problem) }
  var slots = List.filled(setup.length, Slot.empty)
  slots[0] = written_by(host_id, setup.opening, now)
  slots[setup.length - 1] = written_by(host_id, setup.ending, now)
  Strip { host_id, heading, cast: setup.cast, slots }
}

fn written_by(writer_id: Str, panel: Panel, now: Moment) -> Slot {
  tidied = Panel { scene: panel.scene, words: panel.words.tidied() }
  :written(Written { writer_id, panel: tidied, at: now })
}

pub fn Strip.slot(self, position: Size) -> Slot {
  @slots.get(position) else fail calls.not_found("This strip has no such panel.")
}

pub fn Strip.is_end(self, position: Size) -> Bool { position == 0 or position == @slots.size - 1 }

// The position of the panel that this writer holds, if there is one.
pub fn Strip.held_by(self, writer_id: Str) -> Size? {
  @slots.find_where(slot => slot.is_held_by(writer_id))
}

// Claims a panel, or renews the claim on it.
pub fn Strip.hold(edit self, writer_id: Str, position: Size, now: Moment) {
  spec slots = old @slots
  claim succeeds
    == (position < slots.size
      and (slots[position].is_held_by(writer_id)
        or (slots[position].is_free(now) and not slots.any(it => it.is_held_by(writer_id)))))

  slot = @slot(position)
  if slot is :written(_) { fail already_written(position) }
  if not slot.is_held_by(writer_id) {
    if not slot.is_free(now) {
      fail calls.invalid("Another writer has claimed panel {number(position)}.")
    }

    if @held_by(writer_id) is some(other) {
      fail calls.invalid("You hold panel {number(other)}. Hand it in or give it back first.")
    }
  }

  @slots[position] = :held(Hold { writer_id, until: now + 1m * claim_minutes })
}

fn already_written(position: Size) -> calls.CallError {
  calls.invalid("Panel {number(position)} has already been written.")
}

pub fn Strip.clear(edit self, position: Size) {
  if @is_end(position) {
    fail calls.forbidden("The opening and the ending can't be taken out.")
  }

  @slots[position] = :empty
}
