// A strip as it's saved, and the ways in which it can change. access.stet says who may change it.
import calls
import ../share/cast { Cast }
import ../share/continuity { is_bridgeable }
import ../share/heading { Heading }
import ../share/panel { Panel }
import ../share/scene { Scene }
import ../share/setup { Setup, max_length, min_length }

pub data Written { writer_id: Text, panel: Panel, at: Moment }

// One of a strip's places for a panel.
pub type Slot = empty | written(Written)

pub fn Slot.scene(self) -> Scene? {
  if self is :written(written) { written.panel.scene } else { none }
}

// A strip that can't be finished can't be made, let alone saved.
pub data Strip { host_id: Text, heading: Heading, cast: Cast, slots: List<Slot> }
  where min_length <= slots.size <= max_length,
    every slot in slots {
      if slot is :written(written) { written.panel.keeps_to(cast) }
    },
    is_bridgeable(scenes_in(slots))

fn scenes_in(slots: [Slot]) -> List<Scene?> { slots.map(slot => slot.scene()) }

pub fn Strip.scenes(self) -> List<Scene?> { scenes_in(@slots) }

pub fn Strip.new(host_id: Str, heading: Heading, setup: Setup, now: Moment) -> Strip {
  claim fails == (setup.problem() is not none)

  if setup.problem() is some(problem) { fail calls.invalid(problem) }
  var slots = List.filled(setup.length, Slot.empty)
  slots[0] = written_by(host_id, setup.opening, now)
  slots[setup.length - 1] = written_by(host_id, setup.ending, now)
  Strip { host_id, heading, cast: setup.cast, slots }
}

fn written_by(writer_id: Str, panel: Panel, now: Moment) -> Slot {
  tidied = Panel { scene: panel.scene, words: panel.words.tidied() }
  :written(Written { writer_id, panel: tidied, at: now })
}
