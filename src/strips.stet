// Hosting a strip, and reading one.
import server/backend { Tx, User }
import ../share/cast { Cast }
import ../share/heading { Heading }
import ../share/panel { Panel }
import ../share/setup { Setup }
import ./access
import ./account
import ./state { State }
import ./strip { Slot, Strip }

pub data ShownPanel { panel: Panel, writer: Text }

pub type ShownSlot = open | written(ShownPanel)

// A strip as one person sees it.
pub data ShownStrip { id: Text, heading: Heading, host: Text, cast: Cast, slots: List<ShownSlot> }

export query get(user: User, db: State, id: Text) -> ShownStrip {
  strip = access.strip(db, user, id)
  ShownStrip {
    id,
    heading: strip.heading,
    host: account.name_of(db, strip.host_id),
    cast: strip.cast,
    slots: strip.slots.map(slot => shown_slot(db, slot)),
  }
}

fn shown_slot(db: State, slot: Slot) -> ShownSlot {
  match slot {
    :empty => :open
    :written(written) =>
      :written(ShownPanel { panel: written.panel, writer: account.name_of(db, written.writer_id) })
  }
}

// Returns the new strip's id.
export mutation host(
  user: User,
  edit db: State,
  edit tx: Tx,
  heading: Heading,
  setup: Setup,
) -> Text {
  id = tx.new_id()
  db.strips.insert(id, Strip(user.id, heading, setup, tx.now))
  id
}
