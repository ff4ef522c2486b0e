// The lists of strips on the first screen.
import server/backend { Now, User }
import ../share/cast { Cast }
import ../share/heading { Heading }
import ../share/scene { Scene }
import ./access
import ./account
import ./slot { Slot }
import ./state { State }
import ./strip { Strip }

pub type Shelf = unfinished | finished | mine

pub type Stage = open | claimed | written

pub data Cover {
  key id: Text,
  heading: Heading,
  host: Text,
  cast: Cast,
  opening: Scene,
  ending: Scene,
  stages: List<Stage>,
}

// `next` is what to pass as `before` for the following page, if there is one.
pub data Covers { items: List<Cover>, next: Text? }

const page_size = 12

// Gives the newest strips first.
export query list(user: User, db: State, now: Now, shelf: Shelf, before: Text?) -> Covers {
  strips = match shelf {
    :unfinished => access.strips(db, user, is_finished: false)
    :finished => access.strips(db, user, is_finished: true)
    :mine => access.own_strips(db, user)
  }

  page = strips.reversed().page(before else "", page_size, (id, strip) => cover(db, id, strip, now))
  Covers { items: page.items, next: page.next }
}

fn cover(db: State, id: Str, strip: Strip, now: Moment) -> Cover {
  Cover {
    id,
    heading: strip.heading,
    host: account.name_of(db, strip.host_id),
    cast: strip.cast,
    opening: strip.written(0).panel.scene,
    ending: strip.written(strip.slots.size - 1).panel.scene,
    stages: strip.slots.map(slot => stage(slot, now)),
  }
}

fn stage(slot: Slot, now: Moment) -> Stage {
  if slot is :written(_) { :written } else if slot.is_free(now) { :open } else { :claimed }
}

pub data OwnClaim { key strip_id: Text, title: Text, position: Size }

export query my_claims(user: User, db: State) -> List<OwnClaim> {
  access.claimed_strips(db, user).map(row => {
    strip = row.value()
    position = strip.held_by(user.id) else panic("the index says that they hold one")
    OwnClaim { strip_id: row.key(), title: strip.heading.title, position }
  })
}
