// The lists of strips on the first screen.
import server/backend { User }
import ../share/heading { Heading }
import ./access
import ./account
import ./state { State }

pub data Cover { key id: Text, heading: Heading, host: Text }

// `next` is what to pass as `before` for the following page, if there is one.
pub data Covers { items: List<Cover>, next: Text? }

const page_size = 12

// Gives the newest strips first.
export query list(user: User, db: State, before: Text?) -> Covers {
  page = access.strips(db, user).reversed().page(before else "", page_size, (id, strip) => Cover {
    id,
    heading: strip.heading,
    host: account.name_of(db, strip.host_id),
  })

  Covers { items: page.items, next: page.next }
}
