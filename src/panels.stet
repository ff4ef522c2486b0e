// What writers do to a strip's panels. Each mutation reads the strip inside its own transaction, so
// it counts whatever anyone else has just done, however old the caller's screen is.
import calls { Edit, Seen }
import server/backend { Tx, User }
import ../share/panel { Panel, Words }
import ./access
import ./state { State }
import ./strips { Occupant }

export mutation reserve(user: User, edit db: State, edit tx: Tx, id: Text, position: Size) {
  var strip = access.strip(db, user, id)
  strip.hold(user.id, position, tx.now)
  db.strips.put(id, strip)
}

// The page calls this as a writer works. It never takes back a claim that has been freed.
export mutation renew(user: User, edit db: State, edit tx: Tx, id: Text, position: Size) {
  var strip = access.strip(db, user, id)
  if not strip.slot(position).is_held_by(user.id) { return }
  strip.hold(user.id, position, tx.now)
  db.strips.put(id, strip)
}

export mutation hand_in(user: User, edit db: State, id: Text, position: Size, panel: Panel) {
  var strip = access.strip(db, user, id)
  strip.write(user.id, position, panel)
  db.strips.put(id, strip)
}

export mutation reword(
  user: User,
  edit db: State,
  id: Text,
  position: Size,
  words: Edit<Words>,
) -> Words {
  var strip = access.strip(db, user, id)
  saved = strip.written(position).panel.words
  access.check_may_reword(user, strip, position)
  strip.reword(position, words.over(saved))
  db.strips.put(id, strip)
  strip.written(position).panel.words
}

// Ends a claim, or takes out a written panel. `seen` comes from the browser, so it's only
// compared.
export mutation clear(user: User, edit db: State, seen: Seen<Occupant>) {
  (id, position) = (seen.value.strip_id, seen.value.position)
  var strip = access.strip(db, user, id)
  occupant = strips.occupant(id, strip, position) else return
  access.check_may_clear(user, strip, position)
  seen.check_unchanged(occupant)
  strip.clear(position)
  db.strips.put(id, strip)
}
