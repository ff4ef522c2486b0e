// The writers' room, where a strip's writers leave notes for each other.
import server/backend { Tx, User }
import ../share/lettering { is_visible }
import ./access
import ./account
import ./allowance
import ./state { Note, State }

// What a request may give. The saved type lets some invisible text by, so that older notes load.
pub type NewNoteText = state.NoteText where is_visible(it), "Write a note of up to 500 characters."

pub data ShownNote { key id: Text, author: Text, text: Text, at: Moment, may_remove: Bool }

// `next` is what to pass as `before` for the following page, if there is one.
pub data Room { notes: List<ShownNote>, next: Text? }

const page_size = 20

// Gives the newest notes first.
export query list(user: User, db: State, strip_id: Text, before: Text?) -> Room {
  strip = access.strip(db, user, strip_id)
  newest_first = db.notes.all().under(strip_id).reversed()
  page = newest_first.page(before else "", page_size, ((_, id), note) => ShownNote {
    id,
    author: account.name_of(db, note.author_id),
    text: note.text,
    at: note.at,
    may_remove: access.may_remove_note(user, strip, note),
  })

  Room { notes: page.items, next: page.next }
}

export mutation add(user: User, edit db: State, edit tx: Tx, strip_id: Text, text: NewNoteText) {
  _ = access.strip(db, user, strip_id)
  allowance.count_note(edit db, user.id, tx.now)
  db.notes.insert((strip_id, tx.new_id()), Note { author_id: user.id, text, at: tx.now })
}

// A note is never edited, so its id says all that the caller saw.
export mutation remove(user: User, edit db: State, strip_id: Text, id: Text) {
  strip = access.strip(db, user, strip_id)
  note = db.notes.get((strip_id, id)) else return
  access.check_may_remove_note(user, strip, note)
  db.notes.remove((strip_id, id))
}
