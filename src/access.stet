// Who may see and do what. Queries and mutations get their rows from these functions, and don't
// test the user themselves.
import calls
import server/backend { User }
import server/store
import ./state { State }
import ./strip { Strip }

// Everyone who is signed in may read every strip.
pub fn strips(db: State, _user: User) -> store.Iter<Text, Strip> {
  from db

  db.strips.all()
}

pub fn strip(db: State, _user: User, id: Str) -> Strip {
  db.strips.get(id) else fail calls.not_found("There's no such strip. It may have been deleted.")
}
