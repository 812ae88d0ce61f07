// Who may see and do what. Queries and mutations get their rows from these functions, and don't
// test the user themselves. An export that's only for engineers takes `Staff` instead.
import server/backend { User }
import ./state { Mast, State }

// Masts are shared, so everyone who is signed in sees them all.
pub fn masts(db: State, _user: User) -> List<(Text, Mast)> {
  db.masts.all_by(it => it.name).to_list()
}
