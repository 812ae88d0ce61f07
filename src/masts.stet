// The masts, which engineers list.
import server/backend { User }
import ./access
import ./state { State }

pub data Details { name: state.Name, location: state.Location = "" }
pub data Mast { key id: Text, details: Details }

fn shown(id: Str, saved: state.Mast) -> Mast {
  Mast { id, details: Details { name: saved.name, location: saved.location } }
}

export query list(user: User, db: State) -> List<Mast> {
  access.masts(db, user).map(((id, saved)) => shown(id, saved))
}
