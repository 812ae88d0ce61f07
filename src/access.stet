// Who may see and do what. Queries and mutations get their rows from these functions, and don't
// test the user themselves. An export that's only for engineers takes `Staff` instead.
import calls
import ./state { Channel, Mast, State }

// Masts are shared, so everyone who is signed in sees all of them, and all the channels.
pub fn masts(db: State) -> List<(Text, Mast)> { db.masts.all_by(it => it.name).to_list() }

pub fn mast(db: State, id: Str) -> Mast {
  db.masts.get(id) else fail calls.not_found("That mast isn't in the register any more.")
}

pub fn channels(db: State) -> List<(Text, Channel)> {
  db.channels.all().to_list().sorted_by(((_, saved)) => saved.tuning.transmit.units)
}

pub fn channel(db: State, id: Str) -> Channel {
  db.channels.get(id) else fail calls.not_found("That channel isn't in the plan any more.")
}
