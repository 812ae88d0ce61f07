// Who may see and do what. Queries and mutations get their rows from these functions, and don't
// test the user themselves. An export that's only for engineers takes `Staff` instead.
import calls
import server/backend { User }
import server/private_rows
import server/store
import ../share/direction { isolated }
import ./history_ids
import ./roles { Role, is_engineer }
import ./state { Channel, Event, Mast, NoteText, Radio, State }

// Masts are shared, so everyone who is signed in sees every mast, channel and radio.
pub fn all_masts(db: State) -> List<(Text, Mast)> { db.masts.all_by(it => it.name).to_list() }

pub fn mast(db: State, id: Str) -> Mast {
  db.masts.get(id) else fail calls.not_found("That mast isn't in the register any more.")
}

pub fn all_channels(db: State) -> List<(Text, Channel)> {
  db.channels.all().to_list().sorted_by(((_, saved)) => saved.tuning.transmit.units)
}

pub fn channel(db: State, id: Str) -> Channel {
  db.channels.get(id) else fail calls.not_found("That channel isn't in the plan any more.")
}

pub fn channel_to_use(db: State, id: Str) -> Channel {
  found = channel(db, id)
  if not found.is_permitted {
    fail calls.invalid("{isolated(found.name)} has been withdrawn. Choose another channel.")
  }

  found
}

pub fn all_radios(db: State) -> List<(Text, Radio)> { db.radios.all().to_list() }

pub fn radios_on(db: State, mast_id: Str) -> List<(Text, Radio)> { db.radios_on(mast_id) }

pub fn radios_using(db: State, channel_id: Str) -> List<Radio> { db.radios_using(channel_id) }

// A page of the entries that this user may see. Nothing in it shows that there are others.
pub fn history(
  db: State,
  user: User,
  mast_id: Str,
  cursor: Str,
  limit: Int,
) -> store.Page<(Text, Event)> {
  history_ids.page(db, mast_id, cursor, limit, event => may_see(user, event))
}

// That a note was changed is as private as the note.
fn may_see(user: User, event: Event) -> Bool {
  :note_changed(installer_id) = event.what else return true
  installer_id == user.id or is_engineer(user.role)
}

// Lists ask this too, so the page offers only what the server would allow.
pub fn may_change(user: User, radio: Radio) -> Bool {
  radio.installer_id == user.id or is_engineer(user.role)
}

pub fn radio_to_change(db: State, user: User, id: Str) -> Radio {
  radio = db.radios.get(id) else fail calls.not_found("That radio has been removed.")
  if not may_change(user, radio) { fail calls.forbidden("You can only change your own radios.") }
  radio
}

// A radio's private note, which is blank for anyone who may not see it.
pub fn note(db: State, user: User, radio_id: Str) -> NoteText {
  claim result.is_empty()
    or db.notes.get(radio_id)?.owner == user.id
    or user.role >= Role.engineer.rank()

  stored = db.notes.get(radio_id) else return ""
  reader = private_rows.read_as(if is_engineer(user.role) { stored.owner } else { user.id })
  stored.read(reader)?.text else ""
}
