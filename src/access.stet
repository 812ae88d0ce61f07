// Who may see and do what. Queries and mutations get their rows from these functions, and don't
// test the user themselves. An export that's only for engineers takes `Staff` instead.
import calls
import server/backend { User }
import server/private_rows
import server/store
import ../share/direction { isolated }
import ./roles { Role }
import ./state { Channel, Event, Mast, NoteText, Radio, State }

// Masts are shared, so everyone who is signed in sees every mast, channel and radio.
pub fn all_masts(db: State) -> List<(Text, Mast)> { db.masts.all_by(it => it.name).to_list() }

pub fn mast(db: State, id: Str) -> Mast {
  db.masts.get(id) else fail calls.not_found("That mast isn't in the register any more.")
}

pub fn all_channels(db: State) -> List<(Text, Channel)> {
  db.channels.all().to_list().sorted_by(((_, saved)) => saved.tuning.transmit.units)
}

pub fn channel(db: State, id: Str) -> Channel {
  db.channels.get(id) else fail calls.not_found("That channel isn't in the plan any more.")
}

pub fn channel_to_use(db: State, id: Str) -> Channel {
  found = channel(db, id)
  if not found.is_permitted {
    fail calls.invalid("{isolated(found.name)} has been withdrawn. Choose another channel.")
  }

  found
}

pub fn all_radios(db: State) -> List<(Text, Radio)> { db.radios.all().to_list() }

pub fn radios_on(db: State, mast_id: Str) -> List<(Text, Radio)> { db.radios_on(mast_id) }

pub fn radios_using(db: State, channel_id: Str) -> List<Radio> { db.radios_using(channel_id) }

// What's hidden is left out before the page is cut, so it takes no place on one. The saved id of a
// note's entry counts what's hidden, so neither an item nor a cursor has that. A cursor is the id
// that its page's last item is shown with.
pub fn history(
  db: State,
  user: User,
  mast_id: Str,
  cursor: Str,
  limit: Int,
) -> store.Page<(Text, Event)> {
  page = db.history.all()
    .under(mast_id)
    .before(key_shown_as(db, user, mast_id, cursor))
    .reversed()
    .page("", limit, (key, event) => if may_see(user, event) { some((key.1, event)) } else { none })
  ids = shown_ids(db, user, mast_id, page.items.map(it => it.0))
  store.Page {
    items: List.filled_by(page.items.size, at => (ids[at], page.items[at].1)),
    next: if page.next is none { none } else { ids.last() },
  }
}

// A note's entry is shown as "PUBLIC-2" if it's the second that this user sees after the public
// entry with that id. `saved_ids` are a page's, so they're newest first and none is skipped.
fn shown_ids(db: State, user: User, mast_id: Str, saved_ids: [Text]) -> List<Text> {
  var ids = List<Text>(), number = 0
  for saved_id in reverse saved_ids {
    (public_id, count) = saved_id.cut('-')
    number = if count is none {
      0
    } else if ids.is_empty() {
      notes_seen_after(db, user, mast_id, public_id).count(it => it <= saved_id)
    } else {
      number + 1
    }

    ids.push(if number == 0 { saved_id } else { "{public_id}-{number}" })
  }

  ids.reversed()
}

// This is none unless it names an entry that this user sees, so a guess at a hidden one tells
// nothing.
fn key_shown_as(db: State, user: User, mast_id: Str, shown_id: Str) -> (Text, Text)? {
  (public_id, some(number)) = shown_id.cut('-') else {
    return if db.history.has((mast_id, shown_id)) { (mast_id, shown_id) } else { none }
  }

  at = try (try number.to_int()).checked_sub(1)
  (mast_id, try notes_seen_after(db, user, mast_id, public_id).get(at))
}

// The saved ids of the entries that this user sees between a public one and the next, oldest first.
fn notes_seen_after(db: State, user: User, mast_id: Str, public_id: Str) -> List<Text> {
  db.history.all()
    .with_prefix((mast_id, "{public_id}-"))
    .filter_map(row => if row.read(event => may_see(user, event)) {
      some(row.key().1)
    } else {
      none
    })
}

// That a note was changed is as private as the note.
fn may_see(user: User, event: Event) -> Bool {
  :note_changed(installer_id) = event.what else return true
  installer_id == user.id or user.role >= Role.engineer.rank()
}

// Lists ask this too, so the page offers only what the server would allow.
pub fn may_change(user: User, radio: Radio) -> Bool {
  radio.installer_id == user.id or user.role >= Role.engineer.rank()
}

pub fn radio_to_change(db: State, user: User, id: Str) -> Radio {
  radio = db.radios.get(id) else fail calls.not_found("That radio has been removed.")
  if not may_change(user, radio) { fail calls.forbidden("You can only change your own radios.") }
  radio
}

// A radio's private note, which is blank for anyone who may not see it.
pub fn note(db: State, user: User, radio_id: Str) -> NoteText {
  claim result.is_empty()
    or db.notes.get(radio_id)?.owner == user.id
    or user.role >= Role.engineer.rank()

  stored = db.notes.get(radio_id) else return ""
  reader =
    private_rows.read_as(if user.role >= Role.engineer.rank() { stored.owner } else { user.id })
  stored.read(reader)?.text else ""
}
