// The radios on the masts, which installers add, move to other channels and remove.
import calls { Edit, Seen }
import unicode
import server/backend { Tx, User }
import server/private_rows { Private }
import ../share/direction { isolated }
import ../share/lineup { Mounted }
import ./access
import ./channels { Channel, is_on_offer }
import ./history
import ./mast_check
import ./naming
import ./neighbors { would_fit }
import ./state { Note, State }

pub data Details { name: state.Name, note: state.NoteText = "" }

// What someone saw of a radio when they chose to move or remove it.
pub data Radio { key id: Text, name: Text, channel_id: Text }

pub data ListedRadio {
  radio: Radio,
  details: Details,
  mounted: Mounted,
  mast_id: Text,
  mast: Text,
  is_mine: Bool,
  may_change: Bool,
}

fn shown(id: Str, saved: state.Radio) -> Radio {
  Radio { id, name: saved.name, channel_id: saved.channel_id }
}

// This leaves the note blank.
fn listed(db: State, user: User, id: Str, saved: state.Radio) -> ListedRadio {
  ListedRadio {
    radio: shown(id, saved),
    details: Details { name: saved.name },
    mounted: mast_check.mounted(db, saved),
    mast_id: saved.mast_id,
    mast: access.mast(db, saved.mast_id).name,
    is_mine: saved.installer_id == user.id,
    may_change: access.may_change(user, saved),
  }
}

// These are in the order that they were added, and their notes are blank.
pub fn listed_on(db: State, user: User, mast_id: Str) -> List<ListedRadio> {
  claim if db.masts.row(mast_id) is not none { succeeds }
  claim if succeeds { lists_mast(db, user, mast_id, result) }
  claim if succeeds { result.size == db.radios_on(mast_id).size }
  claim if succeeds and db.tunings_of(mast_id) returns tunings {
    result.map(it => it.mounted.tuning) == tunings
  }

  rows = access.radios_on(db, mast_id)
  var found = List<ListedRadio>()
  for done, (id, saved) in rows {
    invariant found.size == done
    invariant every at in 0..done { describes(db, user, found[at], rows[at].0, rows[at].1) }

    found.push(listed(db, user, id, saved))
  }

  found
}

// Notes are fetched apart from the rest, so that src/privacy.stet can follow where they go.
pub fn with_notes(db: State, user: User, rows: [ListedRadio]) -> List<ListedRadio> {
  rows.map(row => ListedRadio {
    ..row,
    details: Details { ..row.details, note: access.note(db, user, row.radio.id) },
  })
}

// Whether it has each radio that's on the mast, just once, and no others.
pub spec fn lists_mast(db: State, user: User, mast_id: Str, rows: [ListedRadio]) -> Bool {
  every row in rows {
    db.radios.row(row.radio.id) is some(saved)
      and saved.mast_id == mast_id
      and describes(db, user, row, row.radio.id, saved)
  }
    and every at, row in rows {
      every earlier in 0..at { rows[earlier].radio.id != row.radio.id }
    }
    and every id: Text {
      if db.radios.row(id)?.mast_id == mast_id {
        any row in rows { row.radio.id == id }
      }
    }
}

spec fn describes(db: State, user: User, row: ListedRadio, id: Str, saved: state.Radio) -> Bool {
  row.radio == Radio { id, name: saved.name, channel_id: saved.channel_id }
    and row.mounted.name == saved.name
    and row.mounted.installer == (db.names.row(saved.installer_id) else "")
    and row.mounted.channel == db.channels.row(saved.channel_id)?.name
    and row.mounted.tuning == db.channels.row(saved.channel_id)?.tuning
    and row.may_change == access.may_change(user, saved)
}

// The user's own come first.
export query list(user: User, db: State) -> List<ListedRadio> {
  rows = access.all_radios(db)
    .map(((id, saved)) => listed(db, user, id, saved))
    .sorted_by(it => not it.is_mine)
  with_notes(db, user, rows)
}

export mutation add(
  user: User,
  edit db: State,
  edit tx: Tx,
  mast_id: Text,
  channel: Seen<Channel>,
  details: Details,
) {
  // It's accepted whenever all of this is true.
  spec has_room = (old db).radios.rows_with(it => it.mast, mast_id).size() < 60
  spec is_name_free =
    (old db).radios.rows_with(it => it.name, (mast_id, unicode.name_key(details.name))).is_empty()
  spec is_clean = every id: Text {
    (old db).radios.row(id) is not none
      or would_fit(old db, mast_id, id, channel.value.details.tuning)
  }

  claim if (old db).masts.row(mast_id) is not none
      and is_on_offer(old db, channel.value)
      and has_room
      and history.has_changes_left(old db, old tx)
      and is_name_free
      and naming.is_readable(details.name)
      and is_clean {
    succeeds
  }

  // What's saved is what the installer saw and asked for.
  claim if succeeds {
    is_on_offer(db, channel.value) and any id: Text {
      (old db).radios.row(id) is none
        and db.radios.row(id) == state.Radio {
          name: details.name,
          mast_id,
          channel_id: channel.value.id,
          installer_id: user.id,
        }
        and changes_only(old db, db, id)
    }
  }

  spec before = db
  _ = access.mast(db, mast_id)
  id = tx.new_id()
  check_name(db, id, mast_id, details.name)
  radio = state.Radio {
    name: details.name,
    mast_id,
    channel_id: permitted_id(db, channel),
    installer_id: user.id,
  }

  db.radios.insert(id, radio)
  db.notes.insert(id, Private(user.id, Note { text: details.note }))
  history.record(edit db, edit tx, radio, :added(db.channel_of(radio).name))
  proof neighbors.saving_matches_trial(before, db, mast_id, id, channel.value.details.tuning)
  mast_check.refuse_clashes(db, mast_id)
  mast_check.refuse_overfilling(db, mast_id)
}

export mutation move(
  user: User,
  edit db: State,
  edit tx: Tx,
  seen: Seen<Radio>,
  channel: Seen<Channel>,
) {
  // It's accepted whenever all of this is true.
  claim if (old db).radios.row(seen.value.id) is some(saved)
      and access.may_change(user, saved)
      and history.has_changes_left(old db, old tx)
      and seen.value == shown(seen.value.id, saved)
      and is_on_offer(old db, channel.value)
      and would_fit(old db, saved.mast_id, seen.value.id, channel.value.details.tuning) {
    succeeds
  }

  claim if succeeds {
    is_on_offer(db, channel.value)
      and db.radios.row(seen.value.id)?.channel_id == channel.value.id
      and db.radios.row(seen.value.id)?.name == seen.value.name
      and changes_only(old db, db, seen.value.id)
  }

  spec before = db
  id = seen.value.id
  saved = access.radio_to_change(db, user, id)
  seen.check_unchanged(shown(id, saved))
  moved = state.Radio { ..saved, channel_id: permitted_id(db, channel) }
  if moved == saved { return }

  db.radios.put(id, moved)
  history.record(
    edit db,
    edit tx,
    saved,
    :moved(db.channel_of(saved).name, db.channel_of(moved).name),
  )
  proof neighbors.saving_matches_trial(before, db, saved.mast_id, id, channel.value.details.tuning)
  mast_check.refuse_clashes(db, saved.mast_id)
}

export mutation update(
  user: User,
  edit db: State,
  edit tx: Tx,
  id: Text,
  change: Edit<Details>,
) -> Details {
  claim if succeeds {
    (old db).radios.row(id) is some(was)
      and db.radios.row(id) == state.Radio { ..was, name: result.name }
      and changes_only(old db, db, id)
  }

  // It only makes an entry for a new name, or for a change to someone else's note.
  claim if succeeds and (old db).radios.row(id) is some(was) {
    every key: (Text, Text) {
      if db.history.row(key) is some(event) and (old db).history.row(key) is none {
        (event.what == :renamed(result.name) and result.name != was.name)
          or (event.what == :note_changed(was.installer_id)
            and user.id != was.installer_id
            and result.note != access.note(old db, user, id))
      }
    }
  }

  saved = access.radio_to_change(db, user, id)
  old_note = access.note(db, user, id)
  details = change.over(Details { name: saved.name, note: old_note })
  check_name(db, id, saved.mast_id, details.name)
  edited = state.Radio { ..saved, name: details.name }
  db.radios.put(id, edited)
  db.notes.put(id, Private(saved.installer_id, Note { text: details.note }))
  if details.name != saved.name {
    history.record(edit db, edit tx, saved, :renamed(details.name))
  }

  if details.note != old_note and saved.installer_id != user.id {
    history.record(edit db, edit tx, edited, :note_changed(saved.installer_id))
  }

  details
}

export mutation remove(user: User, edit db: State, edit tx: Tx, seen: Seen<Radio>) {
  claim if succeeds {
    db.radios.row(seen.value.id) is none and changes_only(old db, db, seen.value.id)
  }

  id = seen.value.id
  saved = access.radio_to_change(db, user, id)
  seen.check_unchanged(shown(id, saved))
  db.radios.remove(id)
  db.notes.remove(id)
  history.record(edit db, edit tx, saved, :removed(db.channel_of(saved).name))
}

// The store's rules would let an engineer's change to one radio alter any other, or the plan.
spec fn changes_only(before: State, after: State, radio_id: Text) -> Bool {
  identical(after.masts, before.masts)
    and identical(after.channels, before.channels)
    and every id: Text {
      id == radio_id
        or (after.radios.row(id) == before.radios.row(id)
          and identical(after.notes.row(id), before.notes.row(id)))
    }
}

// An installer sets their radio to the frequencies that they saw, so those mustn't have changed.
fn permitted_id(db: State, seen: Seen<Channel>) -> Text {
  id = seen.value.id
  seen.check_unchanged(channels.shown(id, access.channel_to_use(db, id)))
  id
}

fn check_name(db: State, id: Str, mast_id: Str, name: Str) {
  naming.refuse_unreadable(name)
  namesake = db.radios.find(it => it.name, (mast_id, unicode.name_key(name)))
  if namesake is some((other_id, other)) and other_id != id {
    fail calls.invalid(
      "This mast already has a radio called {isolated(other.name)}.",
      field: "name",
    )
  }
}
