// Who did what to a mast, and to the radios on it.
import calls
import server/backend { Tx, User }
import ../share/direction { isolated }
import ./access
import ./account
import ./history_ids
import ./roles { Role }
import ./state { Event, Happening, Radio, State, author_day, max_daily_changes }

const page_size = 10

pub data Entry { key id: Text, at: Moment, person: Text, deed: Text }

// `next` is the cursor for the older entries, if there are any.
pub data HistoryPage { entries: List<Entry>, next: Text? }

// The newest come first, and the first cursor is blank.
export query of_mast(user: User, db: State, id: Text, cursor: Text) -> HistoryPage {
  // An installer is never sent an entry about someone else's note.
  claim if succeeds and user.role < Role.engineer.rank() {
    every entry in result.entries {
      any key: (Text, Text) {
        db.history.row(key) is some(event)
          and (entry.at, entry.person, entry.deed)
            == (event.at, account.name_of(db, event.user_id), deed(event))
          and if event.what is :note_changed(installer_id) { installer_id == user.id }
      }
    }
  }

  page = access.history(db, user, id, cursor, page_size)
  entries = page.items.map(((event_id, event)) => Entry {
    id: event_id,
    at: event.at,
    person: account.name_of(db, event.user_id),
    deed: deed(event),
  })

  HistoryPage { entries, next: page.next }
}

fn deed(event: Event) -> Text {
  radio = isolated(event.radio)
  match event.what {
    :added(channel) => "added {radio} on {isolated(channel)}"
    :moved(from, to) => "moved {radio} from {isolated(from)} to {isolated(to)}"
    :renamed(to) => "renamed {radio} to {isolated(to)}"
    :retuned(channel) => "retuned {radio} by editing {isolated(channel)}"
    :removed(channel) => "removed {radio} from {isolated(channel)}"
    :note_changed(_) => "changed the note on {radio}"
    :made_strict => "made the mast strict"
    :made_standard => "made the mast standard"
  }
}

// Engineers have no limit, since one edit to a channel makes an entry for every radio on it.
pub fn has_changes_left(db: State, tx: Tx) -> Bool {
  roles.is_engineer(tx.role)
    or db.history.count_by(it => it.author_day, author_day(tx.user_id, tx.now)) < max_daily_changes
}

pub fn record(edit db: State, edit tx: Tx, radio: Radio, what: Happening) {
  // A hidden entry leaves no mark outside the history, such as a gap in the ids that others see.
  claim if what is :note_changed(_) { identical(tx, old tx) }

  if not has_changes_left(db, tx) {
    fail calls.invalid(
      "You've made {max_daily_changes.with_commas()} changes today. Try again tomorrow, or ask an engineer."
    )
  }

  event = Event { at: tx.now, user_id: tx.user_id, radio: radio.name, what }
  id = if what is :note_changed(_) {
    history_ids.new_private(db, radio.mast_id)
  } else {
    tx.new_id()
  }

  db.history.insert((radio.mast_id, id), event)
}

// Only engineers switch a mast, so the day's limit doesn't come into it.
pub fn record_switch(edit db: State, edit tx: Tx, mast_id: Str, is_strict: Bool) {
  what: Happening = if is_strict { :made_strict } else { :made_standard }
  event = Event { at: tx.now, user_id: tx.user_id, radio: "", what }
  db.history.insert((mast_id, tx.new_id()), event)
}
