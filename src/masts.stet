// The masts, which engineers list.
import calls { Edit, Seen }
import unicode
import server/backend { Staff, Tx }
import ../share/direction { isolated }
import ./access
import ./history
import ./mast_check
import ./naming
import ./state { State }

pub data Details { name: state.Name, location: state.Location = "", is_strict: Bool = false }
pub data Mast { key id: Text, details: Details }

pub fn shown(id: Str, saved: state.Mast) -> Mast {
  Mast {
    id,
    details: Details { name: saved.name, location: saved.location, is_strict: saved.is_strict },
  }
}

export mutation add(_: Staff, edit db: State, edit tx: Tx, details: Details) -> Text {
  id = tx.new_id()
  save(edit db, id, details)
  id
}

export mutation update(
  _: Staff,
  edit db: State,
  edit tx: Tx,
  id: Text,
  change: Edit<Details>,
) -> Details {
  // The mast is as the reply says, and the history gains an entry just when it was switched.
  claim if succeeds {
    db.masts.row(id) is some(mast) and shown(id, mast).details == result
  }

  claim if succeeds {
    if result.is_strict == (old db).is_strict(id) {
      identical(db.history, (old db).history)
    } else {
      any key: (Text, Text) {
        key.0 == id
          and (old db).history.row(key) is none
          and db.history.row(key)?.what
            == if result.is_strict {
              state.Happening.made_strict
            } else {
              state.Happening.made_standard
            }
      }
    }
  }

  saved = access.mast(db, id)
  details = change.over(shown(id, saved).details)
  save(edit db, id, details)
  if details.is_strict != saved.is_strict {
    history.record_switch(edit db, edit tx, id, details.is_strict)
  }

  details
}

export mutation remove(_: Staff, edit db: State, seen: Seen<Mast>) {
  id = seen.value.id
  seen.check_unchanged(shown(id, access.mast(db, id)))
  if db.radios.count_by(it => it.mast, id) > 0 {
    fail calls.invalid("This mast still has radios on it. Remove those first.")
  }

  db.masts.remove(id)
  for key in db.history.all().under(id).keys() { db.history.remove(key) }
}

fn save(edit db: State, id: Str, details: Details) {
  Details { name, location, is_strict } = details
  naming.refuse_unreadable(name)
  if db.masts.find(it => it.name, unicode.name_key(name)) is some((other_id, other))
      and other_id != id {
    fail calls.invalid("There's already a mast called {isolated(other.name)}.", field: "name")
  }

  was_strict = db.is_strict(id)
  db.masts.put(id, state.Mast { name, location, is_strict })
  if is_strict and not was_strict { mast_check.refuse_warnings(db, id) }
}
