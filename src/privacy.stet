// Proves that no reply to an installer depends on what another's note says. Nothing runs this. Each
// function makes a call, rewrites the note, and makes the call again.
import calls { Edit }
import server/backend { Tx, User }
import server/private_rows { Private }
import ./channels
import ./history
import ./radios
import ./roles { Role }
import ./state { Note, State }
import ./survey

// A refusal could give a note away too.
type Outcome<T, E> = replied(T) | refused(E)

fn outcome<T, E>(call: fn() -> T fails E) -> Outcome<T, E> {
  :replied(call() catch refusal { return :refused(refusal) })
}

// This doesn't ask src/access.stet, or a mistake there would change the rule along with the code.
fn rewrite_if_hidden(edit db: State, user: User, radio_id: Str, note: Note) {
  stored = db.notes.get(radio_id) else return
  if stored.owner != user.id and user.role < Role.engineer.rank() {
    db.notes.put(radio_id, Private(stored.owner, note))
  }
}

pub fn list_of_radios_hides_it(
  user: User,
  edit db: State,
  radio_id: Text,
  note: Note,
) -> ProofOnly<Bool> fails nothing {
  claim result

  before = outcome(() => radios.list(user, db))
  rewrite_if_hidden(edit db, user, radio_id, note)
  after = outcome(() => radios.list(user, db))
  proof_only(identical(before, after))
}

pub fn mast_screen_hides_it(
  user: User,
  edit db: State,
  radio_id: Text,
  note: Note,
  mast_id: Text,
  tried_id: Text,
  moving_id: Text,
) -> ProofOnly<Bool> fails nothing {
  claim result

  before = outcome(() => survey.of_mast(user, db, mast_id, tried_id, moving_id))
  rewrite_if_hidden(edit db, user, radio_id, note)

  // Only this part of the reply reads any notes.
  prove if radios.listed_on(db, user, mast_id) returns rows {
    identical(radios.with_notes(db, user, rows), radios.with_notes(old db, user, rows))
  }

  after = outcome(() => survey.of_mast(user, db, mast_id, tried_id, moving_id))
  proof_only(identical(before, after))
}

fn other_lists(
  user: User,
  db: State,
  mast_id: Text,
  cursor: Text,
) -> (List<survey.Summary>, List<channels.ListedChannel>, history.HistoryPage) {
  (
    survey.of_all_masts(user, db),
    channels.list(user, db),
    history.of_mast(user, db, mast_id, cursor),
  )
}

pub fn other_lists_hide_it(
  user: User,
  edit db: State,
  radio_id: Text,
  note: Note,
  mast_id: Text,
  cursor: Text,
) -> ProofOnly<Bool> fails nothing {
  claim result

  before = outcome(() => other_lists(user, db, mast_id, cursor))
  rewrite_if_hidden(edit db, user, radio_id, note)
  after = outcome(() => other_lists(user, db, mast_id, cursor))
  proof_only(identical(before, after))
}

// An edit is compared with the saved note, so a refusal could tell whether a guess was right.
pub fn editing_a_radio_hides_it(
  user: User,
  edit first: State,
  edit second: State,
  edit first_tx: Tx,
  edit second_tx: Tx,
  radio_id: Text,
  note: Note,
  edited_id: Text,
  change: Edit<radios.Details>,
) -> ProofOnly<Bool> fails nothing {
  // It's the same call both times, so it's by the same person at the same moment.
  require (first_tx.user_id, first_tx.role, first_tx.now)
    == (second_tx.user_id, second_tx.role, second_tx.now)
  claim result

  second = copy first
  rewrite_if_hidden(edit second, user, radio_id, note)
  before = outcome(() => radios.update(user, edit first, edit first_tx, edited_id, change))
  after = outcome(() => radios.update(user, edit second, edit second_tx, edited_id, change))
  proof_only(identical(before, after))
}
