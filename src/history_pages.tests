// Whatever has happened on a mast, an installer's history is as it would be if nobody else's note
// had been changed.
import server/backend
import server/saved_state
import ./history { HistoryPage }
import ./roles { Role }
import ./state { Radio, State }

type Deed = renaming | anns_note | bos_note
type Times = Int where 1 <= it <= 12

// Returns the register after these deeds, and the same one without the changes to Bo's note.
fn registers(deeds: [Deed]) -> (State, State) {
  var whole = State {}, without = State {}
  var tx = saved_state.fake_tx("eve", Moment.epoch(), Role.engineer.rank())
  for number, deed in deeds {
    radio = Radio { name: "{number}", mast_id: "hill", channel_id: "a", installer_id: "ann" }
    match deed {
      :renaming => {
        history.record(edit whole, edit tx, radio, :renamed("Cab"))
        (key, event) = whole.history.all().reversed().limit(1).to_list()[0]
        without.history.insert(key, event)
      }
      :anns_note => {
        history.record(edit whole, edit tx, radio, :note_changed("ann"))
        history.record(edit without, edit tx, radio, :note_changed("ann"))
      }
      :bos_note => history.record(edit whole, edit tx, radio, :note_changed("bo"))
    }
  }

  (whole, without)
}

fn page(db: State, user_id: Str, cursor: Str) -> HistoryPage {
  history.of_mast(backend.fake_user(user_id), db, "hill", cursor)
}

fn pages(db: State, user_id: Str) -> List<HistoryPage> {
  var found: List<HistoryPage> = [page(db, user_id, "")]
  while found.last()?.next is some(cursor) { found.push(page(db, user_id, cursor)) }
  found
}

fn repeated(runs: [(Deed, Times)]) -> List<Deed> {
  runs.flat_map(((deed, times)) => List.filled(times, deed))
}

test "no page, id or cursor depends on them, even for a cursor that's made up" (
  runs: [(Deed, Times); 6],
  made_up: Text,
) {
  (whole, without) = registers(repeated(runs))
  expect pages(whole, "ann") == pages(without, "ann")

  guesses: List<Text> = whole.history.all().keys().map(it => it.1)
    + without.history.all().keys().map(it => it.1)
    + pages(whole, "bo").filter_map(it => it.next)
  for cursor in guesses + guesses.map(it => it + made_up) + [made_up] {
    expect page(whole, "ann", cursor) == page(without, "ann", cursor)
  }
}

test "the pages have each of the other entries once, newest first, ten at a time" (
  runs: [(Deed, Times); 6],
) {
  deeds = repeated(runs)
  var expected = List<Text>()
  for number, deed in reverse deeds {
    if deed is :renaming { expected.push("renamed {number} to Cab") }
    if deed is :anns_note { expected.push("changed the note on {number}") }
  }

  found = pages(registers(deeds).0, "ann")
  entries = found.flat_map(it => it.entries)
  expect entries.map(it => it.deed) == expected
  expect Set.of(entries.map(it => it.id)).size == entries.size
  expect found.size == max(1, expected.size.ceil_div(10))
}

test "a cursor keeps its place while more happens" (runs: [(Deed, Times); 6], later: Deed) {
  var db = registers(repeated(runs)).0
  var tx = saved_state.fake_tx("eve", Moment.epoch() + 1h, Role.engineer.rank())
  cursor = page(db, "ann", "").next else return
  older = page(db, "ann", cursor)
  what: state.Happening = match later {
    :renaming => :renamed("Cab")
    :anns_note => :note_changed("ann")
    :bos_note => :note_changed("bo")
  }

  radio = Radio { name: "Taxi", mast_id: "hill", channel_id: "a", installer_id: "ann" }
  history.record(edit db, edit tx, radio, what)
  expect page(db, "ann", cursor) == older
  expect page(db, "ann", "no such cursor") == page(db, "ann", "")
}
