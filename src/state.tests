// These tests break each rule on purpose. The mutations never do, so nothing else would notice if
// a rule were weakened or removed.
import ../share/signals { tuned }

fn channel(name: Name, transmit: Int, receive: Int, is_permitted: Bool = true) -> Channel {
  Channel { name, tuning: tuned(transmit, receive), is_permitted }
}

fn radio(installer_id: Str, channel_id: Name, mast_id: Str = "hill") -> Radio {
  Radio { name: channel_id, mast_id, channel_id, installer_id }
}

// Ann has radios on channels a and b at Hill. Together they'd deafen one on c, but not one on d.
fn sample_state() -> State {
  var db = State {}
  db.masts.insert("hill", Mast { name: "Hill" })
  db.masts.insert("quarry", Mast { name: "Quarry" })
  db.channels.insert("a", channel("a", 453_000, 459_500))
  db.channels.insert("b", channel("b", 456_000, 462_500))
  db.channels.insert("c", channel("c", 452_400, 459_000))
  db.channels.insert("d", channel("d", 452_700, 459_200))
  db.channels.insert("old", channel("old", 165_000, 170_000, is_permitted: false))
  db.radios.insert("1", radio("ann", "a"))
  db.radios.insert("2", radio("ann", "b"))
  db.notes.insert("1", note_of("ann"))
  db.history.insert(("hill", "1"), event_by("ann"))
  db
}

fn event_by(user_id: Str) -> Event {
  Event { at: Moment.epoch(), user_id, radio: "a", what: :added("a") }
}

fn note_of(owner: Str) -> Private<Note> { Private(owner, Note { text: "Rack 4" }) }

// Returns the name of the rule that the edit breaks, or "". Only Eve is an engineer.
fn broken(user_id: Str, make_edit: fn(edit State)) -> Text {
  broken_from(sample_state(), user_id, make_edit)
}

fn broken_from(before: State, user_id: Str, make_edit: fn(edit State)) -> Text {
  role = if user_id == "eve" { Role.engineer } else { Role.installer }
  var after = copy before, tx = saved_state.fake_tx(user_id, Moment.epoch(), role.rank())
  make_edit(edit after)
  saved_state.run_rules(before, after, edit tx)
  if tx.broken_rule is some(rule) { "{rule.text()}" } else { "" }
}

test "only engineers can set someone else's name" {
  expect broken(each("ann", "eve"), db => db.names.put("ann", "Ann")) == ""
  expect broken("bo", db => db.names.put("ann", "Ann")).contains("someone else's name")
}

test "only engineers change masts and channels" {
  (rule, id) = ("only engineers change masts and channels", each("quarry", "d"))
  expect broken("eve", db => db.masts.put(id, Mast { name: "New" })) == ""
  expect broken("ann", db => db.masts.put(id, Mast { name: "New" })) == rule
  expect broken("ann", db => db.masts.remove("quarry")) == rule
  expect broken("eve", db => db.channels.put(id, channel("e", 440_000, 445_000))) == ""
  expect broken("ann", db => db.channels.put(id, channel("e", 440_000, 445_000))) == rule
  expect broken("ann", db => db.channels.remove("d")) == rule
}

test "installers change only their own radios" {
  rule = "installers change only their own radios"
  expect broken(each("ann", "eve"), db => db.radios.put("1", radio("ann", "d"))) == ""
  expect broken("bo", db => db.radios.put("1", radio("ann", "d"))) == rule
  expect broken("bo", db => db.radios.remove("1")) == rule
}

test "a radio stays with whoever added it, on its mast" {
  (id, changed) = each(
    ("3", radio("ann", "d")),
    ("1", radio("eve", "a")),
    ("1", radio("ann", "a", mast_id: "quarry")),
  )
  expect broken("eve", db => db.radios.put(id, changed)).contains("stays with whoever added it")
}

test "no radio is put on a withdrawn channel" {
  id = each("1", "3")
  expect broken("ann", db => db.radios.put(id, radio("ann", "old"))).contains("withdrawn")
}

test "every radio's mast and channel are listed" {
  rule = "every radio's mast and channel are listed"
  expect broken("bo", db => db.radios.put("3", radio("bo", "z"))) == rule
  expect broken("bo", db => db.radios.put("3", radio("bo", "d", mast_id: "z"))) == rule
  expect broken("eve", db => db.masts.remove("hill")) == rule
  expect broken("eve", db => db.channels.remove("a")) == rule
}

test "no mast has a clash" {
  rule = "no mast has a clash"
  expect broken("bo", db => db.radios.put("3", radio("bo", "d"))) == ""
  expect broken("bo", db => db.radios.put("3", radio("bo", "c", mast_id: "quarry"))) == ""
  expect broken("bo", db => db.radios.put("3", radio("bo", "c"))) == rule
  expect broken("ann", db => db.radios.put("1", Radio { ..radio("ann", "b"), name: "a" })) == rule
  expect broken("eve", db => db.channels.put("b", channel("b", 456_250, 462_750))) == rule
  expect broken("eve", db => db.channels.put("b", channel("b", 453_024, 462_500))) == rule
  expect broken("eve", db => db.channels.put("b", channel("b", 453_025, 462_500))) == ""
}

test "a strict mast has no three-way hit, however it would come by one" {
  (is_strict, refusal) = each((true, "no mast has a clash"), (false, ""))
  hill = Mast { name: "Hill", is_strict }
  var before = sample_state()
  before.masts.put("hill", hill)

  // 456.000 + 456.500 − 453.000 is where the first radio receives.
  hitting = channel("e", 456_500, 470_000)
  before.channels.put("e", hitting)
  expect broken_from(before, "bo", db => db.radios.put("3", radio("bo", "e"))) == refusal

  before.channels.put("e", channel("e", 456_600, 470_000))
  before.radios.put("3", radio("bo", "e"))
  expect broken_from(before, "eve", db => db.channels.put("e", hitting)) == refusal

  before.masts.put("hill", Mast { name: "Hill" })
  before.channels.put("e", hitting)
  expect broken_from(before, "eve", db => db.masts.put("hill", hill)) == refusal

  before.masts.put("hill", hill)
  expect before.all_rows_pass() == not is_strict
}

test "an edit to a channel is checked on each mast that uses it" {
  (receive, refusal) = each((459_000, "no mast has a clash"), (459_100, ""))
  var before = sample_state()
  before.radios.insert(each("3", "5"), radio("bo", "d", mast_id: "quarry"))
  before.radios.insert("4", radio("bo", "d"))
  retuned = channel("d", 452_700, receive)
  expect broken_from(before, "eve", db => db.channels.put("d", retuned)) == refusal
}

test "the whole register is valid" {
  var db = sample_state()
  expect db.all_rows_pass()
  db.radios.put("3", each(radio("bo", "c"), radio("bo", "z"), radio("bo", "d", mast_id: "z")))
  expect not db.all_rows_pass()
}

test "a register isn't valid if a note has no radio, or someone else's" {
  var db = sample_state()
  db.notes.put(each("2", "3"), note_of("bo"))
  expect not db.all_rows_pass()
}

test "while there are no masts, even rows that haven't changed are checked" {
  var db = State {}
  db.radios.insert("1", radio("ann", "a"))
  expect broken_from(db, "eve", _ => {}) == "the whole register is valid"
}

test "a mast holds sixty radios" {
  (total, refusal) = each((60, ""), (61, "a mast isn't overfilled"))
  expect refusal == broken("eve", db => {
    for number in 3..=total {
      db.channels.put("{number}", channel("{number}", 900_000 + 25 * number, 950_000))
      db.radios.put("{number}", radio("eve", "{number}"))
    }
  })
}

test "a note is its radio's installer's, and goes when the radio does" {
  rule = "a note is its radio's installer's, and goes when the radio does"
  expect broken("ann", db => db.notes.put("2", note_of("ann"))) == ""
  expect broken("bo", db => db.notes.put("2", note_of("ann"))) == rule
  expect broken("bo", db => db.notes.put("1", note_of("bo"))) == rule
  expect broken("bo", db => db.notes.remove("1")) == rule
  expect broken("ann", db => db.radios.remove("1")) == rule
}

test "the history says who changed someone else's note" {
  rule = "the history says who changed someone else's note"
  expect broken("eve", db => db.notes.put("2", note_of("ann"))) == rule
  expect broken("eve", db => db.notes.put("1", Private("ann", Note { text: "" }))) == rule
  expect broken("eve", db => db.notes.remove("1")) == rule
  expect broken("eve", db => db.notes.put("1", note_of("ann"))) == ""
  expect broken("eve", db => db.notes.put("2", Private("ann", Note { text: "" }))) == ""

  entry = Event { ..event_by("eve"), radio: "b", what: :note_changed("ann") }
  (mast_id, event, refusal) = each(
    ("hill", entry, ""),
    ("quarry", entry, rule),
    ("hill", Event { ..entry, radio: "a" }, rule),
    ("hill", Event { ..entry, what: :note_changed("bo") }, rule),
    ("hill", Event { ..entry, what: :renamed("b") }, rule),
  )
  expect refusal == broken("eve", db => {
    db.notes.put("2", note_of("ann"))
    db.history.put((mast_id, "2"), event)
  })
}

test "a mast's history is never rewritten or forged" {
  rule = "a mast's history is never rewritten or forged"
  expect broken("eve", db => db.history.put(("hill", "2"), event_by("eve"))) == ""
  expect broken("eve", db => db.history.put(("hill", "2"), event_by("ann"))) == rule
  expect broken("eve", db => db.history.put(("hill", "1"), event_by("eve"))) == rule
  expect broken("eve", db => db.history.remove(("hill", "1"))) == rule
}

test "an installer can't flood the history" {
  (user_id, total, refusal) = each(
    ("bo", 2_000, ""),
    ("bo", 2_001, "an installer can't flood the history"),
    ("eve", 2_001, ""),
  )
  expect refusal == broken(user_id, db => {
    for number in 1..=total { db.history.put(("quarry", "{number}"), event_by(user_id)) }
  })
}

test "only an engineer makes the entries that aren't counted toward a day's changes" {
  (user_id, refusal) = each(("bo", "an installer can't flood the history"), ("eve", ""))
  event = Event { ..event_by(user_id), what: :note_changed("ann") }
  expect broken(user_id, db => db.history.put(("hill", "2"), event)) == refusal
}

test "every new name can be read" {
  (name, rule) = each((Name("New"), ""), (Name("New\u{202e}"), "every new name can be read"))
  expect broken("eve", db => db.names.put("ann", UserName(name))) == rule
  expect broken("eve", db => db.masts.put("hill", Mast { name })) == rule
  expect broken("eve", db => db.channels.put("d", channel(name, 452_700, 459_200))) == rule
  expect broken("eve", db => db.radios.put("1", Radio { ..radio("ann", "a"), name })) == rule
}

test "a radio that was saved with an unreadable name can still move" {
  var before = sample_state()
  saved = Radio { ..radio("ann", "a"), name: "\u{200b}" }
  before.radios.put("1", saved)
  expect broken_from(before, "ann", db => db.radios.put("1", Radio { ..saved, channel_id: "d" }))
    == ""
}
