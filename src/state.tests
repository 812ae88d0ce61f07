// These tests break each rule in `State.rules` on purpose. The mutations never do, so nothing else
// would notice if a rule were weakened or removed.
import ../share/signals { tuned }

// Returns whether the rules let `user_id` make this edit, starting from a State with one mast.
fn is_allowed(user_id: Str, role: Int = 0, make_edit: fn(edit State)) -> Bool {
  var before = State {}
  before.masts.insert("hill", Mast { name: "Hill" })
  var after = copy before, tx = saved_state.fake_tx(user_id, Moment.epoch(), role)
  make_edit(edit after)
  saved_state.run_rules(before, after, edit tx)
  tx.broken_rule is none  // It's an Error, whose text() is the rule's message, or else its name.
}

test "only engineers can set someone else's name" {
  expect is_allowed("ann", current => current.names.put("ann", "Ann"))
  expect not is_allowed("bo", current => current.names.put("ann", "Ann"))
  expect is_allowed("bo", Role.engineer.rank(), current => current.names.put("ann", "Ann"))
}

test "only engineers change the masts" {
  (id, mast) = (each("hill", "new"), Mast { name: "Quarry" })
  expect is_allowed("eve", Role.engineer.rank(), db => db.masts.put(id, mast))
  expect not is_allowed("ann", db => db.masts.put(id, mast))
  expect not is_allowed("ann", db => db.masts.remove("hill"))
}

test "only engineers change the channels" {
  channel = Channel { name: "New", tuning: tuned(440_000, 445_000), is_permitted: true }
  expect is_allowed("eve", Role.engineer.rank(), db => db.channels.put("new", channel))
  expect not is_allowed("ann", db => db.channels.put("new", channel))
}
