// These tests break each rule in `State.rules` on purpose. The mutations never do, so nothing else
// would notice if a rule were weakened or removed.

fn sample_state() -> State {
  var sample = State {}
  sample.stores.insert("river", SavedStore { name: "River" })
  sample
}

// Returns whether the rules let this user make this edit to the sample.
fn is_allowed(user_id: Str, role: Role, make_edit: fn(edit State)) -> Bool {
  before = sample_state()
  var after = copy before, tx = saved_state.fake_tx(user_id, Moment.epoch(), role.rank())
  make_edit(edit after)
  saved_state.run_rules(before, after, edit tx)
  tx.broken_rule is none
}

test "only a manager can set someone else's name" {
  expect is_allowed("ann", :author, db => db.names.put("ann", "Ann"))
  expect not is_allowed("bo", :author, db => db.names.put("ann", "Ann"))
  expect is_allowed("mara", :manager, db => db.names.put("ann", "Ann"))
}

test "only a manager changes a store" {
  (role, id) = (each(Role.author, Role.manager), each("river", "new"))
  expect is_allowed("ann", role, db => db.stores.put(id, SavedStore { name: "Lake" }))
    == (role is :manager)
  expect is_allowed("ann", role, db => db.stores.remove("river")) == (role is :manager)
}
