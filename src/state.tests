// These tests break each rule in `State.rules` on purpose. The mutations never do, so nothing else
// would notice if a rule were weakened or removed.
import ../share/catalog { RegularPrice }
import ../share/royalty { Band }

fn sample_state() -> State {
  var sample = State {}
  sample.stores.insert("river", store_matching([]))
  sample.stores.insert("lake", store_matching(["river"]))
  sample.books.insert("duke", book_by("ann"))
  sample
}

fn book_by(author_id: Str, price: RegularPrice = 4.99) -> Private<SavedBook> {
  Private(author_id, SavedBook { details: BookDetails { title: "The Duke", price } })
}

fn store_matching(rivals: List<Text>) -> SavedStore {
  SavedStore { name: "A store", bands: [Band { from: 0, percent: 70 }], rivals }
}

// Returns whether the rules let this user make this edit to the sample.
fn is_allowed(user_id: Str, role: Role, make_edit: fn(edit State)) -> Bool {
  before = sample_state()
  var after = copy before, tx = saved_state.fake_tx(user_id, Moment.epoch(), role.rank())
  make_edit(edit after)
  saved_state.run_rules(before, after, edit tx)
  tx.broken_rule is none
}

test "only a manager can set someone else's name" {
  expect is_allowed("ann", :author, db => db.names.put("ann", "Ann"))
  expect not is_allowed("bo", :author, db => db.names.put("ann", "Ann"))
  expect is_allowed("mara", :manager, db => db.names.put("ann", "Ann"))
}

test "only a manager changes a store" {
  (role, id) = (each(Role.author, Role.manager), each("lake", "new"))
  expect is_allowed("ann", role, db => db.stores.put(id, store_matching([]))) == (role is :manager)
  expect is_allowed("ann", role, db => db.stores.remove("lake")) == (role is :manager)
}

test "a store matches only other stores that exist" {
  expect is_allowed("mara", :manager, db => db.stores.put("river", store_matching(["lake"])))
  wrong = store_matching([each("river", "gone")])
  expect not is_allowed("mara", :manager, db => db.stores.put("river", wrong))
  expect not is_allowed("mara", :manager, db => db.stores.remove("river"))
}

test "only its author changes a book" {
  (user, role) = each(("ann", Role.author), ("bo", Role.author), ("mara", Role.manager))
  id = each("duke", "new")
  expect is_allowed(user, role, db => db.books.put(id, book_by("ann", 2.99))) == (user == "ann")
  expect is_allowed(user, role, db => db.books.remove("duke")) == (user == "ann")
  expect not is_allowed(user, role, db => db.books.put("duke", book_by("bo")))
}
