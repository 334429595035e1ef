// These tests break each rule in `State.rules` on purpose. The mutations never do, so nothing else
// would notice if a rule were weakened or removed.
import ../share/catalog { RegularPrice }
import ../share/discount { march, Status, Terms }
import ../share/money { Price }
import ../share/royalty { Band }
import ./saved_discount { Event }

fn sample_state() -> State {
  var sample = State {}
  sample.stores.insert("river", store_matching([]))
  sample.stores.insert("lake", store_matching(["river"]))
  sample.books.insert("duke", book_by("ann"))
  sample.books.insert("earl", book_by("ann"))
  sample.discounts.insert("sale", Private("ann", sale(:waiting, revision: 1)))
  sample.discounts.insert("agreed", Private("ann", sale(:approved, revision: 1)))
  sample
}

fn sale(status: Status, price: Price = 0.99, revision: Size = 2) -> SavedDiscount {
  terms = Terms { price, stores: ["river"], first_day: march(3), last_day: march(5) }
  event = Event { kind: :proposed, by: "ann", at: Moment.epoch(), terms }
  SavedDiscount { book_id: "duke", terms, status, history: List.filled(revision, event) }
}

fn book_by(author_id: Str, price: RegularPrice = 4.99) -> Private<SavedBook> {
  Private(author_id, SavedBook { details: BookDetails { title: "The Duke", price } })
}

fn store_matching(rivals: List<Text>) -> SavedStore {
  SavedStore { name: "A store", bands: [Band { from: 0, percent: 70 }], rivals }
}

// Returns whether the rules let this user make this edit to the sample.
fn is_allowed(user_id: Str, role: Role, make_edit: fn(edit State)) -> Bool {
  before = sample_state()
  var after = copy before, tx = saved_state.fake_tx(user_id, Moment.epoch(), role.rank())
  make_edit(edit after)
  saved_state.run_rules(before, after, edit tx)
  tx.broken_rule is none
}

test "only a manager can set someone else's name" {
  expect is_allowed("ann", :author, db => db.names.put("ann", "Ann"))
  expect not is_allowed("bo", :author, db => db.names.put("ann", "Ann"))
  expect is_allowed("mara", :manager, db => db.names.put("ann", "Ann"))
}

test "only a manager changes a store" {
  (role, id) = (each(Role.author, Role.manager), each("lake", "new"))
  expect is_allowed("ann", role, db => db.stores.put(id, store_matching([]))) == (role is :manager)
  expect is_allowed("ann", role, db => db.stores.remove("lake")) == (role is :manager)
}

test "a store matches only other stores that exist" {
  expect is_allowed("mara", :manager, db => db.stores.put("river", store_matching(["lake"])))
  wrong = store_matching([each("river", "gone")])
  expect not is_allowed("mara", :manager, db => db.stores.put("river", wrong))
  expect not is_allowed("mara", :manager, db => db.stores.remove("river"))
}

test "only its author changes a book" {
  (user, role) = each(("ann", Role.author), ("bo", Role.author), ("mara", Role.manager))
  id = each("duke", "new")
  expect is_allowed(user, role, db => db.books.put(id, book_by("ann", 2.99))) == (user == "ann")
  expect is_allowed(user, role, db => db.books.remove("earl")) == (user == "ann")
  expect not is_allowed(user, role, db => db.books.put("duke", book_by("bo")))
}

fn may_save(user_id: Str, role: Role, id: Str, saved: SavedDiscount) -> Bool {
  is_allowed(user_id, role, db => db.discounts.put(id, Private("ann", saved)))
}

test "only a manager decides, and not on their own book" {
  decided = sale(each(Status.approved, Status.declined))
  expect may_save("mara", :manager, "sale", decided)
  expect not may_save("bo", :author, "sale", decided)
  expect not may_save("ann", each(Role.author, Role.manager), each("sale", "new"), decided)
}

test "an author can end an approved discount early, but can't approve one that way" {
  expect may_save("ann", :author, "agreed", sale(:cut_short(march(4))))
  expect not may_save("ann", :author, "sale", sale(:cut_short(march(4))))
}

test "ending a discount early adds no days" {
  expect may_save("ann", :author, "agreed", sale(:cut_short(march(5))))
  expect not may_save("ann", :author, "agreed", sale(:cut_short(march(6))))
}

test "only its author edits a discount" {
  (user, role) = each(("ann", Role.author), ("bo", Role.author), ("mara", Role.manager))
  expect may_save(user, role, each("sale", "new"), sale(:waiting, 1.99)) == (user == "ann")
  expect may_save(user, role, "sale", sale(:withdrawn)) == (user == "ann")
  expect is_allowed(user, role, db => db.discounts.remove("sale")) == (user == "ann")
}

test "new terms wait for approval" {
  expect may_save("ann", :author, "agreed", sale(:waiting, 1.99))
  expect not may_save("ann", :author, "agreed", sale(:approved, 1.99))
  expect not may_save("mara", :manager, "sale", sale(:approved, 1.99))
}

test "every change to a discount is a new revision" {
  expect not may_save("ann", :author, "sale", sale(:waiting, 1.99, revision: 1))
}

test "a discount stays with its author's book" {
  expect not may_save("ann", :author, "sale", SavedDiscount { ..sale(:waiting), book_id: "earl" })
  expect not may_save("ann", :author, "new", SavedDiscount { ..sale(:waiting), book_id: "gone" })
  taking = Private("bo", sale(:approved))
  expect not is_allowed("mara", :manager, db => db.discounts.put("sale", taking))
  expect not is_allowed("bo", :author, db => db.discounts.put("new", Private("bo", sale(:waiting))))
}

test "a book's discounts go with it" {
  expect not is_allowed("ann", :author, db => db.books.remove("duke"))
}
