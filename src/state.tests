// These tests break each rule in `State.rules` on purpose. The mutations never do, so nothing else
// would notice if a rule were weakened or removed. Each names the rule that has to object, so that
// one rule can't hide a hole in another.
import ../share/catalog { RegularPrice }
import ../share/days { march }
import ../share/discount { Status, Terms }
import ../share/money { Price }
import ../share/royalty { Band }
import ./saved_discount { Event, EventKind, forged }

// Who makes a change, and on which day of March.
data Person { id: Str, role: Role, day: Int = 1 }

const ann = Person { id: "ann", role: :author }
const bo = Person { id: "bo", role: :author }
const mara = Person { id: "mara", role: :manager }
const promoted_ann = Person { id: "ann", role: :manager }

fn Person.now(self) -> Moment { march(@day).start_of_day() + 20h }

fn terms_at(price: Price = 0.99) -> Terms {
  Terms { price, stores: ["river"], first_day: march(3), last_day: march(6) }
}

fn proposal(who: Person = ann, terms: Terms = terms_at(), book_id: Str = "duke") -> SavedDiscount {
  forged(book_id, terms, :waiting, [Event { kind: :proposed, by: who.id, at: who.now(), terms }])
}

// A discount after someone has given it this status and these terms, and recorded that honestly.
fn changed(was: SavedDiscount, who: Person, status: Status, terms: Terms? = none) -> SavedDiscount {
  kind: EventKind = match status {
    :waiting => :edited
    :approved => :approved
    :cut_short(_) => :ended_early
    :declined => :declined
    :withdrawn => :withdrew
  }

  entry = Event { kind, by: who.id, at: who.now(), terms: terms else was.terms }
  forged(was.book_id, entry.terms, status, was.history + [entry])
}

fn waiting() -> SavedDiscount { proposal() }
fn approved() -> SavedDiscount { changed(waiting(), mara, :approved) }

fn book_by(
  author_id: Str,
  price: RegularPrice = 4.99,
  left_out: Str = "lake",
) -> Private<SavedBook> {
  details = BookDetails { title: "The Duke", price, not_sold_in: [left_out] }
  Private(author_id, SavedBook { details })
}

fn store_named(name: StoreName, rivals: List<Text> = []) -> SavedStore {
  SavedStore { name, bands: [Band { from: 0, percent: 70 }], rivals }
}

// Ann has two books, and "sale" is her discount of the first.
fn state_with(sale: SavedDiscount) -> State {
  var sample = State {}
  sample.stores.insert("river", store_named("River"))
  sample.stores.insert("pond", store_named("Pond"))
  sample.stores.insert("lake", store_named("Lake", ["pond"]))
  sample.books.insert("duke", book_by("ann"))
  sample.books.insert("earl", book_by("ann"))
  sample.discounts.insert("sale", Private("ann", sale))
  sample
}

const allowed = "allowed"

// Returns the name of the first rule that this edit breaks, or `allowed`.
fn verdict(who: Person, make_edit: fn(edit State), sale: SavedDiscount = waiting()) -> Text {
  before = state_with(sale)
  var after = copy before, tx = saved_state.fake_tx(who.id, who.now(), who.role.rank())
  make_edit(edit after)
  saved_state.run_rules(before, after, edit tx)
  if tx.broken_rule is some(rule) { "{rule.text()}" } else { allowed }
}

fn on_saving(was: SavedDiscount, who: Person, saved: SavedDiscount) -> Text {
  verdict(who, db => db.discounts.put("sale", Private("ann", saved)), sale: was)
}

fn on_changing(was: SavedDiscount, who: Person, status: Status, terms: Terms? = none) -> Text {
  on_saving(was, who, changed(was, who, status, terms: terms))
}

fn on_adding(who: Person, saved: SavedDiscount, owner: Str = "ann") -> Text {
  verdict(who, db => db.discounts.put("new", Private(owner, saved)))
}

test "only a manager can set someone else's name" {
  expect verdict(each(ann, mara), db => db.names.put("ann", "Ann")) == allowed
  expect verdict(bo, db => db.names.put("ann", "Ann"))
    == "only a manager can set someone else's name"
}

// Returns the verdict on Mara's edit, when Max, who is a manager, has invited Cy.
fn with_invitation(make_edit: fn(edit State, edit saved_state.Tx, Str, Str)) -> Text {
  var tx = saved_state.fake_tx("mara", mara.now(), mara.role.rank())
  max_id = members.add_account(edit tx, "max@example.com", members.no_password(), database).id
  cy_id = members.add_account(edit tx, "cy@example.com", members.no_password(), database).id
  members.set_role(edit tx, max_id, Role.manager.rank(), members.allowed_by_app(), database)

  var before = State {}
  before.senders.insert(cy_id, max_id)
  var after = copy before
  make_edit(edit after, edit tx, max_id, cy_id)
  saved_state.run_rules(before, after, edit tx)
  if tx.broken_rule is some(rule) { "{rule.text()}" } else { allowed }
}

test "an invitation's sender is still a manager" {
  (rule, anyone) = ("an invitation's sender is still a manager", members.allowed_by_app())
  expect with_invitation((_, _, _, _) => {}) == allowed
  expect with_invitation((_, tx, max_id, _) => members.disable(edit tx, max_id, anyone, database))
    == rule
  expect with_invitation(
    (_, tx, max_id, _) => members.set_role(edit tx, max_id, 0, anyone, database)
  ) == rule
  expect with_invitation(
    (_, tx, max_id, _) => members.remove_account(edit tx, max_id, anyone, database)
  ) == rule
}

test "an open invitation keeps the name of its sender" {
  rule = "an open invitation keeps the name of its sender"
  expect with_invitation((db, _, max_id, _) => db.senders.put("dee", max_id)) == rule
  expect with_invitation((db, _, _, cy_id) => { db.senders.remove(cy_id) }) == rule

  deleting = with_invitation((db, tx, _, cy_id) => {
    members.remove_account(edit tx, cy_id, members.allowed_by_app(), database)
    db.senders.remove(cy_id)
  })

  expect deleting == allowed
}

test "only a manager changes a store" {
  (who, answer) = each((mara, allowed), (ann, "only a manager changes a store"))
  id = each("lake", "new")
  expect verdict(who, db => db.stores.put(id, store_named("Sea"))) == answer
  expect verdict(who, db => db.stores.remove("lake")) == answer
}

test "a store matches only other stores that exist" {
  rule = "a store matches only other stores that exist"
  (rival, answer) = each(("lake", allowed), ("river", rule), ("gone", rule))
  expect verdict(mara, db => db.stores.put("river", store_named("River", [rival]))) == answer
  expect verdict(mara, db => db.stores.remove("pond")) == rule
}

test "no two stores share a name" {
  (name, answer) = each(("Rivers", allowed), (" RIVER ", "no two stores share a name"))
  id = each("lake", "new")
  expect verdict(mara, db => db.stores.put(id, store_named(name))) == answer
}

test "a manager doesn't list books, but keeps the ones that she had" {
  expect verdict(promoted_ann, db => db.books.put("new", book_by("ann")))
    == "a manager doesn't list books"
  expect verdict(promoted_ann, db => db.books.put("duke", book_by("ann", price: 2.99))) == allowed
}

test "only its author changes a book" {
  rule = "only its author changes a book"
  (who, answer) = each((ann, allowed), (bo, rule), (mara, rule))
  id = each("duke", "new")
  expect verdict(who, db => db.books.put(id, book_by("ann", 2.99))) == answer
  expect verdict(who, db => db.books.remove("earl")) == answer
  expect verdict(who, db => db.books.put("duke", book_by("bo"))) == rule
}

test "only a manager decides, and not on their own book" {
  rule = "only a manager decides, and not on their own book"
  decision = each(Status.approved, Status.declined)
  expect on_changing(waiting(), mara, decision) == allowed
  who = each(bo, ann, promoted_ann)
  expect on_changing(waiting(), who, decision) == rule
  expect on_adding(who, changed(waiting(), who, decision)) == rule
}

test "an author can end an approved discount early, but can't approve one that way" {
  expect on_changing(approved(), Person { ..ann, day: 4 }, :cut_short(march(4))) == allowed
  expect on_changing(waiting(), Person { ..ann, day: 4 }, :cut_short(march(4)))
    == "only a manager decides, and not on their own book"
}

test "a manager can end a running discount today, and another author can't" {
  (manager, end) = (Person { ..mara, day: 4 }, Status.cut_short(march(4)))
  expect on_changing(approved(), manager, end) == allowed
  expect on_changing(approved(), Person { ..bo, day: 4 }, end) == "only its author edits a discount"
  expect on_changing(approved(), manager, end, terms: terms_at(1.99))
    == "only its author edits a discount"
  expect on_changing(each(waiting(), changed(waiting(), mara, :declined)), manager, end)
    == "a discount that has begun can only end today"
}

test "ending a discount early adds no days" {
  expect on_changing(approved(), Person { ..ann, day: 6 }, :cut_short(march(6))) == allowed
  expect on_changing(approved(), Person { ..ann, day: 7 }, :cut_short(march(7)))
    == "ending a discount early adds no days"
}

fn ended_on(day: Int) -> SavedDiscount {
  changed(approved(), Person { ..ann, day }, :cut_short(march(day)))
}

test "nobody can give days back to a discount that was ended early" {
  day = each(4, 5)
  (author, manager) = (Person { ..ann, day }, Person { ..mara, day })
  expect on_changing(ended_on(4), author, :approved)
    == "only a manager decides, and not on their own book"
  expect on_changing(ended_on(4), manager, :approved) == "a manager decides only what's being asked"
  expect on_changing(ended_on(4), author, :cut_short(march(5)))
    == "ending a discount early adds no days"
}

test "a manager decides only what's being asked" {
  rule = "a manager decides only what's being asked"
  closed = each(changed(waiting(), ann, :withdrawn), changed(waiting(), mara, :declined))
  expect on_changing(closed, mara, each(Status.approved, Status.declined)) == rule
  expect on_changing(approved(), mara, :approved) == rule
  expect on_changing(approved(), mara, :declined) == allowed

  expect on_changing(waiting(), Person { ..mara, day: 3 }, :approved) == allowed
  expect on_changing(waiting(), Person { ..mara, day: 4 }, :approved) == rule
  expect on_changing(waiting(), Person { ..mara, day: 4 }, :declined) == allowed
}

test "a discount that has begun can only end today" {
  rule = "a discount that has begun can only end today"
  (day, answer) = each((2, allowed), (3, rule), (7, rule))
  later = Terms { ..terms_at(), first_day: march(8), last_day: march(9) }
  expect on_changing(approved(), Person { ..ann, day }, :waiting, terms: later) == answer
  expect on_changing(approved(), Person { ..ann, day }, :withdrawn) == answer
  expect on_changing(approved(), Person { ..mara, day }, :declined) == answer

  expect on_changing(approved(), Person { ..ann, day: 4 }, :cut_short(march(each(3, 5)))) == rule
  expect on_changing(approved(), Person { ..ann, day: 2 }, :cut_short(march(2))) == rule
}

test "a proposal doesn't begin in the past" {
  (day, answer) = each((3, allowed), (4, "a proposal doesn't begin in the past"))
  who = Person { ..ann, day }
  expect on_adding(who, proposal(who: who)) == answer
  expect on_changing(changed(waiting(), ann, :withdrawn), who, :waiting) == answer
}

test "only its author edits a discount" {
  rule = "only its author edits a discount"
  (who, answer) = each((ann, allowed), (bo, rule), (mara, rule))
  expect on_adding(who, proposal(who: who)) == answer
  expect on_changing(waiting(), who, :waiting, terms: terms_at(price: 1.99)) == answer
  expect on_changing(waiting(), who, :withdrawn) == answer

  removing =
    verdict(who, sale: changed(waiting(), ann, :withdrawn), db => { db.discounts.remove("sale") })

  expect removing == answer
}

test "new terms wait for approval" {
  dearer = terms_at(price: 1.99)
  expect on_changing(approved(), ann, :waiting, terms: dearer) == allowed
  expect on_changing(approved(), ann, :approved, terms: dearer)
    == "only a manager decides, and not on their own book"
  expect on_changing(waiting(), ann, :withdrawn, terms: dearer) == "new terms wait for approval"
  expect on_changing(waiting(), mara, :approved, terms: dearer)
    == "only its author edits a discount"
}

test "every change to a discount is a new revision" {
  expect on_saving(waiting(), ann, proposal(terms: terms_at(price: 1.99)))
    == "every change to a discount is a new revision"
}

const untrue_history = "a discount's history tells the truth"

test "an author can't rewrite a discount's history, or slip an entry into it" {
  honest = changed(waiting(), ann, :withdrawn)
  [first, latest] = honest.history else panic("it has two entries")
  approval = Event { ..first, kind: :approved, by: "mara" }
  history: List<Event> = each(
    [approval, latest],
    [first, approval, latest],
    [first, latest, latest],
    [Event { ..first, reply: "Lovely." }, latest],
  )
  expect on_saving(waiting(), ann, forged("duke", honest.terms, :withdrawn, history))
    == untrue_history
  expect on_adding(ann, forged("duke", first.terms, :waiting, each([], [approval, first])))
    == untrue_history
}

test "a history's new entry says who did what, and when" {
  [honest] = proposal().history else panic("it has one entry")
  entry = each(
    Event { ..honest, by: "mara" },
    Event { ..honest, kind: :approved },
    Event { ..honest, kind: :edited },
    Event { ..honest, at: honest.at - 1s },
    Event { ..honest, terms: terms_at(price: 1.99) },
  )
  expect on_adding(ann, forged("duke", honest.terms, :waiting, [entry])) == untrue_history
}

test "a proposal or approval is below the regular price, in stores that sell the book" {
  rule = "a proposal or approval is below the regular price, in stores that sell the book"
  (terms, answer) = each(
    (terms_at(price: 4.98), allowed),
    (terms_at(price: 4.99), rule),
    (terms_at(price: 9.99), rule),
    (Terms { ..terms_at(), stores: ["river", "pond"] }, allowed),
    (Terms { ..terms_at(), stores: ["river", "lake"] }, rule),
    (Terms { ..terms_at(), stores: ["river", "gone"] }, rule),
  )
  expect on_adding(ann, proposal(terms: terms)) == answer
  expect on_changing(each(waiting(), approved()), ann, :waiting, terms: terms) == answer
  expect on_changing(proposal(terms: terms), mara, :approved) == answer
  expect on_changing(proposal(terms: terms), mara, :declined) == allowed
}

test "neither a book nor a store is pulled from under an open discount" {
  (sale, day, is_in_the_way) = each(
    (waiting(), 3, true),
    (waiting(), 4, false),
    (approved(), 1, true),
    (approved(), 6, true),
    (approved(), 7, false),
    (ended_on(4), 4, true),
    (ended_on(4), 5, false),
    (changed(waiting(), ann, :withdrawn), 1, false),
    (changed(waiting(), mara, :declined), 1, false),
  )
  (author, manager) = (Person { ..ann, day }, Person { ..mara, day })
  verdicts = [
    verdict(author, db => db.books.put("duke", book_by("ann", price: 0.99)), sale: sale),
    verdict(author, db => db.books.put("duke", book_by("ann", left_out: "river")), sale: sale),
    verdict(author, sale: sale, db => {
      db.discounts.remove("sale")
      db.books.remove("duke")
    }),
    verdict(manager, db => db.stores.remove("river"), sale: sale),
  ]

  rules = [
    "a book goes on suiting its open discounts",
    "a book goes on suiting its open discounts",
    "an open discount isn't removed",
    "a store with an open discount isn't removed",
  ]

  for at, rule in rules {
    expect verdicts[at] == if is_in_the_way { rule } else { allowed }
  }

  // A price that's a cent higher suits the discount, but wasn't approved with it.
  expect verdict(author, db => db.books.put("duke", book_by("ann", price: 1)), sale: sale)
    == if is_in_the_way and sale.status is not :waiting { lasting_approval } else { allowed }
}

const lasting_approval = "no approval lasts through a pricing edit"

// Edits to the book, and whether each is a pricing edit.
fn book_edits() -> (Private<SavedBook>, Bool) {
  duke = BookDetails { title: "The Duke", price: 4.99, not_sold_in: ["lake"] }
  (details, is_pricing) = each(
    (BookDetails { ..duke, price: 5 }, true),
    (BookDetails { ..duke, price: 4.98 }, true),
    (BookDetails { ..duke, not_sold_in: [] }, true),
    (BookDetails { ..duke, not_sold_in: ["pond"] }, true),
    (BookDetails { ..duke, not_sold_in: ["pond", "lake"] }, false),
    (BookDetails { ..duke, title: "The Earl", series: "Peers" }, false),
  )
  (Private("ann", SavedBook { details }), is_pricing)
}

test "no approval lasts through a pricing edit" {
  (book, is_pricing) = book_edits()
  (sale, day, is_live) = each(
    (waiting(), 1, false),
    (approved(), 2, true),
    (approved(), 6, true),
    (approved(), 7, false),
    (ended_on(4), 4, true),
    (ended_on(4), 5, false),
  )
  author = Person { ..ann, day }
  expect verdict(author, db => db.books.put("duke", book), sale: sale)
    == if is_pricing and is_live { lasting_approval } else { allowed }
  expect verdict(author, db => db.books.put("earl", book), sale: sale) == allowed
}

fn sent_back(sale: SavedDiscount, kind: EventKind = :book_changed) -> Private<SavedDiscount> {
  entry = Event { kind, by: "ann", at: ann.now(), terms: sale.terms }
  Private("ann", forged(sale.book_id, sale.terms, :waiting, sale.history + [entry]))
}

test "only a pricing edit sends the same terms back, and the history says that it did" {
  (book, is_pricing) = book_edits()
  rule = "only a pricing edit sends the same terms back"
  (book_id, sale, kind, answer) = each(
    ("duke", approved(), EventKind.book_changed, if is_pricing { allowed } else { rule }),
    ("earl", approved(), EventKind.book_changed, rule),
    ("duke", approved(), EventKind.edited, rule),
    ("duke", waiting(), EventKind.book_changed, untrue_history),
  )
  sending_back = verdict(ann, sale: sale, db => {
    db.books.put(book_id, book)
    db.discounts.put("sale", sent_back(sale, kind: kind))
  })

  expect sending_back == answer
}

test "a book isn't put back while a discount would linger" {
  (book, _) = book_edits()
  is_back_in_lake = unsealed(book)?.details.not_sold_in.has("lake") == false
  (sale, day, would_linger) = each(
    (waiting(), 7, false),
    (approved(), 7, true),
    (approved(), 8, true),
    (approved(), 9, false),
    (ended_on(4), 6, true),
    (ended_on(4), 7, false),
  )
  saving = verdict(Person { ..promoted_ann, day }, sale: sale, db => {
    db.stores.put("lake", SavedStore { ..store_named("Lake", ["river"]), days_to_go_up: 2 })
    db.books.put("duke", book)
  })

  expect saving
    == if is_back_in_lake and would_linger {
      "a book isn't put back while a discount would linger"
    } else {
      allowed
    }
}

test "dropping a removed store from a book's list doesn't put the book back in it" {
  dropping = verdict(promoted_ann, sale: approved(), db => {
    db.stores.remove("lake")
    db.books.put("duke", book_by("ann", left_out: "pond"))
  })

  expect dropping == allowed
}

test "a discount stays with its author's book" {
  rule = "a discount stays with its author's book"
  edited = changed(waiting(), ann, :waiting)
  expect on_saving(waiting(), ann, forged("earl", edited.terms, :waiting, edited.history)) == rule
  expect on_adding(ann, proposal(book_id: "gone")) == rule
  expect verdict(mara, db => db.discounts.put("sale", Private("bo", approved()))) == rule
  expect on_adding(bo, proposal(who: bo), owner: "bo") == rule
}

test "a book's discounts go with it" {
  expect verdict(ann, db => db.books.remove("duke"), sale: changed(waiting(), ann, :withdrawn))
    == "a book's discounts go with it"
}

test "an author has only so many books" {
  // She begins with two.
  (count, answer) = each((998, allowed), (999, "an author has only so many books"))
  adding = verdict(ann, db => {
    for number in 0..count { db.books.put("book-{number}", book_by("ann")) }
  })

  expect adding == answer
}

test "an author has only so many discounts" {
  // She begins with one.
  (count, answer) = each((4_999, allowed), (5_000, "an author has only so many discounts"))
  adding = verdict(ann, db => {
    for number in 0..count {
      db.discounts.put("sale-{number}", Private("ann", proposal(book_id: "earl")))
    }
  })

  expect adding == answer
}

test "a discount is edited only so often" {
  (entries, answer) = each((49, allowed), (50, "a discount is edited only so often"))
  var sale = waiting()
  for _ in 1..entries { sale = changed(sale, ann, :waiting) }
  expect on_changing(sale, ann, :waiting, terms: terms_at(1.99)) == answer
  expect on_changing(sale, mara, :approved) == allowed
  expect on_changing(sale, ann, :withdrawn) == allowed
}
