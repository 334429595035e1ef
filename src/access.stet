// Who may see and do what. Queries and mutations get their rows from these functions, and don't
// test the user themselves.
import calls
import time { Date }
import server/backend { Staff, User }
import server/private_rows { Private }
import ../share/catalog { Book, Store }
import ../share/discount { Action, Discount, refusal, Stage }
import ./account
import ./roles
import ./saved_discount { SavedDiscount }
import ./state { SavedStore, State }

// This is the only way for a query or a mutation to look inside a private row.
pub fn readable<T>(user: User, row: Private<T>) -> read T? {
  from row

  claim (result is not none) == (row.owner == user.id or user.role >= roles.Role.manager.rank())

  row.read(private_rows.read_as(if roles.is_manager(user.role) { row.owner } else { user.id }))
}

spec fn may_see<T>(user: User, row: Private<T>?) -> Bool {
  row is some(found) and (found.owner == user.id or user.role >= roles.Role.manager.rank())
}

// ## Stores

// Whether these are all the stores, with the terms that were saved for them.
pub spec fn are_the_stores(db: State, listed: [Store]) -> Bool {
  listed == db.stores.entries().map(((id, saved)) => Store {
    id,
    name: saved.name,
    bands: saved.bands,
    rivals: saved.rivals,
    days_to_go_up: saved.days_to_go_up,
  })
}

// Everyone who is signed in may read every store's terms. The oldest store comes first.
pub fn stores(db: State) -> List<Store> {
  claim are_the_stores(db, result)
  claim every store in result { db.stores.row(store.id) is not none }
  claim every id: Text {
    if db.stores.row(id) is not none {
      any store in result { store.id == id }
    }
  }

  db.stores.all().to_list().map(((id, saved)) => shown_store(id, saved))
}

pub fn store_to_change(db: State, _manager: Staff, id: Str) -> Store {
  shown_store(id, db.stores.get(id) else fail calls.not_found("That store has been removed."))
}

fn shown_store(id: Str, saved: SavedStore) -> Store {
  Store {
    id,
    name: saved.name,
    bands: saved.bands,
    rivals: saved.rivals,
    days_to_go_up: saved.days_to_go_up,
  }
}

// ## Books

// Whether these are just the books that this user may see, as they were saved.
pub spec fn are_their_books(db: State, user: User, listed: [Book]) -> Bool {
  (every shown in listed {
    may_see(user, db.books.row(shown.id)) and db.book_at(shown.id) == shown.details
  })
    and every id: Text {
      if may_see(user, db.books.row(id)) {
        any shown in listed { shown.id == id }
      }
    }
}

// An author's own books, or everyone's for a manager.
pub fn books(db: State, user: User) -> List<Book> {
  claim succeeds and are_their_books(db, user, result)

  ids = if roles.is_manager(user.role) {
    db.books.all().keys()
  } else {
    db.books.all_with_key(it => it.author, user.id).keys()
  }

  ids.map(id => book(db, user, id))
}

// Another author's book gets the same answer as one that doesn't exist.
pub fn book(db: State, user: User, id: Str) -> Book {
  row = db.books.get(id) else fail calls.not_found(no_such_book)
  saved = readable(user, row) else fail calls.not_found(no_such_book)
  Book {
    id,
    details: saved.details,
    author_id: row.owner,
    author: account.name_of(db, row.owner),
    is_mine: row.owner == user.id,
  }
}

const no_such_book = "That book isn't here. It may have been removed."

pub fn own_book(db: State, user: User, id: Str) -> Book {
  found = book(db, user, id)
  if not found.is_mine { fail calls.forbidden("Only a book's author can do that.") }
  found
}

pub fn check_may_add_books(user: User) {
  if roles.is_manager(user.role) { fail calls.forbidden("Authors list their own books.") }
}

// ## Discounts

spec fn is_as_saved(db: State, user: User, shown: Discount) -> Bool {
  may_see(user, db.discounts.row(shown.id))
    and db.discount_at(shown.id) is some(saved)
    and shown.book_id == saved.book_id
    and shown.terms == saved.terms
    and shown.status == saved.status
    and shown.revision == saved.history.size
}

// Whether these are all the discounts of the books that this user may see, as they were saved, and
// none is one that they may not see.
pub spec fn are_their_discounts(db: State, user: User, listed: [Discount]) -> Bool {
  (every shown in listed { is_as_saved(db, user, shown) }) and every id: Text {
    if db.discount_at(id) is some(saved) and may_see(user, db.books.row(saved.book_id)) {
      listed.has(saved.shown(id))
    }
  }
}

pub fn discounts_of(db: State, user: User, book_id: Str) -> List<Discount> {
  claim if succeeds {
    every shown in result { is_as_saved(db, user, shown) }
  }

  claim if succeeds {
    every id: Text {
      if db.discount_at(id) is some(saved) and saved.book_id == book_id {
        result.has(saved.shown(id))
      }
    }
  }

  db.discount_ids_of(book_id).map(id => discount(db, user, id).shown(id))
}

// The discounts of every book that this user may see.
pub fn discounts(db: State, user: User) -> List<Discount> {
  claim if succeeds { are_their_discounts(db, user, result) }

  shelf = books(db, user)
  var found = List<Discount>()
  for at, listed in shelf {
    invariant every shown in found { is_as_saved(db, user, shown) }
    invariant every id: Text {
      if db.discount_at(id) is some(saved)
          and any earlier in shelf[..at] { earlier.id == saved.book_id } {
        found.has(saved.shown(id))
      }
    }

    found += discounts_of(db, user, listed.id)
  }

  found
}

// Every author's discounts, for a manager who is about to remove a store.
pub fn all_discounts(db: State, manager: Staff) -> List<Discount> {
  claim if succeeds {
    every id: Text {
      if db.discount_at(id) is some(saved) { result.has(saved.shown(id)) }
    }
  }

  db.discounts.all().keys().map(id => discount(db, User.of_staff(manager), id).shown(id))
}

pub fn discount(db: State, user: User, id: Str) -> SavedDiscount {
  row = db.discounts.get(id) else fail calls.not_found(no_such_discount)
  readable(user, row) else fail calls.not_found(no_such_discount)
}

const no_such_discount = "That discount isn't here. Its book may have been removed."

// Returns why this user may never do this to an author's discount, or none if they may.
pub fn role_refusal(user: User, author_id: Str, action: Action) -> Str? {
  role_rules(action, roles.is_manager(user.role), is_author: user.id == author_id)
}

table role_rules(action: Action, is_manager: Bool, is_author: Bool) -> Str? {
  :approve or :decline | false | _     => "Only a manager can approve or decline a discount."
  :approve or :decline | true  | true  => "Another manager has to decide on your own book."
  :approve or :decline | true  | false => none
  :end_early           | true  | _     => none
  _                    | _     | true  => none
  _                    | _     | false => "Only a book's author can do that."
}

// Its author may have left, so a manager has a way to stop any discount that could still run.
pub proof fn a_manager_can_stop_it(user: User, author_id: Str, stage: Stage) {
  claim if user.role >= roles.Role.manager.rank()
      and user.id != author_id
      and stage is :waiting | :scheduled | :running {
    any action: Action {
      action is :decline | :end_early
        and role_refusal(user, author_id, action) is none
        and refusal(action, stage) is none
    }
  }
}

// Returns the discount if this user may do this to it today. Otherwise the page shows why not.
pub fn discount_to_change(
  db: State,
  user: User,
  id: Str,
  action: Action,
  today: Date,
) -> SavedDiscount {
  saved = discount(db, user, id)
  if role_refusal(user, author_of(db, id), action) is some(reason) { fail calls.forbidden(reason) }
  if refusal(action, saved.shown(id).stage(today)) is some(reason) { fail calls.invalid(reason) }
  saved
}

pub fn author_of(db: State, discount_id: Str) -> Text {
  db.discounts.get(discount_id)?.owner else fail calls.not_found(no_such_discount)
}
