// Who may see and do what. Queries and mutations get their rows from these functions, and don't
// test the user themselves.
import calls
import server/backend { Staff, User }
import server/private_rows { Private }
import ../share/catalog { Book, Store }
import ./account
import ./roles
import ./state { SavedStore, State }

// This is the only way for a query or a mutation to look inside a private row.
pub fn readable<T>(user: User, row: Private<T>) -> read T? {
  from row

  claim (result is not none) == (row.owner == user.id or user.role >= roles.Role.manager.rank())

  row.read(private_rows.read_as(if roles.is_manager(user.role) { row.owner } else { user.id }))
}

// ## Stores

// Everyone who is signed in may read every store's terms. The oldest store comes first.
pub fn stores(db: State) -> List<Store> {
  db.stores.all().map(row => shown_store(row.key(), row.value()))
}

pub fn store_to_change(db: State, _manager: Staff, id: Str) -> Store {
  shown_store(id, db.stores.get(id) else fail calls.not_found("That store has been removed."))
}

fn shown_store(id: Str, saved: SavedStore) -> Store {
  Store { id, name: saved.name, bands: saved.bands, rivals: saved.rivals }
}

// ## Books

// An author's own books, or everyone's for a manager.
pub fn books(db: State, user: User) -> List<Book> {
  ids = if roles.is_manager(user.role) {
    db.books.all().keys()
  } else {
    db.books.all_with_key(it => it.author, user.id).keys()
  }

  ids.map(id => book(db, user, id))
}

// Another author's book gets the same answer as one that doesn't exist.
pub fn book(db: State, user: User, id: Str) -> Book {
  row = db.books.get(id) else fail calls.not_found(no_such_book)
  saved = readable(user, row) else fail calls.not_found(no_such_book)
  Book {
    id,
    details: saved.details,
    author: account.name_of(db, row.owner),
    is_mine: row.owner == user.id,
  }
}

const no_such_book = "That book isn't here. It may have been removed."

pub fn own_book(db: State, user: User, id: Str) -> Book {
  found = book(db, user, id)
  if not found.is_mine { fail calls.forbidden("Only a book's author can do that.") }
  found
}

pub fn check_may_add_books(user: User) {
  if roles.is_manager(user.role) { fail calls.forbidden("Authors list their own books.") }
}
