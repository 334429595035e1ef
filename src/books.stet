// An author's books and their regular prices.
import calls { Edit, Seen }
import server/backend { Tx, User }
import server/private_rows { Private }
import ../share/catalog { Book, BookDetails, known_ids }
import ./access
import ./state { SavedBook, State }

export query one(user: User, db: State, id: Text) -> Book { access.book(db, user, id) }

export mutation add(user: User, edit db: State, edit tx: Tx, details: BookDetails) -> Text {
  access.check_may_add_books(user)
  id = tx.new_id()
  db.books.insert(id, Private(user.id, SavedBook { details: with_known_stores(db, details) }))
  id
}

export mutation update(
  user: User,
  edit db: State,
  id: Text,
  change: Edit<BookDetails>,
) -> BookDetails {
  details = with_known_stores(db, change.over(access.own_book(db, user, id).details))
  db.books.put(id, Private(user.id, SavedBook { details }))
  details
}

export mutation remove(user: User, edit db: State, id: Text, seen: Seen<BookDetails>) {
  seen.check_unchanged(access.own_book(db, user, id).details)
  db.books.remove(id)
}

fn with_known_stores(db: State, details: BookDetails) -> BookDetails {
  BookDetails { ..details, not_sold_in: known_ids(access.stores(db), details.not_sold_in) }
}
