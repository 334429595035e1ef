// An author's books and their regular prices.
import calls { Edit, Seen }
import time { Date }
import server/backend { Tx, User }
import server/private_rows { Private }
import ../share/catalog { Book, BookDetails, is_pricing_edit, known_ids }
import ../share/discount { Discount }
import ./access
import ./book_edits
import ./discount_rules { is_approved_or_running, is_open }
import ./quotas { most_books }
import ./repricing
import ./state { SavedBook, State }
import ./today { today }

export query one(user: User, db: State, id: Text) -> Book { access.book(db, user, id) }

export mutation add(user: User, edit db: State, edit tx: Tx, details: BookDetails) -> Text {
  access.check_may_add_books(user)
  if db.books.count_by(it => it.author, user.id) >= most_books {
    fail calls.invalid("You can list up to {most_books.with_commas()} books. Remove one first.")
  }

  id = tx.new_id()
  db.books.insert(id, Private(user.id, SavedBook { details: with_known_stores(db, details) }))
  id
}

export mutation update(
  user: User,
  edit db: State,
  edit tx: Tx,
  id: Text,
  change: Edit<BookDetails>,
) -> BookDetails {
  (was, day) = (access.own_book(db, user, id).details, today(tx.now))
  details = with_known_stores(db, change.over(was))
  book_edits.check(db, user, id, was, details, day)
  if is_pricing_edit(was, details, access.stores(db)) {
    repricing.send_approvals_back(edit db, user, tx, id, day)
    prove every other: Text {
      if db.discount_at(other) is some(saved) and saved.book_id == id {
        not is_approved_or_running(saved, day)
      }
    }
  }

  db.books.put(id, Private(user.id, SavedBook { details }))
  details
}

// The book's old discounts go with it.
export mutation remove(user: User, edit db: State, edit tx: Tx, id: Text, seen: Seen<BookDetails>) {
  seen.check_unchanged(access.own_book(db, user, id).details)
  if not open_discounts(db, user, id, today(tx.now)).is_empty() {
    fail calls.invalid(
      "This book has a discount that's waiting, approved or running. Withdraw that, or let it end."
    )
  }

  for discount_id in db.discount_ids_of(id) {
    // They are all hers, but the proof that only an author removes a discount has to see that.
    if db.discounts.get(discount_id)?.owner == user.id { db.discounts.remove(discount_id) }
  }

  db.books.remove(id)
}

fn open_discounts(db: State, user: User, book_id: Str, day: Date) -> List<Discount> {
  claim if succeeds {
    every id: Text {
      if db.discount_at(id) is some(saved) and saved.book_id == book_id and is_open(saved, day) {
        result.has(saved.shown(id))
      }
    }
  }

  access.discounts_of(db, user, book_id).filter(discount => discount.stage(day).is_open())
}

fn with_known_stores(db: State, details: BookDetails) -> BookDetails {
  BookDetails { ..details, not_sold_in: known_ids(access.stores(db), details.not_sold_in) }
}
