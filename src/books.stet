// An author's books and their regular prices.
import calls { Edit, Seen }
import time { Date }
import server/backend { Tx, User }
import server/private_rows { Private }
import ../share/catalog { Book, BookDetails, is_pricing_edit, known_ids }
import ../share/discount { Discount }
import ./access
import ./discount_rules { is_in_force, is_open, suits }
import ./quotas { most_books }
import ./repricing
import ./state { SavedBook, State }
import ./today { today }

export query one(user: User, db: State, id: Text) -> Book { access.book(db, user, id) }

export mutation add(user: User, edit db: State, edit tx: Tx, details: BookDetails) -> Text {
  access.check_may_add_books(user)
  if db.books.count_by(it => it.author, user.id) >= most_books {
    fail calls.invalid("You can list up to {most_books.with_commas()} books. Remove one first.")
  }

  id = tx.new_id()
  db.books.insert(id, Private(user.id, SavedBook { details: with_known_stores(db, details) }))
  id
}

export mutation update(
  user: User,
  edit db: State,
  edit tx: Tx,
  id: Text,
  change: Edit<BookDetails>,
) -> BookDetails {
  (was, day) = (access.own_book(db, user, id).details, today(tx.now))
  details = with_known_stores(db, change.over(was))
  if is_priced_anew(db, was, details) {
    repricing.check_edit(was, details, access.stores(db), access.discounts_of(db, user, id), day)
    repricing.send_approvals_back(edit db, user, tx, id, day)
    prove every other: Text {
      if db.discount_at(other) is some(saved) and saved.book_id == id {
        not is_in_force(saved, day)
      }
    }
  }

  check_open_discounts_fit(db, user, id, details, day)
  db.books.put(id, Private(user.id, SavedBook { details }))
  details
}

// The book's old discounts go with it.
export mutation remove(user: User, edit db: State, edit tx: Tx, id: Text, seen: Seen<BookDetails>) {
  seen.check_unchanged(access.own_book(db, user, id).details)
  if not open_discounts(db, user, id, today(tx.now)).is_empty() {
    fail calls.invalid(
      "This book has a discount that's waiting, approved or running. Withdraw that, or let it end."
    )
  }

  for discount_id in db.discount_ids_of(id) {
    // They are all hers, but the proof that only an author removes a discount has to see that.
    if db.discounts.get(discount_id)?.owner == user.id { db.discounts.remove(discount_id) }
  }

  db.books.remove(id)
}

// The claim puts this in the terms that `State.rules` uses.
fn is_priced_anew(db: State, was: BookDetails, now: BookDetails) -> Bool {
  claim result
    == (now.price != was.price or any id in was.not_sold_in {
      db.stores.row(id) is not none and not now.not_sold_in.has(id)
    })

  is_pricing_edit(was, now, access.stores(db))
}

fn open_discounts(db: State, user: User, book_id: Str, day: Date) -> List<Discount> {
  claim if succeeds {
    every id: Text {
      if db.discount_at(id) is some(saved) and saved.book_id == book_id and is_open(saved, day) {
        result.has(saved.shown(id))
      }
    }
  }

  access.discounts_of(db, user, book_id).filter(discount => discount.stage(day).is_open())
}

fn check_open_discounts_fit(db: State, user: User, book_id: Str, details: BookDetails, day: Date) {
  claim if succeeds {
    every id: Text {
      if db.discount_at(id) is some(saved) and saved.book_id == book_id and is_open(saved, day) {
        suits(saved.terms, details)
      }
    }
  }

  open = open_discounts(db, user, book_id, day)
  for at, discount in open {
    invariant every earlier in open[..at] { suits(earlier.terms, details) }

    repricing.check_still_fits(discount.terms, details)
  }
}

fn with_known_stores(db: State, details: BookDetails) -> BookDetails {
  BookDetails { ..details, not_sold_in: known_ids(access.stores(db), details.not_sold_in) }
}
