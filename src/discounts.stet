// What an author does with her discounts. A manager can end one early too.
import calls { Edit, Seen }
import time { Date }
import server/backend { Now, Tx, User }
import server/private_rows { Private }
import ../share/catalog { BookDetails, known_ids, stores_selling }
import ../share/discount { Discount, Terms }
import ../share/money { dollars }
import ./access
import ./quotas { longest_history, most_discounts }
import ./saved_discount { SavedDiscount }
import ./state { State }
import ./today { today }

export query one(user: User, db: State, id: Text) -> Discount {
  access.discount(db, user, id).shown(id)
}

export mutation propose(
  user: User,
  edit db: State,
  edit tx: Tx,
  book_id: Text,
  entered: Terms,
) -> Text {
  terms = checked(db, access.own_book(db, user, book_id).details, entered, today(tx.now))
  if db.discounts.count_by(it => it.author, user.id) >= most_discounts {
    fail calls.invalid(
      "You can keep up to {most_discounts.with_commas()} discounts. Edit one that never ran, or remove an old book."
    )
  }

  id = tx.new_id()
  db.discounts.insert(id, Private(user.id, SavedDiscount.proposed(book_id, terms, tx)))
  id
}

// An edit sends a discount back to the manager, even one that had been approved.
export mutation revise(
  user: User,
  edit db: State,
  edit tx: Tx,
  id: Text,
  change: Edit<Terms>,
) -> Terms {
  day = today(tx.now)
  var saved = access.discount_to_change(db, user, id, :revise, day)
  book = access.own_book(db, user, saved.book_id)
  terms = checked(db, book.details, change.over(saved.terms), day)

  // Saving the form as it was mustn't cost her an approval.
  if terms == saved.terms and saved.status is :waiting | :approved { return terms }
  if saved.history.size >= longest_history {
    fail calls.invalid("This discount has been changed too often. Propose a new one in its place.")
  }

  saved.terms = terms
  saved.record(:waiting, :edited, tx)
  db.discounts.put(id, Private(user.id, saved))
  terms
}

export mutation withdraw(user: User, edit db: State, edit tx: Tx, seen: Seen<Discount>) {
  id = seen.value.id
  var saved = access.discount_to_change(db, user, id, :withdraw, today(tx.now))
  seen.check_unchanged(saved.shown(id))
  saved.record(:withdrawn, :withdrew, tx)
  db.discounts.put(id, Private(user.id, saved))
}

// Makes today the last day of a discount that's running.
export mutation end_early(user: User, edit db: State, edit tx: Tx, seen: Seen<Discount>) {
  (id, day) = (seen.value.id, today(tx.now))
  var saved = access.discount_to_change(db, user, id, :end_early, day)
  seen.check_unchanged(saved.shown(id))
  if saved.shown(id).last_day() == day { fail calls.invalid("That discount already ends today.") }
  saved.record(:cut_short(day), :ended_early, tx)
  db.discounts.put(id, Private(access.author_of(db, id), saved))
}

// Refuses terms that don't suit this book, and otherwise returns them with their stores in order.
pub fn checked(db: State, book: BookDetails, terms: Terms, day: Date) -> Terms {
  claim if succeeds {
    result.price < book.price and day <= result.first_day and every id in result.stores {
      db.stores.row(id) is not none and not book.not_sold_in.has(id)
    }
  }

  // She gets what she asked for.
  claim if succeeds {
    result == Terms { ..terms, stores: result.stores }
      and (every id in terms.stores { result.stores.has(id) })
      and every id in result.stores { terms.stores.has(id) }
  }

  if terms.price >= book.price {
    fail calls.invalid(
      "A discount has to be below the regular price of {dollars(book.price)}.",
      field: "price",
    )
  }

  if terms.first_day < day {
    fail calls.invalid("That day has already passed.", field: "first_day")
  }

  stores = known_ids(stores_selling(access.stores(db), book), terms.stores)
  if stores.is_empty() or not terms.stores.all(id => stores.has(id)) {
    fail calls.invalid("One of those stores doesn't sell this book.", field: "stores")
  }

  Terms { ..terms, stores }
}
