// What a pricing edit does to a book's discounts. They were approved for the book as it was, so
// none of them may run until a manager has seen it as it is.
import time { Date }
import server/backend { Tx, User }
import server/private_rows { Private }
import ./access
import ./saved_discount { Event }
import ./state { State }

// Sends each of the book's approved discounts that hasn't begun back to wait, and touches no other.
pub fn send_approvals_back(edit db: State, user: User, tx: Tx, book_id: Str, today: Date) {
  claim if succeeds {
    every id: Text {
      if is_due_back(old db, id, book_id, today) {
        is_sent_back(old db, db, id, user, tx)
      } else {
        identical(db.discounts.row(id), old db.discounts.row(id))
      }
    }
  }

  claim identical(db, State { ..old db, discounts: db.discounts })

  ids = db.discount_ids_of(book_id)
  for at, id in ids {
    invariant every other: Text {
      if ids[..at].has(other) and is_due_back(old db, other, book_id, today) {
        is_sent_back(old db, db, other, user, tx)
      } else {
        identical(db.discounts.row(other), old db.discounts.row(other))
      }
    }

    saved = access.discount(db, user, id)
    if saved.status is :approved and today < saved.terms.first_day {
      send_back(edit db, user, tx, id, today)
    }
  }
}

fn send_back(edit db: State, user: User, tx: Tx, id: Str, today: Date) {
  claim if succeeds { is_sent_back(old db, db, id, user, tx) }
  claim db.discounts.differs_only_at(old db.discounts, id)

  var saved = access.discount_to_change(db, user, id, :revise, today)
  saved.record(:waiting, :book_changed, tx)
  db.discounts.put(id, Private(user.id, saved))
}

spec fn is_due_back(db: State, id: Str, book_id: Str, today: Date) -> Bool {
  db.discount_at(id) is some(saved)
    and saved.book_id == book_id
    and saved.status is :approved
    and today < saved.terms.first_day
}

// It's still hers and has the same terms, and its history has one more entry.
spec fn is_sent_back(before: State, after: State, id: Str, user: User, tx: Tx) -> Bool {
  before.discount_at(id) is some(was)
    and after.discount_at(id) is some(now)
    and before.discounts.row(id)?.owner == user.id
    and after.discounts.row(id)?.owner == user.id
    and now.book_id == was.book_id
    and now.terms == was.terms
    and now.status is :waiting
    and now.history
      == was.history + [Event { kind: :book_changed, by: tx.user_id, at: tx.now, terms: was.terms }]
}
