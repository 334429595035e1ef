// Proves that asking for a book or a discount by its id tells an author nothing about another's,
// not even that it exists. Nothing calls this code. The claim on `planner.overview` covers the
// lists.
import calls { CallError }
import error
import server/backend { Now, User }
import server/private_rows { Private }
import ../share/catalog { Book }
import ../share/discount { Action, Discount }
import ./access
import ./books
import ./discounts
import ./reviews { Review }
import ./roles { Role }
import ./saved_discount { SavedDiscount }
import ./state { SavedBook, State }
import ./today { today }

// Each query that takes an id, and the two ways that a mutation looks one up.
pub type Ask = book | discount | review | book_to_change | discount_to_change(Action)

type Reply = book(Book) | discount(Discount) | review(Review) | saved(SavedDiscount)
type Answer = replied(Reply) | refused(CallError) | failed(error.Error)

fn answer(db: State, user: User, now: Now, ask: Ask, id: Text) -> Answer {
  found = reply(db, user, now, ask, id) catch failure {
    return match failure {
      CallError(refusal) => :refused(refusal)
      error.Error(fault) => :failed(fault)
    }
  }

  :replied(found)
}

fn reply(db: State, user: User, now: Now, ask: Ask, id: Text) -> Reply {
  match ask {
    :book => :book(books.one(user, db, id))
    :discount => :discount(discounts.one(user, db, id))
    :review => :review(reviews.one(user, db, now, id))
    :book_to_change => :book(access.own_book(db, user, id))
    :discount_to_change(action) =>
      :saved(access.discount_to_change(db, user, id, action, today(now)))
  }
}

// A row, or none to remove it.
pub type Secret = book(Private<SavedBook>?) | discount(Private<SavedDiscount>?)

// Adding, editing or removing someone else's row makes no difference to any of those answers.
pub fn keeps_other_authors_secret(
  edit db: State,
  user: User,
  now: Now,
  ask: Ask,
  asked_id: Text,
  secret_id: Text,
  secret: Secret,
) -> ProofOnly<Bool> fails nothing {
  claim result

  if user.role >= Role.manager.rank() { return proof_only(true) }
  before = answer(db, user, now, ask, asked_id)
  match secret {
    :book(new_row) => {
      if db.books.get(secret_id)?.owner == user.id or new_row?.owner == user.id {
        return proof_only(true)
      }

      if new_row is some(row) { db.books.put(secret_id, row) } else { db.books.remove(secret_id) }
    }
    :discount(new_row) => {
      if db.discounts.get(secret_id)?.owner == user.id or new_row?.owner == user.id {
        return proof_only(true)
      }

      if new_row is some(row) {
        db.discounts.put(secret_id, row)
      } else {
        db.discounts.remove(secret_id)
      }
    }
  }

  proof_only(identical(before, answer(db, user, now, ask, asked_id)))
}
