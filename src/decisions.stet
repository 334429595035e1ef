// A manager's answer to a proposed discount.
import calls { Seen }
import server/backend { Tx, User }
import server/private_rows { Private }
import ../share/catalog { BookDetails }
import ../share/discount { Note }
import ./access
import ./saved_discount { SavedDiscount }
import ./state { State }
import ./today { today }

// What a manager had in front of them when they opened a discount. The book is here because its
// regular price and its stores decide what the discount costs.
pub data Opened { id: Text, revision: Int, book: BookDetails }

export mutation approve(
  user: User,
  edit db: State,
  edit tx: Tx,
  opened: Seen<Opened>,
  reply: Note,
) {
  // What's approved is the very revision that was opened.
  claim if succeeds {
    saved_for(old db, user, opened.value.id) is some(was)
      and saved_for(db, user, opened.value.id) is some(now)
      and was.revision() == opened.value.revision
      and was.status is :waiting
      and now.status is :approved
      and now.terms == was.terms
  }

  claim db.discounts.differs_only_at(old db.discounts, opened.value.id)

  id = opened.value.id
  var saved = access.discount_to_change(db, user, id, :approve, today(tx.now))
  check_unedited(db, user, opened, saved)
  saved.record(:approved, :approved, tx, reply)
  db.discounts.put(id, Private(access.author_of(db, id), saved))
}

// This also takes back an approval, until the discount has begun.
export mutation decline(
  user: User,
  edit db: State,
  edit tx: Tx,
  opened: Seen<Opened>,
  reply: Note,
) {
  id = opened.value.id
  var saved = access.discount_to_change(db, user, id, :decline, today(tx.now))
  check_unedited(db, user, opened, saved)
  saved.record(:declined, :declined, tx, reply)
  db.discounts.put(id, Private(access.author_of(db, id), saved))
}

fn check_unedited(db: State, user: User, opened: Seen<Opened>, saved: SavedDiscount) {
  book = access.book(db, user, saved.book_id).details
  opened.check_unchanged(
    Opened { id: opened.value.id, revision: saved.revision(), book },
    message: "This has changed since you opened it, so nothing was decided. Read the new version first.",
  )
}

spec fn saved_for(db: State, user: User, id: Str) -> SavedDiscount? {
  access.readable(user, try db.discounts.row(id))
}
