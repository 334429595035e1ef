// A manager's answer to a proposed discount.
import calls { Seen }
import json { Json }
import server/backend { Tx, User }
import server/private_rows { Private }
import ../share/catalog { BookDetails }
import ../share/discount { Note, Status }
import ./access
import ./discounts
import ./saved_discount { Event, EventKind, SavedDiscount }
import ./state { State }
import ./today { today }

// What a manager had in front of them when they opened a discount. The book is here because its
// regular price and its stores decide what the discount costs.
pub data Opened { id: Text, revision: Int, book: BookDetails }

// A browser keeps these from one release to the next.
pub Opened is Json { is_saved = true }

export mutation approve(
  user: User,
  edit db: State,
  edit tx: Tx,
  opened: Seen<Opened>,
  reply: Note,
) {
  claim if succeeds { is_decided_as_opened(old db, db, opened.value, :approved) }
  claim if succeeds { is_signed(old db, db, opened.value.id, :approved, tx, reply) }
  claim if succeeds { (old db).discount_at(opened.value.id)?.status == :waiting }
  claim db.discounts.differs_only_at(old db.discounts, opened.value.id)

  id = opened.value.id
  var saved = access.discount_to_change(db, user, id, :approve, today(tx.now))
  check_unedited(db, user, opened, saved)

  // A missed proposal may have stopped suiting its book, and waits again if the clock is set back.
  _ = discounts.checked(
    db,
    access.book(db, user, saved.book_id).details,
    saved.terms,
    today(tx.now),
  )
  saved.record_decision(:approved, :approved, tx, reply)
  db.discounts.put(id, Private(access.author_of(db, id), saved))
}

// This also takes back an approval, until the discount has begun.
export mutation decline(
  user: User,
  edit db: State,
  edit tx: Tx,
  opened: Seen<Opened>,
  reply: Note,
) {
  claim if succeeds { is_decided_as_opened(old db, db, opened.value, :declined) }
  claim if succeeds { is_signed(old db, db, opened.value.id, :declined, tx, reply) }
  claim db.discounts.differs_only_at(old db.discounts, opened.value.id)

  id = opened.value.id
  var saved = access.discount_to_change(db, user, id, :decline, today(tx.now))
  check_unedited(db, user, opened, saved)
  saved.record_decision(:declined, :declined, tx, reply)
  db.discounts.put(id, Private(access.author_of(db, id), saved))
}

fn check_unedited(db: State, user: User, opened: Seen<Opened>, saved: SavedDiscount) {
  book = access.book(db, user, saved.book_id).details
  opened.check_unchanged(
    Opened { id: opened.value.id, revision: saved.revision(), book },
    message: "This has changed since you opened it, so nothing was decided. Read the new version first.",
  )
}

// What's decided is the very revision that was opened, and its book is still as it was then.
spec fn is_decided_as_opened(
  before: State,
  after: State,
  opened: Opened,
  decision: Status,
) -> Bool {
  before.discount_at(opened.id) is some(was)
    and after.discount_at(opened.id) is some(now)
    and was.history.size == opened.revision
    and after.book_at(was.book_id) == opened.book
    and now.status == decision
    and now.terms == was.terms
}

// The discount stays with its author and its book, and its history gains the manager's reply.
spec fn is_signed(
  before: State,
  after: State,
  id: Str,
  kind: EventKind,
  tx: Tx,
  reply: Note,
) -> Bool {
  before.discount_at(id) is some(was)
    and after.discount_at(id) is some(now)
    and after.discounts.row(id)?.owner == before.discounts.row(id)?.owner
    and now.book_id == was.book_id
    and now.history
      == was.history + [Event { kind, by: tx.user_id, at: tx.now, terms: was.terms, reply }]
}
