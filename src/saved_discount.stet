// A discount as it's saved, with its history.
import server/saved_state { Tx }
import ../share/discount { Discount, Note, Status, Terms }

pub type EventKind = proposed | edited | withdrew | ended_early | approved | declined

// `by` is a user's id, `terms` are the discount's just after the event, and `reply` is a manager's.
pub data Event { kind: EventKind, by: Text, at: Moment, terms: Terms, reply: Note = "" }

pub data SavedDiscount {
  book_id: Text,
  terms: Terms,
  status: Status = :waiting,
  history: List<Event>,
}

// Every change adds to the history, so an edit that's undone still makes a new revision.
pub fn SavedDiscount.revision(self) -> Int { @history.size }

pub fn SavedDiscount.shown(self, id: Str) -> Discount {
  Discount { id, book_id: @book_id, terms: @terms, status: @status, revision: @revision() }
}

pub fn SavedDiscount.record(edit self, status: Status, kind: EventKind, tx: Tx, reply: Note = "") {
  @status = status
  @history.push(Event { kind, by: tx.user_id, at: tx.now, terms: @terms, reply })
}
