// A discount as it's saved, with its history.
import server/saved_state { Tx }
import server/store
import ../share/discount { Discount, Note, Status, Terms }

// `book_changed` is an approval that was lost to a pricing edit of the discount's book.
pub type EventKind = proposed | edited | withdrew | ended_early | approved | declined | book_changed

// `by` is a user's id, `terms` are the discount's just after the event, and `reply` is a manager's.
pub data Event { kind: EventKind, by: Text, at: Moment, terms: Terms, reply: Note = "" }

// Only this module can set the status, so every decision goes through `record_decision`.
pub type SavedDiscount {
  pub readonly book_id: Text,
  pub terms: Terms,
  pub readonly status: Status = :waiting,
  pub readonly history: List<Event>,
}

pub SavedDiscount is store.Row

pub fn SavedDiscount.proposed(book_id: Str, terms: Terms, tx: Tx) -> SavedDiscount {
  history = [Event { kind: :proposed, by: tx.user_id, at: tx.now, terms }]
  SavedDiscount { book_id, terms, history }
}

// Every change adds to the history, so an edit that's undone still makes a new revision.
pub fn SavedDiscount.revision(self) -> Int { @history.size }

pub fn SavedDiscount.shown(self, id: Str) -> Discount {
  Discount { id, book_id: @book_id, terms: @terms, status: @status, revision: @revision() }
}

// Records anything but a decision.
pub fn SavedDiscount.record(edit self, status: Status, kind: EventKind, tx: Tx) {
  proved require status is not :approved | :declined

  @add_to_history(status, kind, tx, "")
}

// A claim in main.stet keeps this to the two mutations that check what the manager opened.
pub fn SavedDiscount.record_decision(
  edit self,
  status: Status,
  kind: EventKind,
  tx: Tx,
  reply: Note,
) {
  @add_to_history(status, kind, tx, reply)
}

fn SavedDiscount.add_to_history(edit self, status: Status, kind: EventKind, tx: Tx, reply: Note) {
  @status = status
  @history.push(Event { kind, by: tx.user_id, at: tx.now, terms: @terms, reply })
}
