// One discount in full, as its own screen shows it.
import server/backend { Now, User }
import ../share/catalog { Book }
import ../share/discount { Action, Discount, refusal, Terms }
import ./access
import ./account
import ./saved_discount { EventKind }
import ./state { State }
import ./today { today }

pub data HistoryEntry { kind: EventKind, name: Text, at: Moment, terms: Terms, reply: Text }

// The history has an entry for each revision, oldest first. `allowed` is what this user may do now.
pub data Review {
  discount: Discount,
  book: Book,
  history: List<HistoryEntry>,
  allowed: List<Action>,
}

export query one(user: User, db: State, now: Now, id: Text) -> Review {
  saved = access.discount(db, user, id)
  (discount, author_id) = (saved.shown(id), access.author_of(db, id))
  Review {
    book: access.book(db, user, saved.book_id),
    history: saved.history.map(event => HistoryEntry {
      kind: event.kind,
      name: account.name_of(db, event.by),
      at: event.at,
      terms: event.terms,
      reply: event.reply,
    }),
    allowed: Action.all.filter(action => {
      access.role_refusal(user, author_id, action) is none
        and refusal(action, discount.stage(today(now))) is none
    }),
    discount,
  }
}
