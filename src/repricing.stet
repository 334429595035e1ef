// What a pricing edit does to a book's discounts. They were approved for the book as it was, so
// none of them may run until a manager has seen it as it is.
import calls
import time { Date }
import server/backend { Tx, User }
import server/private_rows { Private }
import ../share/catalog { BookDetails, is_put_back, Store, stores_selling }
import ../share/days { shifted }
import ../share/discount { Discount, Terms }
import ../share/lingering { Network }
import ../share/money { dollars }
import ./access
import ./discount_rules { suits }
import ./saved_discount { Event }
import ./state { State }

// One that was ended early has begun, even if the clock has since been set back. Sending it back to
// wait would let it be approved for the days that it gave up.
fn has_begun(discount: Discount, today: Date) -> Bool {
  discount.stage(today) is :running or discount.status is :cut_short(_)
}

// Refuses a pricing edit that can't be saved today, and names the first day on which it would be.
// `discounts` has all of the book's.
pub fn check_edit(
  was: BookDetails,
  now: BookDetails,
  stores: [Store],
  discounts: [Discount],
  today: Date,
) {
  claim if succeeds {
    every discount in discounts {
      if discount.stage(today).is_open() { not has_begun(discount, today) }
    }
  }

  open = discounts.filter(discount => discount.stage(today).is_open())
  lingering = lingering_after(was, now, stores, discounts)
  taken = open.filter_map(discount => days_in_the_way(discount, now, today)) + lingering
  advice = match first_day_outside(taken, today) {
    some(day) => "You can make this change on {in_words(day)}."
    none => "Its discounts run to the end of the calendar, so end them early first."
  }

  if open.any(discount => has_begun(discount, today)) {
    fail calls.invalid(
      "This book can't change its regular price or go back in a store while it has a discount running. {advice}"
    )
  }

  if lingering.any(days => days.first <= today <= days.last) {
    fail calls.invalid(
      "This book can't go back in a store while a finished discount's price would still linger. {advice}"
    )
  }

  for discount in open { check_still_fits(discount.terms, now, advice: advice) }
}

// Any edit to a book has to pass this, for each of its open discounts.
pub fn check_still_fits(terms: Terms, details: BookDetails, advice: Str = "") {
  if details.price <= terms.price {
    fail calls.invalid(
      "The regular price has to stay above your {dollars(terms.price)} discount until that's withdrawn or over. {advice}".trim(),
      field: "price",
    )
  }

  if terms.stores.any(id => details.not_sold_in.has(id)) {
    fail calls.invalid(
      "The book can't leave a store until your {dollars(terms.price)} discount there is withdrawn or over. {advice}".trim(),
      field: "not_sold_in",
    )
  }
}

// If an edit puts a book back in a store, returns the days on which each of its approved discounts
// would then linger. The regular price plays no part, since it could be raised again at once.
fn lingering_after(
  was: BookDetails,
  now: BookDetails,
  stores: [Store],
  discounts: [Discount],
) -> List<Days> {
  if not is_put_back(was, now, stores) { return [] }
  network = Network.of(stores_selling(stores, now))
  discounts.filter(it => it.status.is_approved()).filter_map(discount => {
    longest = try network.lingering_days(discount.terms.stores).max()
    if longest == 0 { return none }
    some(Days {
      first: try discount.last_day().plus_days(1),
      last: shifted(discount.last_day(), longest),
    })
  })
}

fn in_words(day: Date) -> Text { "{time.month_names[day.month - 1]} {day.day}, {day.year}" }

data Days { first: Date, last: Date }

// The days on which an open discount stops the edit. That's while it runs, or for as long as it's
// open if it doesn't suit the edited book.
fn days_in_the_way(discount: Discount, details: BookDetails, today: Date) -> Days? {
  (first_day, fits) = (discount.terms.first_day, suits(discount.terms, details))
  match discount.status {
    :waiting if fits => none
    :waiting => Days { first: today, last: first_day }
    :approved if fits => Days { first: first_day, last: discount.last_day() }
    else => Days { first: today, last: discount.last_day() }
  }
}

// One discount may begin before another has ended, or on the next day.
fn first_day_outside(taken: [Days], today: Date) -> Date? {
  var day = today
  for days in taken.sorted_by(it => it.first) {
    if days.first <= day <= days.last { day = try days.last.plus_days(1) }
  }

  day
}

// Sends each of the book's approved discounts that hasn't begun back to wait, and touches no other.
pub fn send_approvals_back(edit db: State, user: User, tx: Tx, book_id: Str, today: Date) {
  claim if succeeds {
    every id: Text {
      if is_due_back(old db, id, book_id, today) {
        is_sent_back(old db, db, id, user, tx)
      } else {
        identical(db.discounts.row(id), old db.discounts.row(id))
      }
    }
  }

  claim identical(db, State { ..old db, discounts: db.discounts })

  ids = db.discount_ids_of(book_id)
  for at, id in ids {
    invariant every other: Text {
      if ids[..at].has(other) and is_due_back(old db, other, book_id, today) {
        is_sent_back(old db, db, other, user, tx)
      } else {
        identical(db.discounts.row(other), old db.discounts.row(other))
      }
    }

    saved = access.discount(db, user, id)
    if saved.status is :approved and today < saved.terms.first_day {
      send_back(edit db, user, tx, id, today)
    }
  }
}

fn send_back(edit db: State, user: User, tx: Tx, id: Str, today: Date) {
  claim if succeeds { is_sent_back(old db, db, id, user, tx) }
  claim db.discounts.differs_only_at(old db.discounts, id)

  var saved = access.discount_to_change(db, user, id, :revise, today)
  saved.record(:waiting, :book_changed, tx)
  db.discounts.put(id, Private(user.id, saved))
}

spec fn is_due_back(db: State, id: Str, book_id: Str, today: Date) -> Bool {
  db.discount_at(id) is some(saved)
    and saved.book_id == book_id
    and saved.status is :approved
    and today < saved.terms.first_day
}

// It's still hers and has the same terms, and its history has one more entry.
spec fn is_sent_back(before: State, after: State, id: Str, user: User, tx: Tx) -> Bool {
  before.discount_at(id) is some(was)
    and after.discount_at(id) is some(now)
    and before.discounts.row(id)?.owner == user.id
    and after.discounts.row(id)?.owner == user.id
    and now.book_id == was.book_id
    and now.terms == was.terms
    and now.status is :waiting
    and now.history
      == was.history + [Event { kind: :book_changed, by: tx.user_id, at: tx.now, terms: was.terms }]
}
