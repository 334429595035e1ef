// When a book's discounts stop an edit to it, and what its author is told.
import calls { CallError }
import time { Date }
import server/backend { User }
import ../share/catalog { BookDetails, is_pricing_edit, is_put_back, Store, stores_selling }
import ../share/days { shifted }
import ../share/discount { Discount, Terms }
import ../share/lingering { Network }
import ../share/money { dollars }
import ./access
import ./discount_rules { is_approved_or_running, is_open, suits }
import ./state { State }

// Refuses an edit that can't be saved today.
pub fn check(db: State, user: User, book_id: Str, was: BookDetails, now: BookDetails, today: Date) {
  claim if succeeds {
    every id: Text {
      if db.discount_at(id) is some(saved) and saved.book_id == book_id and is_open(saved, today) {
        suits(saved.terms, now)
      }
    }
  }

  // This puts a pricing edit in the terms that `State.rules` uses.
  claim is_pricing_edit(was, now, access.stores(db))
    == (now.price != was.price or any id in was.not_sold_in {
      db.stores.row(id) is not none and not now.not_sold_in.has(id)
    })

  claim if succeeds and is_pricing_edit(was, now, access.stores(db)) {
    every id: Text {
      if db.discount_at(id) is some(saved)
          and saved.book_id == book_id
          and is_approved_or_running(saved, today) {
        saved.status is :approved and today < saved.terms.first_day
      }
    }
  }

  (stores, discounts) = (access.stores(db), access.discounts_of(db, user, book_id))
  attempt = Attempt {
    details: now,
    today,
    is_pricing: is_pricing_edit(was, now, stores),
    open: discounts.filter(discount => discount.stage(today).is_open()),
    lingering: lingering_after(was, now, stores, discounts),
  }

  if attempt.is_pricing and attempt.open.any(discount => has_begun(discount, today)) {
    fail attempt.refusal(
      "This book can't change its regular price or go back in a store while it has a discount running."
    )
  }

  if attempt.lingering.any(days => days.first <= today <= days.last) {
    fail attempt.refusal(
      "This book can't go back in a store while a finished discount's price would still linger."
    )
  }

  for at, discount in attempt.open {
    invariant every earlier in attempt.open[..at] { suits(earlier.terms, now) }

    if misfit(discount.terms, now) is some(Misfit { reason, field }) {
      fail attempt.refusal(reason, field: field)
    }
  }
}

// An edit, and what could stand in its way: the book's discounts that are open, and the days on
// which any would linger.
data Attempt {
  details: BookDetails,
  today: Date,
  is_pricing: Bool,
  open: List<Discount>,
  lingering: List<Days>,
}

data Days { first: Date, last: Date }

// Whatever the reason, a pricing edit's refusal goes on to say when it would be saved.
fn Attempt.refusal(self, reason: Str, field: Str? = none) -> CallError {
  if not @is_pricing { return calls.invalid(reason, field: field) }
  advice = match @first_free_day() {
    some(day) => "You can make this change on {in_words(day)}."
    none => "Its discounts run to the end of the calendar, so end them early first."
  }

  calls.invalid("{reason} {advice}", field: field)
}

fn in_words(day: Date) -> Text { "{time.month_names[day.month - 1]} {day.day}, {day.year}" }

// ## What stands in the way

// One that was ended early has begun, even if the clock has since been set back. Sending it back to
// wait would let it be approved for the days that it gave up.
fn has_begun(discount: Discount, today: Date) -> Bool {
  discount.stage(today) is :running or discount.status is :cut_short(_)
}

// `field` is the one on the book's form that's at fault.
data Misfit { reason: Text, field: Text }

// Returns why the book can't have these details while a discount is open, or none if it can.
fn misfit(terms: Terms, details: BookDetails) -> Misfit? {
  if details.price <= terms.price {
    return Misfit {
      reason: "The regular price has to stay above your {dollars(terms.price)} discount until that's withdrawn or over.",
      field: "price",
    }
  }

  if terms.stores.any(id => details.not_sold_in.has(id)) {
    return Misfit {
      reason: "The book can't leave a store until your {dollars(terms.price)} discount there is withdrawn or over.",
      field: "not_sold_in",
    }
  }

  none
}

// If an edit puts a book back in a store, returns the days on which each of its approved discounts
// would then linger. The regular price plays no part, since it could be raised again at once.
fn lingering_after(
  was: BookDetails,
  now: BookDetails,
  stores: [Store],
  discounts: [Discount],
) -> List<Days> {
  if not is_put_back(was, now, stores) { return [] }
  network = Network.of(stores_selling(stores, now))
  discounts.filter(it => it.status.is_approved()).filter_map(discount => {
    longest = try network.lingering_days(discount.terms.stores).max()
    if longest == 0 { return none }
    some(Days {
      first: try discount.last_day().plus_days(1),
      last: shifted(discount.last_day(), longest),
    })
  })
}

// ## The first day on which a pricing edit would be saved

// One discount may begin before another has ended, or on the next day.
fn Attempt.first_free_day(self) -> Date? {
  taken = @open.filter_map(discount => days_in_the_way(discount, @details, @today)) + @lingering
  var day = @today
  for days in taken.sorted_by(it => it.first) {
    if days.first <= day <= days.last { day = try days.last.plus_days(1) }
  }

  day
}

// The days on which an open discount stops the edit. That's while it runs, or for as long as it's
// open if it doesn't suit the edited book.
fn days_in_the_way(discount: Discount, details: BookDetails, today: Date) -> Days? {
  (first_day, fits) = (discount.terms.first_day, misfit(discount.terms, details) is none)
  match discount.status {
    :waiting if fits => none
    :waiting => Days { first: today, last: first_day }
    :approved if fits => Days { first: first_day, last: discount.last_day() }
    else => Days { first: today, last: discount.last_day() }
  }
}
