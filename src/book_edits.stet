// When a book's discounts stop an edit to it, and what its author is told.
import calls
import time { Date }
import server/backend { User }
import ../share/catalog { BookDetails, is_pricing_edit, is_put_back, Store, stores_selling }
import ../share/days { shifted }
import ../share/discount { Discount, Terms }
import ../share/lingering { Network }
import ../share/money { dollars }
import ./access
import ./discount_rules { is_open, suits }
import ./state { State }

pub type Kind = plain | pricing

// Returns the kind of an edit that can be saved today, and refuses any other. A pricing edit's
// refusal names the first day on which it would be saved.
pub fn check(
  db: State,
  user: User,
  book_id: Str,
  was: BookDetails,
  now: BookDetails,
  today: Date,
) -> Kind {
  // These are in the terms that `State.rules` uses.
  claim if succeeds {
    (result is :pricing)
      == (now.price != was.price or any id in was.not_sold_in {
        db.stores.row(id) is not none and not now.not_sold_in.has(id)
      })
  }

  claim if succeeds {
    every id: Text {
      if db.discount_at(id) is some(saved) and saved.book_id == book_id and is_open(saved, today) {
        suits(saved.terms, now) and (result is :plain or not has_begun(saved.shown(id), today))
      }
    }
  }

  (stores, discounts) = (access.stores(db), access.discounts_of(db, user, book_id))
  kind: Kind = if is_pricing_edit(was, now, stores) { :pricing } else { :plain }
  open = discounts.filter(discount => discount.stage(today).is_open())
  lingering = lingering_after(was, now, stores, discounts)
  Refusal { message, field } = first_refusal(kind, now, open, lingering, today) else return kind
  if kind is :plain { fail calls.invalid(message, field: field) }
  fail calls.invalid("{message} {when_to_try_again(now, open, lingering, today)}", field: field)
}

// ## Why not

// `field` is the form's field that's at fault, if there is one.
data Refusal { message: Text, field: Text? = none }

fn first_refusal(
  kind: Kind,
  details: BookDetails,
  open: [Discount],
  lingering: [Days],
  today: Date,
) -> Refusal? {
  if kind is :pricing and open.any(discount => has_begun(discount, today)) {
    return Refusal {
      message: "This book can't change its regular price or go back in a store while it has a discount running.",
    }
  }

  if lingering.any(days => days.first <= today <= days.last) {
    return Refusal {
      message: "This book can't go back in a store while a finished discount's price would still linger.",
    }
  }

  unsuited = try open.first_where(discount => misfit(discount.terms, details) is not none)
  misfit(unsuited.terms, details)
}

// One that was ended early has begun, even if the clock has since been set back. Sending it back to
// wait would let it be approved for the days that it gave up.
fn has_begun(discount: Discount, today: Date) -> Bool {
  discount.stage(today) is :running or discount.status is :cut_short(_)
}

// Returns why the book can't have these details while a discount is open, or none if it can.
fn misfit(terms: Terms, details: BookDetails) -> Refusal? {
  if details.price <= terms.price {
    return Refusal {
      message: "The regular price has to stay above your {dollars(terms.price)} discount until that's withdrawn or over.",
      field: "price",
    }
  }

  if terms.stores.any(id => details.not_sold_in.has(id)) {
    return Refusal {
      message: "The book can't leave a store until your {dollars(terms.price)} discount there is withdrawn or over.",
      field: "not_sold_in",
    }
  }

  none
}

data Days { first: Date, last: Date }

// If an edit puts a book back in a store, returns the days on which each of its approved discounts
// would then linger. The regular price plays no part, since it could be raised again at once.
fn lingering_after(
  was: BookDetails,
  now: BookDetails,
  stores: [Store],
  discounts: [Discount],
) -> List<Days> {
  if not is_put_back(was, now, stores) { return [] }
  network = Network.of(stores_selling(stores, now))
  discounts.filter(it => it.status.is_approved()).filter_map(discount => {
    longest = try network.lingering_days(discount.terms.stores).max()
    if longest == 0 { return none }
    some(Days {
      first: try discount.last_day().plus_days(1),
      last: shifted(discount.last_day(), longest),
    })
  })
}

// ## The first day on which a pricing edit would be saved

fn when_to_try_again(
  details: BookDetails,
  open: [Discount],
  lingering: [Days],
  today: Date,
) -> Text {
  taken = open.filter_map(discount => days_in_the_way(discount, details, today)) + lingering
  match first_day_outside(taken, today) {
    some(day) => "You can make this change on {in_words(day)}."
    none => "Its discounts run to the end of the calendar, so end them early first."
  }
}

// The days on which an open discount stops the edit. That's while it runs, or for as long as it's
// open if it doesn't suit the edited book.
fn days_in_the_way(discount: Discount, details: BookDetails, today: Date) -> Days? {
  (first_day, fits) = (discount.terms.first_day, misfit(discount.terms, details) is none)
  match discount.status {
    :waiting if fits => none
    :waiting => Days { first: today, last: first_day }
    :approved if fits => Days { first: first_day, last: discount.last_day() }
    else => Days { first: today, last: discount.last_day() }
  }
}

// One discount may begin before another has ended, or on the next day.
fn first_day_outside(taken: [Days], today: Date) -> Date? {
  var day = today
  for days in taken.sorted_by(it => it.first) {
    if days.first <= day <= days.last { day = try days.last.plus_days(1) }
  }

  day
}

fn in_words(day: Date) -> Text { "{time.month_names[day.month - 1]} {day.day}, {day.year}" }
