// A book's plan over a stretch of days.
import time { Date }
import ./catalog { Book, Store, stores_selling }
import ./discount { Discount, Terms }
import ./forecast { Plan, Quote, Sale }

// A book's plan, with the discounts that `counts` picks from among its own.
pub fn plan_for(
  book: Book,
  stores: [Store],
  discounts: [Discount],
  counts: fn(Discount) -> Bool,
) -> Plan {
  counted = discounts.filter(discount => discount.book_id == book.id and counts(discount))
  Plan {
    stores: stores_selling(stores, book.details),
    regular_price: book.details.price,
    sales: counted.map(sale_for),
  }
}

// Only an approved discount changes a price, unless someone asks what the waiting ones would do.
pub fn is_counted(discount: Discount, today: Date, with_waiting: Bool) -> Bool {
  discount.status.is_approved() or (with_waiting and discount.stage(today) is :waiting)
}

// A discount that was ended early has fewer days than its terms say.
pub fn sale_for(discount: Discount) -> Sale {
  Sale { ..sale_of(discount.terms), last_day: discount.last_day() }
}

pub fn sale_of(terms: Terms) -> Sale {
  Sale {
    price: terms.price,
    stores: terms.stores,
    first_day: terms.first_day,
    last_day: terms.last_day,
  }
}

// Days in a row on which every store's figures stay the same.
pub data Period { key first_day: Date, last_day: Date, quotes: List<Quote> }

// Prices only change where a sale begins or ends, so a long stretch costs no more than a short one.
pub fn periods(plan: Plan, first_day: Date, last_day: Date) -> List<Period> {
  require first_day <= last_day

  turns = plan.sales.map(sale => sale.first_day)
    + plan.sales.filter_map(sale => sale.last_day.plus_days(1))
  var found: List<Period> = [Period { first_day, last_day, quotes: plan.quotes_on(first_day) }]
  for day in turns.filter(day => first_day < day <= last_day).sorted() {
    quotes = plan.quotes_on(day)
    edit latest = found[found.size - 1]
    if quotes == latest.quotes { continue }
    latest.last_day = day.plus_days(-1) else panic("there's an earlier day")
    found.push(Period { first_day: day, last_day, quotes })
  }

  found
}

// How many days there are from one to another, counting both.
pub fn day_count(first_day: Date, last_day: Date) -> Int {
  time.days_between(first_day, last_day) + 1
}
