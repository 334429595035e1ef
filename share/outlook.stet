// A book's plan over a stretch of days.
import time { Date }
import ./catalog { Book, Store, stores_selling }
import ./discount { Discount, Terms }
import ./forecast { Plan, Quote, Sale, Tail }

// A book's plan, with those of its own discounts that count.
pub fn plan_for(
  book: Book,
  stores: [Store],
  discounts: [Discount],
  today: Date,
  with_waiting: Bool = false,
) -> Plan {
  claim result.regular_price == book.details.price
  claim result.stores == stores.filter(store => not book.details.not_sold_in.has(store.id))
  claim every sale in result.sales {
    any discount in discounts {
      discount.book_id == book.id
        and should_count(discount, today, with_waiting)
        and stands_for(sale, discount)
    }
  }

  claim every discount in discounts {
    if discount.book_id == book.id and should_count(discount, today, with_waiting) {
      any sale in result.sales { stands_for(sale, discount) }
    }
  }

  counted = discounts.filter(it => it.book_id == book.id and is_counted(it, today, with_waiting))
  Plan {
    stores: stores_selling(stores, book.details),
    regular_price: book.details.price,
    sales: counted.map(sale_for),
  }
}

// These two call none of Discount's methods, so that a slip in one of those is noticed.
spec fn should_count(discount: Discount, today: Date, with_waiting: Bool) -> Bool {
  match discount.status {
    :approved | :cut_short(_) => true
    :waiting => with_waiting and today <= discount.terms.first_day
    :declined | :withdrawn => false
  }
}

spec fn stands_for(sale: Sale, discount: Discount) -> Bool {
  sale.price == discount.terms.price
    and sale.stores == discount.terms.stores
    and sale.first_day == discount.terms.first_day
    and sale.last_day
      == if discount.status is :cut_short(day) { day } else { discount.terms.last_day }
}

// From the author's side: her price falls only on a day that her manager agreed to, or within all
// the stores' days after one, only as far as they agreed, and only for that book. And a discount
// that they did agree to is never left out.
pub proof fn only_approval_lowers_a_price(
  book: Book,
  stores: [Store],
  discounts: [Discount],
  today: Date,
  day: Date,
) {
  spec plan = plan_for(book, stores, discounts, today)
  claim every quote in plan.quotes_on(day) {
    quote.price == book.details.price or any discount in discounts {
      quote.price == discount.terms.price
        and if quote.lingers_until is none {
          is_running(discount, book, plan.stores[quote.chain[0]], day)
        } else {
          is_just_over(discount, book, plan.stores, day)
        }
    }
  }

  claim every at, quote in plan.quotes_on(day) {
    every discount in discounts {
      if is_running(discount, book, plan.stores[at], day) { quote.price <= discount.terms.price }
    }
  }

  prove every sale in plan.sales {
    every at in 0..plan.stores.size {
      if plan.lingers(sale, at, day) {
        0 < time.days_between(sale.last_day, day) <= plan.stores.sum(it => Int(it.days_to_go_up))
      }
    }
  }
}

spec fn is_just_over(discount: Discount, book: Book, stores: [Store], day: Date) -> Bool {
  last_day = match discount.status {
    :approved => discount.terms.last_day
    :cut_short(ended_on) => ended_on
    :waiting | :declined | :withdrawn => return false
  }

  discount.book_id == book.id
    and 0 < time.days_between(last_day, day) <= stores.sum(it => Int(it.days_to_go_up))
}

spec fn is_running(discount: Discount, book: Book, store: Store, day: Date) -> Bool {
  discount.book_id == book.id
    and discount.terms.stores.has(store.id)
    and discount.terms.first_day <= day
    and match discount.status {
      :approved => day <= discount.terms.last_day
      :cut_short(last_day) => day <= last_day
      :waiting | :declined | :withdrawn => false
    }
}

// Only an approved discount changes a price, unless someone asks what the waiting ones would do.
pub fn is_counted(discount: Discount, today: Date, with_waiting: Bool) -> Bool {
  discount.status.is_approved() or (with_waiting and discount.stage(today) is :waiting)
}

// A discount that was ended early has fewer days than its terms say.
pub fn sale_for(discount: Discount) -> Sale {
  Sale { ..sale_of(discount.terms), last_day: discount.last_day() }
}

pub fn sale_of(terms: Terms) -> Sale {
  Sale {
    price: terms.price,
    stores: terms.stores,
    first_day: terms.first_day,
    last_day: terms.last_day,
  }
}

// Days in a row on which every store's figures stay the same.
pub data Period { key first_day: Date, last_day: Date, quotes: List<Quote> }

// Whether these periods have every day from the first to the last, once each and in order.
pub spec fn spans(found: [Period], first_day: Date, last_day: Date) -> Bool {
  not found.is_empty()
    and found[0].first_day == first_day
    and found[found.size - 1].last_day == last_day
    and (every period in found { period.first_day <= period.last_day })
    and every at in 1..found.size { is_day_before(found[at - 1].last_day, found[at].first_day) }
}

// So each of those days is in one of the periods, and no other day is.
pub proof fn has_each_day(found: [Period], first_day: Date, last_day: Date) {
  require spans(found, first_day, last_day)
  claim every day: Date {
    if first_day <= day <= last_day {
      any period in found { period.first_day <= day <= period.last_day }
    }
  }

  claim every period in found {
    first_day <= period.first_day and period.last_day <= last_day
  }

  if found.size > 1 {
    has_each_day(found[..found.size - 1], first_day, found[found.size - 2].last_day)
  }
}

pub spec fn is_day_before(earlier: Date, later: Date) -> Bool {
  earlier < later and every day: Date { day <= earlier or later <= day }
}

// Prices only change where a sale begins, ends or stops lingering, so a long stretch costs no more
// than a short one.
pub fn periods(plan: Plan, first_day: Date, last_day: Date) -> List<Period> {
  require first_day <= last_day
  claim spans(result, first_day, last_day)
  claim every period in result {
    every day: Date {
      if period.first_day <= day <= period.last_day { plan.is_quoted_by(day, period.quotes) }
    }
  }

  tails = plan.tails(first_day, last_day)
  turns = turning_days(plan, tails, first_day, last_day)
  var found: List<Period> = [
    Period { first_day, last_day, quotes: plan.quotes_with(tails, first_day) },
  ]
  proof holds_until_next_turn(plan, turns, first_day, found[0].quotes, first_day, last_day)
  for at, turn in turns {
    invariant spans(found, first_day, last_day)
    invariant at == turns.size or found[found.size - 1].first_day < turns[at]
    invariant every period in found {
      every day: Date {
        if period.first_day <= day <= period.last_day and (at == turns.size or day < turns[at]) {
          plan.is_quoted_by(day, period.quotes)
        }
      }
    }

    invariant every period in found[..found.size - 1] {
      period.last_day < found[found.size - 1].first_day
    }

    quotes = plan.quotes_with(tails, turn)
    proof holds_until_next_turn(plan, turns, turn, quotes, first_day, last_day)
    edit latest = found[found.size - 1]
    if quotes == latest.quotes { continue }
    latest.last_day = day_before(turn) else panic("there's an earlier day")
    found.push(Period { first_day: turn, last_day, quotes })
  }

  found
}

// The days after the first on which a sale begins, has just ended or has just left a store.
fn turning_days(plan: Plan, tails: [Tail], first_day: Date, last_day: Date) -> List<Date> {
  proved require plan.are_its_tails(tails, first_day, last_day)
  claim has_every_turn(plan, result, first_day, last_day)
  claim every turn in result { first_day < turn <= last_day }
  claim every later in 0..result.size {
    every earlier in 0..later { result[earlier] < result[later] }
  }

  var ends = plan.sales.map(sale => sale.last_day)
  for at, tail in tails {
    invariant every sale in plan.sales { ends.has(sale.last_day) }
    invariant every earlier in tails[..at] {
      every day in earlier.last_days { ends.has(day) }
    }

    ends += tail.last_days
  }

  turns = plan.sales.map(sale => sale.first_day) + ends.filter_map(day => day_after(day))
  found = Set.of(turns.filter(day => first_day < day <= last_day)).keys().sorted()
  prove every turn in turns {
    if first_day < turn <= last_day { found.has(turn) }
  }

  prove every end in ends { turns_after(found, end, first_day, last_day) }
  prove every sale in plan.sales {
    every at in 0..plan.stores.size {
      if sale.last_day < last_day and first_day <= plan.last_day_in(sale, at) {
        ends.has(plan.last_day_in(sale, at))
      }
    }
  }

  found
}

spec fn has_every_turn(plan: Plan, turns: [Date], first_day: Date, last_day: Date) -> Bool {
  every sale in plan.sales {
    (if first_day < sale.first_day <= last_day { turns.has(sale.first_day) })
      and turns_after(turns, sale.last_day, first_day, last_day)
      and every at in 0..plan.stores.size {
        if sale.last_day < plan.last_day_in(sale, at) {
          turns_after(turns, plan.last_day_in(sale, at), first_day, last_day)
        }
      }
  }
}

spec fn turns_after(turns: [Date], end: Date, first_day: Date, last_day: Date) -> Bool {
  if first_day <= end < last_day {
    any turn in turns { is_day_before(end, turn) }
  } else {
    true
  }
}

proof fn holds_until_next_turn(
  plan: Plan,
  turns: [Date],
  start: Date,
  quotes: [Quote],
  first_day: Date,
  last_day: Date,
) {
  require has_every_turn(plan, turns, first_day, last_day) and first_day <= start
  require plan.is_quoted_by(start, quotes)
  claim every day: Date {
    if start <= day <= last_day and every turn in turns { turn <= start or day < turn } {
      plan.is_quoted_by(day, quotes)
    }
  } by {
    forecast.same_sales_same_quotes(plan, start, day, quotes)
  }
}

fn day_after(day: Date) -> Date? {
  claim if result is some(next) {
    is_day_before(day, next)
  } else {
    every other: Date { other <= day }
  }

  day.plus_days(1)
}

fn day_before(day: Date) -> Date? {
  claim if result is some(previous) { is_day_before(previous, day) }

  day.plus_days(-1)
}

// How many days there are from one to another, counting both.
pub fn day_count(first_day: Date, last_day: Date) -> Int {
  time.days_between(first_day, last_day) + 1
}
