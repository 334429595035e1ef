// The days on which a plan's sales linger in each of its stores.
part of forecast

import ./days { shifted }
import ./lingering { all_days, Network }

// What's left of a sale after its last day. `last_days` has each store's last day with the price,
// which is the sale's own in a store where it doesn't linger.
pub data Tail { sale: Sale, last_days: List<Date> }

pub fn Tail.last_day(self) -> Date { @last_days.max() else @sale.last_day }

// The last day on which a sale by itself could leave its price in a store.
pub spec fn Plan.last_day_in(self, sale: Sale, at: Int) -> Date {
  if sale.price >= @regular_price { return sale.last_day }
  shifted(sale.last_day, Network.of(@stores).lingering_days(sale.stores)[at])
}

pub spec fn Plan.lingers(self, sale: Sale, at: Int, day: Date) -> Bool {
  sale.last_day < day <= @last_day_in(sale, at)
}

spec fn Plan.is_true_tail(self, tail: Tail) -> Bool {
  tail.last_days.size == @stores.size
    and every at, day in tail.last_days { day == @last_day_in(tail.sale, at) }
}

// Whether these are tails of the plan's sales, and none is missing that lingers on one of these
// days.
pub spec fn Plan.are_its_tails(self, tails: [Tail], first_day: Date, last_day: Date) -> Bool {
  (every tail in tails { @sales.has(tail.sale) and @is_true_tail(tail) }) and every sale in @sales {
    every at in 0..@stores.size {
      if sale.last_day < last_day and first_day <= @last_day_in(sale, at) {
        any tail in tails { tail.sale == sale }
      }
    }
  }
}

// Follows each of these sales by itself.
pub fn Plan.tails_of(self, sales: [Sale]) -> List<Tail> {
  claim result.size == sales.size
  claim every at, tail in result { tail.sale == sales[at] and @is_true_tail(tail) }

  if sales.is_empty() { return [] }
  network = Network.of(@stores)
  sales.map(sale => Tail { sale: copy sale, last_days: @last_days_of(sale, network) })
}

fn Plan.last_days_of(self, sale: Sale, network: Network) -> List<Date> {
  // No store charges a price that isn't below the regular one, so none keeps it.
  if sale.price >= @regular_price { return List.filled(@stores.size, sale.last_day) }
  network.lingering_days(sale.stores).map(days => shifted(sale.last_day, days))
}

pub fn Plan.tail_of(self, sale: Sale) -> Tail { @tails_of([copy sale])[0] }

// The tails of the plan's sales that could be lingering on any of these days.
pub fn Plan.tails(self, first_day: Date, last_day: Date) -> List<Tail> {
  claim @are_its_tails(result, first_day, last_day)

  longest = all_days(@stores)
  @tails_of(
    @sales.filter(sale => sale.last_day < last_day and sale.may_last_to(first_day, longest))
  )
}

// Whether a sale's price could still be in a store on this day, if it lingers for `longest` at
// most.
pub fn Sale.may_last_to(self, day: Date, longest: Int) -> Bool {
  time.days_between(@last_day, day) <= longest
}

spec fn is_lowest_lingering(tails: [Tail], at: Int, day: Date, lowest: (Price, Date)?) -> Bool {
  (every tail in tails {
    if tail.sale.last_day < day <= tail.last_days[at] {
      lowest is some((price, until))
        and (price < tail.sale.price or (price == tail.sale.price and tail.last_days[at] <= until))
    }
  })
    and if lowest is some((price, until)) {
      any tail in tails {
        tail.sale.last_day < day <= until
          and until == tail.last_days[at]
          and price == tail.sale.price
      }
    }
}

// The lowest price that lingers in a store on this day, and the latest day that it lingers until.
fn lowest_lingering(tails: [Tail], at: Int, day: Date) -> (Price, Date)? {
  claim is_lowest_lingering(tails, at, day, result)

  var lowest: (Price, Date)? = none
  for tail in tails {
    (price, until) = (tail.sale.price, tail.last_days[at])
    if not (tail.sale.last_day < day <= until) { continue }
    if lowest is some((low, latest)) and (low < price or (low == price and until <= latest)) {
      continue
    }

    lowest = (price, until)
  }

  lowest
}

// No sale outlasts its last day by more than all the stores' days, however they match.
pub proof fn no_sale_lingers_for_ever(plan: Plan, sale: Sale) {
  claim every at in 0..plan.stores.size {
    every day: Date {
      if day <= plan.last_day_in(sale, at) {
        time.days_between(sale.last_day, day) <= plan.stores.sum(store => Int(store.days_to_go_up))
      }
    }
  }
}

proof fn followers_linger_as_long(plan: Plan, sale: Sale) {
  claim every at in 0..plan.stores.size {
    every rival in 0..plan.stores.size {
      if plan.does_match(at, rival) { plan.last_day_in(sale, rival) <= plan.last_day_in(sale, at) }
    }
  } by {
    spec network = Network.of(plan.stores)
    spec days = network.lingering_days(sale.stores)
    lingering.none_goes_up_first(network, sale.stores, days, at, rival)
  }
}
