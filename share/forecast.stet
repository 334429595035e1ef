// What one book earns per copy in each store on a given day. This is where the discounts, the
// matching, the lingering and the royalty bands come together.
import time { Date }
import ./catalog { Store }
import ./days { shifted }
import ./lingering { all_days, Network }
import ./matching
import ./matching { Listing }
import ./money { Percent, Price }
import ./royalty { percent_at, royalty }

// A lower price that's in force in some stores. Both days are part of it.
pub data Sale { price: Price, stores: List<Text>, first_day: Date, last_day: Date }

// `stores` has only those that sell the book, since no other has a price for a rival to match.
pub data Plan { stores: List<Store>, regular_price: Price, sales: List<Sale> }

// One store's figures. `chain` has the positions of the stores that its price came through, from
// the one that set it to this one. A price that only lingers has no chain, but has its last day.
pub data Quote {
  price: Price,
  percent: Percent,
  royalty: Price,
  chain: List<Int>,
  lingers_until: Date? = none,
}

// What's left of a sale after its last day. `last_days` has each store's last day with the price,
// which is the sale's own in a store where it doesn't linger.
pub data Tail { sale: Sale, last_days: List<Date> }

pub fn Tail.last_day(self) -> Date { @last_days.max() else @sale.last_day }

// Follows each of these sales by itself.
pub fn Plan.tails_of(self, sales: [Sale]) -> List<Tail> {
  if sales.is_empty() { return [] }
  network = Network.of(@stores)
  sales.map(sale => {
    // No store charges a price that isn't below the regular one, so none keeps it.
    days = network.lingering_days(if sale.price < @regular_price { sale.stores } else { [] })
    Tail { sale: copy sale, last_days: days.map(count => shifted(sale.last_day, count)) }
  })
}

pub fn Plan.tail_of(self, sale: Sale) -> Tail { @tails_of([copy sale])[0] }

// The tails of the plan's sales that could be lingering on any of these days.
pub fn Plan.tails(self, first_day: Date, last_day: Date) -> List<Tail> {
  longest = all_days(@stores)
  @tails_of(
    @sales.filter(sale => sale.last_day < last_day and sale.may_last_to(first_day, longest))
  )
}

// Whether a sale's price could still be in a store on this day, if it lingers for `longest` at
// most.
pub fn Sale.may_last_to(self, day: Date, longest: Int) -> Bool {
  time.days_between(@last_day, day) <= longest
}

spec fn is_in_force(sale: Sale, store: Store, day: Date) -> Bool {
  sale.first_day <= day and day <= sale.last_day and sale.stores.has(store.id)
}

spec fn Plan.does_match(self, store: Int, rival: Int) -> Bool {
  0 <= store < @stores.size
    and 0 <= rival < @stores.size
    and @stores[store].rivals.has(@stores[rival].id)
}

spec fn Plan.is_offered(self, store: Store, day: Date, price: Price) -> Bool {
  price == @regular_price
    or any sale in @sales { is_in_force(sale, store, day) and sale.price == price }
}

// The royalty is figured on the price that's left, in that price's band.
spec fn Plan.pays_on_final_prices(self, quotes: [Quote]) -> Bool {
  every at, quote in quotes {
    quote.percent == percent_at(@stores[at].bands, quote.price)
      and quote.royalty == royalty(quote.price, quote.percent)
  }
}

spec fn Plan.misses_no_discount(self, day: Date, quotes: [Quote]) -> Bool {
  every at, quote in quotes {
    quote.price <= @regular_price and every sale in @sales {
      if is_in_force(sale, @stores[at], day) { quote.price <= sale.price }
    }
  }
}

spec fn Plan.misses_no_match(self, quotes: [Quote]) -> Bool {
  every at in 0..quotes.size {
    every rival in 0..quotes.size {
      if @does_match(at, rival) { quotes[at].price <= quotes[rival].price }
    }
  }
}

// No price is lower than it has to be: each is offered at the start of a chain of matches.
spec fn Plan.explains_each_price(self, day: Date, quotes: [Quote]) -> Bool {
  every at, quote in quotes {
    not quote.chain.is_empty()
      and quote.chain[quote.chain.size - 1] == at
      and (every step in 1..quote.chain.size {
        @does_match(quote.chain[step], quote.chain[step - 1])
      })
      and 0 <= quote.chain[0] < @stores.size
      and @is_offered(@stores[quote.chain[0]], day, quote.price)
  }
}

// Whether these are the stores' figures on this day.
pub spec fn Plan.is_quoted_by(self, day: Date, quotes: [Quote]) -> Bool {
  quotes.size == @stores.size
    and @pays_on_final_prices(quotes)
    and @misses_no_discount(day, quotes)
    and @misses_no_match(quotes)
    and @explains_each_price(day, quotes)
}

// One day's figures are right for any other day that has the same sales.
pub proof fn same_sales_same_quotes(plan: Plan, day: Date, other: Date, quotes: [Quote]) {
  require plan.is_quoted_by(day, quotes)
  require every sale in plan.sales {
    (sale.first_day <= day <= sale.last_day) == (sale.first_day <= other <= sale.last_day)
  }

  claim plan.is_quoted_by(other, quotes)
}

// Returns a quote for each store, in their order.
pub fn Plan.quotes_on(self, day: Date) -> List<Quote> {
  claim @is_quoted_by(day, result)

  // On a day with no discount, nobody's price moves at all.
  claim if every sale in @sales { day < sale.first_day or sale.last_day < day } {
    every quote in result { quote.price == @regular_price }
  }

  @quotes_with(@tails(day, day), day)
}

// The same, for a caller that has found the tails once for many days.
pub fn Plan.quotes_with(self, tails: [Tail], day: Date) -> List<Quote> {
  listings =
    @stores.map(store => Listing { price: @listed_price(store, day), rivals: @rivals_of(store) })
  settled = matching.settle(listings)
  List.filled_by(@stores.size, at => {
    match lowest_lingering(tails, at, day) {
      some((price, until)) if price < settled[at].price => quote_for(@stores[at], price, [], until)
      else => quote_for(@stores[at], settled[at].price, settled[at].chain, none)
    }
  })
}

fn quote_for(store: Store, price: Price, chain: [Int], lingers_until: Date?) -> Quote {
  percent = percent_at(store.bands, price)
  Quote { price, percent, royalty: royalty(price, percent), chain, lingers_until }
}

// The lowest price that lingers in a store on this day, and the latest day that it lingers until.
fn lowest_lingering(tails: [Tail], at: Int, day: Date) -> (Price, Date)? {
  var lowest: (Price, Date)? = none
  for tail in tails {
    (price, until) = (tail.sale.price, tail.last_days[at])
    if not (tail.sale.last_day < day <= until) { continue }
    if lowest is some((low, latest)) and (low < price or (low == price and until <= latest)) {
      continue
    }

    lowest = (price, until)
  }

  lowest
}

// What a store would charge if it matched nobody. Where discounts overlap, the lowest wins.
fn Plan.listed_price(self, store: Store, day: Date) -> Price {
  claim @is_offered(store, day, result) and result <= @regular_price
  claim every sale in @sales {
    if is_in_force(sale, store, day) { result <= sale.price }
  }

  var lowest = @regular_price
  for sale in @sales {
    if sale.first_day <= day <= sale.last_day and sale.stores.has(store.id) {
      lowest = min(lowest, sale.price)
    }
  }

  lowest
}

fn Plan.rivals_of(self, store: Store) -> List<Int> {
  claim every at in result { 0 <= at < @stores.size and store.rivals.has(@stores[at].id) }
  claim every at in 0..@stores.size {
    if store.rivals.has(@stores[at].id) { result.has(at) }
  }

  var positions = List<Int>()
  for at, other in @stores {
    if store.rivals.has(other.id) { positions.push(at) }
  }

  positions
}
