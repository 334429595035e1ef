// What one book earns per copy in each store on a given day. This is where the discounts, the
// matching, the lingering and the royalty bands come together.
import time { Date }
import ./catalog { Store }
import ./matching
import ./matching { Listing }
import ./money { Percent, Price }
import ./royalty { percent_at, royalty }

part tails

// A lower price that's in force in some stores. Both days are part of it.
pub data Sale { price: Price, stores: List<Text>, first_day: Date, last_day: Date }

// `stores` has only those that sell the book, since no other has a price for a rival to match.
pub data Plan { stores: List<Store>, regular_price: Price, sales: List<Sale> }

// One store's figures. `chain` has the positions of the stores that its price came through, from
// the one that set it to this one. A price that only lingers has no chain, but has its last day.
pub data Quote {
  price: Price,
  percent: Percent,
  royalty: Price,
  chain: List<Int>,
  lingers_until: Date? = none,
}

spec fn runs_in(sale: Sale, store: Store, day: Date) -> Bool {
  sale.first_day <= day and day <= sale.last_day and sale.stores.has(store.id)
}

spec fn Plan.does_match(self, store: Int, rival: Int) -> Bool {
  0 <= store < @stores.size
    and 0 <= rival < @stores.size
    and @stores[store].rivals.has(@stores[rival].id)
}

spec fn Plan.is_offered(self, store: Store, day: Date, price: Price) -> Bool {
  price == @regular_price
    or any sale in @sales { runs_in(sale, store, day) and sale.price == price }
}

// The royalty is figured on the price that's left, in that price's band.
spec fn Plan.pays_on_final_prices(self, quotes: [Quote]) -> Bool {
  every at, quote in quotes {
    quote.percent == percent_at(@stores[at].bands, quote.price)
      and quote.royalty == royalty(quote.price, quote.percent)
  }
}

spec fn Plan.misses_no_discount(self, day: Date, quotes: [Quote]) -> Bool {
  every at, quote in quotes {
    quote.price <= @regular_price and every sale in @sales {
      if runs_in(sale, @stores[at], day) { quote.price <= sale.price }
    }
  }
}

spec fn Plan.misses_no_match(self, quotes: [Quote]) -> Bool {
  every at in 0..quotes.size {
    every rival in 0..quotes.size {
      if @does_match(at, rival) { quotes[at].price <= quotes[rival].price }
    }
  }
}

// Of two sales that linger at a store's price, it gives the later day.
spec fn Plan.misses_no_lingering(self, day: Date, quotes: [Quote]) -> Bool {
  every at, quote in quotes {
    every sale in @sales {
      if @lingers(sale, at, day) {
        quote.price <= sale.price
          and if quote.price == sale.price and quote.lingers_until is some(until) {
            @last_day_in(sale, at) <= until
          }
      }
    }
  }
}

// A price is only said to linger if no running sale gives it, here or through a rival.
spec fn Plan.puts_running_sales_first(self, day: Date, quotes: [Quote]) -> Bool {
  every at, quote in quotes {
    if quote.lingers_until is not none {
      quote.price < @regular_price
        and not @is_offered(@stores[at], day, quote.price)
        and every rival, other in quotes {
          if @does_match(at, rival) and other.price == quote.price {
            other.lingers_until is not none
          }
        }
    }
  }
}

// No price is lower than it has to be: each lingers from a sale, or is offered at the start of a
// chain of matches.
spec fn Plan.explains_each_price(self, day: Date, quotes: [Quote]) -> Bool {
  every at, quote in quotes {
    if quote.lingers_until is none {
      @comes_by_its_chain(day, at, quote)
    } else {
      @is_left_by_a_sale(day, at, quote)
    }
  }
}

spec fn Plan.comes_by_its_chain(self, day: Date, at: Int, quote: Quote) -> Bool {
  not quote.chain.is_empty()
    and quote.chain[quote.chain.size - 1] == at
    and (every step in 1..quote.chain.size {
      @does_match(quote.chain[step], quote.chain[step - 1])
    })
    and 0 <= quote.chain[0] < @stores.size
    and @is_offered(@stores[quote.chain[0]], day, quote.price)
}

spec fn Plan.is_left_by_a_sale(self, day: Date, at: Int, quote: Quote) -> Bool {
  quote.chain.is_empty() and any sale in @sales {
    @lingers(sale, at, day)
      and sale.price == quote.price
      and quote.lingers_until == @last_day_in(sale, at)
  }
}

// Whether these are the stores' figures on this day.
pub spec fn Plan.is_quoted_by(self, day: Date, quotes: [Quote]) -> Bool {
  quotes.size == @stores.size
    and @pays_on_final_prices(quotes)
    and @misses_no_discount(day, quotes)
    and @misses_no_match(quotes)
    and @misses_no_lingering(day, quotes)
    and @puts_running_sales_first(day, quotes)
    and @explains_each_price(day, quotes)
}

// One day's figures are right for any other day on which the same sales run and linger.
pub proof fn same_sales_same_quotes(plan: Plan, day: Date, other: Date, quotes: [Quote]) {
  require plan.is_quoted_by(day, quotes)
  require every sale in plan.sales {
    (sale.first_day <= day <= sale.last_day) == (sale.first_day <= other <= sale.last_day)
      and every at in 0..plan.stores.size {
        plan.lingers(sale, at, day) == plan.lingers(sale, at, other)
      }
  }

  claim plan.is_quoted_by(other, quotes)
}

// A store has only one right price on a day, however that was worked out.
pub proof fn prices_agree(plan: Plan, day: Date, quotes: [Quote], others: [Quote]) {
  require plan.is_quoted_by(day, quotes) and plan.is_quoted_by(day, others)
  claim every at, quote in quotes { quote.price == others[at].price } by {
    if quote.lingers_until is none {
      is_no_dearer_along(plan, day, others, at, quote, quote.chain.size - 1)
    }

    if others[at].lingers_until is none {
      is_no_dearer_along(plan, day, quotes, at, others[at], others[at].chain.size - 1)
    }
  }
}

proof fn is_no_dearer_along(
  plan: Plan,
  day: Date,
  quotes: [Quote],
  at: Int,
  quote: Quote,
  step: Int,
) {
  require plan.is_quoted_by(day, quotes) and plan.comes_by_its_chain(day, at, quote)
  require 0 <= step < quote.chain.size
  claim quotes[quote.chain[step]].price <= quote.price

  if step > 0 { is_no_dearer_along(plan, day, quotes, at, quote, step - 1) }
}

// Returns a quote for each store, in their order.
pub fn Plan.quotes_on(self, day: Date) -> List<Quote> {
  claim @is_quoted_by(day, result)

  // Every price goes back up: if each sale is still to come, or has been over for more than all the
  // stores' days, nobody's price moves at all.
  spec longest = @stores.sum(store => Int(store.days_to_go_up))
  claim if every sale in @sales {
    (day < sale.first_day and day <= sale.last_day)
      or time.days_between(sale.last_day, day) > longest
  } {
    every quote in result { quote.price == @regular_price }
  }

  // With every store at 0 days, all that's left of `is_quoted_by` is the running sales.
  claim if every store in @stores { store.days_to_go_up == 0 } {
    every quote in result { quote.lingers_until is none }
  }

  @quotes_with(@tails(day, day), day)
}

// The same, for a caller that has found the tails once for many days.
pub fn Plan.quotes_with(self, tails: [Tail], day: Date) -> List<Quote> {
  proved require @are_its_tails(tails, day, day)
  claim @is_quoted_by(day, result)

  prove every sale in @sales {
    every at in 0..@stores.size {
      every rival in 0..@stores.size {
        if @does_match(at, rival) and @lingers(sale, rival, day) { @lingers(sale, at, day) }
      }
    }
  } by {
    followers_linger_as_long(self, sale)
  }

  running = @running_quotes(day)
  quotes = List.filled_by(@stores.size, at => {
    match lowest_lingering(tails, at, day) {
      some((price, until)) if price < running[at].price => {
        percent = percent_at(@stores[at].bands, price)
        Quote { price, percent, royalty: royalty(price, percent), chain: [], lingers_until: until }
      }
      else => copy running[at]
    }
  })

  prove every at, quote in quotes { @keeps_or_undercuts(day, at, quote, running[at]) }
  prove @misses_no_lingering(day, quotes)
  prove @misses_no_match(quotes)
  quotes
}

// A store either keeps the figures that the running sales give it, or has a lower price that
// lingers.
spec fn Plan.keeps_or_undercuts(self, day: Date, at: Int, quote: Quote, running: Quote) -> Bool {
  if quote.lingers_until is none {
    identical(quote, running)
  } else {
    quote.price < running.price and @is_left_by_a_sale(day, at, quote)
  }
}

// The figures if every store went back up on time.
fn Plan.running_quotes(self, day: Date) -> List<Quote> {
  claim result.size == @stores.size
    and @pays_on_final_prices(result)
    and @misses_no_discount(day, result)
    and @misses_no_match(result)
    and @explains_each_price(day, result)
  claim every quote in result { quote.lingers_until is none }

  listings =
    @stores.map(store => Listing { price: @listed_price(store, day), rivals: @rivals_of(store) })
  settled = matching.settle(listings)
  List.filled_by(@stores.size, at => {
    (price, chain) = (settled[at].price, copy settled[at].chain)
    percent = percent_at(@stores[at].bands, price)
    Quote { price, percent, royalty: royalty(price, percent), chain }
  })
}

// What a store would charge if it matched nobody. Where discounts overlap, the lowest wins.
fn Plan.listed_price(self, store: Store, day: Date) -> Price {
  claim @is_offered(store, day, result) and result <= @regular_price
  claim every sale in @sales {
    if runs_in(sale, store, day) { result <= sale.price }
  }

  var lowest = @regular_price
  for sale in @sales {
    if sale.first_day <= day <= sale.last_day and sale.stores.has(store.id) {
      lowest = min(lowest, sale.price)
    }
  }

  lowest
}

fn Plan.rivals_of(self, store: Store) -> List<Int> {
  claim every at in result { 0 <= at < @stores.size and store.rivals.has(@stores[at].id) }
  claim every at in 0..@stores.size {
    if store.rivals.has(@stores[at].id) { result.has(at) }
  }

  var positions = List<Int>()
  for at, other in @stores {
    if store.rivals.has(other.id) { positions.push(at) }
  }

  positions
}
