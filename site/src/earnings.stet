// A store's quote, put beside what the book usually earns there and into words.
import fields
import time { Date }
import ../../share/forecast { Plan, Quote }
import ../../share/money { Percent, Price, Usd }
import ../../share/royalty { percent_at, royalty }
import ./wording { day_name }

// Why a store has the price that it does. Each has a color, by the class of the same name.
pub table Cause | label: Str {
  regular       | "Regular price"
  discounted    | "Discount"
  matched       | "Price match"
  lingering     | "Lingering price"
}

pub data Earnings {
  key store_id: Text,
  store: Text,
  cause: Cause,
  chain: List<Text>,  // the names of the stores that the price came through
  lingers_until: Date?,
  price: Price,
  percent: Percent,
  royalty: Price,
  usual_percent: Percent,
  usual_royalty: Price,
  change: Usd,
}

pub Earnings is fields.Fields

// Whether a row gives this quote's figures as they are, under the name of the store at `at`.
pub spec fn Earnings.shows(self, plan: Plan, at: Int, quote: Quote) -> Bool {
  store = plan.stores.get(at) else return false
  @store_id == store.id
    and @store == store.name
    and @price == quote.price
    and @percent == quote.percent
    and @royalty == quote.royalty
    and @usual_percent == percent_at(store.bands, plan.regular_price)
    and @usual_royalty == royalty(plan.regular_price, @usual_percent)
    and @change.units == @royalty.units - @usual_royalty.units
    and (@cause is :regular) == (quote.price == plan.regular_price)
    and @lingers_until == quote.lingers_until
    and (@cause is :lingering) == (quote.price != plan.regular_price and quote.chain.is_empty())
    and (@cause is :discounted) == (quote.price != plan.regular_price and quote.chain.size == 1)
}

pub fn earnings_of(plan: Plan, quotes: [Quote]) -> List<Earnings> {
  claim result.size == quotes.size
  claim every at, row in result { row.shows(plan, at, quotes[at]) }

  List.filled_by(quotes.size, at => earnings_at(plan, at, quotes[at]))
}

pub fn earnings_at(plan: Plan, at: Int, quote: Quote) -> Earnings {
  claim result.shows(plan, at, quote)

  store = plan.stores[at]
  usual_percent = percent_at(store.bands, plan.regular_price)
  usual_royalty = royalty(plan.regular_price, usual_percent)
  Earnings {
    store_id: store.id,
    store: store.name,
    cause: cause_of(plan, quote),
    chain: quote.chain.map(step => Text(plan.stores[step].name)),
    lingers_until: quote.lingers_until,
    price: quote.price,
    percent: quote.percent,
    royalty: quote.royalty,
    usual_percent,
    usual_royalty,
    change: quote.royalty - usual_royalty,
  }
}

fn cause_of(plan: Plan, quote: Quote) -> Cause {
  if quote.price == plan.regular_price { return :regular }
  match quote.chain.size {
    0 => :lingering
    1 => :discounted
    else => :matched
  }
}

pub fn Earnings.reason(self, today: Date) -> Text {
  match @cause {
    :regular => "Regular price"
    :discounted => "Discounted here"
    :matched if @chain.size == 2 => "Matches {@chain[0]}"
    :matched => "Matches {@chain[0]} via {@chain[1..@chain.size - 1].join(", then ")}"
    :lingering => "Lingers until {day_name(@lingers_until else panic("it has a last day"), today)}"
  }
}

// How many times as many copies have to sell to earn as much as usual. It's rounded up to a tenth.
pub fn Earnings.break_even(self) -> Text {
  if @change >= 0 { return "–" }
  if @royalty == 0 { return "Never" }
  tenths = (@usual_royalty.units * 10).ceil_div(@royalty.units)
  "{tenths / 10}.{tenths % 10}×"
}

// The amount that a full bar stands for.
pub fn top_royalty(rows: [Earnings]) -> Price {
  rows.map(row => max(row.royalty, row.usual_royalty)).max() else 0
}

// A bar's length, as a percentage of a full one.
pub fn bar_length(amount: Price, top: Price) -> Int {
  if top == 0 { 0 } else { amount.units * 100 / top.units }
}
