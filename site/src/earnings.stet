// A store's quote, put beside what the book usually earns there and into words.
import fields
import ../../share/forecast { Plan, Quote }
import ../../share/money { Percent, Price, Usd }
import ../../share/royalty { percent_at, royalty }

// Why a store has the price that it does. Each has a color, by the class of the same name.
pub table Cause | label: Str {
  regular       | "Regular price"
  discounted    | "Discount"
  matched       | "Price match"
}

pub data Earnings {
  key store_id: Text,
  store: Text,
  cause: Cause,
  reason: Text,
  price: Price,
  percent: Percent,
  royalty: Price,
  usual_percent: Percent,
  usual_royalty: Price,
  change: Usd,
}

pub Earnings is fields.Fields

// Whether a row gives this quote's figures as they are, under the name of the store at `at`.
pub spec fn Earnings.shows(self, plan: Plan, at: Int, quote: Quote) -> Bool {
  store = plan.stores.get(at) else return false
  @store_id == store.id
    and @store == store.name
    and @price == quote.price
    and @percent == quote.percent
    and @royalty == quote.royalty
    and @usual_percent == percent_at(store.bands, plan.regular_price)
    and @usual_royalty == royalty(plan.regular_price, @usual_percent)
    and @change.units == @royalty.units - @usual_royalty.units
    and (@cause is :regular) == (quote.price == plan.regular_price)
    and (@cause is :discounted) == (quote.price != plan.regular_price and quote.chain.size == 1)
}

pub fn earnings_of(plan: Plan, quotes: [Quote]) -> List<Earnings> {
  claim result.size == quotes.size
  claim every at, row in result { row.shows(plan, at, quotes[at]) }

  List.filled_by(quotes.size, at => earnings_at(plan, at, quotes[at]))
}

pub fn earnings_at(plan: Plan, at: Int, quote: Quote) -> Earnings {
  claim result.shows(plan, at, quote)

  store = plan.stores[at]
  usual_percent = percent_at(store.bands, plan.regular_price)
  usual_royalty = royalty(plan.regular_price, usual_percent)
  Earnings {
    store_id: store.id,
    store: store.name,
    cause: cause_of(plan, quote),
    reason: reason_for(plan, quote),
    price: quote.price,
    percent: quote.percent,
    royalty: quote.royalty,
    usual_percent,
    usual_royalty,
    change: quote.royalty - usual_royalty,
  }
}

fn cause_of(plan: Plan, quote: Quote) -> Cause {
  if quote.price == plan.regular_price { return :regular }
  if quote.chain.size == 1 { :discounted } else { :matched }
}

fn reason_for(plan: Plan, quote: Quote) -> Text {
  names = quote.chain.map(at => Text(plan.stores[at].name))
  match cause_of(plan, quote) {
    :regular => "Regular price"
    :discounted => "Discounted here"
    :matched if names.size == 2 => "Matches {names[0]}"
    :matched => "Matches {names[0]} via {names[1..names.size - 1].join(", then ")}"
  }
}

// How many times as many copies have to sell to earn as much as usual. It's rounded up to a tenth.
pub fn Earnings.break_even(self) -> Text {
  if @change >= 0 { return "–" }
  if @royalty == 0 { return "Never" }
  tenths = (@usual_royalty.units * 10).ceil_div(@royalty.units)
  "{tenths / 10}.{tenths % 10}×"
}

// The amount that a full bar stands for.
pub fn top_royalty(rows: [Earnings]) -> Price {
  rows.map(row => max(row.royalty, row.usual_royalty)).max() else 0
}

// A bar's length, as a percentage of a full one.
pub fn bar_length(amount: Price, top: Price) -> Int {
  if top == 0 { 0 } else { amount.units * 100 / top.units }
}
