// A store's royalty rates, and what they pay for one copy.
import ./money { Percent, Price, Usd }

// A band covers the prices from its own up to, but not including, the next band's.
pub data Band { from: Price, percent: Percent }

// The first band starts at $0.00 and each starts above the last, so every price is in exactly one.
pub type Bands = List<Band>
  where covers_every_price(it), "The bands have to start at $0.00 and go up."

pub fn covers_every_price(bands: [Band]) -> Bool {
  not bands.is_empty() and bands[0].from == 0 and every later in 0..bands.size {
    every earlier in 0..later { bands[earlier].from < bands[later].from }
  }
}

spec fn is_in_band(bands: [Band], at: Int, price: Price) -> Bool {
  0 <= at < bands.size
    and bands[at].from <= price
    and (at + 1 == bands.size or price < bands[at + 1].from)
}

// Without this, `percent_at` could say anything about a price that's in no band.
pub proof fn every_price_has_a_band(bands: Bands, price: Price) {
  claim any at in 0..bands.size { is_in_band(bands, at, price) }

  spec last = bands.find_last_where(band => band.from <= price) else 0
  prove is_in_band(bands, last, price)
}

pub fn percent_at(bands: Bands, price: Price) -> Percent {
  claim every at in 0..bands.size {
    if is_in_band(bands, at, price) { result == bands[at].percent }
  }

  at = bands.find_last_where(band => band.from <= price) else never
  bands[at].percent
}

// What the author is paid for one copy. A fraction of a cent is dropped.
pub fn royalty(price: Price, percent: Percent) -> Price {
  // She's never promised more than her exact share, and loses less than a cent of it.
  claim result.units * 10_000 <= price.units * percent.units < (result.units + 1) * 10_000
  claim result <= price

  Usd.units(price.units * percent.units / 10_000)
}
