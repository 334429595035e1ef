import ./catalog { DaysToGoUp }
import ./days { march }
import ./lingering { longest_chains, Position, six_stores }
import ./royalty { Band, Bands }

const stepped: Bands = [Band { from: 0, percent: 35 }, Band { from: 2.99, percent: 70 }]

// Kite matches River, which matches Orchard. Nook matches nobody.
pub const four_stores: List<Store> = [
  Store {
    id: "kite",
    name: "Kite",
    bands: [Band { from: 0, percent: 45 }, Band { from: 1.99, percent: 60 }],
    rivals: ["river"],
  },
  Store { id: "river", name: "River", bands: stepped, rivals: ["orchard"] },
  Store { id: "orchard", name: "Orchard", bands: [Band { from: 0, percent: 70 }], rivals: [] },
  Store { id: "nook", name: "Nook", bands: stepped, rivals: [] },
]

pub fn sale_in(store: Str, price: Price, first: Int, last: Int) -> Sale {
  Sale { price, stores: [store], first_day: march(first), last_day: march(last) }
}

pub fn plan_with(sales: List<Sale>) -> Plan {
  Plan { stores: four_stores, regular_price: 4.99, sales }
}

fn royalties(plan: Plan, day: Int) -> List<Price> {
  plan.quotes_on(march(day)).map(it => it.royalty)
}

test "a match that passes through another store drops a royalty into a lower band" {
  expect plan_with([sale_in("orchard", 0.99, 3, 5)]).quotes_on(march(4)) == [
    Quote { price: 0.99, percent: 45, royalty: 0.44, chain: [2, 1, 0] },
    Quote { price: 0.99, percent: 35, royalty: 0.34, chain: [2, 1] },
    Quote { price: 0.99, percent: 70, royalty: 0.69, chain: [2] },
    Quote { price: 4.99, percent: 70, royalty: 3.49, chain: [3] },
  ]
}

test "a sale covers its first and last days, and no others" {
  plan = plan_with([sale_in("orchard", 0.99, 3, 5)])
  expect royalties(plan, each(2, 6)) == [2.99, 3.49, 3.49, 3.49]
  expect royalties(plan, each(3, 5)) == [0.44, 0.34, 0.69, 3.49]
}

test "where sales overlap, each store takes the lowest that reaches it" {
  plan = plan_with([
    sale_in("orchard", 2.99, 1, 9), sale_in("river", 1.99, 1, 9), sale_in("river", 3.99, 1, 9),
  ])
  expect royalties(plan, 4) == [1.19, 0.69, 2.09, 3.49]
}

test "a price doesn't pass through a store that doesn't sell the book" {
  var plan = plan_with([sale_in("orchard", 0.99, 3, 5)])
  plan.stores.retain(store => store.id != "river")
  expect royalties(plan, 4) == [2.99, 0.69, 3.49]
}

// River takes 3 days to go back up, and Kite 2.
pub fn slow_plan_with(sales: List<Sale>) -> Plan {
  var plan = plan_with(sales)
  plan.stores[0].days_to_go_up = 2
  plan.stores[1].days_to_go_up = 3
  plan
}

// River's price, and the day of March that it lingers until.
fn in_river(plan: Plan, day: Int) -> (Price, Int?) {
  quote = copy plan.quotes_on(march(day))[1]
  (quote.price, quote.lingers_until.map(it => Int(it.day)))
}

test "a price lingers from the day after the sale's last through the store's own last" {
  plan = slow_plan_with([sale_in("orchard", 0.99, 3, 5)])
  expect [5, 6, 8, 9].map(day => in_river(plan, day))
    == [(0.99, none), (0.99, some(8)), (0.99, some(8)), (4.99, none)]
  expect royalties(plan, 10) == [0.44, 3.49, 3.49, 3.49]
  expect royalties(plan, 11) == [2.99, 3.49, 3.49, 3.49]
}

test "a running sale at the same price is the reason, and of two lingering ones the later is" {
  (first, second) = (sale_in("orchard", 0.99, 3, 5), sale_in("orchard", 0.99, 7, 7))
  plan = slow_plan_with(each([copy first, copy second], [copy second, copy first]))
  expect [6, 7, 8].map(day => in_river(plan, day))
    == [(0.99, some(8)), (0.99, none), (0.99, some(10))]
}

test "a price doesn't linger at the regular price or above it" {
  plan = slow_plan_with([sale_in("orchard", each(4.99, 5.99), 3, 5)])
  expect in_river(plan, 6) == (4.99, none) and plan.tail_of(plan.sales[0]).last_day() == march(5)
}

pub type FewDays = Int where 0 <= it <= 3
pub type Dollars = Int where 1 <= it <= 4
data Drawn { stores: [Position; 2], dollars: Dollars, first: FewDays, extra_days: FewDays }

// Each sale is followed by itself, in the plain model of lingering.tests.
test "each store has the lowest price that it has from any sale" (
  days: [FewDays; 6],
  matches: [(Position, Position); 7],
  drawn: [Drawn; 4],
) {
  sales = drawn.map(it => Sale {
    price: Price.units(100 * it.dollars),
    stores: it.stores.map(at => "{at}"),
    first_day: march(1 + 2 * it.first),
    last_day: march(1 + 2 * it.first + it.extra_days),
  })

  stores = six_stores(List.filled_by(6, at => DaysToGoUp(days[at])), matches)
  plan = Plan { stores, regular_price: 3, sales }
  chains = sales.map(sale => longest_chains(stores, sale.stores))
  for day in 1..=31 {
    for at, quote in plan.quotes_on(march(day)) {
      // A price, and the day that it lingers until, or 99 if it isn't lingering.
      var had: List<(Price, Int)> = [(3, 99)]
      for number, sale in sales {
        until = sale.last_day.day + (chains[number][at] else continue)
        if sale.first_day.day <= day <= until {
          had.push((sale.price, if day <= sale.last_day.day { 99 } else { until }))
        }
      }

      expect had.min_by(((price, until)) => (price, -until))
        == (quote.price, Int(quote.lingers_until?.day else 99))
    }
  }
}
