import ./discount { march }
import ./royalty { Band, Bands }

const stepped: Bands = [Band { from: 0, percent: 35 }, Band { from: 2.99, percent: 70 }]

// Kite matches River, which matches Orchard. Nook matches nobody.
pub const four_stores: List<Store> = [
  Store {
    id: "kite",
    name: "Kite",
    bands: [Band { from: 0, percent: 45 }, Band { from: 1.99, percent: 60 }],
    rivals: ["river"],
  },
  Store { id: "river", name: "River", bands: stepped, rivals: ["orchard"] },
  Store { id: "orchard", name: "Orchard", bands: [Band { from: 0, percent: 70 }], rivals: [] },
  Store { id: "nook", name: "Nook", bands: stepped, rivals: [] },
]

pub fn sale_in(store: Str, price: Price, first: Int, last: Int) -> Sale {
  Sale { price, stores: [store], first_day: march(first), last_day: march(last) }
}

pub fn plan_with(sales: List<Sale>) -> Plan {
  Plan { stores: four_stores, regular_price: 4.99, sales }
}

fn royalties(plan: Plan, day: Int) -> List<Price> {
  plan.quotes_on(march(day)).map(it => it.royalty)
}

test "a match that passes through another store drops a royalty into a lower band" {
  expect plan_with([sale_in("orchard", 0.99, 3, 5)]).quotes_on(march(4)) == [
    Quote { price: 0.99, percent: 45, royalty: 0.44, chain: [2, 1, 0] },
    Quote { price: 0.99, percent: 35, royalty: 0.34, chain: [2, 1] },
    Quote { price: 0.99, percent: 70, royalty: 0.69, chain: [2] },
    Quote { price: 4.99, percent: 70, royalty: 3.49, chain: [3] },
  ]
}

test "a sale covers its first and last days, and no others" {
  plan = plan_with([sale_in("orchard", 0.99, 3, 5)])
  expect royalties(plan, each(2, 6)) == [2.99, 3.49, 3.49, 3.49]
  expect royalties(plan, each(3, 5)) == [0.44, 0.34, 0.69, 3.49]
}

test "where sales overlap, each store takes the lowest that reaches it" {
  plan = plan_with([
    sale_in("orchard", 2.99, 1, 9), sale_in("river", 1.99, 1, 9), sale_in("river", 3.99, 1, 9),
  ])
  expect royalties(plan, 4) == [1.19, 0.69, 2.09, 3.49]
}

test "a price doesn't pass through a store that doesn't sell the book" {
  var plan = plan_with([sale_in("orchard", 0.99, 3, 5)])
  plan.stores.retain(store => store.id != "river")
  expect royalties(plan, 4) == [2.99, 0.69, 3.49]
}
