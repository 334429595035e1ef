fn listed(price: Price, rivals: List<Int> = []) -> Listing { Listing { price, rivals } }
fn prices_of(listings: [Listing]) -> List<Price> { settle(listings).map(settled => settled.price) }

test "a match passes through another store, whichever is listed first" {
  forward = settle([listed(0.99), listed(4.99, [0]), listed(4.99, [1])])
  expect forward[2] == Settled { price: 0.99, chain: [0, 1, 2] }
  backward = settle([listed(4.99, [1]), listed(4.99, [2]), listed(0.99)])
  expect backward[0] == Settled { price: 0.99, chain: [2, 1, 0] }
}

test "matching goes one way, and never raises a price" {
  expect prices_of([listed(0.99, [1]), listed(4.99)]) == [0.99, 4.99]
}

test "stores that match one another in a ring come to rest at the lowest price" {
  expect prices_of([listed(2.99, [1]), listed(1.99, [2]), listed(4.99, [0])]) == [1.99, 1.99, 1.99]
}

test "a store with its own discount isn't said to match a rival at the same price" {
  expect settle([listed(0.99, [1]), listed(0.99, [0])]).map(it => it.chain) == [[0], [1]]
}

test "a store that copies a rival directly isn't said to go by way of another" {
  settled = settle([listed(4.99, [3]), listed(4.99, [0, 3]), listed(4.99, [1, 3]), listed(0.99)])
  expect settled.map(it => it.chain) == [[3, 0], [3, 1], [3, 2], [3]]
}

test "no stores, a store that matches itself, and a rival that isn't listed are all harmless" {
  expect settle([]).is_empty()
  expect prices_of([listed(4.99, [0, 7, -1])]) == [4.99]
}

// Each bit of a store's byte says whether it matches the store in that position.
test "each store charges the lowest price that it can reach" (stores: [(Price, u8); 6]) {
  listings = stores.map(
    ((price, bits)) => listed(price, [0, 1, 2, 3, 4, 5].filter(i => (bits >> i) & 1 == 1))
  )
  for start, price in prices_of(listings) {
    var reached = Set.of([start])
    for _ in listings {
      for store in copy reached {
        for rival in listings[store].rivals { reached.add(rival) }
      }
    }

    var lowest = listings[start].price
    for store in reached { lowest = min(lowest, listings[store].price) }
    expect price == lowest
  }
}
