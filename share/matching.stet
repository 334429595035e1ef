// Follows price matches from store to store until they settle. A store is known here by its
// position in the list.
import ./money { Price }

// What a store would charge if it matched nobody, and the rivals that it does match.
pub data Listing { price: Price, rivals: List<Int> }

// The price that a store ends up with. `chain` is how it got there: it starts with the store whose
// listing has that price, each later store matches the one before, and it ends with this store.
pub data Settled { price: Price, chain: List<Int> }

// Whether a price can travel along these stores, from the first to the last.
pub spec fn is_chain(listings: [Listing], chain: [Int]) -> Bool {
  not chain.is_empty()
    and (every store in chain { 0 <= store < listings.size })
    and every step in 1..chain.size { listings[chain[step]].rivals.has(chain[step - 1]) }
}

// No price is made up: each was listed by a store, and came from there by a chain of matches.
pub spec fn is_explained(listings: [Listing], store: Int, settled: Settled) -> Bool {
  is_chain(listings, settled.chain)
    and settled.chain[settled.chain.size - 1] == store
    and settled.price == listings[settled.chain[0]].price
}

// No match is missed: no store is dearer than its own listing, or than a rival that it matches.
pub spec fn is_settled(listings: [Listing], prices: [Settled]) -> Bool {
  prices.size == listings.size and every store in 0..listings.size {
    prices[store].price <= listings[store].price and every rival in listings[store].rivals {
      if 0 <= rival < listings.size { prices[store].price <= prices[rival].price }
    }
  }
}

pub fn settle(listings: [Listing]) -> List<Settled> {
  claim terminates
  claim is_settled(listings, result)
  claim every store in 0..listings.size { is_explained(listings, store, result[store]) }

  var prices =
    List.filled_by(listings.size, store => Settled { price: listings[store].price, chain: [store] })
  loop {
    invariant prices.size == listings.size
    invariant every store in 0..listings.size {
      prices[store].price <= listings[store].price and is_explained(listings, store, prices[store])
    }

    // Each match takes at least a cent off, so even stores that match one another come to rest.
    decreases prices.sum(settled => settled.price.units)

    (store, rival) = next_match(listings, prices) else return prices
    prices[store] = Settled { price: prices[rival].price, chain: prices[rival].chain + [store] }
  }
}

spec fn is_due(listings: [Listing], prices: [Settled], store: Int, rival: Int) -> Bool {
  0 <= store < listings.size == prices.size
    and 0 <= rival < prices.size
    and listings[store].rivals.has(rival)
    and prices[rival].price < prices[store].price
}

// Finds a store that's dearer than a rival that it matches, and that rival. The lowest price goes
// first, and then the shortest chain, so that each price gets its simplest explanation.
fn next_match(listings: [Listing], prices: [Settled]) -> (Int, Int)? {
  require prices.size == listings.size
  claim if result is some((store, rival)) { is_due(listings, prices, store, rival) }
  claim if result is none {
    every store in 0..listings.size {
      every rival in listings[store].rivals { not is_due(listings, prices, store, rival) }
    }
  }

  var due = List<(Int, Int)>()
  for store, listing in listings {
    for rival in listing.rivals {
      if 0 <= rival < prices.size and prices[rival].price < prices[store].price {
        due.push((store, rival))
      }
    }
  }

  due.min_by(((_, rival)) => (prices[rival].price, prices[rival].chain.size))
}

// However many stores a price has to pass through, the last of them charges no more than the first.
pub proof fn every_chain_is_followed(listings: [Listing], prices: [Settled], chain: [Int]) {
  require is_settled(listings, prices) and is_chain(listings, chain)
  claim prices[chain[chain.size - 1]].price <= listings[chain[0]].price

  if chain.size > 1 {
    every_chain_is_followed(listings, prices, chain[..chain.size - 1])
  }
}
