import ./catalog { DaysToGoUp }
import ./royalty { Band }

// Each store's id is its position.
pub fn stores_with(terms: [(DaysToGoUp, List<Int>)]) -> List<Store> {
  List.filled_by(terms.size, at => Store {
    id: "{at}",
    name: "Store {at}",
    bands: [Band { from: 0, percent: 70 }],
    rivals: terms[at].1.map(rival => "{rival}"),
    days_to_go_up: terms[at].0,
  })
}

fn days_for(terms: [(DaysToGoUp, List<Int>)], named: [Int]) -> List<Int> {
  Network.of(stores_with(terms)).lingering_days(named.map(at => "{at}"))
}

test "days add up along a chain, whichever store is listed first" {
  expect days_for([(7, []), (3, [0]), (2, [1]), (4, [2]), (5, [])], [0]) == [0, 3, 5, 9, 0]
  expect days_for([(4, [1]), (2, [2]), (3, [3]), (7, [])], [3]) == [9, 5, 3, 0]
}

test "the longest chain counts, and a store on another chain doesn't" {
  expect days_for([(0, []), (3, [0]), (10, [0]), (1, [0, 1, 2])], [0]) == [0, 3, 10, 11]
}

test "a named store goes back up on time, unless it matches a rival that has the price" {
  chain: List<(DaysToGoUp, List<Int>)> = [(7, []), (3, [0]), (2, [1]), (4, [2])]
  expect days_for(chain, [2]) == [0, 0, 0, 4]
  expect days_for(chain, [0, 2]) == [0, 3, 5, 9]
}

test "a ring goes back up together, after all of its stores' days" {
  ring: List<(DaysToGoUp, List<Int>)> = [(0, []), (3, [0]), (2, [1, 3]), (4, [2]), (1, [2])]
  expect days_for(ring, [0]) == [0, 3, 9, 9, 10]
  expect days_for(ring, [each(2, 3)]) == [0, 0, 6, 6, 7]
  expect days_for(ring, [4]) == [0, 0, 0, 0, 0]

  // No one loop has all three of these.
  expect days_for([(1, [1, 2]), (2, [0]), (4, [0])], [1]) == [7, 7, 7]
}

test "twenty stores that all match one another hold a price for 600 days" {
  everyone = List.filled_by(20, at => at)
  terms = everyone.map(store => (DaysToGoUp(30), everyone.filter(rival => rival != store)))
  expect days_for(terms, [7]) == List.filled(20, 600)
}

test "a store that isn't listed is in no chain and no ring" {
  expect days_for([], [0]).is_empty()
  expect days_for([(2, [9]), (4, [0])], [9]) == [0, 0]
}

// A plain model, which knows nothing of rings. It walks every chain from a named store, and counts
// the days of each store that matches along it, once. A store that no chain reaches gets none.
pub fn longest_chains(stores: [Store], named: [Text]) -> List<Int?> {
  var longest = List.filled<Int?>(stores.size, none)
  var seen = Set<(Int, List<Int>)>(), chains = List<(Int, List<Int>)>()
  for at, store in stores {
    if named.has(store.id) { chains.push((at, [])) }
  }

  while chains.pop() is some((end, counted)) {
    if seen.has((end, counted)) { continue }
    seen.add((end, counted))
    longest[end] = max(longest[end] else 0, counted.sum(at => Int(stores[at].days_to_go_up)))
    for at, store in stores {
      if store.rivals.has(stores[end].id) {
        chains.push((at, if counted.has(at) { copy counted } else { (counted + [at]).sorted() }))
      }
    }
  }

  longest
}

pub type Position = Int where 0 <= it <= 5

// Six stores, where the first of each pair matches the second.
pub fn six_stores(days: [DaysToGoUp], matches: [(Position, Position)]) -> List<Store> {
  stores_with(List.filled_by(6, store => {
    (days[store], matches.filter(it => it.0 == store and it.1 != store).map(it => Int(it.1)))
  }))
}

test "each store lingers for as long as the longest chain to it" (
  days: [DaysToGoUp; 6],
  matches: [(Position, Position); 12],
  named: [Position; 2],
) {
  for count in 0..=12 {
    (stores, ids) = (six_stores(days, matches[..count]), named.map(at => "{at}"))
    expect Network.of(stores).lingering_days(ids)
      == longest_chains(stores, ids).map(it => it else 0)
  }
}
