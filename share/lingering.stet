// How many days each store keeps a discount's price after the discount's last day. A store is known
// here by its position in the list, which has only those that sell the book.
import ./catalog { Store }

// What the stores' matches come to. It's worked out once, for any number of discounts.
pub type Network {
  stores: List<Store>,
  follows: List<List<Bool>>,  // by store, and then by source
  ring_days: List<Int>,
  order: List<Int>,  // Each store comes after those that are ahead of it.
}

pub fn Network.of(stores: [Store]) -> Network {
  follows = who_follows_whom(stores)
  positions = List.filled_by(stores.size, store => store)
  ring_days = positions.map(store => positions.sum(other => {
    if shares_ring(follows, store, other) { Int(stores[other].days_to_go_up) } else { 0 }
  }))

  count_ahead = positions.map(store => positions.count(other => is_ahead(follows, other, store)))
  Network { stores, ring_days, order: positions.sorted_by(store => count_ahead[store]), follows }
}

// A store follows a source if it matches that store, directly or through others.
fn who_follows_whom(stores: [Store]) -> List<List<Bool>> {
  var follows = stores.map(store => stores.map(rival => store.rivals.has(rival.id)))
  for between in 0..stores.size {
    follows = follows.map(row => {
      if not row[between] { return copy row }
      List.filled_by(stores.size, source => row[source] or follows[between][source])
    })
  }

  follows
}

// Stores that follow one another are a ring. Any other store is a ring by itself.
fn shares_ring(follows: [List<Bool>], store: Int, other: Int) -> Bool {
  store == other or (follows[store][other] and follows[other][store])
}

// Whether a price passes from `other` to the store, and can't come back.
fn is_ahead(follows: [List<Bool>], other: Int, store: Int) -> Bool {
  follows[store][other] and not follows[other][store]
}

// Returns each store's lingering days, for a discount in the stores that have these ids. A ring
// that matches the price waits for the last of the stores ahead of it, and then takes its own days.
pub fn Network.lingering_days(self, named: [Text]) -> List<Int> {
  var days = List.filled(@stores.size, 0)
  for store in @order {
    if @matches_one_of(store, named) {
      days[store] = @longest_ahead(store, days) + @ring_days[store]
    }
  }

  days
}

fn Network.matches_one_of(self, store: Int, named: [Text]) -> Bool {
  for at, source in @stores {
    if @follows[store][at] and named.has(source.id) { return true }
  }

  false
}

fn Network.longest_ahead(self, store: Int, days: [Int]) -> Int {
  var longest = 0
  for other, count in days {
    if is_ahead(@follows, other, store) { longest = max(longest, count) }
  }

  longest
}

// No discount outlasts its last day by more than this.
pub fn all_days(stores: [Store]) -> Int { stores.sum(store => Int(store.days_to_go_up)) }
