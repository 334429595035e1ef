// How many days each store keeps a discount's price after the discount's last day. A store is known
// here by its position in the list, which has only those that sell the book.
import ./catalog { Store }

// What the stores' matches come to. It's worked out once, for any number of discounts.
pub type Network {
  pub readonly stores: List<Store>,
  follows: List<List<Bool>>,  // by store, and then by source
  ring_days: List<Int>,
  order: List<Int>,  // Each store comes after those that are ahead of it.
}
  claim has_every_chain(@stores, @follows) and has_only_chains(@stores, @follows)
  claim @ring_days.size == @stores.size
  claim every store, days in @ring_days { days == days_of_ring(@stores, @follows, store) }
  claim is_in_order(@follows, @order)

// ## Who follows whom

spec fn is_square(table: [List<Bool>], size: Int) -> Bool {
  table.size == size and every row in table { row.size == size }
}

spec fn has_every_match(stores: [Store], follows: [List<Bool>]) -> Bool {
  is_square(follows, stores.size) and every store in 0..stores.size {
    every rival in 0..stores.size {
      if stores[store].rivals.has(stores[rival].id) { follows[store][rival] }
    }
  }
}

// Whoever follows this store follows all that it does.
spec fn passes_prices_on(follows: [List<Bool>], between: Int) -> Bool {
  every store in 0..follows.size {
    every source in 0..follows.size {
      if follows[store][between] and follows[between][source] { follows[store][source] }
    }
  }
}

spec fn has_every_chain(stores: [Store], follows: [List<Bool>]) -> Bool {
  has_every_match(stores, follows)
    and every between in 0..stores.size { passes_prices_on(follows, between) }
}

// No chain is made up, since no table that has them all can do without any of these.
spec fn has_only_chains(stores: [Store], follows: [List<Bool>]) -> Bool {
  every other: List<List<Bool>> {
    if has_every_chain(stores, other) {
      every store in 0..stores.size {
        every source in 0..stores.size {
          if follows[store][source] { other[store][source] }
        }
      }
    }
  }
}

spec fn days_of_ring(stores: [Store], follows: [List<Bool>], store: Int) -> Int {
  range_list(0, stores.size).sum(other => {
    if other == store or (follows[store][other] and follows[other][store]) {
      Int(stores[other].days_to_go_up)
    } else {
      0
    }
  })
}

spec fn is_in_order(follows: [List<Bool>], order: [Int]) -> Bool {
  (every store in order { 0 <= store < follows.size })
    and (every store in 0..follows.size { order.has(store) })
    and every later in 0..order.size {
      every earlier in 0..later {
        if follows[order[earlier]][order[later]] { follows[order[later]][order[earlier]] }
      }
    }
}

// Works out the rings, and an order in which to take the stores.
pub fn Network.of(stores: [Store]) -> Network {
  claim terminates
  claim result.stores == stores

  follows = who_follows_whom(stores)
  positions = List.filled_by(stores.size, store => store)
  ring_days = positions.map(store => positions.sum(other => {
    if shares_ring(follows, store, other) { Int(stores[other].days_to_go_up) } else { 0 }
  }))

  count_ahead = positions.map(store => positions.count(other => is_ahead(follows, other, store)))

  // Whatever is ahead of a store has fewer ahead of it, so sorting by that number puts it first.
  prove every store in 0..stores.size {
    every other in 0..stores.size {
      if is_ahead(follows, other, store) { count_ahead[other] < count_ahead[store] }
    }
  }

  Network { stores, ring_days, order: positions.sorted_by(store => count_ahead[store]), follows }
}

// A store follows a source if it matches that store, directly or through others.
fn who_follows_whom(stores: [Store]) -> List<List<Bool>> {
  claim has_every_chain(stores, result) and has_only_chains(stores, result)

  var follows = stores.map(store => stores.map(rival => store.rivals.has(rival.id)))
  for between in 0..stores.size {
    invariant has_every_match(stores, follows) and has_only_chains(stores, follows)
    invariant every done in 0..between { passes_prices_on(follows, done) }

    follows = joined_at(follows, between)
  }

  follows
}

// Adds the chains that pass through one more store.
fn joined_at(follows: [List<Bool>], between: Int) -> List<List<Bool>> {
  proved require is_square(follows, follows.size) and 0 <= between < follows.size
  claim is_square(result, follows.size) and every store in 0..follows.size {
    every source in 0..follows.size {
      result[store][source]
        == (follows[store][source] or (follows[store][between] and follows[between][source]))
    }
  }

  follows.map(row => {
    if not row[between] { return copy row }
    List.filled_by(follows.size, source => row[source] or follows[between][source])
  })
}

// Stores that follow one another are a ring. Any other store is a ring by itself.
fn shares_ring(follows: [List<Bool>], store: Int, other: Int) -> Bool {
  store == other or (follows[store][other] and follows[other][store])
}

// Whether a price passes from `other` to the store, and can't come back.
fn is_ahead(follows: [List<Bool>], other: Int, store: Int) -> Bool {
  follows[store][other] and not follows[other][store]
}

// ## The days

// A store that matches a rival with the price waits for the last of the stores that are ahead of
// it, and then for its whole ring's days. Any other goes back up on time.
spec fn Network.is_right_at(self, named: [Text], days: [Int], store: Int) -> Bool {
  if any source in 0..@stores.size { @follows[store][source] and named.has(@stores[source].id) } {
    @is_longest_ahead(store, days, days[store] - days_of_ring(@stores, @follows, store))
  } else {
    days[store] == 0
  }
}

spec fn Network.is_longest_ahead(self, store: Int, days: [Int], longest: Int) -> Bool {
  longest >= 0
    and (every other in 0..@stores.size {
      if @follows[store][other] and not @follows[other][store] { days[other] <= longest }
    })
    and (longest == 0 or any other in 0..@stores.size {
      @follows[store][other] and not @follows[other][store] and days[other] == longest
    })
}

pub spec fn Network.are_lingering_days(self, named: [Text], days: [Int]) -> Bool {
  days.size == @stores.size and every store in 0..@stores.size { @is_right_at(named, days, store) }
}

// Returns each store's lingering days, for a discount in the stores that have these ids.
pub fn Network.lingering_days(self, named: [Text]) -> List<Int> {
  claim terminates
  claim never panics
  claim @are_lingering_days(named, result)

  // Every price goes back up, however the stores match.
  claim every count in result { 0 <= count <= @stores.sum(store => Int(store.days_to_go_up)) }

  var days = List.filled(@stores.size, 0)
  for at, store in @order {
    invariant days.size == @stores.size
    invariant every done in 0..at { @is_right_at(named, days, @order[done]) }
    invariant every other, count in days { 0 <= count <= @days_up_to(other) }
    invariant every count in days { count <= @stores.sum(it => Int(it.days_to_go_up)) }

    proof counts_each_store_once(self, store)
    days[store] = if @matches_one_of(store, named) {
      @longest_ahead(store, days) + @ring_days[store]
    } else {
      0
    }
  }

  days
}

fn Network.matches_one_of(self, store: Int, named: [Text]) -> Bool {
  proved require 0 <= store < @stores.size
  claim result
    == any source in 0..@stores.size { @follows[store][source] and named.has(@stores[source].id) }

  for at, source in @stores {
    if @follows[store][at] and named.has(source.id) { return true }
  }

  false
}

fn Network.longest_ahead(self, store: Int, days: [Int]) -> Int {
  proved require 0 <= store < @stores.size == days.size
  claim @is_longest_ahead(store, days, result)

  var longest = 0
  for other, count in days {
    if is_ahead(@follows, other, store) { longest = max(longest, count) }
  }

  longest
}

pub fn all_days(stores: [Store]) -> Int { stores.sum(store => Int(store.days_to_go_up)) }

// The days of a store and of all those that it follows.
spec fn Network.days_up_to(self, store: Int) -> Int {
  range_list(0, @stores.size).sum(other => {
    if other == store or @follows[store][other] { Int(@stores[other].days_to_go_up) } else { 0 }
  })
}

// A ring's days aren't among those of the stores that are ahead of it, so none counts twice.
proof fn counts_each_store_once(network: Network, store: Int) {
  require 0 <= store < network.stores.size

  spec ring = days_of_ring(network.stores, network.follows, store)
  spec total = network.stores.sum(it => Int(it.days_to_go_up))
  claim 0 <= ring <= network.days_up_to(store) <= total <= 30 * network.stores.size
  claim every other in 0..network.stores.size {
    if network.follows[store][other] and not network.follows[other][store] {
      network.days_up_to(other) + ring <= network.days_up_to(store)
    }
  }
}

// No store goes back up before a rival that it matches.
pub proof fn none_goes_up_first(
  network: Network,
  named: [Text],
  days: [Int],
  store: Int,
  rival: Int,
) {
  require network.are_lingering_days(named, days)
    and 0 <= store < days.size
    and 0 <= rival < days.size
  require network.stores[store].rivals.has(network.stores[rival].id)
  claim days[rival] <= days[store]

  prove days_of_ring(network.stores, network.follows, store) >= 0
  prove if network.follows[rival][store] {
    days_of_ring(network.stores, network.follows, store)
      == days_of_ring(network.stores, network.follows, rival)
  }
}
