import ./catalog { BookDetails }
import ./days { march }
import ./discount { Status }
import ./forecast { four_stores, plan_with, sale_in, slow_plan_with }
import ./money { Price }

fn discount_of(book_id: Str, price: Price, status: Status, first: Int = 3) -> Discount {
  terms = Terms { price, stores: ["river"], first_day: march(first), last_day: march(9) }
  Discount { id: "{price}", book_id, terms, status, revision: 1 }
}

test "a plan has its own book's approved discounts, and the waiting ones only if they're asked for" {
  details = BookDetails { title: "The Duke", price: 4.99, not_sold_in: ["nook"] }
  book = Book { id: "duke", details, author_id: "ann", author: "Ann", is_mine: true }
  discounts = [
    discount_of("duke", 0.01, :approved),
    discount_of("duke", 0.02, :cut_short(march(4))),
    discount_of("duke", 0.03, :declined),
    discount_of("duke", 0.04, :withdrawn),
    discount_of("duke", 0.05, :waiting, first: 1),
    discount_of("earl", 0.06, :approved),
    discount_of("duke", 0.07, :waiting),
  ]

  approved = plan_for(book, four_stores, discounts, march(2))
  expect approved.stores.map(store => copy store.id) == ["kite", "river", "orchard"]
  expect approved.sales == [sale_in("river", 0.01, 3, 9), sale_in("river", 0.02, 3, 4)]

  hoped_for = plan_for(book, four_stores, discounts, march(2), with_waiting: true)
  expect hoped_for.sales == approved.sales + [sale_in("river", 0.07, 3, 9)]
}

type MarchDay = Int where 1 <= it <= 31
type StoreNumber = Int where 0 <= it <= 3

test "periods agree with quoting each day by itself" (
  drawn: [(StoreNumber, Price, MarchDay, MarchDay); 4],
) {
  sales = drawn.map(((store, price, a, b)) => {
    sale_in(four_stores[store].id, price % 6.00, min(a, b), max(a, b))
  })

  plan = if each(true, false) { slow_plan_with(sales) } else { plan_with(sales) }

  found = periods(plan, march(5), march(25))
  expect found.flat_map(period => period.first_day.through(period.last_day))
    == march(5).through(march(25))
  for at, period in found {
    expect period.first_day <= period.last_day
      and (at == 0 or found[at - 1].quotes != period.quotes)
    for day in period.first_day.through(period.last_day) {
      expect plan.quotes_on(day) == period.quotes
    }
  }
}

test "a sale can run to the last day that there is" {
  end_of_time = Date.of(9999, 12, 31) else never
  plan = plan_with([Sale { ..sale_in("nook", 0, 3, 3), last_day: end_of_time }])
  expect periods(plan, march(1), end_of_time).map(it => (it.first_day, it.quotes[3].price))
    == [(march(1), 4.99), (march(3), 0)]
}

test "a price lingers no further than the last day that there is" {
  (ends, end_of_time) = (Date.of(9999, 12, 30) else never, Date.of(9999, 12, 31) else never)
  plan = slow_plan_with([Sale { ..sale_in("orchard", 0, 3, 3), last_day: ends }])
  expect periods(plan, ends, end_of_time).map(it => it.quotes[0].lingers_until)
    == [none, some(end_of_time)]
}
