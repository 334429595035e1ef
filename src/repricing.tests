import calls { Edit, Seen }
import time { Date }
import server/scenarios { move_clock, TestClient }
import ../share/catalog { DaysToGoUp, RegularPrice }
import ../share/days { march }
import ../share/discount { Status, Terms }
import ../share/money { Price }
import ./books
import ./discounts
import ./helpers/accounts { signed_in }
import ./helpers/requests {
  approve_now, discounts_of, edit_book, edit_store, end_early, reprice_book, store_named,
}
import ./helpers/shop { open_shop, Shop }
import ./helpers/studio { harbor_lights, open_slow_studio, open_studio }
import ./main { play }
import ./planner
import ./stores { StoreForm }

with scenarios

// The status of each of a book's discounts, oldest first, and how many entries its history has.
fn statuses_of(user: TestClient, book_id: Str) -> List<(Status, Int)> {
  discounts_of(user, book_id).map(it => (it.status, it.revision))
}

test "a new price sends just that book's approved discounts back, and the old one doesn't undo that" {
  play(() => {
    studio = open_studio()
    (rosa, duke) = (copy studio.rosa, copy studio.duke)
    others = rosa.send(Server.planner.overview()).discounts.filter(it => it.book_id != duke)
    expect reprice_book(rosa, duke, 2.99) fails e
      and e.message.contains("has to stay above your $2.99 discount")
      and e.message.ends_with("on March 22, 2027.")
    expect statuses_of(rosa, duke) == [(:approved, 2), (:approved, 2), (:declined, 2)]

    for price in [RegularPrice(5.99), RegularPrice(4.99)] {
      reprice_book(rosa, duke, price)
      expect statuses_of(rosa, duke) == [(:waiting, 3), (:waiting, 3), (:declined, 2)]
      expect rosa.send(Server.planner.overview()).discounts.filter(it => it.book_id != duke)
        == others
      expect discounts_of(rosa, harbor_lights(rosa))[0].stage(march(1)) is :running
    }
  })
}

test "leaving a store, a new title or series, and a manager's changes to the stores cost no approval" {
  play(() => {
    studio = open_studio()
    (mara, rosa, duke) = (copy studio.mara, copy studio.rosa, copy studio.duke)
    as_it_was = statuses_of(rosa, duke)
    expect as_it_was == [(:approved, 2), (:approved, 2), (:declined, 2)]

    form = StoreForm { name: "Lantern", base_percent: 50 }
    lantern = mara.send(Server.stores.add(form))
    expect statuses_of(rosa, duke) == as_it_was
    matching = StoreForm { ..form, rivals: [store_named(mara, "Orchard").id] }
    _ = mara.send(Server.stores.update(lantern, Edit.of(form, matching)))
    expect statuses_of(rosa, duke) == as_it_was
    edit_book(rosa, duke, book => book.not_sold_in.push(lantern))
    expect statuses_of(rosa, duke) == as_it_was
    mara.send(Server.stores.remove(Seen.of(store_named(mara, "Lantern"))))
    expect statuses_of(rosa, duke) == as_it_was

    // This also drops Lantern from the stores that the book is left out of.
    edit_book(rosa, duke, book => { book.title = "The Duke's First Waltz" })
    expect statuses_of(rosa, duke) == as_it_was
    edit_book(rosa, duke, book => { book.series = "" })
    expect statuses_of(rosa, duke) == as_it_was
  })
}

test "a pricing edit is refused while a discount is running, until the day that it names" {
  play(() => {
    rosa = open_studio().rosa
    harbor = harbor_lights(rosa)
    expect reprice_book(rosa, harbor, 4.99) fails e and e.message.ends_with("on March 6, 2027.")
    edit_book(rosa, harbor, book => { book.title = "Harbor Nights" })
    end_early(rosa, discounts_of(rosa, harbor)[0].id)
    expect reprice_book(rosa, harbor, 4.99) fails e and e.message.ends_with("on March 2, 2027.")

    move_clock(24h)
    reprice_book(rosa, harbor, 4.99)
    expect rosa.send(Server.books.one(harbor)).details.price == 4.99
    expect discounts_of(rosa, harbor).map(it => it.stage(march(2))) == [:finished]
  })
}

test "an edit that doesn't suit an open discount is refused, and only a pricing edit is given a day" {
  play(() => {
    studio = open_studio()
    (rosa, orchard) = (copy studio.rosa, store_named(studio.rosa, "Orchard").id)
    leaving = "The book can't leave a store until your $0.99 discount there is withdrawn or over."
    expect edit_book(rosa, studio.duke, book => book.not_sold_in.push(orchard)) fails e
      and e.message == leaving
      and e.field == "not_sold_in"

    expect edit_book(rosa, studio.duke, book => {
      book.not_sold_in.push(orchard)
      book.price = 5.99
    }) fails e
      and e.message == "{leaving} You can make this change on March 22, 2027."
      and e.field == "not_sold_in"

    expect reprice_book(rosa, studio.winter, 1.99) fails e
      and e.message
        == "The regular price has to stay above your $1.99 discount until that's withdrawn or over. You can make this change on March 19, 2027."
      and e.field == "price"
  })
}

pub type Day = Int where 1 <= it <= 8
pub type ExtraDays = Int where 0 <= it <= 2

// One that's `too_dear` is above the price that the book is about to be given.
data Planned { first: Day, extra_days: ExtraDays, is_approved: Bool, is_too_dear: Bool }

test "the day that a refusal names is the first on which the edit is saved" (
  plans: [Planned; 4],
  lake_days: ExtraDays,
  is_put_back: Bool,
) {
  play(() => {
    shop = open_shop()
    edit_store(shop.manager, "Lake", form => {
      form.rivals = [copy shop.river]
      form.days_to_go_up = DaysToGoUp(lake_days)
    })

    _ = shop.propose_and_approve(shop.terms(first: 1, last: 2))
    for plan in plans {
      price: Price = if plan.is_too_dear { 3.99 } else { 0.99 }
      id = shop.propose(shop.terms(price, first: plan.first, last: plan.first + plan.extra_days))
      if plan.is_approved { approve_now(shop.manager, id) }
    }

    as_it_was = shop.ann.send(Server.planner.overview())
    var refusals = List<Text>()
    while not is_repriced(shop, is_put_back, edit refusals) {
      seen = shop.ann.send(Server.planner.overview())
      expect seen.books == as_it_was.books and seen.discounts == as_it_was.discounts
      move_clock(24h)
    }

    expect refusals.size >= 2
    expect refusals.all(it => it.ends_with("on March {refusals.size + 1}, 2027."))
  })
}

fn is_repriced(shop: Shop, is_put_back: Bool, edit refusals: List<Text>) -> Bool {
  edit_book(shop.ann, shop.book, book => {
    book.price = 2.99
    if is_put_back { book.not_sold_in.clear() }
  }) catch calls.CallError(refusal) {
    refusals.push(refusal.message)
    return false
  }

  true
}

fn put_back(author: TestClient, id: Str) { edit_book(author, id, book => book.not_sold_in.clear()) }

test "a book isn't put back in a store until its discount would have stopped lingering" {
  play(() => {
    studio = open_slow_studio()
    var rosa = copy studio.rosa
    winter = copy studio.winter
    approve_now(studio.mara, studio.winter_sale)
    move_clock(24h * 19)
    expect reprice_book(rosa, winter, 6.99) fails e and e.message.ends_with("on March 25, 2027.")
    expect put_back(rosa, winter) fails e and e.message.ends_with("on April 3, 2027.")

    // On March 28 a regular price that's below the discount's makes no difference.
    move_clock(24h * 8)
    expect put_back(rosa, winter) fails e
      and e.message
        == "This book can't go back in a store while a finished discount's price would still linger. You can make this change on April 3, 2027."
    reprice_book(rosa, winter, 0.99)
    move_clock(24h * 5)
    rosa = signed_in("rosa")  // Her session has run out by now.
    expect put_back(rosa, winter) fails e and e.message.ends_with("on April 3, 2027.")

    move_clock(24h)
    put_back(rosa, winter)
    expect rosa.send(Server.books.one(winter)).details.not_sold_in.is_empty()
  })
}

test "a book is put back if the same edit leaves its discount nowhere to linger" {
  play(() => {
    studio = open_slow_studio()
    approve_now(studio.mara, studio.winter_sale)
    move_clock(24h * 24)
    orchard = store_named(studio.rosa, "Orchard").id
    edit_book(studio.rosa, studio.winter, book => { book.not_sold_in = [copy orchard] })
    expect put_back(studio.rosa, studio.winter) fails e and e.message.ends_with("on April 3, 2027.")
  })
}

test "lingering stops no other change to a book or a store" {
  play(() => {
    studio = open_slow_studio()
    (mara, rosa) = (copy studio.mara, copy studio.rosa)
    harbor = harbor_lights(rosa)
    edit_store(mara, "Nightstand", form => { form.days_to_go_up = 30 })
    expect statuses_of(rosa, studio.duke) == [(:approved, 2), (:approved, 2), (:declined, 2)]

    move_clock(24h * 5)
    (nightstand, kestrel) = (store_named(mara, "Nightstand").id, store_named(mara, "Kestrel"))
    match each(0..4) {
      0 => reprice_book(rosa, harbor, 4.99)
      1 => edit_book(rosa, harbor, book => book.not_sold_in.push(nightstand))
      2 => rosa.send(
        Server.books.remove(harbor, Seen.of(rosa.send(Server.books.one(harbor)).details))
      )
      else => mara.send(Server.stores.remove(Seen.of(kestrel)))
    }
  })
}

test "a discount that runs to the end of the calendar leaves no day to name" {
  play(() => {
    shop = open_shop()
    last_day = Date.of(9999, 12, 31) else never
    _ = shop.propose_and_approve(Terms { ..shop.terms(first: 1), last_day })
    expect edit_book(shop.ann, shop.book, book => book.not_sold_in.clear()) fails e
      and e.message.ends_with("so end them early first.")
  })
}

test "a full history doesn't keep an approval" {
  play(() => {
    shop = open_shop()
    id = shop.propose(shop.terms())
    for round in 1..50 { shop.revise(id, shop.terms(last: 6 + round % 2)) }
    approve_now(shop.manager, id)
    reprice_book(shop.ann, shop.book, 5.99)
    expect statuses_of(shop.ann, shop.book) == [(:waiting, 52)]
    approve_now(shop.manager, id)
  })
}

test "setting the clock back lets no approval through a pricing edit, and gives no days back" {
  play(() => {
    shop = open_shop()
    id = shop.propose_and_approve(shop.terms(first: 2, last: 3))
    move_clock(24h)
    if each(true, false) {
      shop.ann.send(Server.discounts.end_early(Seen.of(shop.discount(id))))
      move_clock(-24h)
      expect reprice_book(shop.ann, shop.book, 5.99) fails e
        and e.message.ends_with("on March 3, 2027.")
    } else {
      move_clock(48h)
      shop.manager.send(Server.stores.remove(Seen.of(store_named(shop.manager, "River"))))
      move_clock(-72h)
      reprice_book(shop.ann, shop.book, 5.99)
      expect statuses_of(shop.ann, shop.book) == [(:waiting, 3)]
    }
  })
}
