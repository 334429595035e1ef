import calls { Edit, Seen }
import server/access_test { Customer }
import server/request_search
import server/scenarios { TestClient, anonymous }
import server/two_worlds
import ../share/catalog { BookDetails }
import ../share/days { march }
import ../share/discount { Terms }
import ./decisions
import ./discounts
import ./helpers/accounts { id_of, invited, joined, signed_in }
import ./helpers/requests { approve_now, end_early, opened, withdraw }
import ./helpers/shop { open_shop }
import ./main { play }
import ./people
import ./stores { BandRow, StoreForm }
import ./books

// This fails if an author can see or change what's another's, or use what's only for managers. It
// finds each export by itself.
test "each route keeps authors apart" with scenarios {
  set_time_limit(5m)
  access_test.run(play_with_stores, set_up_users, [
    :shared("/_calls/account/join"),
    :shared("/_calls/reset/*"),
    // The stores are a common catalog.
    :shared("/_calls/stores/list"),
    :shared_input("/_calls/discounts/propose", "stores"),
    :shared_input("/_calls/discounts/revise", "stores"),
  ])
}

// The test above lets a `:shared` route send anything. This one plays a scene twice, changing only
// a secret, and fails if any route then sends an outsider something different.
test "only a manager can tell what someone's email address is" with scenarios {
  set_time_limit(5m)
  two_worlds.run(play, worlds => {
    (manager, bo) = (signed_in("manager"), joined("bo"))
    _ = worlds.secretly_either(
      owner: manager,
      outsiders: [copy bo, anonymous()],
      () => manager.post_call(Server.people.invite("Ann", "ann@example.com", :author)),
      () => manager.post_call(Server.people.invite("Ann", "amy@example.com", :author)),
    )

    for outsider in [bo, anonymous()] { _ = outsider.post_call(Server.stores.add_examples()) }
  })
}

test "an author can't tell what another is planning" with scenarios {
  set_time_limit(5m)
  two_worlds.run(play, worlds => {
    (shop, bo) = (open_shop(), joined("bo"))
    _ = worlds.secretly_either(
      owner: shop.ann,
      outsiders: [copy bo, anonymous()],
      () => shop.ann.post_call(Server.discounts.propose(shop.book, shop.terms(0.99, 3, 5))),
      () => shop.ann.post_call(Server.discounts.propose(shop.book, shop.terms(1.99, 7, 9))),
    )

    details = shop.ann.send(Server.books.one(shop.book)).details
    _ = bo.post_call(Server.books.remove(shop.book, Seen.of(details)))
  })
}

test "an author can't tell that another has added a book or proposed a discount" with scenarios {
  set_time_limit(5m)
  is_a_book = each(true, false)
  two_worlds.run(play, worlds => {
    (shop, bo) = (open_shop(), joined("bo"))
    details = BookDetails { title: "The Earl", price: 3.99 }
    _ = worlds.secretly(owner: shop.ann, outsiders: [copy bo, anonymous()], () => if is_a_book {
      shop.ann.post_call(Server.books.add(details))
    } else {
      shop.ann.post_call(Server.discounts.propose(shop.book, shop.terms()))
    })

    _ = bo.post_call(Server.books.remove(shop.book, Seen.of(details)))
    _ = bo.send(Server.discounts.propose(bo.send(Server.books.add(details)), shop.terms()))
  })
}

const for_visitors: [Str] = [
  "/_calls/account/join",
  "/_calls/account/sign_in",
  "/_calls/reset/*",
  "/_calls/session",
  "/_calls/sign_out",
]

// This is called for each of two authors, on one server.
fn set_up_users(name: Str) -> Customer {
  (author, signed_out, manager) = (joined(name), joined("old-{name}"), signed_in("manager"))
  expect signed_out.post("/_calls/sign_out", "").status() == 204
  (leaver, leaver_id) = invited("left-{name}", :manager)
  manage_people(name, manager)
  plan_discounts(name, author, manager)
  keep_stores(manager)
  Customer {
    people: [author],
    staff: [copy manager],  // They may see every author's data.
    staff_only: [
      "/_calls/decisions/*",
      "/_calls/people/*",
      "/_calls/stores/add",
      "/_calls/stores/add_examples",
      "/_calls/stores/remove",
      "/_calls/stores/to_edit",
      "/_calls/stores/update",
    ],
    refused: [(signed_out, "/_calls/* except {for_visitors.join(" ")}")],
    leavers: [(leaver, manager.new_call(Server.people.set_disabled(leaver_id, true)))],
  }
}

// Both authors use the same two stores, so those are added before either is set up.
fn play_with_stores(scene: fn()) {
  play(() => {
    manager = signed_in("manager")
    for name in ["River", "Lake"] {
      _ = manager.send(Server.stores.add(StoreForm { name, base_percent: 35 }))
    }

    scene()
  })
}

// Every author sees the stores, so these can't have her name in them.
fn keep_stores(manager: TestClient) {
  higher_bands = [
    BandRow { id: 1, from: 2.99, percent: 70 },
    BandRow { id: 2, from: 10, percent: 35 },
  ]
  spare = StoreForm { name: "Spare", base_percent: 35, higher_bands }
  id = manager.send(Server.stores.add(spare))
  saved = manager.send(Server.stores.to_edit(id)).form
  _ = manager.send(Server.stores.update(id, Edit.of(saved, StoreForm {
    ..saved,
    base_percent: 40,
  })))

  manager.send(Server.stores.remove(Seen.of(manager.send(Server.stores.to_edit(id)).store)))
}

// The invitation that's left open gives the search one to withdraw.
fn manage_people(name: Str, manager: TestClient) {
  for invitee in ["withdrawn-{name}", "pending-{name}"] {
    manager.send(Server.people.invite(invitee, "{invitee}@example.com", :manager))
  }

  manager.send(Server.people.set_role(id_of(manager, "pending-{name}"), :author))
  manager.send(Server.people.withdraw(id_of(manager, "withdrawn-{name}")))
}

// Sends the calls that the test can't make up by itself.
fn plan_discounts(name: Str, author: TestClient, manager: TestClient) {
  spare = BookDetails { title: "A spare by {name}", price: 4.99 }
  (spare_id, cheaper) = (author.send(Server.books.add(spare)), BookDetails { ..spare, price: 3.99 })
  _ = author.send(Server.books.update(spare_id, Edit.of(spare, cheaper)))
  author.send(Server.books.remove(spare_id, Seen.of(cheaper)))

  book = author.send(Server.books.add(BookDetails { title: "A book by {name}", price: 4.99 }))
  terms = Terms {
    price: 0.99,
    stores: author.send(Server.stores.list()).map(store => copy store.id),
    first_day: march(1),
    last_day: march(9),
    note: name,
  }

  [ended, declined, withdrawn, edited] =
    [1, 2, 3, 4].map(_ => author.send(Server.discounts.propose(book, terms))) else never
  approve_now(manager, ended)
  end_early(author, ended)
  manager.send(Server.decisions.decline(opened(manager, declined), "Not now, {name}."))
  withdraw(author, withdrawn)
  _ = author.send(Server.discounts.revise(edited, Edit.of(terms, Terms { ..terms, price: 1.99 })))
}

test "no request breaks a rule or panics" (seed: request_search.Seed) with scenarios {
  set_time_limit(10m)
  request_search.run(play_with_stores, seed, set_up_users, except: never_saved)
}

// The search can't get these to save. Nobody joins without an invitation, it can't read the code in
// a mail, and examples are only added while there are no stores. So account.tests, reset.tests and
// stores.tests try them.
const never_saved: [Str] = [
  "POST /_calls/account/join",
  "POST /_calls/reset/set_password",
  "POST /_calls/stores/add_examples",
]
