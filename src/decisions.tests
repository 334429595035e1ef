import sim
import tasks
import server/scenarios { Reply, anonymous, kill, move_clock, start, wait }
import ../share/days { march }
import ../share/discount { Terms }
import ./discounts
import ./helpers/accounts { id_of, invited, joined }
import ./helpers/requests { approve_now, edit_book, opened, store_named }
import ./helpers/shop { open_shop }
import ./main { play }
import ./people
import ./stores
import ./books
import ./reviews

with scenarios

test "only a manager approves or declines a discount" {
  play(() => {
    shop = open_shop()
    id = shop.propose(shop.terms())
    seen = opened(shop.ann, id)
    deciding = each(Server.decisions.approve(seen, ""), Server.decisions.decline(seen, ""))
    expect shop.ann.send(deciding) fails e
      and e.message == "Only a manager can approve or decline a discount."
    expect joined("bo").send(deciding) fails e and e.kind is :not_found
    expect anonymous().send(deciding) fails e and e.kind is :signed_out
    expect shop.discount(id).status is :waiting
    shop.manager.send(deciding)
    expect shop.discount(id).status is :approved | :declined
  })
}

test "an author who is made a manager still can't approve her own discount" {
  play(() => {
    shop = open_shop()
    id = shop.propose(shop.terms())
    shop.manager.send(Server.people.set_role(id_of(shop.manager, "ann"), :manager))
    expect approve_now(shop.ann, id) fails e
      and e.message == "Another manager has to decide on your own book."
  })
}

test "a discount that has been edited since it was opened isn't decided, even if it's changed back" {
  play(() => {
    shop = open_shop()
    id = shop.propose(shop.terms())
    seen = opened(shop.manager, id)
    deciding = each(Server.decisions.approve(seen, ""), Server.decisions.decline(seen, ""))
    shop.revise(id, each(shop.terms(0), shop.terms(last: 31), Terms { ..shop.terms(), note: "Hi" }))
    expect shop.manager.send(deciding) fails e and e.code == "changed_elsewhere"
    shop.revise(id, shop.terms())
    expect shop.manager.send(deciding) fails e and e.code == "changed_elsewhere"
    approve_now(shop.manager, id)
  })
}

test "a discount isn't decided if its book has changed since it was opened" {
  play(() => {
    shop = open_shop()
    seen = opened(shop.manager, shop.propose(shop.terms()))
    edit_book(shop.ann, shop.book, book => book.not_sold_in.clear())
    deciding = each(Server.decisions.approve(seen, ""), Server.decisions.decline(seen, ""))
    expect shop.manager.send(deciding) fails e and e.code == "changed_elsewhere"
  })
}

test "an edit takes away an approval, but saving the same terms doesn't" {
  play(() => {
    shop = open_shop()
    id = shop.propose_and_approve(shop.terms())
    shop.revise(id, shop.terms())
    expect shop.discount(id).status is :approved
    shop.revise(id, shop.terms(0))
    expect shop.discount(id).status is :waiting
  })
}

// Starting a server leaves a simulation time for only a dozen orders, so each race is run again
// with each of these. It's how long each of its two callers waits.
fn head_starts() -> [Duration; 2] {
  (first, second) = (each(0..4), each(0..4))
  [1ms * first, 1ms * second]
}

// Sends two calls at once, and returns their replies.
fn race(delays: [Duration], send: concurrent fn(Int) -> Reply) -> List<Reply> {
  simulate(only: [], () => tasks.map_index(2, who => {
    sim.sleep(delays[who])
    send(who)
  }))
}

test "however an edit and an approval race, the edited terms are left waiting" {
  delays = head_starts()
  play(() => {
    shop = open_shop()
    id = shop.propose(shop.terms())
    seen = opened(shop.manager, id)
    replies = race(delays, who => if who == 0 {
      shop.manager.post_call(Server.decisions.approve(seen, ""))
    } else {
      shop.ann.post_call(Server.discounts.revise(id, calls.Edit.of(shop.terms(), shop.terms(0))))
    })

    expect shop.discount(id).terms.price == 0 and shop.discount(id).status is :waiting
    expect shop.discount(id).revision == if replies[0].status() < 300 { 3 } else { 2 }
  })
}

test "of two managers who decide at once, only one is heard" {
  delays = head_starts()
  play(() => {
    (shop, (second, _)) = (open_shop(), invited("max", :manager))
    id = shop.propose(shop.terms())
    seen = opened(second, id)
    replies = race(delays, who => if who == 0 {
      shop.manager.post_call(Server.decisions.approve(seen, ""))
    } else {
      second.post_call(Server.decisions.decline(seen, ""))
    })

    expect replies.count(reply => reply.status() < 300) == 1
    expect (shop.discount(id).status is :approved) == (replies[0].status() < 300)
  })
}

test "an approval is saved once and survives, even if the server crashes or its disk fails" {
  play(() => {
    shop = open_shop()
    id = shop.propose(shop.terms())
    approving = Server.decisions.approve(opened(shop.manager, id), "")
    same_call = shop.manager.with_header("idempotency-key", "approval")
    _ = simulate(() => same_call.post_call(approving))
    same_call.send(approving)
    kill()
    start([])
    expect shop.discount(id).status is :approved and shop.discount(id).revision == 2
  })
}

test "a discount can be approved on its first day, but not after" {
  play(() => {
    shop = open_shop()
    (prompt, late) = (shop.propose(shop.terms(first: 1)), shop.propose(shop.terms(first: 1)))
    wait(22h)  // It's now March 2 in UTC, but not yet for the stores.
    approve_now(shop.manager, prompt)
    wait(2h)
    expect approve_now(shop.manager, late) fails e
      and e.message == "Its first day has passed, so it needs new dates."
  })
}

test "setting the clock back doesn't let a manager approve what no longer suits its book" {
  play(() => {
    shop = open_shop()
    id = shop.propose(shop.terms(1.99, first: 1))
    move_clock(24h)  // It's been missed, so it no longer holds its book or its store in place.
    book = shop.ann.send(Server.books.one(shop.book)).details
    cheaper = BookDetails { ..book, price: 0.99 }
    narrower = BookDetails { ..book, not_sold_in: [copy shop.river] }
    match each<BookDetails?>(cheaper, narrower, none) {
      some(edited) => _ = shop.ann.send(Server.books.update(shop.book, calls.Edit.of(book, edited)))
      none => shop.manager.send(Server.stores.remove(Seen.of(store_named(shop.manager, "River"))))
    }

    move_clock(-2h)
    expect approve_now(shop.manager, id) fails e and e.kind is :invalid
    expect shop.discount(id).status is :waiting
  })
}

test "once a discount has begun, all that anyone can do is end it early" {
  play(() => {
    shop = open_shop()
    id = shop.propose_and_approve(shop.terms())
    wait(72h)
    seen = Seen.of(shop.discount(id))
    begun = "That discount has already begun."
    expect shop.revise(id, shop.terms(first: 4)) fails e and e.message == begun
    expect shop.ann.send(Server.discounts.withdraw(seen)) fails e and e.message == begun
    expect shop.manager.send(Server.decisions.decline(opened(shop.manager, id), "")) fails e
      and e.message == begun

    shop.ann.send(Server.discounts.end_early(seen))
    expect shop.discount(id).status == :cut_short(march(4))
    expect shop.ann.send(Server.discounts.end_early(Seen.of(shop.discount(id)))) fails e
      and e.message == "That discount already ends today."
  })
}

test "whenever an author leaves, a manager can free her discount's store by the next day" {
  (is_approved, days_later) = (each(true, false), each(0..6))
  play(() => {
    shop = open_shop()
    id = if is_approved {
      shop.propose_and_approve(shop.terms())
    } else {
      shop.propose(shop.terms(last: 31))
    }

    move_clock(24h * days_later)
    shop.manager.send(Server.people.set_disabled(id_of(shop.manager, "ann"), true))

    review = shop.manager.send(Server.reviews.one(id))
    expect review.allowed.all(action => action is :approve | :decline | :end_early)
    if review.allowed.has(:decline) {
      shop.manager.send(Server.decisions.decline(opened(shop.manager, id), ""))
    } else if review.allowed.has(:end_early)
        and march(1 + days_later) < review.discount.last_day() {
      shop.manager.send(Server.discounts.end_early(Seen.of(review.discount)))
    }

    move_clock(24h)
    shop.manager.send(Server.stores.remove(Seen.of(store_named(shop.manager, "River"))))
  })
}
