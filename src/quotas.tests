// Each of these goes right up to a limit, which a busy author may do, and then one past it.
import calls { Seen }
import server/scenarios
import ../share/catalog { BookDetails }
import ./books
import ./decisions
import ./discounts
import ./helpers/accounts { joined }
import ./helpers/requests { approve_now, opened }
import ./helpers/shop { open_shop }
import ./main { play }
import ./planner

with scenarios

const earl = BookDetails { title: "The Earl", price: 3.99 }

test "an author can list 1,000 books and no more" {
  set_time_limit(2m)
  play(() => {
    shop = open_shop()
    for _ in 1..1_000 { _ = shop.ann.send(Server.books.add(earl)) }
    expect shop.ann.send(Server.books.add(earl)) fails e and e.kind is :invalid
    expect shop.manager.send(Server.planner.overview()).books.size == 1_000
    _ = joined("bo").send(Server.books.add(earl))

    details = shop.ann.send(Server.books.one(shop.book)).details
    shop.ann.send(Server.books.remove(shop.book, Seen.of(details)))
    _ = shop.ann.send(Server.books.add(earl))
  })
}

test "an author can have 5,000 discounts and no more, among all her books" {
  set_time_limit(5m)
  play(() => {
    (shop, bo) = (open_shop(), joined("bo"))
    for _ in 1..5_000 { _ = shop.propose(shop.terms()) }
    proposing = Server.discounts.propose(shop.ann.send(Server.books.add(earl)), shop.terms())
    last = shop.ann.send(proposing)
    expect shop.ann.send(proposing) fails e and e.kind is :invalid
    expect shop.manager.send(Server.planner.overview()).discounts.size == 5_000
    _ = bo.send(Server.discounts.propose(bo.send(Server.books.add(earl)), shop.terms()))

    shop.revise(last, shop.terms(1.99))
    approve_now(shop.manager, last)
  })
}

test "a discount whose history has 50 entries can't be edited, but can be decided or withdrawn" {
  play(() => {
    shop = open_shop()
    id = shop.propose(shop.terms())
    for round in 1..50 { shop.revise(id, shop.terms(last: 6 + round % 2)) }
    expect shop.revise(id, shop.terms()) fails e and e.kind is :invalid

    approve_now(shop.manager, id)
    shop.revise(id, shop.discount(id).terms)
    shop.manager.send(Server.decisions.decline(opened(shop.manager, id), ""))
    shop.ann.send(Server.discounts.withdraw(Seen.of(shop.discount(id))))
    expect shop.discount(id).revision == 53
  })
}
