import server/scenarios { anonymous, kill, start, wait }
import ./helpers/accounts { invited, joined, signed_in }
import ./helpers/requests { approve_now, store_named }
import ./helpers/shop { open_shop }
import ./main { play }
import ./stores

with scenarios

const duke = BookDetails { title: "The Duke", price: 4.99 }

test "an author lists a book, changes its price and removes it" {
  play(() => {
    (ann, author_id) = invited("ann")
    id = ann.send(Server.books.add(duke))
    cheaper = BookDetails { ..duke, price: 3.99 }
    _ = ann.send(Server.books.update(id, Edit.of(duke, cheaper)))
    expect ann.send(Server.books.one(id))
      == Book { id, details: cheaper, author_id, author: "ann", is_mine: true }

    expect ann.send(Server.books.remove(id, Seen.of(duke))) fails e
      and e.code == "changed_elsewhere"
    ann.send(Server.books.remove(id, Seen.of(cheaper)))
    expect ann.send(Server.books.one(id)) fails e and e.kind is :not_found
  })
}

test "a manager can see a book but not change it, and another author can do neither" {
  play(() => {
    (id, manager, bo) =
      (joined("ann").send(Server.books.add(duke)), signed_in("manager"), joined("bo"))
    repricing = Server.books.update(id, Edit.of(duke, BookDetails { ..duke, price: 0.99 }))
    removing = Server.books.remove(id, Seen.of(duke))

    expect not manager.send(Server.books.one(id)).is_mine
    expect manager.send(repricing) fails e and e.message == "Only a book's author can do that."
    expect manager.send(removing) fails e and e.kind is :forbidden
    expect manager.send(Server.books.add(duke)) fails e and e.kind is :forbidden

    expect bo.send(Server.books.one(id)) fails e and e.kind is :not_found
    expect bo.send(repricing) fails e and e.kind is :not_found
    expect bo.send(removing) fails e and e.kind is :not_found
    expect anonymous().send(Server.books.one(id)) fails e and e.kind is :signed_out
  })
}

test "a book is added once, even if it's sent again after the server is killed" {
  play(() => {
    same_call = joined("ann").with_header("idempotency-key", "k1")
    id = same_call.send(Server.books.add(duke))
    kill()
    start([])
    expect same_call.send(Server.books.add(duke)) == id
  })
}

test "neither a book nor a store can be pulled from under a discount, until that's over" {
  play(() => {
    shop = open_shop()
    id = shop.propose(shop.terms(1.99))
    if each(false, true) { approve_now(shop.manager, id) }
    saved = shop.ann.send(Server.books.one(shop.book)).details
    (cheaper, narrower) = (
      BookDetails { ..saved, price: 1.99 },
      BookDetails { ..saved, not_sold_in: [copy shop.river] },
    )
    removing_book = Server.books.remove(shop.book, Seen.of(saved))
    removing_store = Server.stores.remove(Seen.of(store_named(shop.manager, "River")))

    expect shop.ann.send(Server.books.update(shop.book, Edit.of(saved, cheaper))) fails e
      and e.message.contains("has to stay above your $1.99 discount")
    expect shop.ann.send(Server.books.update(shop.book, Edit.of(saved, narrower))) fails e
      and e.message.contains("can't leave a store")
    expect shop.ann.send(removing_book) fails e and e.message.contains("This book has a discount")
    expect shop.manager.send(removing_store) fails e
      and e.message.contains("This store has a discount")

    wait(120h)
    shop.manager.send(removing_store)
    shop.ann.send(removing_book)
    expect shop.discount(id) fails e and e.kind is :not_found
  })
}
