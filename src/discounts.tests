import server/scenarios { wait }
import ./helpers/accounts { joined }
import ./helpers/shop { open_shop }
import ./main { play }

with scenarios

test "an author proposes a discount, edits it, withdraws it and sends it again" {
  play(() => {
    shop = open_shop()
    id = shop.propose(shop.terms())
    expect shop.discount(id)
      == Discount { id, book_id: shop.book, terms: shop.terms(), status: :waiting, revision: 1 }

    as_it_was = shop.discount(id)
    shop.revise(id, shop.terms(1.99))
    expect shop.discount(id).terms.price == 1.99 and shop.discount(id).revision == 2
    expect shop.ann.send(Server.discounts.withdraw(Seen.of(as_it_was))) fails e
      and e.code == "changed_elsewhere"

    shop.ann.send(Server.discounts.withdraw(Seen.of(shop.discount(id))))
    expect shop.discount(id).status is :withdrawn
    shop.revise(id, shop.terms(1.99))
    expect shop.discount(id).status is :waiting
  })
}

test "a discount is below the regular price, in stores that sell the book, and not in the past" {
  play(() => {
    shop = open_shop()
    id = shop.propose(shop.terms(4.98, first: 1, last: 1))
    wait(24h)
    (terms, reason) = each(
      (shop.terms(4.99), "A discount has to be below the regular price of $4.99."),
      (shop.terms(first: 1), "That day has already passed."),
      (
        Terms { ..shop.terms(), stores: [copy shop.river, copy shop.lake] },
        "One of those stores doesn't sell this book.",
      ),
      (Terms { ..shop.terms(), stores: ["gone"] }, "One of those stores doesn't sell this book."),
    )
    expect shop.propose(terms) fails e and e.message == reason
    expect shop.revise(id, terms) fails e and e.message == reason
  })
}

test "nobody but its author proposes, edits or withdraws a book's discount" {
  play(() => {
    shop = open_shop()
    id = shop.propose(shop.terms())
    (other, kind) = each(
      (copy shop.manager, calls.CallErrorKind.forbidden),
      (joined("bo"), calls.CallErrorKind.not_found),
    )
    seen = Seen.of(shop.discount(id))
    expect other.send(Server.discounts.propose(shop.book, shop.terms())) fails e and e.kind == kind
    expect other.send(Server.discounts.revise(id, Edit.of(shop.terms(), shop.terms(0)))) fails e
      and e.kind == kind
    expect other.send(Server.discounts.withdraw(seen)) fails e and e.kind == kind

    // A manager could end it early, if it were running.
    expect other.send(Server.discounts.end_early(seen)) fails e
      and e.kind == if kind is :forbidden { :invalid } else { kind }
  })
}
