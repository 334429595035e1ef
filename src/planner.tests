import server/scenarios
import ../share/catalog { BookDetails }
import ./books
import ./helpers/accounts { joined }
import ./helpers/shop { open_shop }
import ./main { play }

test "an overview has an author's own books and discounts, and everyone's for a manager"
    with scenarios {
  play(() => {
    (shop, bo) = (open_shop(), joined("bo"))
    _ = shop.propose(shop.terms())
    _ = bo.send(Server.books.add(BookDetails { title: "The Earl", price: 3.99 }))
    (user, authors, discount_count) =
      each((copy shop.ann, "ann", 1), (copy bo, "bo", 0), (copy shop.manager, "ann bo", 1))

    seen = user.send(Server.planner.overview())
    expect seen.books.map(book => copy book.author).join(" ") == authors
    expect seen.discounts.size == discount_count and seen.stores.size == 2
  })
}
