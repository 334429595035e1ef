// The smallest planner that can have a discount, for the server's tests.
import server/scenarios { TestClient }
import ../../share/catalog { BookDetails }
import ../../share/days { march }
import ../../share/discount { Discount, Terms }
import ../../share/money { Price }
import ../books
import ../discounts
import ../stores { StoreForm }
import ./accounts { joined, signed_in }
import ./requests { approve_now, edit_discount, propose }

// Ann has a book at $4.99, which River sells and Lake doesn't. A scene begins on March 1.
pub data Shop { manager: TestClient, ann: TestClient, river: Text, lake: Text, book: Text }

pub fn open_shop() -> Shop {
  (manager, ann) = (signed_in("manager"), joined("ann"))
  river = manager.send(Server.stores.add(StoreForm { name: "River", base_percent: 35 }))
  lake = manager.send(Server.stores.add(StoreForm { name: "Lake", base_percent: 70 }))
  book = ann.send(Server.books.add(BookDetails {
    title: "The Duke",
    price: 4.99,
    not_sold_in: [copy lake],
  }))

  Shop { manager, ann, river, lake, book }
}

pub fn Shop.terms(self, price: Price = 0.99, first: Int = 3, last: Int = 5) -> Terms {
  Terms { price, stores: [copy @river], first_day: march(first), last_day: march(last) }
}

pub fn Shop.propose(self, terms: Terms) -> Text {
  @ann.send(Server.discounts.propose(@book, terms))
}

pub fn Shop.propose_and_approve(self, terms: Terms) -> Text {
  id = @propose(terms)
  approve_now(@manager, id)
  id
}

pub fn Shop.discount(self, id: Str) -> Discount { @ann.send(Server.discounts.one(id)) }

pub fn Shop.revise(self, id: Str, terms: Terms) {
  edit_discount(@ann, id, saved => { saved = terms })
}
