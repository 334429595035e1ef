// Calls to the server that many tests make. Each first reads whatever the page would have shown.
import calls { Edit, Seen }
import server/scenarios { TestClient }
import ../../share/catalog { BookDetails, RegularPrice, Store }
import ../../share/discount { Discount, march, Terms }
import ../../share/money { Price }
import ../books
import ../decisions { Opened }
import ../discounts
import ../planner
import ../stores { StoreForm }

// ## Stores

pub fn store_named(user: TestClient, name: Str) -> Store {
  copy (user.send(Server.stores.list()).first_where(it => it.name == name) else panic("no {name}"))
}

pub fn edit_store(manager: TestClient, name: Str, change: fn(edit StoreForm)) {
  id = store_named(manager, name).id
  was = manager.send(Server.stores.to_edit(id)).form
  var form = copy was
  change(edit form)
  _ = manager.send(Server.stores.update(id, Edit.of(was, form)))
}

// ## Books

pub fn book_titled(user: TestClient, title: Str) -> Text {
  books = user.send(Server.planner.overview()).books
  books.first_where(it => it.details.title == title)?.id else panic("there's no {title}")
}

pub fn edit_book(author: TestClient, id: Str, change: fn(edit BookDetails)) {
  was = author.send(Server.books.one(id)).details
  var details = copy was
  change(edit details)
  _ = author.send(Server.books.update(id, Edit.of(was, details)))
}

pub fn reprice_book(author: TestClient, id: Str, price: RegularPrice) {
  edit_book(author, id, book => { book.price = price })
}

// ## Discounts

pub fn discounts_of(user: TestClient, book_id: Str) -> List<Discount> {
  user.send(Server.planner.overview()).discounts.filter(it => it.book_id == book_id)
}

pub fn propose(
  owner: TestClient,
  book: Str,
  price: Price,
  store: Str,
  first: Int,
  last: Int,
  note: Str = "",
) -> Text {
  stores = [store_named(owner, store).id]
  terms = Terms { price, stores, first_day: march(first), last_day: march(last), note }
  owner.send(Server.discounts.propose(book, terms))
}

// ## Decisions

// What a manager's screen holds if they open the discount now.
pub fn opened(user: TestClient, id: Str) -> Seen<Opened> {
  discount = user.send(Server.discounts.one(id))
  book = user.send(Server.books.one(discount.book_id)).details
  Seen.of(Opened { id, revision: discount.revision, book })
}

pub fn approve_now(manager: TestClient, id: Str) {
  manager.send(Server.decisions.approve(opened(manager, id), ""))
}
