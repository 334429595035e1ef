// Calls to the server that many tests make. Each first reads whatever the page would have shown.
import calls { Edit, Seen }
import time { Date }
import server/scenarios { TestClient }
import ../../share/catalog { BookDetails, RegularPrice, Store }
import ../../share/discount { Discount, Terms }
import ../../share/money { Price }
import ../books
import ../decisions { Opened }
import ../discounts
import ../planner
import ../stores { StoreForm }

// ## Stores

pub fn store_named(user: TestClient, name: Str) -> Store {
  copy (user.send(Server.stores.list()).first_where(it => it.name == name) else panic("no {name}"))
}

pub fn edit_store(manager: TestClient, name: Str, change: fn(edit StoreForm)) {
  id = store_named(manager, name).id
  was = manager.send(Server.stores.to_edit(id)).form
  var form = copy was
  change(edit form)
  _ = manager.send(Server.stores.update(id, Edit.of(was, form)))
}

// ## Books

pub fn book_titled(user: TestClient, title: Str) -> Text {
  books = user.send(Server.planner.overview()).books
  books.first_where(it => it.details.title == title)?.id else panic("there's no {title}")
}

pub fn edit_book(author: TestClient, id: Str, change: fn(edit BookDetails)) {
  was = author.send(Server.books.one(id)).details
  var details = copy was
  change(edit details)
  _ = author.send(Server.books.update(id, Edit.of(was, details)))
}

pub fn reprice_book(author: TestClient, id: Str, price: RegularPrice) {
  edit_book(author, id, book => { book.price = price })
}

// ## Discounts

pub fn discounts_of(user: TestClient, book_id: Str) -> List<Discount> {
  user.send(Server.planner.overview()).discounts.filter(it => it.book_id == book_id)
}

pub fn propose(
  author: TestClient,
  book: Str,
  price: Price,
  store: Str,
  first_day: Date,
  last_day: Date,
  note: Str = "",
) -> Text {
  terms = Terms { price, stores: [store_named(author, store).id], first_day, last_day, note }
  author.send(Server.discounts.propose(book, terms))
}

pub fn edit_discount(author: TestClient, id: Str, change: fn(edit Terms)) {
  was = author.send(Server.discounts.one(id)).terms
  var terms = copy was
  change(edit terms)
  _ = author.send(Server.discounts.revise(id, Edit.of(was, terms)))
}

pub fn reprice_discount(author: TestClient, id: Str, price: Price) {
  edit_discount(author, id, terms => { terms.price = price })
}

pub fn withdraw(author: TestClient, id: Str) {
  author.send(Server.discounts.withdraw(Seen.of(author.send(Server.discounts.one(id)))))
}

pub fn end_early(user: TestClient, id: Str) {
  user.send(Server.discounts.end_early(Seen.of(user.send(Server.discounts.one(id)))))
}

// ## Decisions

// What a manager's screen holds if they open the discount now.
pub fn opened(user: TestClient, id: Str) -> Seen<Opened> {
  discount = user.send(Server.discounts.one(id))
  book = user.send(Server.books.one(discount.book_id)).details
  Seen.of(Opened { id, revision: discount.revision, book })
}

pub fn approve_now(manager: TestClient, id: Str) {
  manager.send(Server.decisions.approve(opened(manager, id), ""))
}
