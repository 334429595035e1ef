// Compares the server with a plain model of one book and its discount, which was written from
// NOTES.md and calls none of the server's code. The proofs say what's never saved. This also shows
// that whatever should be allowed is.
import calls { Edit, Seen }
import server/scenarios { kill, move_clock, start, TestClient }
import ../share/catalog { BookDetails, RegularPrice }
import ../share/days { march }
import ../share/discount { Discount, Status, Terms }
import ../share/money { Price }
import ./books
import ./decisions { Opened }
import ./discounts
import ./helpers/shop { open_shop, Shop }
import ./main { play }
import ./planner

with scenarios

// The values are few and close together, so that steps often meet one another's limits.
pub type Dollars = Int where 1 <= it <= 4
pub type FewDays = Int where 0 <= it <= 2

// A new first day is counted from yesterday.
pub type Step =
  | approve
  | decline
  | revise(price: Dollars, first: FewDays, extra_days: FewDays)
  | resend
  | withdraw
  | end_early
  | end_as_manager
  | reprice(Dollars)
  | remove_book

pub data Model { today: Int = 1, book: BookDetails, discount: Discount, is_removed: Bool = false }

// `saw` is how things stood when the person last looked, which may be out of date.
pub data Request { step: Step, saw: Model }

fn Request.terms(self) -> Terms {
  was = copy @saw.discount.terms
  :revise(price, first, extra_days) = @step else return was
  first_day = max(1, @saw.today - 1 + first)
  Terms {
    ..was,
    price: Price.units(100 * price),
    first_day: march(first_day),
    last_day: march(first_day + extra_days),
  }
}

fn Request.book(self) -> BookDetails {
  :reprice(price) = @step else return copy @saw.book
  BookDetails { ..@saw.book, price: RegularPrice.units(100 * price) }
}

// Returns whether the request is allowed, and if so carries it out.
pub fn Model.apply(edit self, request: Request) -> Bool {
  if @is_removed { return false }
  (status, terms, today) = (@discount.status, copy @discount.terms, march(@today))
  last_day = if status is :cut_short(day) { day } else { terms.last_day }
  is_agreed = status is :approved | :cut_short(_)
  has_begun = is_agreed and terms.first_day <= today
  is_waiting = status is :waiting and today <= terms.first_day
  is_open = is_waiting or (is_agreed and today <= last_day)
  saw_discount = request.saw.discount.revision == @discount.revision
  saw_book = request.saw.book == @book

  match request.step {
    :approve => is_waiting and saw_discount and saw_book and @set(:approved)
    :decline => status is :waiting | :approved
      and not has_begun
      and saw_discount
      and saw_book
      and @set(:declined)
    :withdraw => status is not :withdrawn and not has_begun and saw_discount and @set(:withdrawn)
    :end_early | :end_as_manager =>
      has_begun and today < last_day and saw_discount and @set(:cut_short(today))
    :revise(_, _, _) | :resend => {
      wanted = request.terms()
      if has_begun or request.saw.discount.terms != terms { return false }
      if wanted.price >= @book.price or wanted.first_day < today { return false }
      if wanted == terms and status is :waiting | :approved { return true }
      @discount.terms = wanted
      @set(:waiting)
    }
    :reprice(_) => {
      if not saw_book or (is_open and request.book().price <= terms.price) { return false }
      if request.book() == @book { return true }
      if has_begun and is_open { return false }
      @book = request.book()
      not is_agreed or has_begun or @set(:waiting)
    }
    :remove_book => {
      @is_removed = saw_book and not is_open
      @is_removed
    }
  }
}

fn Model.set(edit self, status: Status) -> Bool {
  @discount.status = status
  @discount.revision += 1
  true
}

// Returns whether the server allowed the request. `manager` sends any that a manager would.
pub fn send(shop: Shop, manager: TestClient, request: Request) -> Bool {
  (book, discount) = (copy request.saw.book, copy request.saw.discount)
  opened = Seen.of(Opened { id: discount.id, revision: discount.revision, book })
  reply = match request.step {
    :approve => manager.post_call(Server.decisions.approve(opened, ""))
    :decline => manager.post_call(Server.decisions.decline(opened, ""))
    :revise(_, _, _) | :resend => shop.ann.post_call(
      Server.discounts.revise(discount.id, Edit.of(discount.terms, request.terms()))
    )
    :withdraw => shop.ann.post_call(Server.discounts.withdraw(Seen.of(discount)))
    :end_early => shop.ann.post_call(Server.discounts.end_early(Seen.of(discount)))
    :end_as_manager => manager.post_call(Server.discounts.end_early(Seen.of(discount)))
    :reprice(_) => shop.ann.post_call(Server.books.update(shop.book, Edit.of(book, request.book())))
    :remove_book => shop.ann.post_call(Server.books.remove(shop.book, Seen.of(book)))
  }

  expect reply.status() is 200 | 204 | 400 | 404 | 409
  reply.status() < 300
}

// Lists a $3.00 book, and proposes $2.00 for the three days from tomorrow.
pub fn begin(edit shop: Shop, today: Int) -> Model {
  book = BookDetails { title: "The Earl", price: 3 }
  shop.book = shop.ann.send(Server.books.add(book))
  terms = shop.terms(2, first: today + 1, last: today + 3)
  discount = Discount {
    id: shop.propose(terms),
    book_id: shop.book,
    terms,
    status: :waiting,
    revision: 1,
  }

  Model { today, book, discount }
}

pub fn is_saved(shop: Shop, model: Model) -> Bool {
  overview = shop.ann.send(Server.planner.overview())
  books = overview.books.filter(it => it.id == shop.book).map(it => copy it.details)
  discounts = overview.discounts.filter(it => it.book_id == shop.book)
  overview.today == march(model.today)
    and if model.is_removed {
      books.is_empty() and discounts.is_empty()
    } else {
      books == [copy model.book] and discounts == [copy model.discount]
    }
}

// A `stale` step is sent from the screen as it was before the latest change.
type Move = fresh(Step) | stale(Step) | approve | next_day | crash

test "the server allows just what a plain model does, and saves the same" (moves: [Move; 24]) {
  play(() => {
    var shop = open_shop()
    var model = begin(edit shop, 1)
    var earlier = copy model
    for move in moves {
      before = copy model
      request: Request? = match move {
        :fresh(step) => Request { step, saw: model }
        :stale(step) => Request { step, saw: earlier }
        :approve => Request { step: :approve, saw: model }
        :next_day => {
          move_clock(24h)
          model.today += 1
          none
        }
        :crash => {
          kill()
          start([])
          none
        }
      }

      if request is some(sent) { expect send(shop, shop.manager, sent) == model.apply(sent) }
      expect is_saved(shop, model)
      if model != before { earlier = before }
      if model.is_removed {
        model = begin(edit shop, model.today)
        earlier = copy model
      }
    }
  })
}
