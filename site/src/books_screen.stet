// The shelf: each book, what it earns today, and its next discount.
import icons { Icon }
import locale
import text_search
import ../../share/catalog { Book }
import ../../share/discount { Discount }
import ../../share/money { dollars, Price }
import ../../share/outlook { plan_for }
import ../../src/planner { Overview }
import ./cover { Cover }
import ./layout { Shell }
import ./wording { day_name, sale_price }

view BooksScreen(edit search: Text = "") at "/books" in Shell {
  live overview = await Server.planner.overview()
  live found = shelf(@overview.books, @search)

  <title>"Books"</title>
  <header>
    <hgroup><h1>"Books"</h1><p>"Regular prices, and what a copy earns today."</p></hgroup>
    if not @overview.books.is_empty() {
      <input
        type="search"
        class="search"
        aria-label="Search books"
        placeholder="Search"
        value={edit @search}
      />
    }
    if not @overview.is_manager {
      <a class="button primary" href="/books/new"><Icon name={icons.plus}/>"Add a book"</a>
    }
  </header>
  if @overview.books.is_empty() {
    <NoBooks is_manager={@overview.is_manager}/>
  } else if @found.is_empty() {
    <p class="empty">"No title, series or author matches that."</p>
  }
  <ul class="cards shelf">
    for book in @found { <BookCard book={book} overview={@overview}/> }
  </ul>
}

fn shelf(books: [Book], search: Str) -> List<Book> {
  var found = books.filter(book => {
    text_search.contains("{book.details.title} {book.details.series} {book.author}", search)
  })

  locale.sort_by(edit found, book => Text(book.details.title))
  found
}

pub view NoBooks(is_manager: Bool) {
  <div class="empty">
    <Icon name={icons.library_big}/>
    if is_manager {
      <p>"Books appear here as your authors list them."</p>
      <a class="button" href="/people">"Invite an author"</a>
    } else {
      <p>"List a book with its regular price, and you can start planning its discounts."</p>
      <a class="button" href="/books/new">"Add your first book"</a>
    }
  </div>
}

view BookCard(book: Book, overview: Overview) {
  live plan = plan_for(book, overview.stores, overview.discounts, overview.today)
  live royalties = @plan.quotes_on(overview.today).map(quote => quote.royalty)
  live next = overview.discounts
    .filter(it => it.book_id == book.id and it.stage(overview.today).is_open())
    .min_by(it => (it.stage(overview.today) is not :running, it.terms.first_day))

  <li class="card book">
    <Cover book={book} shelf={overview.books}/>
    <div>
      <h2><a href="/books/{book.id}">{book.details.title}</a></h2>
      <p class="muted">{byline(book)}</p>
      <p class="figures"><b>{dollars(book.details.price)}</b>" · {earnings_range(@royalties)}"</p>
      if @next is some(discount) { <NextDiscount discount={discount} overview={overview}/> }
    </div>
  </li>
}

pub fn byline(book: Book) -> Text {
  author = if book.is_mine { "" } else { book.author }
  [author, Text(book.details.series)].filter(part => not part.is_blank()).join(" · ")
}

fn earnings_range(royalties: [Price]) -> Text {
  (some(least), some(most)) = (royalties.min(), royalties.max()) else return "not in any store"
  if least == most { "earns {dollars(most)}" } else { "earns {dollars(least)} – {dollars(most)}" }
}

view NextDiscount(discount: Discount, overview: Overview) {
  live price = sale_price(discount.terms.price)
  live first_day = day_name(discount.terms.first_day, overview.today)

  match discount.stage(overview.today) {
    :running => <span class="badge primary">
      "{@price} through {day_name(discount.last_day(), overview.today)}"
    </span>
    :scheduled => <span class="badge success">"{@price} from {@first_day}"</span>
    else => <span class="badge warning">"{@price} proposed for {@first_day}"</span>
  }
}
