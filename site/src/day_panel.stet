// What each book that's on sale earns on one day, store by store.
import icons { Icon }
import locale
import time { Date }
import ../../share/catalog { Book }
import ../../share/money { dollars, percentage }
import ../../share/outlook { plan_for }
import ../../src/planner { Overview }
import ./controls { PastDayNote, WaitingSwitch }
import ./earnings { Earnings, earnings_of, top_royalty }
import ./earnings_table { RoyaltyBar, StoreAndReason }

data BookOnSale { key id: Text, book: Book, rows: List<Earnings> }

fn books_on_sale(
  books: [Book],
  overview: Overview,
  day: Date,
  with_waiting: Bool,
) -> List<BookOnSale> {
  books.filter_map(book => {
    plan = plan_for(
      book,
      overview.stores,
      overview.discounts,
      overview.today,
      with_waiting: with_waiting,
    )
    rows = earnings_of(plan, plan.quotes_on(day))
    if rows.all(row => row.cause is :regular) { return none }
    some(BookOnSale { id: book.id, book: copy book, rows })
  })
}

pub view DayPanel(books: [Book], overview: Overview, day: Date, edit with_waiting: Bool) {
  live on_sale = books_on_sale(books, overview, day, @with_waiting)

  <aside class="stack day-panel" aria-label="Earnings on the chosen day">
    <hgroup>
      <h2>"{locale.date(day, :weekday)}, {locale.date(day, :month_and_day)}"</h2>
      <p>"Earnings per copy, after matching"</p>
    </hgroup>
    <WaitingSwitch is_on={edit @with_waiting}/>
    if day < overview.today { <PastDayNote/> }
    if @on_sale.is_empty() { <p class="empty">"Every book is at its regular price."</p> }
    for sale in @on_sale {
      <div class="card stack on-sale">
        <h3>
          <a href="/books/{sale.id}?day={day}&with_waiting={@with_waiting}">
            {sale.book.details.title}
          </a>
        </h3>
        <StoreList rows={sale.rows} today={overview.today}/>
      </div>
    }
    if not overview.is_manager and day >= overview.today {
      <a class="button ghost" href="/discounts/new?day={day}">
        <Icon name={icons.plus}/>"Start a discount on this day"
      </a>
    }
  </aside>
}

view StoreList(rows: [Earnings], today: Date) {
  <ul class="stores">
    for row in rows {
      <li>
        <StoreAndReason row={row} today={today}/>
        <span class="amounts">
          <RoyaltyBar row={row} top={top_royalty(rows)}/>
          <small class="muted">"{percentage(row.percent)} of {dollars(row.price)}"</small>
        </span>
      </li>
    }
  </ul>
}
