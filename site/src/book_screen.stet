// One book: a chart of what it earns in each store, and the figures for any day on it.
import icons { Icon }
import locale
import time { Date }
import ../../share/catalog { Book, known_ids }
import ../../share/days { shifted }
import ../../share/money { dollars }
import ../../share/outlook { plan_for }
import ../../src/books
import ../../src/planner { Overview }
import ./book_discounts { BookDiscounts }
import ./books_screen { byline }
import ./controls { PastDayNote, Stepper, WaitingSwitch }
import ./cover { Cover }
import ./earnings { earnings_of }
import ./earnings_chart { EarningsChart }
import ./earnings_table { EarningsTable, Legend }
import ./layout { Shell }
import ./match_map { MatchMap }
import ./wording { day_range, store_names }

const chart_days = 56

view BookScreen(
  id: Text,
  edit day: Date? = none,
  edit with_waiting: Bool = false,
) at "/books/{id}" in Shell {
  live book = await Server.books.one(id)
  live overview = await Server.planner.overview()
  live today = @overview.today
  live chosen = @day else @today
  live first_day = chart_start(@chosen, @today)
  live last_day = shifted(@first_day, chart_days - 1)
  live plan =
    plan_for(@book, @overview.stores, @overview.discounts, @today, with_waiting: @with_waiting)
  live quotes = @plan.quotes_on(@chosen)

  <title>{@book.details.title}</title>
  <BookHeader book={@book} overview={@overview}/>
  if @plan.stores.is_empty() {
    <p class="empty">"No store sells this book yet, so there's nothing to chart."</p>
  } else {
    <section class="stack">
      <header>
        <hgroup>
          <h2>"Earnings per copy"</h2><p>{day_range(@first_day, @last_day, @today)}</p>
        </hgroup>
        <WaitingSwitch is_on={edit @with_waiting}/>
        <Stepper
          unit="eight weeks"
          on.step={@day = shifted(@first_day, value * chart_days)}
          on.today={@day = none}
        />
      </header>
      <EarningsChart
        plan={@plan}
        first_day={@first_day}
        last_day={@last_day}
        chosen={@chosen}
        today={@today}
        on.choose={@day = value}
      />
      <div class="row">
        <Legend/><small class="muted end">"Choose any day on the chart to see its figures."</small>
      </div>
    </section>
    <section class="stack">
      <header>
        <h2>{locale.date(@chosen, :full)}</h2>
        <input type="date" class="day" aria-label="Day" value={@chosen} on.change={@day = value}/>
      </header>
      if @chosen < @today { <PastDayNote/> }
      <div class="map-and-table" class.many={@plan.stores.size > 7}>
        <MatchMap plan={@plan} quotes={@quotes}/>
        <EarningsTable
          label="Earnings on this day"
          rows={earnings_of(@plan, @quotes)}
          today={@today}
        />
      </div>
    </section>
  }
  <section class="stack">
    <h2>"Discounts"</h2><BookDiscounts book={@book} overview={@overview}/>
  </section>
}

// The chart moves in whole pages, and one of them begins on this week's Monday.
fn chart_start(chosen: Date, today: Date) -> Date {
  shifted(chosen, -time.days_between(today.monday(), chosen).floor_mod(chart_days))
}

view BookHeader(book: Book, overview: Overview) {
  live missing_from = known_ids(overview.stores, book.details.not_sold_in)

  <header class="book-header">
    <Cover book={book} shelf={overview.books}/>
    <hgroup>
      <h1>{book.details.title}</h1>
      <p>{byline(book)}</p>
      <p>
        "Regular price "<b>{dollars(book.details.price)}</b>
        if not @missing_from.is_empty() {
          " · not sold in {store_names(overview.stores, @missing_from)}"
        }
      </p>
    </hgroup>
    if book.is_mine {
      <a class="button ghost" href="/books/{book.id}/edit">
        <Icon name={icons.pencil}/>"Edit book"
      </a>
      <a class="button primary" href="/discounts/new?book={book.id}">
        <Icon name={icons.tag}/>"Propose a discount"
      </a>
    }
  </header>
}
