// The first screen: a month of discounts, and the earnings on whichever day is chosen.
import icons { Icon }
import locale
import time { Date }
import ../../share/catalog { Book }
import ../../share/lingering { all_days }
import ../../share/outlook { is_counted, plan_for, sale_for }
import ../../src/planner { Overview }
import ./authors { authors_of }
import ./books_screen { NoBooks }
import ./controls { Stepper }
import ./day_panel { DayPanel }
import ./layout { Shell }
import ./month_grid { BarLegend, days_shown, Entry, MonthGrid }
import ./stores_screen { NoStores }

// `author` is her id, or empty for all of them.
view CalendarScreen(
  edit day: Date? = none,
  edit author: Text = "",
  edit with_waiting: Bool = false,
) at "/" in Shell {
  live overview = await Server.planner.overview()
  live chosen = @day else @overview.today
  live days = days_shown(@chosen)
  live books = @overview.books.filter(book => @author.is_empty() or book.author_id == @author)

  <title>"Calendar"</title>
  <header>
    <div class="row month-title">
      <h1>{locale.date(@chosen, :month_and_year)}</h1>
      <Stepper
        unit="month"
        on.step={@day = @chosen.with_day(1).plus_months(value) else @chosen}
        on.today={@day = none}
      />
    </div>
    if @overview.is_manager {
      <AuthorChoice books={@overview.books} author={edit @author}/>
    } else {
      <a class="button primary" href="/discounts/new">
        <Icon name={icons.tag}/>"Propose a discount"
      </a>
    }
  </header>
  if @overview.stores.is_empty() and @overview.is_manager {
    <NoStores is_manager={true}/>
  } else if @overview.books.is_empty() {
    <NoBooks is_manager={@overview.is_manager}/>
  } else {
    <div class="figures-and-aside">
      <div class="stack">
        <MonthGrid
          entries={entries_of(@books, @overview, @days.0, @days.1)}
          chosen={@chosen}
          overview={@overview}
          on.choose={@day = value}
        />
        <BarLegend/>
      </div>
      <DayPanel
        books={@books}
        overview={@overview}
        day={@chosen}
        with_waiting={edit @with_waiting}
      />
    </div>
  }
}

// The approved and waiting discounts that could run or linger on these days, earliest first.
fn entries_of(books: [Book], overview: Overview, first_day: Date, last_day: Date) -> List<Entry> {
  longest = all_days(overview.stores)
  nearby = overview.discounts.filter(discount => {
    is_counted(discount, overview.today, with_waiting: true)
      and discount.terms.first_day <= last_day
      and sale_for(discount).may_last_to(first_day, longest)
  })

  books
    .flat_map(book => {
      own = nearby.filter(discount => discount.book_id == book.id)
      tails = plan_for(book, overview.stores, [], overview.today).tails_of(own.map(sale_for))
      List.filled_by(own.size, at => Entry {
        id: own[at].id,
        discount: copy own[at],
        book: copy book,
        tail_end: tails[at].last_day(),
      })
    })
    .sorted_by(entry => entry.discount.terms.first_day)
}

view AuthorChoice(books: [Book], edit author: Text) {
  live authors = authors_of(books)

  if @authors.size > 1 or not @author.is_empty() {
    <select class="author" aria-label="Author" value={edit @author}>
      <option value="">"All authors"</option>
      for choice in @authors { <option value={choice.id}>{choice.name}</option> }
    </select>
  }
}
