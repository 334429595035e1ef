// A month of days, with each discount as a bar across its own.
import locale
import time { Date }
import ../../share/catalog { Book }
import ../../share/days { shifted }
import ../../share/discount { Discount }
import ../../share/outlook { day_count }
import ../../src/planner { Overview }
import ./cover { hue_of }
import ./stage_badge { stage_label }
import ./wording { day_name, days_of, sale_price, store_names }

// `tail_end` is the discount's last lingering day, or its own last day if it doesn't linger.
pub data Entry { key id: Text, discount: Discount, book: Book, tail_end: Date }

// The first and last days of the weeks that have `chosen`'s month. Weeks begin on Monday.
pub fn days_shown(chosen: Date) -> (Date, Date) {
  month = chosen.year_month()
  first_monday = shifted(month.first_day(), 1 - month.first_day().weekday())
  week_count = day_count(first_monday, month.last_day()).ceil_div(7)
  (first_monday, shifted(first_monday, 7 * week_count - 1))
}

// Shows the month that `chosen` is in.
pub view MonthGrid(entries: [Entry], chosen: Date, overview: Overview, on.choose: Date) {
  live days = days_shown(chosen)
  live first_monday = @days.0
  live week_count = day_count(@first_monday, @days.1).ceil_div(7)

  <div class="month">
    <div class="weekdays" aria-hidden="true">
      for offset in 0..7 {
        <span>{locale.date(shifted(@first_monday, offset), :short_weekday)}</span>
      }
    </div>
    for week in 0..@week_count {
      monday = shifted(@first_monday, 7 * week)
      sunday = shifted(monday, 6)
      <div class="week">
        <div class="days">
          for day in monday.through(sunday) key day {
            <DayButton day={day} chosen={chosen} today={overview.today} on.click={on.choose(day)}/>
          }
        </div>
        for entry in entries
            if entry.discount.terms.first_day <= sunday and monday <= entry.tail_end {
          <Bar entry={entry} monday={monday} overview={overview}/>
        }
      </div>
    }
  </div>
}

view DayButton(day: Date, chosen: Date, today: Date, ...button) {
  <button
    class="plain"
    class.outside={day.month != chosen.month}
    aria-label={locale.date(day, :long)}
    aria-pressed={day == chosen}
    aria-current={if day == today { "date" }}
    ...
  >
    <span>"{day.day}"</span>
  </button>
}

// The part of a discount and its tail that falls in one week.
view Bar(entry: Entry, monday: Date, overview: Overview) {
  live discount = entry.discount
  live first = time.days_between(monday, @discount.terms.first_day)
  live last = time.days_between(monday, entry.tail_end)
  live own_days = min(time.days_between(monday, @discount.last_day()), 6) + 1 - max(@first, 0)
  live has_tail = @discount.last_day() < entry.tail_end
  live stage = @discount.stage(overview.today)
  live price = sale_price(@discount.terms.price)
  live stores = store_names(overview.stores, @discount.terms.stores)
  live lingers = if @has_tail {
    " Lingers until {day_name(entry.tail_end, overview.today)}."
  } else {
    ""
  }

  live description = "{entry.book.details.title}: {@price} in {@stores}, {days_of(@discount, overview.today)}. {stage_label(@stage)}.{@lingers}"

  <a
    class="bar"
    class.waiting={@stage is :waiting}
    class.begun-earlier={@first < 0}
    class.ends-later={@last > 6}
    style.grid-column-start="{max(@first, 0) + 1}"
    style.grid-column-end="{min(@last, 6) + 2}"
    style.--hue="{hue_of(entry.book, overview.books)}"
    href="/discounts/{@discount.id}"
    aria-label={@description}
    data-tip={@description}
  >
    if @own_days > 0 {
      <span class="own-days" style.grid-column-end="span {@own_days}">
        <b>{@price}</b>" {entry.book.details.title}"
      </span>
    }
    if @has_tail and @discount.last_day() < shifted(monday, 6) {
      <span class="tail" style.grid-column-start="{max(@own_days, 0) + 1}">
        if @own_days <= 0 { <b>{@price}</b>" {entry.book.details.title}" }
      </span>
    }
  </a>
}

pub view BarLegend() {
  <p class="key muted">
    <span><span class="bar"><span class="own-days"></span></span>"Approved"</span>
    <span>
      <span class="bar waiting"><span class="own-days"></span></span>"Waiting for approval"
    </span>
    <span>
      <span class="bar"><span class="tail"></span></span>
      "Its price lingers in some stores"
    </span>
  </p>
}
