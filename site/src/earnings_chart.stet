// Earnings per copy over some weeks, with a row for each store. All the rows share one scale.
import time { Date }
import ../../share/forecast { Plan }
import ../../share/money { dollars, Price }
import ../../share/outlook { day_count }
import ./days { shifted }
import ./earnings { bar_length, top_royalty }
import ./stretches { Stretch, stretches_by_store }
import ./wording { day_name, day_range }

// A click on a day sends `on.choose`. The screen has a date field that does the same for the
// keyboard.
pub view EarningsChart(
  plan: Plan,
  first_day: Date,
  last_day: Date,
  chosen: Date,
  today: Date,
  on.choose: Date,
) {
  live days = day_count(first_day, last_day)
  live rows = stretches_by_store(plan, first_day, last_day)
  live top = top_royalty(@rows.flat_map(row => row.map(stretch => copy stretch.earnings)))

  fn width_of(count: Int) -> F64 { 100.0 * F64(count) / F64(@days) }

  <div class="chart">
    <div class="names" aria-hidden="true">
      for store in plan.stores { <span>{store.name}</span> }
    </div>
    <div
      class="plot"
      role="presentation"
      on.click={on.choose(
        shifted(
          first_day,
          (event.x / event.width * F64(@days)).floor().to_int_clamped(0, @days - 1),
        )
      )}
    >
      <div class="weeks" aria-hidden="true">
        for week in 0..@days.ceil_div(7) {
          <span><span>{day_name(shifted(first_day, 7 * week), first_day)}</span></span>
        }
      </div>
      for at, store in plan.stores {
        <div class="store-row" role="group" aria-label={store.name}>
          for stretch in @rows[at] {
            <Bar
              stretch={stretch}
              top={@top}
              today={today}
              style.width="{width_of(day_count(stretch.first_day, stretch.last_day))}%"
            />
          }
        </div>
      }
      <div
        class="chosen"
        style.left="{width_of(time.days_between(first_day, chosen))}%"
        style.width="{width_of(1)}%"
      ></div>
    </div>
  </div>
}

view Bar(stretch: Stretch, top: Price, today: Date, ...div) {
  live row = stretch.earnings
  live days = day_range(stretch.first_day, stretch.last_day, today)
  live description =
    "{@days}: {dollars(@row.royalty)} a copy at {dollars(@row.price)}. {@row.reason}."

  <div
    class="stretch {@row.cause.name}"
    role="img"
    aria-label={@description}
    data-tip={@description}
    ...
  >
    <span class="amount">{dollars(@row.royalty)}</span>
    <span class="bar" style.height="{0.4 * F64(bar_length(@row.royalty, top))}px"></span>
  </div>
}
