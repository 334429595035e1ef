// Earnings per copy over some weeks, with a row for each store. All the rows share one scale.
import time { Date }
import ../../share/days { shifted }
import ../../share/forecast { Plan }
import ../../share/money { dollars, Price }
import ../../share/outlook { day_count }
import ./amount_spots { Spot, spots_for }
import ./earnings { bar_length, top_royalty }
import ./stretches { Stretch, stretches_by_store }
import ./wording { day_name, day_range }

// A click on a day sends `on.choose`. The screen has a date field that does the same for the
// keyboard.
pub view EarningsChart(
  plan: Plan,
  first_day: Date,
  last_day: Date,
  chosen: Date,
  today: Date,
  on.choose: Date,
) {
  live days = day_count(first_day, last_day)
  live rows = stretches_by_store(plan, first_day, last_day)
  live top = top_royalty(@rows.flat_map(row => row.map(stretch => copy stretch.earnings)))

  fn width_of(count: Int) -> F64 { 100.0 * F64(count) / F64(@days) }

  <div class="chart">
    <div class="names" aria-hidden="true">
      for store in plan.stores { <span>{store.name}</span> }
    </div>
    <div
      class="plot"
      role="presentation"
      on.click={on.choose(
        shifted(
          first_day,
          (event.x / event.width * F64(@days)).floor().to_int_clamped(0, @days - 1),
        )
      )}
    >
      <div class="weeks" aria-hidden="true">
        for week in 0..@days.ceil_div(7) {
          <span><span>{day_name(shifted(first_day, 7 * week), first_day)}</span></span>
        }
      </div>
      for at, store in plan.stores {
        <div class="store-row" role="group" aria-label={store.name}>
          spots = spots_for(@rows[at])
          for position, stretch in @rows[at] {
            <Bar
              stretch={stretch}
              spot={spots[position]}
              top={@top}
              today={today}
              style.width="{width_of(day_count(stretch.first_day, stretch.last_day))}%"
            />
          }
        </div>
      }
      <div
        class="chosen"
        style.left="{width_of(time.days_between(first_day, chosen))}%"
        style.width="{width_of(1)}%"
      ></div>
    </div>
  </div>
}

view Bar(stretch: Stretch, spot: Spot?, top: Price, today: Date, ...div) {
  live row = stretch.earnings
  live days = day_range(stretch.first_day, stretch.last_day, today)
  live description =
    "{@days}: {dollars(@row.royalty)} a copy at {dollars(@row.price)}. {@row.reason(today)}."

  <div
    class="stretch {@row.cause.name}"
    role="img"
    aria-label={@description}
    data-tip={@description}
    ...
  >
    <span
      class="amount"
      class.gives-way={spot is none}
      style.left="{spot?.middle else 0.0}%"
      style.bottom="{bar_height(spot?.clears else 0, top) + 2.0}px"
    >
      {dollars(@row.royalty)}
    </span>
    <span class="bar" style.height="{bar_height(@row.royalty, top)}px"></span>
  </div>
}

// In pixels, without the line along its top.
fn bar_height(royalty: Price, top: Price) -> F64 { 0.4 * F64(bar_length(royalty, top)) }
