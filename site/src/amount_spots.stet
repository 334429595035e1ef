// Where a row's amounts go on a wide chart. One that's wider than its bar reaches over the bars on
// either side, so there may not be room for them all.
import time
import ../../share/money { dollars, Price }
import ../../share/outlook { day_count }
import ./stretches { Stretch }

// Lengths are in ten-thousandths of the chart's width. earnings_chart.css sizes the type to match.
const whole = 10_000
const digit_width = 81
const point_width = 45
const gap = 27    // between two amounts
const inset = 45  // from the start of a long bar to its amount
const slack = 45  // how far an amount may slip off its bar to make room

data Span { from: Int, to: Int }

// `middle` is a percentage of the chart's width. `clears` is the highest royalty among the bars
// that the amount is over.
pub data Spot { middle: F64, clears: Price }

// Returns a spot for each stretch's amount, or none if it has had to give way. The regular royalty
// gives way first, and then the higher one.
pub fn spots_for(row: [Stretch]) -> List<Spot?> {
  bars = spans_of(row)
  turns = List
    .filled_by(row.size, at => at)
    .sorted_by(at => (row[at].earnings.cause is :regular, row[at].earnings.royalty))
  var spots = List.filled<Spot?>(row.size, none), taken = List<Span>()
  for at in turns {
    width = digit_width * (dollars(row[at].earnings.royalty).size - 1) + point_width
    span = room_over(bars[at], width, taken) else continue
    var clears = row[at].earnings.royalty
    for other, bar in bars {
      if bar.from < span.to and span.from < bar.to {
        clears = max(clears, row[other].earnings.royalty)
      }
    }

    spots[at] = Spot { middle: 50.0 * F64(span.from + span.to) / F64(whole), clears }
    taken.push(span)
  }

  spots
}

fn spans_of(row: [Stretch]) -> List<Span> {
  (first_day, last_day) = (row[0].first_day, row[row.size - 1].last_day)
  days = day_count(first_day, last_day)
  row.map(stretch => Span {
    from: whole * time.days_between(first_day, stretch.first_day) / days,
    to: whole * day_count(first_day, stretch.last_day) / days,
  })
}

// The free place that's nearest to the start of a long bar, or to the middle of a short one.
fn room_over(bar: Span, width: Int, taken: [Span]) -> Span? {
  spare = bar.to - bar.from - width
  earliest = max(0, bar.from + min(0, spare) - slack)
  latest = min(whole - width, bar.from + max(0, spare) + slack)
  best = bar.from + min(inset, spare / 2)

  beside_others = taken.flat_map(other => [other.to + gap, other.from - gap - width])
  from = try ([best, earliest, latest][..] + beside_others)
    .filter(start => earliest <= start <= latest)
    .filter(
      start => taken.all(other => other.to + gap <= start or start + width + gap <= other.from)
    )
    .min_by(start => (start - best).abs())
  Span { from, to: from + width }
}
