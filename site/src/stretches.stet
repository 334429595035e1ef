// The chart's bars: for each store, the days in a row on which its figures stay the same.
import time { Date }
import ../../share/forecast { Plan }
import ../../share/outlook { is_day_before, Period, periods, spans }
import ./earnings { Earnings, earnings_at }

pub data Stretch { key first_day: Date, last_day: Date, earnings: Earnings }

// Whether the bars have every day from the first to the last, once each and in order.
spec fn fills(row: [Stretch], first_day: Date, last_day: Date) -> Bool {
  not row.is_empty()
    and row[0].first_day == first_day
    and row[row.size - 1].last_day == last_day
    and (every stretch in row { stretch.first_day <= stretch.last_day })
    and every at in 1..row.size { is_day_before(row[at - 1].last_day, row[at].first_day) }
}

// Whether each of a bar's days is in a period, and the bar shows this store's quote for it.
spec fn Stretch.is_true_to(self, plan: Plan, found: [Period], store: Int) -> Bool {
  every day: Date {
    if @first_day <= day <= @last_day {
      any period in found {
        period.first_day <= day <= period.last_day
          and period.quotes.get(store) is some(quote)
          and @earnings.shows(plan, store, quote)
      }
    }
  }
}

// Returns each store's stretches, in the order of the plan's stores.
pub fn stretches_by_store(plan: Plan, first_day: Date, last_day: Date) -> List<List<Stretch>> {
  require first_day <= last_day
  claim result.size == plan.stores.size
  claim every row in result { fills(row, first_day, last_day) }
  claim every store, row in result {
    every stretch in row {
      stretch.is_true_to(plan, periods(plan, first_day, last_day), store)
    }
  }

  found = periods(plan, first_day, last_day)
  List.filled_by(plan.stores.size, store => stretches_of(plan, found, store))
}

fn stretches_of(plan: Plan, found: [Period], store: Int) -> List<Stretch> {
  proved require not found.is_empty()
    and spans(found, found[0].first_day, found[found.size - 1].last_day)
  claim fills(result, found[0].first_day, found[found.size - 1].last_day)
  claim every stretch in result { stretch.is_true_to(plan, found, store) }

  var row = List<Stretch>()
  for at, period in found {
    invariant if at == 0 {
      row.is_empty()
    } else {
      fills(row, found[0].first_day, found[at - 1].last_day)
    }

    invariant every stretch in row { stretch.is_true_to(plan, found, store) }

    earnings = earnings_at(plan, store, period.quotes[store])
    if row.last()?.earnings == earnings {
      row[row.size - 1].last_day = period.last_day
    } else {
      row.push(Stretch { first_day: period.first_day, last_day: period.last_day, earnings })
    }
  }

  row
}
