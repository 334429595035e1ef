// The tip on a discount's form, which offers a price in a better royalty band.
import icons { Icon }
import time { Date }
import ../../share/catalog { Book }
import ../../share/discount { Terms }
import ../../share/forecast { Plan, Quote, Sale }
import ../../share/money { dollars, Price }
import ../../share/outlook { periods, sale_of }
import ../../share/royalty { percent_at }
import ../../src/planner { Overview }
import ./earnings { earnings_of }
import ./impact { plan_without, scope_of }

// `replaces` is the id of the saved discount that's being edited, if there is one.
pub view RateTip(terms: Terms?, book: Book, overview: Overview, replaces: Str, on.accept: Price) {
  live others = plan_without(replaces, book, overview)
  live tip = if terms is some(entered) { tip_for(@others, sale_of(entered)) } else { none }

  if @tip is some(Tip { price, keeps_every_rate }) {
    <p class="rate-tip">
      <Icon name={icons.lightbulb}/>
      <span>
        "This price drops you into a lower royalty band. "
        <button type="button" class="link" on.click={on.accept(price)}>
          "Try {dollars(price)}"
        </button>
        if keeps_every_rate {
          " to keep every store's rate."
        } else {
          ", but another approved discount will still lower some rates."
        }
      </span>
    </p>
  }
}

data Tip { price: Price, keeps_every_rate: Bool }

// The price is chosen for the sale by itself. What's promised of it goes by the whole preview.
fn tip_for(others: Plan, sale: Sale) -> Tip? {
  price = try price_to_try(others, sale)
  scope = scope_of(others, Sale { ..sale, price })
  keeps_every_rate = has_no_day_with_a_lower_rate(scope.plan, scope.first_day, scope.last_day)
  Tip { price, keeps_every_rate }
}

// If a sale by itself drops some store to a lower rate, returns the lowest price that wouldn't.
fn price_to_try(plan: Plan, sale: Sale) -> Price? {
  if not drops_a_rate_by_itself(plan, sale) { return none }
  plan.stores
    .flat_map(store => store.bands.map(band => band.from))
    .filter(
      price => sale.price < price < plan.regular_price
        and not drops_a_rate_by_itself(plan, Sale { ..copy sale, price })
    )
    .min()
}

fn drops_a_rate_by_itself(plan: Plan, sale: Sale) -> Bool {
  alone = Plan { ..plan, sales: [sale] }
  not pays_usual_rates(alone, alone.quotes_on(sale.first_day))
}

fn has_no_day_with_a_lower_rate(plan: Plan, first_day: Date, last_day: Date) -> Bool {
  claim result == every day: Date {
    every quotes: List<Quote> {
      if first_day <= day <= last_day and plan.is_quoted_by(day, quotes) {
        lowers_no_rate(plan, quotes)
      }
    }
  }

  parts = periods(plan, first_day, last_day)
  proof outlook.has_each_day(parts, first_day, last_day)
  prove every part in parts { plan.is_quoted_by(part.first_day, part.quotes) }
  prove every part in parts {
    every day: Date {
      every quotes: List<Quote> {
        if part.first_day <= day <= part.last_day and plan.is_quoted_by(day, quotes) {
          lowers_no_rate(plan, part.quotes) == lowers_no_rate(plan, quotes)
        }
      }
    }
  } by {
    forecast.prices_agree(plan, day, part.quotes, quotes)
  }

  parts.all(part => pays_usual_rates(plan, part.quotes))
}

// Whether each store pays at least the rate that it does at the regular price.
spec fn lowers_no_rate(plan: Plan, quotes: [Quote]) -> Bool {
  every at, quote in quotes {
    quote.percent >= percent_at(plan.stores[at].bands, plan.regular_price)
  }
}

// `quotes` are those of one day.
fn pays_usual_rates(plan: Plan, quotes: [Quote]) -> Bool {
  claim result == lowers_no_rate(plan, quotes)

  earnings_of(plan, quotes).all(row => row.percent >= row.usual_percent)
}
