// What one discount does to a book's earnings. An author sees this as she types, and her manager
// sees the same when deciding.
import time { Date }
import widgets/tabs
import ../../share/catalog { Book }
import ../../share/forecast { Plan, Sale, Tail }
import ../../share/money { dollars }
import ../../share/outlook { day_count, periods, plan_for }
import ../../src/planner { Overview }
import ./earnings { Earnings, earnings_of }
import ./earnings_table { EarningsTable }
import ./lingering_list { LingeringList, Stay }
import ./wording { day_name, day_range }

// `replaces` is the id of the saved discount that the sale stands for, if there is one.
pub view Impact(book: Book, overview: Overview, sale: Sale, replaces: Str = "") {
  var picked: Date? = none
  live others = plan_without(replaces, book, overview)
  live scope = scope_of(@others, sale)
  live stays = stays_of(@scope.plan, @scope.tail, overview.today)
  live parts = periods(@scope.plan, @scope.first_day, @scope.last_day)
  live shown = @parts.first_where(part => part.first_day == @picked) else @parts[0]
  live rows = earnings_of(@scope.plan, @shown.quotes)

  <div class="stack impact">
    if overlap(@others, @scope.first_day, @scope.last_day) is some(verb) {
      <p class="alert">
        "Another approved discount {verb} on some of these days. It's counted here, and the lowest price wins."
      </p>
    }
    if not @stays.is_empty() {
      <LingeringList title="After its last day, this price lingers in" stays={@stays}/>
    }
    if @parts.size == 1 {
      <Figures
        rows={@rows}
        days={day_count(@shown.first_day, @shown.last_day)}
        today={overview.today}
      />
    } else {
      <tabs.Tabs
        id="parts"
        aria-label="Days"
        items={@parts}
        selected={@shown}
        on.select={@picked = value.first_day}
      >
        view label(part) { "{day_range(part.first_day, part.last_day, overview.today)}" }
      </tabs.Tabs>
      <tabs.Panel id="parts">
        <Figures
          rows={@rows}
          days={day_count(@shown.first_day, @shown.last_day)}
          today={overview.today}
        />
      </tabs.Panel>
    }
  </div>
}

// The book's plan with all its approved discounts but the one that has this id.
pub fn plan_without(id: Str, book: Book, overview: Overview) -> Plan {
  plan_for(book, overview.stores, overview.discounts.filter(it => it.id != id), overview.today)
}

// The plan and the days that `Impact` shows for a sale. The tip's promise is about the same ones.
pub data Scope { plan: Plan, tail: Tail, first_day: Date, last_day: Date }

// The sale is counted beside the others, and followed through its last lingering day.
pub fn scope_of(others: Plan, sale: Sale) -> Scope {
  plan = Plan { ..others, sales: others.sales + [sale] }
  tail = plan.tail_of(sale)
  Scope { first_day: sale.first_day, last_day: tail.last_day(), plan, tail }
}

// What the book's other discounts do on these days, if anything.
fn overlap(others: Plan, first_day: Date, last_day: Date) -> Text? {
  if others.sales.any(other => other.first_day <= last_day and first_day <= other.last_day) {
    return "runs"
  }

  if others.tails(first_day, last_day).any(tail => first_day <= tail.last_day()) {
    return "lingers"
  }

  none
}

// The stores in which the sale lingers.
fn stays_of(plan: Plan, tail: Tail, today: Date) -> List<Stay> {
  var stays = List<Stay>()
  for at, store in plan.stores {
    until = tail.last_days[at]
    if tail.sale.last_day < until {
      stays.push(Stay {
        store_id: store.id,
        store: store.name,
        how_long: "until {day_name(until, today)}",
      })
    }
  }

  stays
}

view Figures(rows: List<Earnings>, days: Int, today: Date) {
  live matched = rows.count(row => row.cause is :matched)
  live lingering = rows.count(row => row.cause is :lingering)

  <div class="stack">
    <dl class="stats">
      <div>
        <dt>"Stores on sale"</dt>
        <dd>"{rows.count(row => row.cause is not :regular)} of {rows.size}"</dd>
        if @matched > 0 {
          <dd class="warning">"{@matched} by matching"</dd>
        } else if @lingering == 0 {
          <dd>"None by matching"</dd>
        }
        if @lingering > 0 { <dd class="warning">"{@lingering} lingering"</dd> }
      </div>
      if rows.min_by(row => row.royalty) is some(least) {
        <div>
          <dt>"Least per copy"</dt><dd>{dollars(least.royalty)}</dd><dd>"In {least.store}"</dd>
        </div>
      }
      <div><dt>"These figures hold for"</dt><dd>{days.with_noun("day", "days")}</dd></div>
    </dl>
    <EarningsTable label="Earnings during this discount" rows={rows} today={today}/>
  </div>
}
