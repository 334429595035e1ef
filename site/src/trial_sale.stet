// A place to try a price in one store and watch the others follow. Nothing here is saved.
import time { Date }
import ../../share/catalog { RegularPrice, Store }
import ../../share/forecast { Plan, Sale }
import ../../share/money { Price }
import ./earnings { earnings_of }
import ./earnings_table { EarningsTable }
import ./layout { PriceField }
import ./lingering_list { LingeringList, Stay }
import ./match_map { MatchMap }

pub view TrialSale(stores: List<Store>, today: Date) {
  var regular_price: RegularPrice? = 4.99
  var sale_price: Price? = 0.99
  var store_id = stores.first()?.id else ""
  live plan = trial_plan(stores, @regular_price, @sale_price, @store_id, today)

  <section class="stack">
    <hgroup>
      <h2>"Try a sale"</h2><p>"Drop the price in one store, and see how far it travels."</p>
    </hgroup>
    <div class="field-row">
      <PriceField label="Regular price" value={edit @regular_price}/>
      <PriceField label="Sale price" value={edit @sale_price}/>
      <label>
        "Discounted in"
        <select value={edit @store_id}>
          for store in stores { <option value={store.id}>{store.name}</option> }
        </select>
      </label>
    </div>
    if @plan is some(plan) {
      quotes = plan.quotes_on(today)
      <div class="map-and-table" class.many={plan.stores.size > 7}>
        <MatchMap plan={plan} quotes={quotes}/>
        <EarningsTable
          label="Earnings in this sale"
          rows={earnings_of(plan, quotes)}
          today={today}
        />
      </div>
      <LingeringList title="After the sale, its price lingers for" stays={stays_in(plan)}/>
    } else {
      <p class="empty">
        "Enter two prices such as 2.99, choose a store, and the figures appear here."
      </p>
    }
  </section>
}

fn stays_in(plan: Plan) -> List<Stay> {
  tail = plan.tail_of(plan.sales[0])
  List.filled_by(plan.stores.size, at => {
    days = time.days_between(tail.sale.last_day, tail.last_days[at])
    Stay {
      store_id: plan.stores[at].id,
      store: plan.stores[at].name,
      how_long: days.with_noun("day", "days"),
    }
  })
}

fn trial_plan(
  stores: [Store],
  regular_price: RegularPrice?,
  sale_price: Price?,
  store_id: Str,
  day: Date,
) -> Plan? {
  store = try stores.first_where(it => it.id == store_id)
  sale = Sale { price: try sale_price, stores: [copy store.id], first_day: day, last_day: day }
  Plan { stores, regular_price: try regular_price, sales: [sale] }
}
