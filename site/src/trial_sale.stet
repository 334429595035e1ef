// A place to try a price in one store and watch the others follow. Nothing here is saved.
import time { Date }
import ../../share/catalog { RegularPrice, Store }
import ../../share/forecast { Plan, Sale }
import ../../share/money { Price }
import ./earnings { earnings_of }
import ./earnings_table { EarningsTable }
import ./layout { PriceField }
import ./match_map { MatchMap }

pub view TrialSale(stores: List<Store>, today: Date) {
  var regular_price: RegularPrice = 4.99
  var sale_price: Price = 0.99
  var store_id = stores.first()?.id else ""
  live sale = Sale {
    price: @sale_price,
    stores: [copy @store_id],
    first_day: today,
    last_day: today,
  }

  live plan = Plan { stores, regular_price: @regular_price, sales: [copy @sale] }
  live quotes = @plan.quotes_on(today)

  <section class="stack">
    <hgroup>
      <h2>"Try a sale"</h2><p>"Drop the price in one store, and see how far it travels."</p>
    </hgroup>
    <div class="field-row">
      <PriceField label="Regular price" value={edit @regular_price}/>
      <PriceField label="Sale price" value={edit @sale_price}/>
      <label>
        "Discounted in"
        <select value={edit @store_id}>
          for store in stores { <option value={store.id}>{store.name}</option> }
        </select>
      </label>
    </div>
    <div class="map-and-table" class.many={@plan.stores.size > 7}>
      <MatchMap plan={@plan} quotes={@quotes}/>
      <EarningsTable label="Earnings in this sale" rows={earnings_of(@plan, @quotes)}/>
    </div>
  </section>
}
