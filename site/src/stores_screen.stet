// Every store's terms. Authors read them here, and managers go on to change them.
import icons { Icon }
import locale
import ../../share/catalog { Store }
import ../../share/money { dollars, percentage }
import ../../share/royalty { Band }
import ../../src/planner
import ../../src/stores
import ./layout { Shell }
import ./trial_sale { TrialSale }

view StoresScreen() at "/stores" in Shell {
  live overview = await Server.planner.overview()

  <title>"Stores"</title>
  <header>
    <hgroup><h1>"Stores"</h1><p>"What each one pays, and whose prices it matches."</p></hgroup>
    if @overview.is_manager {
      <a class="button primary" href="/stores/new"><Icon name={icons.plus}/>"Add a store"</a>
    }
  </header>
  if @overview.stores.is_empty() { <NoStores is_manager={@overview.is_manager}/> }
  <ul class="cards">
    for store in @overview.stores {
      <StoreCard store={store} all_stores={@overview.stores} may_edit={@overview.is_manager}/>
    }
  </ul>
  if not @overview.stores.is_empty() {
    <TrialSale stores={@overview.stores} today={@overview.today}/>
  }
}

pub view NoStores(is_manager: Bool) {
  <div class="empty">
    <Icon name={icons.store}/>
    if is_manager {
      <p>
        "Begin with the stores: what each pays in each price band, and which rivals it matches."
      </p>
      <div class="row">
        <a class="button primary" href="/stores/new">"Add the first store"</a>
        <button on.click={await Server.stores.add_examples()}>"Try five made-up stores"</button>
      </div>
    } else {
      <p>"Your manager hasn't entered any stores yet. You can list your books meanwhile."</p>
    }
  </div>
}

view StoreCard(store: Store, all_stores: [Store], may_edit: Bool) {
  live rivals =
    all_stores.filter(other => store.rivals.has(other.id)).map(other => Text(other.name))

  <li class="card stack store">
    <div class="row">
      <h2>{store.name}</h2>
      if may_edit {
        <a class="button small ghost end" href="/stores/{store.id}" aria-label="Edit {store.name}">
          <Icon name={icons.pencil}/>"Edit"
        </a>
      }
    </div>
    <dl class="rates">
      for at, band in store.bands key at {
        <div>
          <dt>{price_range(store.bands, at)}</dt>
          <dd>
            <span class="meter"><span style.width="{band.percent}%"></span></span>
            <b class="number">{percentage(band.percent)}</b>
          </dd>
        </div>
      }
    </dl>
    <p class="rivals muted">
      <Icon name={icons.corner_down_right}/>
      if @rivals.is_empty() { "Matches no other store" } else { "Matches {locale.list(@rivals)}" }
    </p>
    <p class="delay muted">
      <Icon name={icons.hourglass}/>"Days to go back up: {store.days_to_go_up}"
    </p>
  </li>
}

fn price_range(bands: [Band], at: Int) -> Text {
  from = dollars(bands[at].from)
  match bands.get(at + 1) {
    some(next) => "{from} – {dollars(next.from - 0.01)}"
    none => if at == 0 { "Any price" } else { "{from} and up" }
  }
}
