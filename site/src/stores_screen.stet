// The stores and their terms.
import ../../src/stores
import ./layout { Shell }

view StoresScreen() at "/" in Shell {
  live all_stores = await Server.stores.list()

  <h1>"Stores"</h1>
  if @all_stores.is_empty() { <p class="empty">"There are no stores yet."</p> }
  <ul class="list">
    for store in @all_stores { <li>{store.name}</li> }
  </ul>
}
