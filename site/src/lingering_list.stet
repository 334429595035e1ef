// How long one sale's price stays in each store.

pub data Stay { key store_id: Text, store: Text, how_long: Text }

pub view LingeringList(title: Str, stays: [Stay]) {
  <div class="stays lingering">
    <h3>{title}</h3>
    <ul>
      for stay in stays { <li><b>{stay.store}</b>" {stay.how_long}"</li> }
    </ul>
  </div>
}
