// The screens where a manager adds a store, and changes its terms.
import calls
import editing { Draft }
import icons { Icon }
import router
import widgets/dialog
import ../../share/catalog { Store }
import ../../src/stores { BandRow, StoreForm }
import ./layout { Field, Shell }
import ./store_picker { StorePicker }

view NewStore() at "/stores/new" in Shell {
  live all_stores = await Server.stores.list()
  var draft = Draft<StoreForm>.blank()

  <title>"Add a store"</title>
  <h1>"Add a store"</h1>
  <form
    class="card editor"
    edits={edit @draft}
    key={1}
    on.submit={
      _ = await Server.stores.add(form)
      router.push("/stores")
    }
  >
    <StoreFields draft={edit @draft} others={@all_stores}/>
    <footer>
      <button class="primary">"Add store"</button>
      <button type="button" on.click={router.push("/stores")}>"Cancel"</button>
    </footer>
  </form>
}

view EditStore(id: Text) at "/stores/{id}" in Shell {
  live all_stores = await Server.stores.list()
  live saved = await Server.stores.to_edit(id)
  var draft = Draft.of(@saved.form)

  <title>{@saved.store.name}</title>
  <header><h1>{@saved.store.name}</h1><RemoveButton store={@saved.store}/></header>
  <form
    class="card editor"
    edits={edit @draft}
    key={id}
    on.submit={
      await Server.stores.update(id, form)
      router.push("/stores")
    }
  >
    <StoreFields draft={edit @draft} others={@all_stores.filter(store => store.id != id)}/>
    <footer>
      <button class="primary">"Save"</button>
      <button type="button" on.click={router.push("/stores")}>"Cancel"</button>
    </footer>
  </form>
}

view RemoveButton(store: Store) {
  live decision = calls.deciding_on(store)

  <button
    class="ghost"
    on.click={
      detail = "It will leave every author's charts, and no store will match it any more."
      if await dialog.confirm(
        "Remove {store.name}?",
        detail: detail,
        accept: "Remove",
        is_destructive: true,
      ) {
        await Server.stores.remove(@decision.seen)
        router.replace("/stores")
      }
    }
  >
    <Icon name={icons.trash_2}/>"Remove store"
  </button>
}

view StoreFields(edit draft: Draft<StoreForm>, others: [Store]) {
  <Field label="Name" value={edit @draft.name} required autocomplete="off"/>
  <fieldset class="bands">
    <legend>"Royalty by price band"</legend>
    <div class="band">
      <span>"From"</span>
      <span class="fixed">"$0.00"</span>
      <span class="pays">"pays"</span>
      <PercentField aria-label="Royalty in band 1" value={edit @draft.base_percent}/>
    </div>
    for i, row in @draft.higher_bands {
      <BandFields
        number={i + 2}
        band={edit @draft.higher_bands[i]}
        on.remove={_ = @draft.higher_bands.remove(i)}
      />
    }
    // A saved band's id is never negative, so these can't clash with one.
    <button
      type="button"
      class="small"
      on.click={@draft.higher_bands.add().id.set(-1 - Random.below(1 << 50))}
    >
      <Icon name={icons.plus}/>"Add a band"
    </button>
    <small class="muted">"Each band runs up to a cent below the next one."</small>
  </fieldset>
  <StorePicker
    label="Rivals that it matches"
    hint="When one of these sells a book for less, this store drops to the same price."
    stores={others}
    chosen={edit @draft.rivals}
  />
  <div>
    <label>
      "Days to go back up"
      <input
        aria-label="Days to go back up"
        inputmode="numeric"
        required
        value={edit @draft.days_to_go_up}
      />
      <small>
        "How long it keeps a matched price after the rival's last day with it, from 0 to 30."
      </small>
    </label>
  </div>
}

view BandFields(number: Int, edit band: Draft<BandRow>, on.remove) {
  <div class="band">
    <span>"From"</span>
    <div>
      <label>
        <span class="input">
          <span>"$"</span>
          <input
            aria-label="Lowest price in band {number}"
            inputmode="decimal"
            required
            value={edit @band.from}
          />
        </span>
      </label>
    </div>
    <span class="pays">"pays"</span>
    <PercentField aria-label="Royalty in band {number}" value={edit @band.percent}/>
    <button
      type="button"
      class="ghost icon"
      aria-label="Remove band {number}"
      on.click={on.remove()}
    >
      <Icon name={icons.x}/>
    </button>
  </div>
}

view PercentField(...input) {
  <div>
    <label>
      <span class="input"><input inputmode="decimal" required .../><span>"%"</span></span>
    </label>
  </div>
}
