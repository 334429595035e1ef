// The fields of a discount's form, and the forecast that follows them as they're filled in.
import editing { Draft }
import icons { Icon }
import ../../share/catalog { Book, stores_selling }
import ../../share/discount { Terms }
import ../../share/forecast { Plan, Sale }
import ../../share/money { dollars, Price }
import ../../share/outlook { sale_of }
import ../../src/planner { Overview }
import ./impact { Impact, keeps_rates_beside, plan_without, price_that_keeps_rates }
import ./layout { Field, PriceField }
import ./wording { store_names }

// `replaces` is the id of the saved discount that's being edited, if there is one.
pub view TermsFields(edit draft: Draft<Terms>, book: Book, overview: Overview, replaces: Str = "") {
  live others = plan_without(replaces, book, overview)
  live tip = if @draft.value() is some(terms) { tip_for(@others, sale_of(terms)) } else { none }

  <PriceField label="Sale price" value={edit @draft.price}/>
  <div class="field-row">
    <Field
      label="First day"
      type="date"
      min="{overview.today}"
      value={edit @draft.first_day}
      required
    />
    <Field label="Last day" type="date" value={edit @draft.last_day} required/>
  </div>
  <StoreChoices draft={edit @draft} book={book} overview={overview}/>
  if @tip is some(Tip { price, keeps_every_rate }) {
    <p class="rate-tip">
      <Icon name={icons.lightbulb}/>
      <span>
        "This price drops you into a lower royalty band. "
        <button type="button" class="link" on.click={@draft.price.set(price)}>
          "Try {dollars(price)}"
        </button>
        if keeps_every_rate {
          " to keep every store's rate."
        } else {
          ", but another approved discount will still lower some rates."
        }
      </span>
    </p>
  }
  <div>
    <label>"Note for your manager (optional)" <textarea value={edit @draft.note}></textarea></label>
  </div>
}

data Tip { price: Price, keeps_every_rate: Bool }

fn tip_for(others: Plan, sale: Sale) -> Tip? {
  price = try price_that_keeps_rates(others, sale)
  Tip { price, keeps_every_rate: keeps_rates_beside(others, Sale { ..sale, price }) }
}

view StoreChoices(edit draft: Draft<Terms>, book: Book, overview: Overview) {
  live selling = stores_selling(overview.stores, book.details)

  // A chosen store that has stopped selling the book keeps its box, so that it can be unticked.
  live strays =
    (@draft.stores.value() else []).filter(id => not @selling.any(store => store.id == id))

  <fieldset class="choices" form-part={edit @draft.stores}>
    <legend>"Discount it in"</legend>
    for store in @selling {
      <label>
        <input type="checkbox" value={store.id} checked={edit @draft.stores}/>{store.name}
      </label>
    }
    for id in @strays {
      <label class="danger">
        <input type="checkbox" value={id} checked={edit @draft.stores}/>
        "{store_names(overview.stores, [copy id])} (doesn't sell it)"
      </label>
    }
  </fieldset>
}

pub view Preview(terms: Terms?, book: Book, overview: Overview, replaces: Str = "") {
  <div class="stack">
    <hgroup>
      <h2>"What you'd earn"</h2>
      <p>"Once the stores have matched. The regular price is {dollars(book.details.price)}."</p>
    </hgroup>
    match terms {
      some(entered) if entered.price < book.details.price => {
        <Impact book={book} overview={overview} sale={sale_of(entered)} replaces={replaces}/>
      }
      else => <p class="empty">
        "Choose a lower price, the days and at least one store, and the figures appear here."
      </p>
    }
  </div>
}
