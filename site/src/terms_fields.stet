// The fields of a discount's form, and the forecast that follows them as they're filled in.
import editing { Draft }
import ../../share/catalog { Book, stores_selling }
import ../../share/discount { Terms }
import ../../share/money { dollars }
import ../../share/outlook { sale_of }
import ../../src/planner { Overview }
import ./impact { Impact }
import ./layout { Field, PriceField }
import ./rate_tip { RateTip }
import ./wording { store_names }

// `replaces` is the id of the saved discount that's being edited, if there is one.
pub view TermsFields(edit draft: Draft<Terms>, book: Book, overview: Overview, replaces: Str = "") {
  <PriceField label="Sale price" value={edit @draft.price}/>
  <div class="field-row">
    <Field
      label="First day"
      type="date"
      min="{overview.today}"
      value={edit @draft.first_day}
      required
    />
    <Field label="Last day" type="date" value={edit @draft.last_day} required/>
  </div>
  <StoreChoices draft={edit @draft} book={book} overview={overview}/>
  <RateTip
    terms={@draft.value()}
    book={book}
    overview={overview}
    replaces={replaces}
    on.accept={@draft.price.set(value)}
  />
  <div>
    <label>"Note for your manager (optional)" <textarea value={edit @draft.note}></textarea></label>
  </div>
}

view StoreChoices(edit draft: Draft<Terms>, book: Book, overview: Overview) {
  live selling = stores_selling(overview.stores, book.details)

  // A chosen store that has stopped selling the book keeps its box, so that it can be unticked.
  live strays =
    (@draft.stores.value() else []).filter(id => not @selling.any(store => store.id == id))

  <fieldset class="choices" form-part={edit @draft.stores}>
    <legend>"Discount it in"</legend>
    for store in @selling {
      <label>
        <input type="checkbox" value={store.id} checked={edit @draft.stores}/>{store.name}
      </label>
    }
    for id in @strays {
      <label class="danger">
        <input type="checkbox" value={id} checked={edit @draft.stores}/>
        "{store_names(overview.stores, [copy id])} (doesn't sell it)"
      </label>
    }
  </fieldset>
}

pub view Preview(terms: Terms?, book: Book, overview: Overview, replaces: Str = "") {
  <div class="stack">
    <hgroup>
      <h2>"What you'd earn"</h2>
      <p>"Once the stores have matched. The regular price is {dollars(book.details.price)}."</p>
    </hgroup>
    match terms {
      some(entered) if entered.price < book.details.price => {
        <Impact book={book} overview={overview} sale={sale_of(entered)} replaces={replaces}/>
      }
      else => <p class="empty">
        "Choose a lower price, the days and at least one store, and the figures appear here."
      </p>
    }
  </div>
}
