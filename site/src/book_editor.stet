// The screens where an author adds a book, and changes one.
import calls
import editing { Draft }
import icons { Icon }
import router
import widgets/dialog
import ../../share/catalog { Book, BookDetails, is_pricing_edit, Store }
import ../../src/books
import ../../src/planner { Overview }
import ../../src/stores
import ./layout { Field, PriceField, Shell }
import ./store_picker { StorePicker }
import ./wording { days_of, sale_price, store_names }

view NewBook() at "/books/new" in Shell {
  live all_stores = await Server.stores.list()
  var draft = Draft<BookDetails>.blank()

  <title>"Add a book"</title>
  <h1>"Add a book"</h1>
  <form
    class="card editor"
    edits={edit @draft}
    key={1}
    on.submit={
      id = await Server.books.add(form)
      router.replace("/books/{id}")
    }
  >
    <BookFields draft={edit @draft} all_stores={@all_stores}/>
    <footer>
      <button class="primary">"Add book"</button>
      <button type="button" on.click={router.push("/books")}>"Cancel"</button>
    </footer>
  </form>
}

view EditBook(id: Text) at "/books/{id}/edit" in Shell {
  live overview = await Server.planner.overview()
  live book = await Server.books.one(id)
  var draft = Draft.of(@book.details)

  <title>{@book.details.title}</title>
  <header><h1>{@book.details.title}</h1><RemoveButton book={@book}/></header>
  <form
    class="card editor"
    edits={edit @draft}
    key={id}
    on.submit={
      await Server.books.update(id, form)
      router.push("/books/{id}")
    }
  >
    <BookFields draft={edit @draft} all_stores={@overview.stores}/>
    if @draft.value() is some(details)
        and is_pricing_edit(@book.details, details, @overview.stores) {
      <ApprovalsAtStake book_id={id} overview={@overview}/>
    }
    <footer>
      <button class="primary">"Save"</button>
      <button type="button" on.click={router.push("/books/{id}")}>"Cancel"</button>
    </footer>
  </form>
}

view ApprovalsAtStake(book_id: Str, overview: Overview) {
  live approved = overview.discounts
    .filter(it => it.book_id == book_id and it.stage(overview.today) is :scheduled)
    .sorted_by(it => it.terms.first_day)

  if not @approved.is_empty() {
    <div class="alert warning" role="alert">
      <div>
        <p>"If you save this, these discounts will need approval again:"</p>
        <ul>
          for discount in @approved {
            stores = store_names(overview.stores, discount.terms.stores)
            <li>
              "{sale_price(discount.terms.price)} in {stores}, {days_of(discount, overview.today)}"
            </li>
          }
        </ul>
      </div>
    </div>
  }
}

view RemoveButton(book: Book) {
  live decision = calls.deciding_on(book.details)

  <button
    class="ghost"
    on.click={
      detail = "Its past discounts will be removed with it."
      if await dialog.confirm(
        "Remove {book.details.title}?",
        detail: detail,
        accept: "Remove",
        is_destructive: true,
      ) {
        await Server.books.remove(book.id, @decision.seen)
        router.replace("/books")
      }
    }
  >
    <Icon name={icons.trash_2}/>"Remove book"
  </button>
}

view BookFields(edit draft: Draft<BookDetails>, all_stores: [Store]) {
  <Field label="Title" value={edit @draft.title} required autocomplete="off"/>
  <Field label="Series (optional)" value={edit @draft.series} autocomplete="off"/>
  <PriceField label="Regular price" value={edit @draft.price}/>
  <StorePicker
    label="Not sold in"
    hint="Leave this empty if every store has the book. A store that doesn't can't pass a price on."
    stores={all_stores}
    chosen={edit @draft.not_sold_in}
  />
}
