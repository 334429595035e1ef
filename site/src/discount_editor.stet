// The screens where an author proposes a discount, and edits one.
import editing { Draft }
import router
import time { Date }
import widgets/toasts
import ../../share/catalog { Book }
import ../../share/days { shifted }
import ../../share/discount { refusal, Terms }
import ../../src/discounts
import ../../src/planner { Overview }
import ./books_screen { NoBooks }
import ./layout { Shell }
import ./stores_screen { NoStores }
import ./terms_fields { Preview, TermsFields }

view NewDiscount(edit book: Text = "", day: Date? = none) at "/discounts/new" in Shell {
  live overview = await Server.planner.overview()
  live own_books = @overview.books.filter(it => it.is_mine)
  live found = @own_books.first_where(it => it.id == @book or @book.is_empty())

  // Once the address names the first book, the form can't pass to the next if that's removed.
  task name_the_book {
    run while @book.is_empty() and @found is not none

    @book = @found?.id else ""
  }

  <title>"Propose a discount"</title>
  <h1>"Propose a discount"</h1>
  if @overview.stores.is_empty() {
    <NoStores is_manager={@overview.is_manager}/>
  } else if @found is some(chosen) {
    first_day = max(day else shifted(@overview.today, 7), @overview.today)
    <ProposalForm
      book={chosen}
      own_books={@own_books}
      first_day={first_day}
      overview={@overview}
      on.switch={@book = value}
    />
  } else if @own_books.is_empty() {
    <NoBooks is_manager={@overview.is_manager}/>
  } else {
    <div class="empty">
      <p>"That book isn't here. It may have been removed."</p>
      <a class="button" href="/books">"Choose another"</a>
    </div>
  }
}

view ProposalForm(
  book: Book,
  own_books: [Book],
  first_day: Date,
  overview: Overview,
  on.switch: Text,
) {
  var draft = Draft<Terms>.blank().preset((edit new) => {
    new.first_day.set(first_day)
    new.last_day.set(shifted(first_day, 6))
  })

  <div class="form-and-figures">
    <form
      class="card"
      edits={edit @draft}
      key={1}
      on.submit={
        id = await Server.discounts.propose(book.id, form)
        toasts.show("Sent to your manager.", kind: :success)
        router.replace("/discounts/{id}")
      }
    >
      <label>
        "Book"
        <select value={book.id} on.change={on.switch(value)}>
          for option in own_books {
            <option value={option.id}>{option.details.title}</option>
          }
        </select>
      </label>
      <TermsFields draft={edit @draft} book={book} overview={overview}/>
      <footer>
        <button class="primary">"Send for approval"</button>
        <button type="button" on.click={router.push("/books/{book.id}")}>"Cancel"</button>
      </footer>
    </form>
    <Preview terms={@draft.value()} book={book} overview={overview}/>
  </div>
}

view EditDiscount(id: Text) at "/discounts/{id}/edit" in Shell {
  live overview = await Server.planner.overview()
  live discount = await Server.discounts.one(id)
  live stage = @discount.stage(@overview.today)
  var draft = Draft.of(@discount.terms)

  book = @overview.books.first_where(it => it.id == @discount.book_id) else return

  <title>"Edit a discount"</title>
  <hgroup><h1>"Edit a discount"</h1><p>{book.details.title}</p></hgroup>
  if refusal(:revise, @stage) is some(reason) {
    <p class="alert danger">"{reason} It can't be edited now."</p>
  } else if @stage is :scheduled {
    <p class="alert warning">
      "This discount has been approved. Any change sends it back to your manager."
    </p>
  }
  <div class="form-and-figures">
    <form
      class="card"
      edits={edit @draft}
      key={id}
      on.submit={
        await Server.discounts.revise(id, form)
        router.push("/discounts/{id}")
      }
    >
      <TermsFields draft={edit @draft} book={book} overview={@overview} replaces={id}/>
      <footer>
        <button class="primary">"Send for approval"</button>
        <button type="button" on.click={router.push("/discounts/{id}")}>"Cancel"</button>
      </footer>
    </form>
    <Preview terms={@draft.value()} book={book} overview={@overview} replaces={id}/>
  </div>
}
