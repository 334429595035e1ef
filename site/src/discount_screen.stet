// One discount: its terms, what it does to the book's earnings, and what can be done with it.
import calls
import icons { Icon }
import widgets/dialog
import ../../share/discount { Stage }
import ../../share/money { dollars }
import ../../share/outlook { sale_for }
import ../../src/discounts
import ../../src/planner
import ../../src/reviews { Review }
import ./cover { Cover }
import ./decision_form { DecisionForm }
import ./history { History }
import ./impact { Impact }
import ./layout { Shell }
import ./opened_version { opening }
import ./stage_badge { StageBadge }
import ./wording { days_of, sale_price, store_names }

view DiscountScreen(id: Text) at "/discounts/{id}" in Shell {
  live review = await Server.reviews.one(id)
  live overview = await Server.planner.overview()
  live discount = @review.discount
  live book = @review.book
  live stage = @discount.stage(@overview.today)
  live opened = opening(@review, @overview.is_manager)

  <title>"{sale_price(@discount.terms.price)}: {@book.details.title}"</title>
  <header class="book-header">
    <Cover book={@book} shelf={@overview.books}/>
    <hgroup>
      <p>
        <a href="/books/{@book.id}?day={@discount.terms.first_day}&with_waiting={@stage is :waiting}">
          {@book.details.title}
        </a>
        " by {@book.author}"
      </p>
      <h1>
        "{sale_price(@discount.terms.price)} in {store_names(@overview.stores, @discount.terms.stores)}"
      </h1>
      <p class="when">
        <StageBadge stage={@stage}/>" "
        <b>{days_of(@discount, @overview.today)}</b>
        " · regular price {dollars(@book.details.price)}"
      </p>
    </hgroup>
    <ActionButtons review={@review} ends_today={@discount.last_day() == @overview.today}/>
  </header>
  if @stage is :missed {
    <p class="alert warning">
      "Its first day passed before anyone decided, so it needs new dates."
    </p>
  }
  <div class="figures-and-aside">
    <div class="stack">
      if not @discount.terms.note.is_blank() {
        <blockquote class="note">{@discount.terms.note}</blockquote>
      }
      <hgroup><h2>"Earnings per copy"</h2><p>{caption(@stage)}</p></hgroup>
      <Impact book={@book} overview={@overview} sale={sale_for(@discount)} replaces={id}/>
    </div>
    <div class="stack">
      if @review.allowed.has(:decline) {
        <DecisionForm review={@review} overview={@overview} opened={@opened}/>
      }
      <div class="card stack">
        <h2>"History"</h2><History entries={@review.history} overview={@overview}/>
      </div>
    </div>
  </div>
}

table caption(stage: Stage) -> Str {
  :waiting               => "If this is approved, once the stores have matched."
  :scheduled or :running => "Once the stores have matched."
  :finished              => "Figured with today's regular price and store terms."
  _                      => "This discount won't run as it stands. These are the figures if it did."
}

view ActionButtons(review: Review, ends_today: Bool) {
  live decision = calls.deciding_on(review.discount)

  if review.allowed.has(:withdraw) {
    <button
      class="ghost"
      on.click={
        detail = "It comes off the calendar. You can edit it and send it again later."
        if await dialog.confirm("Withdraw this discount?", detail: detail, accept: "Withdraw it") {
          await Server.discounts.withdraw(@decision.seen)
        }
      }
    >
      <Icon name={icons.undo_2}/>"Withdraw"
    </button>
  }
  if review.allowed.has(:revise) {
    <a class="button" href="/discounts/{review.discount.id}/edit">
      <Icon name={icons.pencil}/>"Edit"
    </a>
  }
  if review.allowed.has(:end_early) and not ends_today {
    <button
      on.click={
        detail = "Today will be its last day. This can't be undone."
        if await dialog.confirm(
          "End this discount early?",
          detail: detail,
          accept: "End it today",
          is_destructive: true,
        ) {
          await Server.discounts.end_early(@decision.seen)
        }
      }
    >
      "End early"
    </button>
  }
}
