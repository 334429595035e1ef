// The tip that offers an author a price in a better royalty band.
import test_tabs { BrowserTab, css }
import server/scenarios { wait }
import ../../share/catalog { BookDetails }
import ../../share/days { march }
import ../../share/money { Price }
import ../books
import ../helpers/requests { approve_now, book_titled, edit_book, propose, store_named }
import ../helpers/screens { enter_sale, royalties }
import ../helpers/studio { open_slow_studio, open_studio, Studio }
import ../main { play }

with scenarios, test_tabs

const keeps = "Try $2.99 to keep every store's rate."
const warns = "Try $2.99, but another approved discount will still lower some rates."

fn open_form(studio: Studio) -> BrowserTab {
  tab = studio.rosa.open_tab("/discounts/new?book={studio.duke}")
  tab.click("Riverbend")
  tab
}

// Enters $1.99 for these days of March, and returns how the tip ends.
fn tip_for(tab: BrowserTab, first: Int, last: Int) -> Text {
  enter_sale(tab, "1.99", "{march(first)}", "{march(last)}")
  ending(tab)
}

fn ending(tab: BrowserTab) -> Text {
  [tip] = tab.texts(css(".rate-tip")) else panic("there should be one tip")
  tip.strip_prefix("This price drops you into a lower royalty band. ") else panic("it reads {tip}")
}

test "the tip promises no rate that another approved discount takes away" {
  play(() => {
    studio = open_studio()

    // This one is only waiting.
    _ = propose(studio.rosa, studio.duke, 0.99, "Orchard", march(15), march(21))
    tab = open_form(studio)
    expect tip_for(tab, 8, 14) == warns and tip_for(tab, 14, 20) == warns
    expect tip_for(tab, 15, 21) == keeps
    tab.click("Try $2.99")
    expect royalties(tab) == ["$3.49", "$1.56", "$2.09", "$2.09", "$1.94"]
  })
}

test "the tip leaves out the saved version of the discount that's being edited" {
  play(() => {
    studio = open_studio()
    tab = studio.rosa.open_tab("/discounts/{studio.duke_sale}/edit")
    expect tip_for(tab, 8, 14) == keeps
  })
}

test "the tip counts the lingering days of both discounts" {
  play(() => {
    tab = open_form(open_slow_studio())
    expect tip_for(tab, 23, 26) == warns and tip_for(tab, 2, 2) == warns
    expect tip_for(tab, 24, 26) == keeps and tip_for(tab, 1, 1) == keeps
  })
}

test "the tip follows the stores that sell the book, and goes once it's taken" {
  play(() => {
    rosa = open_studio().rosa
    scandals = book_titled(rosa, "Scandals Complete")
    tab = rosa.open_tab("/discounts/new?book={scandals}")
    tab.click("Kestrel")
    enter_sale(tab, "0.99", "2027-04-01", "2027-04-03")
    expect ending(tab) == keeps

    nightstand = store_named(rosa, "Nightstand").id
    edit_book(rosa, scandals, book => book.not_sold_in.push(nightstand))
    wait(5s)
    expect ending(tab) == "Try $1.99 to keep every store's rate."
    tab.click("Try $1.99")
    expect tab.count(css(".rate-tip")) == 0
    expect royalties(tab) == ["$9.09", "$6.81", "$4.54", "$1.39"]
  })
}

test "there's no tip if only the regular price would keep the rates" {
  play(() => {
    rosa = open_studio().rosa
    book = rosa.send(Server.books.add(BookDetails { title: "A Novella", price: 2.99 }))
    tab = rosa.open_tab("/discounts/new?book={book}")
    tab.click("Orchard")
    tab.type("Sale price", "0.99")
    expect royalties(tab) == ["$0.69", "$1.56", "$0.34", "$0.44", "$0.39"]
    expect tab.count(css(".lower-band")) == 3 and tab.count(css(".rate-tip")) == 0
  })
}

const store_names: [Str] = ["Orchard", "Paperlark", "Riverbend", "Kestrel", "Nightstand"]
const low_prices: [Price] = [0, 0.99, 1.99, 2.99]

type StoreAt = Int where 0 <= it <= 4
type PriceAt = Int where 0 <= it <= 3
type FirstDay = Int where 1 <= it <= 27
type MoreDays = Int where 0 <= it <= 4
data Offer { store: StoreAt, price: PriceAt, first: FirstDay, more_days: MoreDays }

fn shows_a_lower_rate(tab: BrowserTab) -> Bool {
  tab.count(css(".lower-band")) > 0 or tab.texts(css("[role=tab]")).any(days => {
    tab.click(css("[role=tab]", text: days))
    tab.count(css(".lower-band")) > 0
  })
}

test "the tip warns just when the preview at its price has a lower rate on some day" (
  is_slow: Bool,
  is_editing: Bool,
  approved: Offer,
  typed: Offer,
) {
  play(() => {
    studio = if is_slow { open_slow_studio() } else { open_studio() }
    approve_now(
      studio.mara,
      propose(
        studio.rosa,
        studio.duke,
        low_prices[approved.price],
        store_names[approved.store],
        march(approved.first),
        march(approved.first + approved.more_days),
      ),
    )

    tab = studio.rosa.open_tab(
      if is_editing {
        "/discounts/{studio.duke_sale}/edit"
      } else {
        "/discounts/new?book={studio.duke}"
      }
    )
    if not tab.is_checked(store_names[typed.store]) { tab.click(store_names[typed.store]) }
    last = typed.first + typed.more_days
    enter_sale(tab, "{low_prices[typed.price]}", "{march(typed.first)}", "{march(last)}")

    [tip] = tab.texts(css(".rate-tip")) else return
    tab.click(css(".rate-tip button"))
    expect tip.ends_with(
      if shows_a_lower_rate(tab) {
        ", but another approved discount will still lower some rates."
      } else {
        " to keep every store's rate."
      }
    )
  })
}
