// The search on the Discounts screen.
import calls { Seen }
import test_tabs { BrowserTab, css }
import server/scenarios { move_clock }
import ../../share/days { date, march }
import ../helpers/discount_list { search }
import ../helpers/requests { book_titled, end_early, propose, store_named, withdraw }
import ../helpers/screens { royalties }
import ../helpers/studio { open_studio }
import ../main { play }
import ../stores

with scenarios, test_tabs

fn found(tab: BrowserTab, words: Str) -> List<Text> {
  search(tab, words)
  tab.texts(css("tbody tr:has(.row-link)"))
}

test "the search finds a price as the list shows it" {
  play(() => {
    studio = open_studio()
    (desk, office) = (studio.rosa.open_tab("/discounts"), studio.mara.open_tab("/discounts"))
    expect found(desk, "Free") == ["The Duke's Last Waltz Mar 27 – Mar 31 Free Riverbend Declined"]
    for price in ["$0.99", "0.99"] {
      expect found(desk, price) == ["The Duke's Last Waltz Mar 8 – Mar 14 $0.99 Orchard Approved"]
    }

    expect found(office, "$0.99") == [
      "Kiss of the Cowboy June Okafor Mar 10 – Mar 12 $0.99 Paperlark Waiting",
      "The Duke's Last Waltz Rosa Linden Mar 8 – Mar 14 $0.99 Orchard Approved",
    ]
  })
}

test "the search finds a first day, a last day or a range, with a dash or a hyphen" {
  play(() => {
    tab = open_studio().rosa.open_tab("/discounts")
    for days in ["Mar 18", "Mar 24", "Mar 18 – Mar 24", "Mar 18 - Mar 24", "Mar 18-Mar 24"] {
      expect found(tab, days) == ["A Winter of Letters Mar 18 – Mar 24 $1.99 Orchard Waiting"]
    }
  })
}

test "a finished discount whose store has been removed says so, and is found by that" {
  play(() => {
    studio = open_studio()
    move_clock(24h * 5)
    studio.mara.send(Server.stores.remove(Seen.of(store_named(studio.mara, "Kestrel"))))
    tab = studio.rosa.open_tab("/discounts/{studio.first_discount_of("Harbor Lights")}")
    expect tab.texts(css("h1")) == ["$1.99 in a removed store"]
    expect tab.is_visible("Figured with today's regular price and store terms.")
    expect royalties(tab) == ["$2.79", "$2.09", "$2.79", "$2.59"]

    tab.visit("/discounts")
    expect found(tab, "removed") == ["Harbor Lights Mar 1 – Mar 5 $1.99 a removed store Finished"]
  })
}

test "prices and days sort by their values, and not by their words" {
  play(() => {
    studio = open_studio()
    _ = propose(
      studio.rosa,
      book_titled(studio.rosa, "Scandals Complete"),
      10.99,
      "Orchard",
      march(9),
      march(9),
    )
    tab = studio.rosa.open_tab("/discounts")
    tab.click(css("th button", text: "Price"))
    expect tab.texts(css("tbody td:nth-child(3)"))
      == ["Free", "$0.99", "$1.99", "$1.99", "$2.99", "$9.99", "$10.99"]
    tab.click(css("th button", showing: "Days"))
    expect tab.texts(css("tbody td:nth-child(2)"))[..4]
      == ["Mar 1 – Mar 5", "Mar 8 – Mar 14", "Mar 9", "Mar 12 – Mar 21"]
  })
}

test "whatever a cell shows finds its row, in every column and at every stage" {
  is_manager = each(false, true)
  set_time_limit(2m)
  play(() => {
    studio = open_studio()
    _ = propose(studio.rosa, studio.duke, 3.99, "Orchard", date("2027-12-20"), date("2028-01-05"))
    _ = propose(studio.rosa, studio.duke, 3.99, "Orchard", date("2028-04-03"), date("2028-04-03"))
    withdraw(studio.rosa, studio.winter_sale)
    move_clock(24h * 10)
    end_early(studio.rosa, studio.duke_sale)

    tab = (if is_manager { studio.mara } else { studio.rosa }).open_tab("/discounts")
    rows = found(tab, "")
    cells = tab.texts(css("tbody td:not(.table-actions)"))
    expect rows.size == if is_manager { 9 } else { 8 }
    for at, cell in cells {
      row = rows[at / (cells.size / rows.size)]
      for words in Set.of(cell.split_text(" – ").list() + [cell, cell.replace("–", "-")]) {
        expect found(tab, words).has(row)
      }
    }
  })
}
