// What a book earns while its stores are going back up.
import test_tabs { BrowserTab, css }
import server/scenarios { move_clock }
import ../../share/days { march }
import ../helpers/accounts { signed_in }
import ../helpers/requests {
  approve_now, book_titled, discounts_of, edit_book, end_early, propose, reprice_book, store_named,
}
import ../helpers/screens { bars, royalties }
import ../helpers/studio { harbor_lights, open_slow_studio }
import ../main { play }

with scenarios, test_tabs

fn reasons(tab: BrowserTab) -> List<Text> { tab.texts(css(".earnings small")) }

// Goes to a day of March on the book's screen.
fn choose(tab: BrowserTab, day: Int) -> BrowserTab {
  tab.type("Day", "{march(day)}")
  copy tab
}

test "two overlapping discounts each linger, and the table and the chart agree" {
  play(() => {
    studio = open_slow_studio()
    tab = studio.rosa.open_tab("/books/{studio.duke}")
    expect royalties(choose(tab, 15)) == ["$3.49", "$1.56", "$0.34", "$0.44", "$0.39"]
    expect reasons(tab)[2..]
      == ["Lingers until Mar 17", "Lingers until Mar 19", "Lingers until Mar 23"]
    expect royalties(choose(tab, 18)) == ["$3.49", "$1.56", "$2.09", "$0.44", "$0.39"]
    expect reasons(tab)[2..]
      == ["Matches Paperlark", "Lingers until Mar 19", "Lingers until Mar 23"]
    expect tab.texts(css(".map .lingering .price")) == ["$0.99", "$0.99"]
    expect tab.texts(css(".earnings .royalty.lingering")) == ["$0.44", "$0.39"]
    expect royalties(choose(tab, 24)) == ["$3.49", "$2.61", "$2.09", "$2.09", "$1.94"]
    expect reasons(tab)[2..]
      == ["Lingers until Mar 24", "Lingers until Mar 26", "Lingers until Mar 30"]
    expect royalties(choose(tab, 31)) == ["$3.49", "$2.61", "$3.49", "$3.49", "$3.24"]

    expect bars(tab, "Orchard")[2..] == ["Mar 15 – Apr 25: $3.49 a copy at $4.99. Regular price."]
    expect bars(tab, "Paperlark")[1..] == [
      "Mar 12 – Mar 21: $1.56 a copy at $2.99. Discounted here.",
      "Mar 22 – Apr 25: $2.61 a copy at $4.99. Regular price.",
    ]
    expect bars(tab, "Riverbend")[2..] == [
      "Mar 15 – Mar 17: $0.34 a copy at $0.99. Lingers until Mar 17.",
      "Mar 18 – Mar 21: $2.09 a copy at $2.99. Matches Paperlark.",
      "Mar 22 – Mar 24: $2.09 a copy at $2.99. Lingers until Mar 24.",
      "Mar 25 – Apr 25: $3.49 a copy at $4.99. Regular price.",
    ]
    expect bars(tab, "Kestrel")[2..] == [
      "Mar 15 – Mar 19: $0.44 a copy at $0.99. Lingers until Mar 19.",
      "Mar 20 – Mar 21: $2.09 a copy at $2.99. Matches Paperlark via Riverbend.",
      "Mar 22 – Mar 26: $2.09 a copy at $2.99. Lingers until Mar 26.",
      "Mar 27 – Apr 25: $3.49 a copy at $4.99. Regular price.",
    ]
    expect bars(tab, "Nightstand")[2..] == [
      "Mar 15 – Mar 23: $0.39 a copy at $0.99. Lingers until Mar 23.",
      "Mar 24 – Mar 30: $1.94 a copy at $2.99. Lingers until Mar 30.",
      "Mar 31 – Apr 25: $3.24 a copy at $4.99. Regular price.",
    ]
    expect tab.count(css(".stretch.lingering")) == 6
    expect tab.texts(css(".legend .lingering")) == ["Lingering price"]

    approve_now(
      studio.mara,
      propose(studio.rosa, studio.duke, 0.99, "Paperlark", march(16), march(16)),
    )
    tab.reload()
    expect reasons(choose(tab, 16))[2] == "Matches Paperlark"
    expect reasons(choose(tab, 17))[2] == "Lingers until Mar 19"
  })
}

test "a waiting discount lingers only where it's counted" {
  play(() => {
    _ = open_slow_studio()
    june = signed_in("june")
    tab = june.open_tab("/books/{book_titled(june, "Kiss of the Cowboy")}")
    expect royalties(choose(tab, 21))[4] == "$2.59"
    tab.click("Count waiting discounts")
    expect royalties(tab)[4] == "$0.39"

    tab.visit("/?day=2027-03-21")
    expect tab.is_visible("Every book is at its regular price.")
    tab.click("Count waiting discounts")
    expect tab.texts(css(".on-sale .lingering")) == ["Nightstand Lingers until Mar 21", "$0.39"]
  })
}

test "a discount that's ended early lingers from its new last day, and never above the regular price" {
  play(() => {
    rosa = open_slow_studio().rosa
    harbor = harbor_lights(rosa)
    tab = rosa.open_tab("/books/{harbor}")
    expect royalties(choose(tab, 6))[3..] == ["$2.79", "$0.79"]
    expect reasons(tab)[4] == "Lingers until Mar 9"

    move_clock(48h)
    end_early(rosa, discounts_of(rosa, harbor)[0].id)
    tab.reload()
    expect royalties(choose(tab, 7))[4] == "$0.79" and royalties(choose(tab, 8))[4] == "$2.59"

    move_clock(24h)
    tab.visit("/discounts/{discounts_of(rosa, harbor)[0].id}")
    expect tab.texts(css(".when .badge")) == ["Finished"] and not tab.is_visible("End early")
    reprice_book(rosa, harbor, 4.99)
    tab.visit("/books/{harbor}")
    expect royalties(tab)[3..] == ["$3.49", "$0.79"]
    reprice_book(rosa, harbor, 1.49)
    tab.reload()
    expect royalties(tab)[4] == "$0.59" and reasons(tab)[4] == "Regular price"
  })
}

test "two stores that match each other go back up together, if both sell the book" {
  play(() => {
    studio = open_slow_studio()
    studio.add_rival("Kestrel", "Nightstand")
    tab = studio.rosa.open_tab("/books/{studio.duke}")
    expect reasons(choose(tab, 15))[2..]
      == ["Lingers until Mar 17", "Lingers until Mar 23", "Lingers until Mar 23"]

    harbor = harbor_lights(studio.rosa)
    tab.visit("/books/{harbor}")
    expect royalties(choose(tab, 11))[3..] == ["$1.39", "$0.79"]
    expect reasons(tab)[3..] == ["Lingers until Mar 11", "Lingers until Mar 11"]
    expect royalties(choose(tab, 12))[3..] == ["$2.79", "$2.59"]

    nightstand = store_named(studio.rosa, "Nightstand").id
    edit_book(studio.rosa, harbor, book => book.not_sold_in.push(nightstand))
    tab.reload()
    expect royalties(choose(tab, 6))[3..] == ["$2.79"]
  })
}

test "a lingering price goes when the book leaves the store that it came from, and can't come back" {
  play(() => {
    rosa = open_slow_studio().rosa
    (harbor, kestrel) = (harbor_lights(rosa), store_named(rosa, "Kestrel").id)
    move_clock(24h * 5)
    tab = rosa.open_tab("/books/{harbor}")
    expect royalties(tab) == ["$2.79", "$2.09", "$2.79", "$2.79", "$0.79"]
    expect reasons(tab)[4] == "Lingers until Mar 9"

    edit_book(rosa, harbor, book => book.not_sold_in.push(kestrel))
    tab.reload()
    expect royalties(tab) == ["$2.79", "$2.09", "$2.79", "$2.59"]
    expect reasons(tab) == List<Text>.filled(4, "Regular price")
    expect edit_book(rosa, harbor, book => book.not_sold_in.clear()) fails e
      and e.message.ends_with("You can make this change on March 10, 2027.")
  })
}
