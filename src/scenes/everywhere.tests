// Checks that apply to every screen.
import test_tabs { css }
import server/scenarios
import ../../share/catalog { BookDetails }
import ../../share/days { march }
import ../books
import ../helpers/accounts { joined }
import ../helpers/requests { propose, store_named }
import ../helpers/studio { open_slow_studio, open_studio }
import ../main { play }

with scenarios, test_tabs

test "every screen fits a phone, even with a title that has nowhere to break" {
  set_time_limit(2m)
  play(() => {
    studio = open_studio()
    book =
      studio.rosa.send(Server.books.add(BookDetails { title: "Love".repeat(30), price: 999.99 }))
    sale = propose(studio.rosa, book, 500, "Orchard", march(1), march(9))
    store = store_named(studio.mara, "Riverbend").id
    for_both: List<Text> = [
      "/?with_waiting=true",
      "/discounts",
      "/discounts/{sale}",
      "/books",
      "/books/{book}",
      "/stores",
      "/account",
    ]
    (user, addresses) = each(
      (
        copy studio.rosa,
        for_both + ["/discounts/new?book={book}", "/discounts/{sale}/edit", "/books/{book}/edit"],
      ),
      (copy studio.mara, for_both + ["/stores/{store}", "/people"]),
    )

    tab = user.open_tab("/")
    tab.resize(390, 800)
    too_wide = addresses.filter(address => {
      tab.visit(address)
      expect tab.count(css("main h1")) == 1
      tab.overflows_horizontally(css("html"))
    })

    expect too_wide == []
  })
}

test "no figure in a table of earnings is cut off, at any width" {
  play(() => {
    studio = open_studio()
    tab = studio.rosa.open_tab(each("/stores", "/discounts/{studio.duke_sale}"))
    for width in [360, 600, 800, 1024, 1200, 1280, 1440] {
      tab.resize(width, 800)
      expect not tab.overflows_horizontally(css(".earnings"))
    }
  })
}

test "none of a lingering discount's tabs or stores is out of sight, at any width" {
  play(() => {
    studio = open_slow_studio()
    tab = studio.mara.open_tab("/discounts/{studio.duke_sale}")
    for width in [360, 800, 1280] {
      tab.resize(width, 800)
      for part in ["html", "[role=tablist]", ".stays"] {
        expect not tab.overflows_horizontally(css(part))
      }
    }
  })
}

test "a link to another author's book or discount shows nothing of it" {
  play(() => {
    studio = open_studio()
    tab = joined("bo").open_tab(each("/books/{studio.duke}", "/discounts/{studio.duke_sale}"))
    expect tab.has_text(css("main"), "isn't here.") and not tab.screen().contains("Duke")
  })
}

test "clicking and typing at random never breaks the page" {
  set_time_limit(2m)
  play(() => {
    studio = open_studio()
    user = each(copy studio.rosa, copy studio.mara)
    user.open_tab(each("/", "/stores", "/discounts", "/discounts/{studio.winter_sale}"))
      .run_random_steps(40)
  })
}
