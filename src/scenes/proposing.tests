import calls { Seen }
import test_tabs { css }
import server/scenarios
import ../../share/catalog { BookDetails }
import ../../share/days { march }
import ../books
import ../discounts
import ../helpers/accounts { joined }
import ../helpers/requests { propose }
import ../helpers/screens { royalties }
import ../helpers/studio { open_studio }
import ../main { play }
import ../planner

with scenarios, test_tabs

test "an author sees what a price would earn as she types, takes a tip, and sends it once" {
  play(() => {
    studio = open_studio()
    tab = studio.rosa.open_tab("/books/{studio.duke}")
    tab.click("Propose a discount")
    tab.type("First day", "2027-04-01")
    tab.type("Last day", "2027-04-03")
    tab.type("Sale price", "1.99")
    expect tab.has_text(css("main"), "the figures appear here")
    tab.click("Riverbend")
    expect royalties(tab) == ["$3.49", "$2.61", "$0.69", "$1.39", "$0.79"]
    expect tab.texts(css(".stats dd"))
      == ["3 of 5", "2 by matching", "$0.69", "In Riverbend", "3 days"]

    tab.click("Try $2.99")
    expect royalties(tab) == ["$3.49", "$2.61", "$2.09", "$2.09", "$1.94"]
    expect not tab.is_visible("Try $2.99")

    tab.set_network(each(:ok, :lost_reply(1), :repeat(5s)))
    tab.click("Send for approval")
    scenarios.wait(45s)
    sent = studio.rosa.send(Server.planner.overview()).discounts
      .filter(it => it.terms.first_day.month == 4)
    expect sent.size == 1 and sent[0].book_id == studio.duke and sent[0].terms.price == 2.99
    expect tab.address() == "/discounts/{sent[0].id}"
  })
}

test "a forecast counts the book's other approved discounts, on the days that they share" {
  play(() => {
    studio = open_studio()
    tab = studio.rosa.open_tab("/discounts/new?book={studio.duke}&day=2027-03-20")
    tab.type("Sale price", "3.99")
    tab.click("Orchard")
    expect tab.has_text(css("main"), "Another approved discount runs on some of these days.")
    expect tab.texts(css("[role=tab]")) == ["Mar 20 – Mar 21", "Mar 22 – Mar 26"]
    expect royalties(tab) == ["$2.79", "$1.56", "$2.09", "$2.09", "$1.94"]
    tab.click("Mar 22 – Mar 26")
    expect royalties(tab) == ["$2.79", "$2.61", "$2.79", "$2.79", "$2.59"]
  })
}

test "each mistake in a proposal is explained, and what was typed stays" {
  play(() => {
    studio = open_studio()
    tab = studio.rosa.open_tab("/discounts/new?book={studio.duke}")
    tab.type("Sale price", "6")
    tab.click("Send for approval")
    expect tab.has_text(css("form"), "Choose at least one store.")
    tab.click("Riverbend")
    tab.type("Last day", "2027-03-02")
    tab.click("Send for approval")
    expect tab.has_text(css("form"), "The last day can't come before the first.")
    tab.type("Last day", "2027-03-09")
    tab.click("Send for approval")
    expect tab.is_visible("A discount has to be below the regular price of $4.99.")

    tab.type("Book", "A Winter of Letters")
    tab.type("Sale price", "2.99")
    tab.click("Send for approval")
    expect tab.has_text(css("form"), "One of those stores doesn't sell this book.")
    tab.click("Riverbend (doesn't sell it)")
    tab.click("Kestrel")
    tab.click("Send for approval")
    expect tab.texts(css("h1")) == ["$2.99 in Kestrel"]
  })
}

test "the forecast for an edit leaves out the terms that it replaces" {
  play(() => {
    studio = open_studio()
    tab = studio.rosa.open_tab("/discounts/{studio.duke_sale}/edit")
    expect tab.has_text(css("main"), "Any change sends it back to your manager.")
    tab.type("Sale price", "1.99")
    tab.type("Last day", "2027-03-10")
    expect royalties(tab) == ["$1.39", "$2.61", "$0.69", "$1.39", "$0.79"]
    tab.click("Kestrel")
    tab.click("Send for approval")
    expect tab.texts(css(".history .change")) == [
      "Price: $0.99 → $1.99",
      "Days: Mar 8 – Mar 14 → Mar 8 – Mar 10",
      "Stores: Orchard → Orchard and Kestrel",
    ]
    saved = studio.rosa.send(Server.discounts.one(studio.duke_sale))
    expect saved.status is :waiting and saved.terms.last_day == march(10)
  })
}

test "a proposal doesn't move to another book when its own is removed" {
  play(() => {
    studio = open_studio()
    details = BookDetails { title: "A Spare", price: 3 }
    spare = studio.rosa.send(Server.books.add(details))
    tab = studio.rosa.open_tab("/discounts/new?book={spare}")
    tab.type("Sale price", "0")
    tab.click("Orchard")
    studio.rosa.send(Server.books.remove(spare, Seen.of(details)))
    scenarios.wait(5s)
    expect not tab.is_visible("Send for approval")
    expect tab.has_text(css("main"), "That book isn't here.")
  })
}

test "however a book was chosen and whichever are removed, a proposal is for that book or none" {
  (way, chosen) = each(("default", 0), ("address", 0), ("address", 1), ("list", 0), ("list", 2))
  removed = each(0..3)
  play(() => {
    _ = open_studio()
    ann = joined("ann")
    titles: [Str] = ["First", "Second", "Third"]
    ids = titles.map(title => ann.send(Server.books.add(BookDetails { title, price: 3 })))
    tab = ann.open_tab(
      if way == "address" { "/discounts/new?book={ids[chosen]}" } else { "/discounts/new" }
    )
    if way == "list" {
      tab.type("Book", "Second")
      tab.type("Book", titles[chosen])
    }

    tab.type("Sale price", "0")
    tab.click("Orchard")
    ann.send(
      Server.books.remove(ids[removed], Seen.of(ann.send(Server.books.one(ids[removed])).details))
    )
    scenarios.wait(5s)
    if tab.is_visible("Send for approval") { tab.click("Send for approval") }
    proposed_for = ann.send(Server.planner.overview()).discounts.map(it => copy it.book_id)
    expect proposed_for == if removed == chosen { [] } else { [copy ids[chosen]] }
  })
}

test "an author who has no books is told to add one first" {
  play(() => {
    _ = open_studio()
    expect joined("ann").open_tab("/discounts/new").is_visible("Add your first book")
  })
}

test "a forecast leaves out discounts that are declined or only waiting" {
  play(() => {
    studio = open_studio()
    _ = propose(studio.rosa, studio.duke, 0.99, "Paperlark", march(27), march(31))
    tab = studio.rosa.open_tab("/discounts/new?book={studio.duke}&day=2027-03-27")
    tab.type("Sale price", "3.99")
    tab.click("Nightstand")
    expect royalties(tab) == ["$3.49", "$2.61", "$3.49", "$3.49", "$2.59"]
  })
}
