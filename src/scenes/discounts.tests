import calls { Edit }
import test_tabs { BrowserTab, css }
import server/scenarios { wait }
import ../../share/catalog { BookDetails }
import ../../share/days { date }
import ../account
import ../books
import ../helpers/accounts { joined, signed_in }
import ../helpers/discount_list { approve_buttons, heading_box, open_filter, search, toggle_filter }
import ../helpers/requests { propose }
import ../helpers/studio { open_studio }
import ../main { play }

with scenarios, test_tabs

test "a manager's list begins with the proposals that are waiting, soonest first" {
  play(() => {
    tab = open_studio().mara.open_tab("/discounts")
    expect tab.is_visible("3 proposals are waiting for a decision.")
      and tab.texts(css(".count")) == ["3"]
    expect tab.texts(css("tbody tr")) == [
      "Kiss of the Cowboy June Okafor Mar 10 – Mar 12 $0.99 Paperlark Waiting",
      "A Winter of Letters Rosa Linden Mar 18 – Mar 24 $1.99 Orchard Waiting",
      "Scandals Complete Rosa Linden Mar 25 – Mar 31 $9.99 Riverbend Waiting",
      "Harbor Lights Rosa Linden Mar 1 – Mar 5 $1.99 Kestrel Running",
      "The Duke's Last Waltz Rosa Linden Mar 8 – Mar 14 $0.99 Orchard Approved",
      "The Duke's Last Waltz Rosa Linden Mar 12 – Mar 21 $2.99 Paperlark Approved",
      "The Duke's Last Waltz Rosa Linden Mar 27 – Mar 31 Free Riverbend Declined",
    ]

    tab.click("Kiss of the Cowboy")
    tab.click("Decline")
    expect tab.is_visible("2 proposals are waiting for a decision.")
      and tab.texts(css(".count")) == ["2"]
  })
}

test "an author's list has only her own, and a book's screen has only that book's" {
  play(() => {
    studio = open_studio()
    tab = studio.rosa.open_tab("/discounts")
    expect tab.is_visible("2 proposals are waiting for your manager.")
    expect tab.count(css("tbody tr")) == 6 and not tab.is_visible("Kiss of the Cowboy")

    tab.visit("/books/{studio.duke}")
    expect tab.texts(css(".discounts tbody tr")) == [
      "Mar 8 – Mar 14 $0.99 Orchard Approved",
      "Mar 12 – Mar 21 $2.99 Paperlark Approved",
      "Mar 27 – Mar 31 Free Riverbend Declined",
    ]
  })
}

test "days that begin and end in different years have both years" {
  (first, last, shown) = each(
    ("2027-04-03", "2028-04-09", "Apr 3, 2027 – Apr 9, 2028"),
    ("2027-12-20", "2028-01-05", "Dec 20, 2027 – Jan 5, 2028"),
    ("2028-04-03", "2028-04-09", "Apr 3, 2028 – Apr 9, 2028"),
  )
  play(() => {
    studio = open_studio()
    id = propose(studio.rosa, studio.duke, 3.99, "Orchard", date(first), date(last))
    tab = studio.mara.open_tab("/discounts")
    expect tab.texts(css("tbody td:nth-child(3)"))[..4]
      == ["Mar 10 – Mar 12", "Mar 18 – Mar 24", "Mar 25 – Mar 31", shown]
    tab.visit("/discounts/{id}")
    expect tab.texts(css(".when b")) == [shown]
  })
}

// An open filter's choices each have a name and a number of discounts.
fn choices(tab: BrowserTab) -> List<Text> { tab.texts(css("[popover] label")) }
fn titles(tab: BrowserTab) -> List<Text> { tab.texts(css("tbody .row-link")) }

test "the list's Author filter keeps namesakes apart, and follows a rename" {
  play(() => {
    (studio, june) = (open_studio(), signed_in("june"))
    _ = june.send(Server.account.rename(Edit.of("June Okafor", "Rosa Linden")))
    tab = studio.mara.open_tab("/discounts")
    open_filter(tab, "Author")
    expect choices(tab) == ["Rosa Linden 6", "Rosa Linden 1"]
    tab.click(css("label", text: "Rosa Linden 1"))
    expect titles(tab) == ["Kiss of the Cowboy"]

    _ = june.send(Server.account.rename(Edit.of("Rosa Linden", "Zoe")))
    wait(5s)
    expect titles(tab) == ["Kiss of the Cowboy"]
    tab.click(css("label", text: "Zoe 1"))
    tab.click(css("label", text: "Rosa Linden 6"))
    expect titles(tab).size == 6 and not titles(tab).has("Kiss of the Cowboy")
  })
}

test "each author is one choice in the list, and it's searched and sorted by what she's called now" {
  (before, after) = (each("Rosa Linden", "Ann", "Zoe"), each("Rosa Linden", "Bea", "Una"))
  play(() => {
    (studio, june) = (open_studio(), signed_in("june"))
    _ = june.send(Server.account.rename(Edit.of("June Okafor", before)))
    _ = joined("bo").send(Server.books.add(BookDetails { title: "Never Discounted", price: 3 }))
    tab = studio.mara.open_tab("/discounts")
    open_filter(tab, "Author")
    expect choices(tab).sorted() == ["{before} 1", "Rosa Linden 6"].sorted()
    tab.click(css("label", text: "{before} 1"))
    _ = june.send(Server.account.rename(Edit.of(before, after)))
    wait(5s)
    expect titles(tab) == ["Kiss of the Cowboy"]
    expect choices(tab).sorted() == ["{after} 1", "Rosa Linden 6"].sorted()

    tab.press("escape")
    tab.click("Reset")
    tab.click(css("th button", text: "Author"))
    authors = tab.texts(css("tbody td:nth-child(2)"))
    expect authors.size == 7 and authors == authors.sorted()
    tab.type(css("input[type=search]"), after)
    wait(1s)
    expect titles(tab).size == if after == "Rosa Linden" { 7 } else { 1 }

    tab.click("Columns")
    expect choices(tab) == ["Author", "Days", "Price", "Stores", "Status"]
  })
}

test "the Author filter works together with the Status filter, and is only a manager's" {
  play(() => {
    studio = open_studio()
    expect studio.rosa.open_tab("/discounts").count(css("button[popovertarget]", text: "Author"))
      == 0
    tab = studio.mara.open_tab("/discounts")
    open_filter(tab, "Status")
    tab.click(css("label", text: "Approved 2"))
    tab.press("escape")
    open_filter(tab, "Author")
    expect choices(tab) == ["June Okafor 0", "Rosa Linden 2"]
    tab.click(css("label", text: "June Okafor 0"))
    expect titles(tab) == [] and not tab.screen().contains("No discounts have been proposed")
    tab.click(css("label", text: "Rosa Linden 2"))
    expect titles(tab) == ["The Duke's Last Waltz", "The Duke's Last Waltz"]
  })
}

test "the Author filter and the others count by each other, and neither loses a tick" {
  play(() => {
    tab = open_studio().mara.open_tab("/discounts")
    toggle_filter(tab, "Author", "June Okafor 1")
    open_filter(tab, "Status")
    expect choices(tab) == [
      "Waiting 1", "Running 0", "Approved 0", "Missed 0", "Declined 0", "Withdrawn 0", "Finished 0",
    ]

    tab.press("escape")
    tab.click(heading_box)
    expect approve_buttons(tab) == ["Approve 1 discount"]
    tab.click("Reset")
    expect titles(tab).size == 7

    search(tab, "Free")
    open_filter(tab, "Author")
    expect choices(tab) == ["June Okafor 0", "Rosa Linden 1"]
    expect approve_buttons(tab) == ["Approve 1 discount"]
  })
}
