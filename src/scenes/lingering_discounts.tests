// What a discount's screen and its preview say of the days after its last.
import test_tabs { BrowserTab, css }
import server/scenarios { wait }
import ../../share/catalog { BookDetails }
import ../../share/days { march }
import ../books
import ../helpers/accounts { joined, signed_in }
import ../helpers/requests { approve_now, edit_store, propose }
import ../helpers/screens { enter_sale, royalties, stays }
import ../helpers/studio { harbor_lights, open_slow_studio }
import ../main { play }
import ../stores { StoreForm }

with scenarios, test_tabs

fn notice(tab: BrowserTab) -> List<Text> {
  tab.texts(css("main .alert")).map(text => Text(text.cut('.').0))
}

test "a discount's screen goes on through its last lingering day, and lists its own alone" {
  play(() => {
    studio = open_slow_studio()
    tab = each(copy studio.rosa, copy studio.mara).open_tab("/discounts/{studio.duke_sale}")
    listed: List<Text> = [
      "Riverbend until Mar 17",
      "Kestrel until Mar 19",
      "Nightstand until Mar 23",
    ]
    expect stays(tab) == listed
    expect tab.texts(css("[role=tab]")) == [
      "Mar 8 – Mar 11", "Mar 12 – Mar 14", "Mar 15 – Mar 17", "Mar 18 – Mar 19", "Mar 20 – Mar 21",
      "Mar 22 – Mar 23",
    ]

    tab.click("Mar 18 – Mar 19")
    expect royalties(tab) == ["$3.49", "$1.56", "$2.09", "$0.44", "$0.39"] and stays(tab) == listed
    expect tab.texts(css(".stats dd"))
      == ["4 of 5", "1 by matching", "2 lingering", "$0.39", "In Nightstand", "2 days"]
  })
}

test "the notice of another discount counts the lingering days of both" {
  play(() => {
    studio = open_slow_studio()
    tab = studio.rosa.open_tab("/discounts/new?book={studio.duke}")
    tab.click("Orchard")
    enter_sale(tab, "3.99", "2027-03-28", "2027-03-29")
    lingers: List<Text> = ["Another approved discount lingers on some of these days"]
    expect notice(tab) == lingers
    expect royalties(tab) == ["$2.79", "$2.61", "$2.79", "$2.79", "$1.94"]
    expect stays(tab) == ["Riverbend until Apr 1", "Kestrel until Apr 3", "Nightstand until Apr 7"]

    enter_sale(tab, "3.99", "2027-03-30", "2027-04-01")
    expect notice(tab) == lingers
    enter_sale(tab, "3.99", "2027-03-31", "2027-04-01")
    expect notice(tab) == []

    // This one lingers for 4 days, and the Duke's $0.99 begins on March 8.
    tab.click("Orchard")
    tab.click("Kestrel")
    enter_sale(tab, "3.99", "2027-03-03", "2027-03-03")
    expect notice(tab) == []
    enter_sale(tab, "3.99", "2027-03-03", "2027-03-04")
    expect notice(tab) == ["Another approved discount runs on some of these days"]
  })
}

test "the list has the longest chains, and follows a change to the stores under an open decision" {
  play(() => {
    studio = open_slow_studio()
    desk = studio.rosa.open_tab("/discounts/new?book={harbor_lights(studio.rosa)}")
    enter_sale(desk, "0.99", "2027-03-25", "2027-03-25")
    desk.click("Orchard")
    desk.click("Kestrel")
    listed: List<Text> = [
      "Riverbend until Mar 28",
      "Kestrel until Mar 30",
      "Nightstand until Apr 3",
    ]
    expect stays(desk) == listed
    desk.click("Send for approval")

    office = studio.mara.open_tab(desk.address())
    studio.add_rival("Nightstand", "Orchard")
    wait(5s)
    expect stays(office) == listed

    edit_store(studio.mara, "Nightstand", form => { form.days_to_go_up = 5 })
    wait(5s)
    expect stays(office)[2] == "Nightstand until Apr 4"
    office.click("Approve")
    expect office.is_visible("Approved.")
  })
}

test "a discount lingers nowhere if the store that would pass it on doesn't sell the book" {
  play(() => {
    studio = open_slow_studio()
    tab = studio.mara.open_tab("/discounts/{studio.winter_sale}")
    expect tab.count(css(".stays, [role=tab]")) == 0
      and tab.texts(css(".stats dd")).last() == "7 days"
  })
}

test "one day in one of twenty stores that all match lingers in each for 600 days" {
  set_time_limit(2m)
  play(() => {
    (manager, ann) = (signed_in("manager"), joined("ann"))
    names = List.filled_by(20, at => "Store {at + 1}")
    ids = names.map(name => manager.send(Server.stores.add(StoreForm {
      name,
      base_percent: 50,
      days_to_go_up: 30,
    })))

    for name in names {
      edit_store(manager, name, form => { form.rivals = ids })
    }

    book = ann.send(Server.books.add(BookDetails { title: "The Earl", price: 4 }))

    tab = ann.open_tab("/discounts/new?book={book}")
    enter_sale(tab, "1", "2027-03-02", "2027-03-02")
    tab.click("Store 7")
    expect stays(tab) == names.map(name => "{name} until Oct 22, 2028")
    expect tab.texts(css("[role=tab]")) == ["Mar 2", "Mar 3, 2027 – Oct 22, 2028"]

    approve_now(manager, propose(ann, book, 1, "Store 7", march(2), march(2)))
    tab.visit("/books/{book}?day=2028-10-22")
    expect tab.texts(css(".earnings small")) == List<Text>.filled(20, "Lingers until Oct 22, 2028")
    tab.visit("/books/{book}?day=2028-10-23")
    expect royalties(tab) == List<Text>.filled(20, "$2.00")
  })
}
