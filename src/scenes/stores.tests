import calls { Seen }
import test_tabs { css }
import server/scenarios
import ../helpers/accounts { joined, signed_in }
import ../helpers/requests { store_named }
import ../helpers/screens { royalties, stays }
import ../helpers/studio { open_slow_studio }
import ../main { play }
import ../stores

with scenarios, test_tabs

test "an author reads each store's bands and rivals, and is offered no way to change them" {
  play(() => {
    tab = joined("ann").open_tab("/stores")
    expect tab.has_text(css("main"), "Your manager hasn't entered any stores yet.")
    office = signed_in("manager").open_tab("/stores")
    office.click("Try five made-up stores")
    expect office.is_visible("Add a store") and office.is_visible("Edit Riverbend")

    tab.reload()
    expect not tab.is_visible("Add a store") and not tab.is_visible("Edit Riverbend")
    expect tab.texts(css(".store:nth-child(3) dt"))
      == ["$0.00 – $2.98", "$2.99 – $9.99", "$10.00 and up"]
    expect tab.texts(css(".store:nth-child(3) dd")) == ["35%", "70%", "35%"]
    expect tab.texts(css(".store:nth-child(2) dl")) == ["Any price 52.5%"]
    expect tab.texts(css(".rivals")) == [
      "Matches no other store",
      "Matches no other store",
      "Matches Orchard and Paperlark",
      "Matches Riverbend",
      "Matches Kestrel",
    ]
  })
}

test "a manager adds a store, is told of a mistake, changes it and removes it" {
  play(() => {
    manager = signed_in("manager")
    manager.send(Server.stores.add_examples())
    expect manager.send(Server.stores.add_examples()) fails e and e.kind is :invalid

    tab = manager.open_tab("/stores")
    tab.click("Add a store")
    tab.type("Name", "Lantern")
    tab.type("Royalty in band 1", "30")
    tab.click("Add a band")
    tab.type("Lowest price in band 2", "0")
    tab.type("Royalty in band 2", "160")
    tab.type("Rivals that it matches", "kes")
    tab.click(css("[role=option]", text: "Kestrel"))
    tab.click("Add store")
    expect tab.is_visible("Enter a percentage from 0 to 100.")
    tab.type("Royalty in band 2", "60")
    tab.click("Add store")
    expect tab.is_visible("Another band already starts at $0.00.")
    tab.type("Lowest price in band 2", "1.99")
    tab.click("Add store")
    expect tab.texts(css(".store:last-child dd")) == ["30%", "60%"]
    expect store_named(manager, "Lantern").rivals == [store_named(manager, "Kestrel").id]

    tab.click("Edit Lantern")
    tab.click("Remove band 2")
    tab.click("Save")
    expect tab.texts(css(".store:last-child dl")) == ["Any price 30%"]

    tab.click("Edit Lantern")
    tab.click("Remove store")
    tab.click("Remove")
    expect tab.address() == "/stores" and tab.count(css(".store")) == 5
  })
}

test "a manager gives a store from 0 to 30 days to go back up, and an author sees them" {
  play(() => {
    manager = signed_in("manager")
    manager.send(Server.stores.add_examples())
    office = manager.open_tab("/stores")
    office.click("Edit Riverbend")
    expect office.value("Days to go back up") == "0"
    for typed in ["-1", "1.5", "31", "soon", ""] {
      office.type("Days to go back up", typed)
      office.click("Save")
      expect office.attribute("Days to go back up", "aria-invalid") == "true"
      expect store_named(manager, "Riverbend").days_to_go_up == 0
    }

    office.type("Days to go back up", "3")
    office.click("Save")
    expect joined("ann").open_tab("/stores").texts(css(".delay"))
      == [0, 0, 3, 0, 0].map(days => "Days to go back up: {days}")
  })
}

test "a trial sale is followed from store to store, in the table and on the map" {
  play(() => {
    signed_in("manager").send(Server.stores.add_examples())
    tab = joined("ann").open_tab("/stores")
    expect tab.texts(css(".earnings tbody tr")) == [
      "Orchard Discounted here $0.99 70% $0.69 −$2.80 5.1×",
      "Paperlark Regular price $4.99 52.5% $2.61 – –",
      "Riverbend Matches Orchard $0.99 35% $0.34 −$3.15 10.3×",
      "Kestrel Matches Orchard via Riverbend $0.99 45% $0.44 −$3.05 8.0×",
      "Nightstand Matches Orchard via Riverbend, then Kestrel $0.99 40% $0.39 −$2.85 8.4×",
    ]
    expect tab.count(css(".lower-band")) == 3
    expect tab.count(css(".arrow")) == 4 and tab.count(css(".arrow.used")) == 3
    expect tab.attribute(css(".arrow:not(.used)"), "aria-label") == "Riverbend matches Paperlark"

    // At Riverbend a cut from $12.99 moves the book into a better band, and so earns more.
    tab.type("Regular price", "12.99")
    tab.type("Sale price", "9.99")
    tab.type("Discounted in", "Riverbend")
    expect tab.texts(css(".earnings tbody tr"))[2]
      == "Riverbend Discounted here $9.99 70% $6.99 +$2.45 –"
    expect tab.texts(css(".map .price")) == ["$12.99", "$12.99", "$9.99", "$9.99", "$9.99"]

    tab.type("Sale price", "0")
    expect tab.texts(css(".earnings tbody tr"))[2]
      == "Riverbend Discounted here $0.00 35% $0.00 −$4.54 Never"
  })
}

test "a trial sale gives each store's lingering days" {
  play(() => {
    tab = open_slow_studio().rosa.open_tab("/stores")
    expect stays(tab) == [
      "Orchard 0 days", "Paperlark 0 days", "Riverbend 3 days", "Kestrel 5 days",
      "Nightstand 9 days",
    ]
    tab.type("Discounted in", "Riverbend")
    expect stays(tab)[2..] == ["Riverbend 0 days", "Kestrel 2 days", "Nightstand 6 days"]
    tab.type("Sale price", "4.99")
    expect stays(tab)[2..] == ["Riverbend 0 days", "Kestrel 0 days", "Nightstand 0 days"]
  })
}

test "a trial sale gives no figures for a price that it can't read" {
  play(() => {
    signed_in("manager").send(Server.stores.add_examples())
    tab = joined("ann").open_tab("/stores")
    tab.type("Sale price", "$2.99")
    expect royalties(tab) == []
  })
}

test "a trial sale's figures are for what its fields show, or there are none" {
  (field, row) = each(("Sale price", 0), ("Regular price", 1))
  play(() => {
    manager = signed_in("manager")
    manager.send(Server.stores.add_examples())
    tab = joined("ann").open_tab("/stores")
    for typed in ["", "1,99", "1.999", "-1", "1000", "free"] {
      tab.type(field, "2.5")
      expect tab.texts(css(".map .price"))[row] == "$2.50"
      tab.type(field, typed)
      expect tab.count(css(".map, .earnings")) == 0
    }

    tab.type(field, "2.5")
    manager.send(Server.stores.remove(Seen.of(store_named(manager, "Orchard"))))
    scenarios.wait(5s)
    expect tab.count(css(".map, .earnings")) == 0
    tab.type("Discounted in", "Kestrel")
    expect tab.count(css(".earnings .store-and-reason.discounted")) == 1
  })
}

test "a bar is as long as its royalty, and an arrow points at the store that matches" {
  play(() => {
    signed_in("manager").send(Server.stores.add_examples())
    tab = joined("ann").open_tab("/stores")
    (now, usual) =
      (tab.bounding_box(css("tr:first-child .now")), tab.bounding_box(css("tr:first-child .usual")))
    expect (now.width / usual.width - 0.69 / 3.49).abs() < 0.02

    // Orchard is at the top of the ring, so the head of its arrow is at the bottom of the line.
    arrow = `[aria-label="Riverbend matches Orchard"]`
    (line, head) = (tab.bounding_box(css("{arrow} line")), tab.bounding_box(css("{arrow} path")))
    expect head.y > line.y + line.height / 2.0
  })
}
