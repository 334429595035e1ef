import test_tabs { css }
import server/scenarios
import ../account { joined, signed_in }
import ../main { play }
import ../stores { store_named }

with scenarios, test_tabs

test "an author reads each store's bands and rivals, and is offered no way to change them" {
  play(() => {
    tab = joined("ann").open_tab("/stores")
    expect tab.has_text(css("main"), "Your manager hasn't entered any stores yet.")
    office = signed_in("manager").open_tab("/stores")
    office.click("Try five made-up stores")
    expect office.is_visible("Add a store") and office.is_visible("Edit Riverbend")

    tab.reload()
    expect not tab.is_visible("Add a store") and not tab.is_visible("Edit Riverbend")
    expect tab.texts(css(".store:nth-child(3) dt"))
      == ["$0.00 – $2.98", "$2.99 – $9.99", "$10.00 and up"]
    expect tab.texts(css(".store:nth-child(3) dd")) == ["35%", "70%", "35%"]
    expect tab.texts(css(".store:nth-child(2) dl")) == ["Any price 52.5%"]
    expect tab.texts(css(".rivals")) == [
      "Matches no other store",
      "Matches no other store",
      "Matches Orchard and Paperlark",
      "Matches Riverbend",
      "Matches Kestrel",
    ]
  })
}

test "a manager adds a store, is told of a mistake, changes it and removes it" {
  play(() => {
    manager = signed_in("manager")
    manager.send(Server.stores.add_examples())
    expect manager.send(Server.stores.add_examples()) fails e and e.kind is :invalid

    tab = manager.open_tab("/stores")
    tab.click("Add a store")
    tab.type("Name", "Lantern")
    tab.type("Royalty in band 1", "30")
    tab.click("Add a band")
    tab.type("Lowest price in band 2", "0")
    tab.type("Royalty in band 2", "160")
    tab.type("Rivals that it matches", "kes")
    tab.click(css("[role=option]", text: "Kestrel"))
    tab.click("Add store")
    expect tab.is_visible("Enter a percentage from 0 to 100.")
    tab.type("Royalty in band 2", "60")
    tab.click("Add store")
    expect tab.is_visible("Another band already starts at $0.00.")
    tab.type("Lowest price in band 2", "1.99")
    tab.click("Add store")
    expect tab.texts(css(".store:last-child dd")) == ["30%", "60%"]
    expect store_named(manager, "Lantern").rivals == [store_named(manager, "Kestrel").id]

    tab.click("Edit Lantern")
    tab.click("Remove band 2")
    tab.click("Save")
    expect tab.texts(css(".store:last-child dl")) == ["Any price 30%"]

    tab.click("Edit Lantern")
    tab.click("Remove store")
    tab.click("Remove")
    expect tab.address() == "/stores" and tab.count(css(".store")) == 5
  })
}
