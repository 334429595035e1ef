import test_tabs { css }
import server/scenarios
import ../../share/days { march }
import ../helpers/accounts { joined, signed_in }
import ../helpers/requests { propose }
import ../helpers/studio { open_studio }
import ../main { play }
import ../planner
import ../stores

with scenarios, test_tabs

test "the shelf shows what each book earns today, and its next discount" {
  play(() => {
    studio = open_studio()
    tab = studio.rosa.open_tab("/books")
    expect tab.texts(css(".book h2"))
      == ["A Winter of Letters", "Harbor Lights", "Scandals Complete", "The Duke's Last Waltz"]
    expect tab.texts(css(".figures")) == [
      "$5.99 · earns $3.14 – $4.19",
      "$3.99 · earns $0.79 – $2.79",  // Nightstand is matching Kestrel's $1.99, and pays 40% of it.
      "$12.99 · earns $4.54 – $9.09",
      "$4.99 · earns $2.61 – $3.49",
    ]
    expect tab.texts(css(".book .badge")) == [
      "$1.99 proposed for Mar 18",
      "$1.99 through Mar 5",
      "$9.99 proposed for Mar 25",
      "$0.99 from Mar 8",
    ]

    // A proposal for today changes nothing until it's approved.
    _ = propose(studio.rosa, studio.winter, 0.99, "Orchard", march(1), march(2))
    tab.reload()
    expect tab.texts(css(".book .badge"))[0] == "$0.99 proposed for Mar 1"
    expect tab.texts(css(".figures"))[0] == "$5.99 · earns $3.14 – $4.19"

    office = studio.mara.open_tab("/books")
    expect tab.is_visible("Add a book") and not office.is_visible("Add a book")
    office.type("Search books", "okafor")
    expect office.texts(css(".book h2")) == ["Kiss of the Cowboy"]
  })
}

test "an author adds a book, is told of a mistake, changes it and removes it" {
  play(() => {
    signed_in("manager").send(Server.stores.add_examples())
    ann = joined("ann")
    tab = ann.open_tab("/books")
    tab.click("Add your first book")
    tab.type("Title", "Slow Burn")
    tab.type("Regular price", "0")
    tab.type("Not sold in", "paper")
    tab.click(css("[role=option]", text: "Paperlark"))
    tab.click("Add book")
    expect tab.is_visible("Enter a price from $0.01 to $999.99.")
    tab.type("Regular price", "2.99")
    tab.set_network(:lost_reply(1))
    tab.click("Add book")
    scenarios.wait(45s)
    tab.click("Books")
    expect tab.texts(css(".figures")) == ["$2.99 · earns $1.94 – $2.09"]

    editor = "/books/{ann.send(Server.planner.overview()).books[0].id}/edit"
    tab.visit(editor)
    tab.type("Regular price", "2.98")
    tab.click("Save")
    tab.click("Books")
    expect tab.texts(css(".figures")) == ["$2.98 · earns $1.04 – $2.08"]

    tab.visit(editor)
    tab.click("Remove book")
    tab.click("Remove")
    expect tab.is_visible("Add your first book")
  })
}
