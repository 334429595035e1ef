// What an edit to a book does to its discounts' approvals.
import calls { Seen }
import test_tabs { css }
import server/scenarios { wait }
import ../../share/days { march }
import ../helpers/requests { approve_now, propose, store_named }
import ../helpers/screens { royalties }
import ../helpers/studio { open_studio }
import ../main { play }
import ../stores { StoreForm }

with scenarios, test_tabs

fn at_stake() -> Text { css("form [role=alert] li") }

test "a book that's put back in a store isn't on sale there until its discount is approved again" {
  play(() => {
    studio = open_studio()
    approve_now(studio.mara, studio.winter_sale)
    desk = studio.rosa.open_tab("/books/{studio.winter}/edit")
    desk.press_in("Not sold in", "backspace")
    expect desk.texts(at_stake()) == ["$1.99 in Orchard, Mar 18 – Mar 24"]
    desk.click("Save")

    march_18 = "/books/{studio.winter}?day=2027-03-18"
    desk.visit(march_18)
    expect royalties(desk) == ["$4.19", "$3.14", "$4.19", "$4.19", "$3.89"]

    office = studio.mara.open_tab("/discounts/{studio.winter_sale}")
    expect office.texts(css(".when .badge")) == ["Waiting"]
    expect office.texts(css(".history p")) == [
      "Rosa Linden changed the book, so it needs approval again",
      "Mara Quill approved it",
      "Rosa Linden proposed it",
    ]
    office.click("Approve")
    desk.visit(march_18)
    expect royalties(desk) == ["$1.39", "$3.14", "$0.69", "$1.39", "$0.79"]
  })
}

test "the form names the approvals that a save would cost, and no others" {
  play(() => {
    studio = open_studio()
    later = propose(studio.rosa, studio.duke, 3.99, "Kestrel", march(2), march(2))
    desk = studio.rosa.open_tab("/books/{studio.duke}/edit")
    desk.type("Title", "The Duke's First Waltz")
    desk.type("Not sold in", "night")
    desk.click(css("[role=option]", text: "Nightstand"))
    expect desk.texts(at_stake()) == []

    desk.type("Regular price", "5.99")
    expect desk.texts(at_stake())
      == ["$0.99 in Orchard, Mar 8 – Mar 14", "$2.99 in Paperlark, Mar 12 – Mar 21"]
    approve_now(studio.mara, later)
    wait(5s)
    expect desk.texts(at_stake()).first() == "$3.99 in Kestrel, Mar 2"

    desk.type("Regular price", "4.99")
    expect desk.texts(at_stake()) == []
  })
}

test "the form warns of nothing when a store that the book was left out of has gone" {
  play(() => {
    studio = open_studio()
    _ = studio.mara.send(Server.stores.add(StoreForm { name: "Lantern", base_percent: 50 }))
    desk = studio.rosa.open_tab("/books/{studio.duke}/edit")
    desk.type("Not sold in", "lant")
    desk.click(css("[role=option]", text: "Lantern"))
    desk.click("Save")
    studio.mara.send(Server.stores.remove(Seen.of(store_named(studio.mara, "Lantern"))))

    desk.visit("/books/{studio.duke}/edit")
    desk.type("Not sold in", "night")
    desk.click(css("[role=option]", text: "Nightstand"))
    expect desk.texts(at_stake()) == []
    desk.click("Save")
    expect desk.texts(css(".discounts .badge")) == ["Approved", "Approved", "Declined"]
  })
}

test "the form says when a price can change, which is after a discount that overlaps too" {
  play(() => {
    studio = open_studio()
    wait(168h)
    desk = studio.rosa.open_tab("/books/{studio.duke}/edit")
    desk.type("Regular price", "5.99")
    desk.click("Save")
    expect desk.has_text(css("form"), "You can make this change on March 22, 2027.")
  })
}
