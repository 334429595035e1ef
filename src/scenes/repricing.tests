// What an edit to a book does to its discounts' approvals.
import test_tabs { css }
import server/scenarios
import ../decisions { approve_now }
import ../main { play }
import ./studio { open_studio }

with scenarios, test_tabs

test "a book that's put back in a store isn't on sale there until its discount is approved again" {
  play(() => {
    studio = open_studio()
    approve_now(studio.mara, studio.winter_sale)
    desk = studio.rosa.open_tab("/books/{studio.winter}/edit")
    desk.press_in("Not sold in", "backspace")
    desk.click("Save")

    march_18 = "/books/{studio.winter}?day=2027-03-18"
    desk.visit(march_18)
    expect desk.texts(css(".earnings .royalty")) == ["$4.19", "$3.14", "$4.19", "$4.19", "$3.89"]

    office = studio.mara.open_tab("/discounts/{studio.winter_sale}")
    expect office.texts(css(".when .badge")) == ["Waiting"]
    expect office.texts(css(".history p")) == [
      "Rosa Linden changed the book, so it needs approval again",
      "Mara Quill approved it",
      "Rosa Linden proposed it",
    ]
    office.click("Approve")
    desk.visit(march_18)
    expect desk.texts(css(".earnings .royalty")) == ["$1.39", "$3.14", "$0.69", "$1.39", "$0.79"]
  })
}
