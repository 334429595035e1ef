// The tip that offers an author a price in a better royalty band.
import test_tabs { BrowserTab, css }
import server/scenarios
import ../../share/discount { march }
import ../main { play }
import ./lingering { royalties }
import ./lingering_discounts { enter_sale }
import ./studio { open_slow_studio, open_studio, propose, Studio }

with scenarios, test_tabs

const keeps = "Try $2.99 to keep every store's rate."
const warns = "Try $2.99, but another approved discount will still lower some rates."

fn open_form(studio: Studio) -> BrowserTab {
  tab = studio.rosa.open_tab("/discounts/new?book={studio.duke}")
  tab.click("Riverbend")
  tab
}

// Enters $1.99 for these days of March, and returns how the tip ends.
fn tip_for(tab: BrowserTab, first: Int, last: Int) -> Text {
  enter_sale(tab, "1.99", "{march(first)}", "{march(last)}")
  [tip] = tab.texts(css(".rate-tip")) else panic("there should be one tip")
  tip.strip_prefix("This price drops you into a lower royalty band. ") else panic("it reads {tip}")
}

test "the tip promises no rate that another approved discount takes away" {
  play(() => {
    studio = open_studio()
    _ = propose(studio.rosa, studio.duke, 0.99, "Orchard", 15, 21)  // This one is only waiting.
    tab = open_form(studio)
    expect tip_for(tab, 8, 14) == warns and tip_for(tab, 14, 20) == warns
    expect tip_for(tab, 15, 21) == keeps
    tab.click("Try $2.99")
    expect royalties(tab) == ["$3.49", "$1.56", "$2.09", "$2.09", "$1.94"]
  })
}

test "the tip leaves out the saved version of the discount that's being edited" {
  play(() => {
    studio = open_studio()
    tab = studio.rosa.open_tab("/discounts/{studio.duke_sale}/edit")
    expect tip_for(tab, 8, 14) == keeps
  })
}

test "the tip counts the lingering days of both discounts" {
  play(() => {
    tab = open_form(open_slow_studio())
    expect tip_for(tab, 23, 26) == warns and tip_for(tab, 2, 2) == warns
    expect tip_for(tab, 24, 26) == keeps and tip_for(tab, 1, 1) == keeps
  })
}
