// A store's form on a small screen.
import test_tabs { BrowserTab, css }
import server/scenarios
import ../main { play }
import ./studio { open_studio }

with scenarios, test_tabs

fn expect_whole_bands(tab: BrowserTab, width: Int) {
  tab.resize(width, 800)
  expect not tab.overflows_horizontally(css(".band input"))
  expect not tab.overflows_horizontally(css("html"))
}

test "a band's price and percentage can be read whole on a phone, and it can be removed" {
  width = each(320, 360, 390, 1280)
  play(() => {
    tab = open_studio().mara.open_tab("/stores")
    tab.click("Edit Paperlark")
    tab.click("Add a band")
    tab.type("Lowest price in band 2", "999.99")
    tab.type("Royalty in band 2", "100")
    tab.click("Save")

    for (store, last_band) in [("Paperlark", 2), ("Riverbend", 3)] {
      tab.click("Edit {store}")
      expect_whole_bands(tab, width)
      for band in reverse 2..=last_band { tab.click("Remove band {band}") }
      expect tab.count(css(".band")) == 1
      tab.click("Cancel")
    }
  })
}
