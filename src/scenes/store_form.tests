// A store's form on a small screen.
import test_tabs { BrowserTab, css, open_blank_tab }
import server/scenarios
import ../helpers/accounts { sign_in_by_form }
import ../helpers/requests { edit_store }
import ../helpers/studio { open_studio }
import ../main { play }
import ../stores { BandRow }

with scenarios, test_tabs

fn expect_whole_bands(tab: BrowserTab, width: Int) {
  tab.resize(width, 800)
  expect not tab.overflows_horizontally(css(".band input"))
  expect not tab.overflows_horizontally(css("html"))
}

test "a band's price and percentage can be read whole on a phone, and it can be removed" {
  set_time_limit(2m)
  width = each(320, 360, 390, 1280)
  play(() => {
    tab = open_studio().mara.open_tab("/stores")
    tab.click("Edit Paperlark")
    tab.click("Add a band")
    tab.type("Lowest price in band 2", "999.99")
    tab.type("Royalty in band 2", "100")
    tab.click("Save")

    for (store, last_band) in [("Paperlark", 2), ("Riverbend", 3)] {
      tab.click("Edit {store}")
      expect_whole_bands(tab, width)
      for band in reverse 2..=last_band { tab.click("Remove band {band}") }
      expect tab.count(css(".band")) == 1
      tab.click("Cancel")
    }
  })
}

test "at any width, the longest prices and percentages are whole, and each band can be removed" {
  set_time_limit(2m)
  play(() => {
    studio = open_studio()
    edit_store(studio.mara, "Paperlark", form => {
      form.base_percent = 100
      form.higher_bands = [
        BandRow { id: 1, from: 800.08, percent: 88.88 },
        BandRow { id: 2, from: 999.99, percent: 100 },
      ]
    })

    tab = open_blank_tab()
    if each(false, true) { tab.add_touch_screen() }  // Fields are larger for a finger.
    tab.visit("/stores")
    sign_in_by_form(tab, "manager", "a-password")
    tab.click("Edit Paperlark")
    for width in 320..=860 by 12 {
      expect_whole_bands(tab, width)
      form = tab.bounding_box(css("form"))
      for part in tab.bounding_boxes(css(".band input, .band button")) {
        expect form.x <= part.x and part.x + part.width <= form.x + form.width
      }
    }
  })
}
