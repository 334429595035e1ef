// The tick boxes on a manager's list of discounts.
import test_tabs { css }
import server/scenarios { move_clock, wait }
import ../helpers/discount_list {
  boxed_titles, cowboy_box, heading_box, search, ticked_titles, toggle_filter, winter_box,
}
import ../helpers/requests { edit_discount, withdraw }
import ../helpers/studio { open_studio }
import ../main { play }

with scenarios, test_tabs

test "only the waiting rows of a manager's whole list have a box" {
  play(() => {
    studio = open_studio()
    tab = studio.mara.open_tab("/discounts")
    expect boxed_titles(tab) == ["Kiss of the Cowboy", "A Winter of Letters", "Scandals Complete"]
    tab.visit("/books/{studio.winter}")
    expect tab.count(css(".discounts tbody tr")) == 1 and tab.count(css(".discounts input")) == 0

    desk = studio.rosa.open_tab("/discounts")
    expect desk.count(css("table input")) == 0 and desk.count(css("th")) == 5
  })
}

test "a proposal has a box on its first day, and none once it's missed" {
  play(() => {
    studio = open_studio()
    move_clock(24h * 9)
    tab = studio.mara.open_tab("/discounts")
    tab.click(cowboy_box)
    move_clock(24h)
    wait(15s)
    expect boxed_titles(tab) == ["A Winter of Letters", "Scandals Complete"]
    expect tab.texts(css("tbody tr:has(.danger) .row-link"))[0] == "Kiss of the Cowboy"
  })
}

test "the heading's box ticks and unticks just the waiting rows that are shown" {
  play(() => {
    studio = open_studio()
    studio.fill_april()
    tab = studio.mara.open_tab("/discounts")
    tab.click(winter_box)
    expect not tab.is_checked(heading_box)
    tab.click(heading_box)
    expect ticked_titles(tab).size == 25 and tab.is_checked(heading_box)

    tab.click("Next page")
    expect ticked_titles(tab) == [] and not tab.is_checked(heading_box)
    tab.click(heading_box)
    expect ticked_titles(tab).size == 8 and tab.is_checked(heading_box)
    tab.click(heading_box)
    expect ticked_titles(tab) == []
    tab.click("Previous page")
    expect ticked_titles(tab).size == 25

    search(tab, "Harbor")
    expect tab.is_disabled(heading_box) and not tab.is_checked(heading_box)
  })
}

test "ticks stay through a search, a filter and a sort" {
  play(() => {
    tab = open_studio().mara.open_tab("/discounts")
    tab.click(cowboy_box)
    search(tab, "Scandals")
    tab.click(heading_box)
    search(tab, "")
    toggle_filter(tab, "Status", "Approved 2")
    toggle_filter(tab, "Author", "Rosa Linden 2")
    expect boxed_titles(tab) == []
    tab.click("Reset")
    tab.click(css("th button", text: "Price"))
    expect ticked_titles(tab) == ["Kiss of the Cowboy", "Scandals Complete"]
  })
}

test "a row that stops waiting loses its tick for good, even while it's out of sight" {
  play(() => {
    studio = open_studio()
    tab = studio.mara.open_tab("/discounts")
    tab.click(heading_box)
    search(tab, each("", "Cowboy"))
    withdraw(studio.rosa, studio.winter_sale)
    wait(5s)
    expect not tab.is_visible(winter_box)

    edit_discount(studio.rosa, studio.winter_sale, _ => {})
    wait(5s)
    search(tab, "")
    expect tab.is_visible(winter_box)
    expect ticked_titles(tab) == ["Kiss of the Cowboy", "Scandals Complete"]
  })
}

type Return = by_link | by_back | by_reload

test "ticks go when the manager leaves the screen" {
  play(() => {
    tab = open_studio().mara.open_tab("/discounts")
    tab.click(cowboy_box)
    tab.click(winter_box)
    match each(Return.by_link, Return.by_back, Return.by_reload) {
      :by_link => {
        tab.click("Calendar")
        tab.click(css("nav a[href='/discounts']"))
      }
      :by_back => {
        tab.click("Calendar")
        tab.back()
      }
      :by_reload => tab.reload()
    }

    wait(5s)
    expect boxed_titles(tab).size == 3 and ticked_titles(tab) == []
  })
}

test "at any width the boxes are in sight, and a tap on one or just beside it opens nothing" {
  play(() => {
    tab = open_studio().mara.open_tab("/discounts")
    for width in [390, 768, 800, 1280] {
      tab.resize(width, 800)
      (heading, row) = (tab.bounding_box(heading_box), tab.bounding_box(cowboy_box))
      expect (heading.x - row.x).abs() < 1 and row.x + row.width < F64(width)

      tab.click(cowboy_box)
      tab.point_at(css("tbody tr:nth-child(2) .tick"), -8, 24)
      tab.pointer_down()
      tab.pointer_up()
      expect ticked_titles(tab) == ["Kiss of the Cowboy", "A Winter of Letters"]
      tab.click(heading_box)
      tab.click(heading_box)
      expect tab.address() == "/discounts" and ticked_titles(tab) == []
    }
  })
}
