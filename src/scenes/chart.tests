import test_tabs { BrowserTab, css }
import server/scenarios
import ../../share/days { march }
import ../helpers/requests { approve_now, propose }
import ../helpers/screens { are_apart, bars, royalties }
import ../helpers/studio { open_studio }
import ../main { play }

with scenarios, test_tabs

test "the chart follows two overlapping discounts through the stores that match them" {
  play(() => {
    studio = open_studio()
    tab = studio.rosa.open_tab("/books/{studio.duke}")
    expect bars(tab, "Orchard") == [
      "Mar 1 – Mar 7: $3.49 a copy at $4.99. Regular price.",
      "Mar 8 – Mar 14: $0.69 a copy at $0.99. Discounted here.",
      "Mar 15 – Apr 25: $3.49 a copy at $4.99. Regular price.",
    ]

    // The giveaway from March 27 was declined, so it isn't here.
    expect bars(tab, "Nightstand") == [
      "Mar 1 – Mar 7: $3.24 a copy at $4.99. Regular price.",
      "Mar 8 – Mar 14: $0.39 a copy at $0.99. Matches Orchard via Riverbend, then Kestrel.",
      "Mar 15 – Mar 21: $1.94 a copy at $2.99. Matches Paperlark via Riverbend, then Kestrel.",
      "Mar 22 – Apr 25: $3.24 a copy at $4.99. Regular price.",
    ]
    expect tab.texts(css("[aria-label=Paperlark] .amount")) == ["$2.61", "$1.56", "$2.61"]
  })
}

test "the bars are drawn to scale, and a click on a day brings up its figures" {
  play(() => {
    studio = open_studio()
    tab = studio.rosa.open_tab("/books/{studio.duke}")
    plot = tab.bounding_box(css(".plot"))
    usual = tab.bounding_box(css("[aria-label=Riverbend] .stretch:nth-child(1) .bar"))
    matched = tab.bounding_box(css("[aria-label=Riverbend] .stretch:nth-child(3) .bar"))
    day_width = plot.width / 56.0
    expect (matched.x - plot.x - 14.0 * day_width).abs() < 1.0
      and (matched.width - 7.0 * day_width).abs() < 1.0

    // Each bar has a line of 2 pixels on top, so that one for $0.00 can be seen.
    expect ((matched.height - 2.0) / (usual.height - 2.0) - 2.09 / 3.49).abs() < 0.02

    tab.point_at(css(".plot"), 12.5 * day_width, 50.0)
    tab.pointer_down()
    tab.pointer_up()
    expect tab.is_visible("Saturday, March 13, 2027")
    expect royalties(tab) == ["$0.69", "$1.56", "$0.34", "$0.44", "$0.39"]
    expect (tab.bounding_box(css(".chosen")).x - plot.x - 12.0 * day_width).abs() < 1.0
  })
}

test "a waiting discount only counts on request, and doesn't pass through a store without the book" {
  play(() => {
    studio = open_studio()
    tab = studio.mara.open_tab("/books/{studio.winter}?day=2027-03-20")
    expect tab.texts(css(".names span")) == ["Orchard", "Paperlark", "Kestrel", "Nightstand"]
    expect royalties(tab) == ["$4.19", "$3.14", "$4.19", "$3.89"]
    tab.click("Count waiting discounts")
    expect royalties(tab) == ["$1.39", "$3.14", "$4.19", "$3.89"]
  })
}

test "the chart moves by eight weeks, and can go to either end of the calendar" {
  play(() => {
    studio = open_studio()
    tab = studio.rosa.open_tab("/books/{studio.duke}")
    tab.click("Previous eight weeks")
    expect bars(tab, "Orchard") == ["Jan 4 – Feb 28: $3.49 a copy at $4.99. Regular price."]
    expect tab.has_text(css("main"), "This day has passed.")

    tab.visit("/books/{studio.duke}?day={each("0000-01-01", "9999-12-31")}")
    tab.click(each("Previous eight weeks", "Next eight weeks"))
    expect bars(tab, "Orchard").size == 1
    tab.click("Today")
    expect tab.is_visible("Monday, March 1, 2027")
  })
}

// The amounts in a store's row that are over the middle of a day, where 0 is the chart's first.
fn amounts_over(tab: BrowserTab, store: Str, day: Int) -> List<Text> {
  (plot, amounts) = (tab.bounding_box(css(".plot")), css("[aria-label={store}] .amount"))
  middle = plot.x + (F64(day) + 0.5) * plot.width / 56.0
  (texts, boxes) = (tab.texts(amounts), tab.bounding_boxes(amounts))
  var found = List<Text>()
  for at, box in boxes {
    if box.x < middle < box.x + box.width { found.push(texts[at]) }
  }

  found
}

test "a sale of one day has its royalty in each store that it reaches" {
  play(() => {
    studio = open_studio()
    approve_now(
      studio.mara,
      propose(studio.rosa, studio.duke, 0.99, "Orchard", march(25), march(25)),
    )
    tab = studio.rosa.open_tab("/books/{studio.duke}")
    stores = ["Orchard", "Riverbend", "Kestrel", "Nightstand"]
    expect stores.flat_map(store => amounts_over(tab, store, 24))
      == ["$0.69", "$0.34", "$0.44", "$0.39"]
    expect are_apart(tab.bounding_boxes(css(".amount")))
  })
}
