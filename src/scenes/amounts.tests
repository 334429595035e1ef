// Which amounts the chart shows when its bars are narrow, and where.
import test_tabs { BoundingBox, BrowserTab, css }
import server/scenarios
import ../../share/catalog { BookDetails }
import ../../share/days { march }
import ../../share/discount { Terms }
import ../../share/money { Price, Usd }
import ../books
import ../helpers/requests { approve_now, propose }
import ../helpers/screens { are_apart }
import ../helpers/shop { open_shop, Shop }
import ../helpers/studio { open_studio }
import ../main { play }
import ../stores { StoreForm }

with scenarios, test_tabs

// A bar as it's drawn. A lower rank has the better right to show its amount.
data Drawn { bar: BoundingBox, amount: BoundingBox?, rank: (Bool, Usd) }

fn drawn_in(tab: BrowserTab, store: Str) -> List<Drawn> {
  row = ".store-row[aria-label={store}]"
  List.filled_by(tab.count(css("{row} .stretch")), at => {
    stretch = "{row} .stretch:nth-child({at + 1})"
    description = tab.attribute(css(stretch), "aria-label") else ""
    royalty = (description.cut('$').1 else "").cut(' ').0
    shown = tab.texts(css("{stretch} .amount"))
    expect shown.all(text => text == "${royalty}")
    Drawn {
      bar: tab.bounding_box(css("{stretch} .bar")),
      amount: if shown.is_empty() { none } else { tab.bounding_box(css("{stretch} .amount")) },
      rank: (description.ends_with("Regular price."), Usd.read(royalty) else panic("it's money")),
    }
  })
}

// How far two boxes are side by side, in pixels. It's negative for a gap between them.
fn shared_width(a: BoundingBox, b: BoundingBox) -> F64 {
  min(a.x + a.width, b.x + b.width) - max(a.x, b.x)
}

fn check_amounts(tab: BrowserTab, store: Str) {
  (row, whole) = (drawn_in(tab, store), tab.bounding_box(css(".store-row[aria-label={store}]")))
  expect are_apart(row.filter_map(it => it.amount))
  for drawn in row {
    if drawn.amount is some(amount) {
      // It's over its own bar, within its row, and clear of every bar.
      expect shared_width(amount, drawn.bar) > min(amount.width, drawn.bar.width) - 6.0
      expect shared_width(amount, whole) > amount.width - 1.0 and amount.y >= whole.y
      expect row.all(
        it => shared_width(amount, it.bar) < 1.0 or amount.y + amount.height < it.bar.y + 1.0
      )
    } else {
      // It gave way to one close by that has as good a right.
      expect drawn.bar.width < 120.0
      expect row.any(
        it => it.rank <= drawn.rank
          and it.amount is some(other)
          and shared_width(other, drawn.bar) > -other.width
      )
    }
  }
}

fn approve_sale(shop: Shop, price: Price, first: Int, days: Int) {
  first_day = march(1).plus_days(first) else never
  last_day = first_day.plus_days(days - 1) else never
  _ = shop.propose_and_approve(Terms { ..shop.terms(price), first_day, last_day })
}

// The sales crowd into the chart's first days and its last.
pub type Offset = Int where 0 <= it <= 7
pub type Length = Int where 1 <= it <= 3
pub type Tenths = Int where 0 <= it <= 9
data Deal { is_late: Bool, offset: Offset, days: Length, tenths: Tenths }

test "each bar has its amount, unless that gives way to a sale's or to a lower one" (
  deals: [Deal; 6],
  is_dear: Bool,
) {
  set_time_limit(2m)
  play(() => {
    var shop = open_shop()
    details = BookDetails { title: "The Earl", price: if is_dear { 999.99 } else { 4.99 } }
    shop.book = shop.ann.send(Server.books.add(details))
    for deal in deals {
      first = if deal.is_late { 55 - deal.offset } else { deal.offset }
      approve_sale(shop, Price.units(details.price.units * deal.tenths / 10), first, deal.days)
    }

    // A long name leaves the bars the least room.
    _ = shop.manager.send(Server.stores.add(StoreForm { name: "W".repeat(40), base_percent: 35 }))
    check_amounts(shop.ann.open_tab("/books/{shop.book}"), "River")
  })
}

test "the regular royalty gives way first, even where it's the lower, and then the higher one" {
  play(() => {
    studio = open_studio()
    boxed_set = studio.rosa.send(Server.books.add(BookDetails { title: "All", price: 12.99 }))
    for (price, day) in [
      (Price(9.99), 2), (Price(3.99), 10), (Price(2.99), 11), (Price(3.99), 12),
    ] {
      approve_now(
        studio.mara,
        propose(studio.rosa, boxed_set, price, "Riverbend", march(day), march(day)),
      )
    }

    // March 1 pays $4.54, and March 10 and 12 pay $2.79.
    tab = studio.rosa.open_tab("/books/{boxed_set}")
    expect tab.texts(css("[aria-label=Riverbend] .amount")) == ["$6.99", "$4.54", "$2.09", "$4.54"]
    check_amounts(tab, "Riverbend")
  })
}

test "sales that are two days apart all have their amounts, even at the chart's edge" {
  play(() => {
    shop = open_shop()
    for (price, first, days) in [
      (Price(0.99), 0, 1), (Price(1.99), 2, 2), (Price(2.99), 20, 2), (Price(3.99), 22, 2),
    ] {
      approve_sale(shop, price, first, days)
    }

    tab = shop.ann.open_tab("/books/{shop.book}")
    expect tab.texts(css(".discounted .amount")) == ["$0.34", "$0.69", "$1.04", "$1.39"]
    check_amounts(tab, "River")
  })
}
