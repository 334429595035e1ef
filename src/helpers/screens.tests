// Reading figures off a screen, and typing them in.
import test_tabs { BoundingBox, BrowserTab, css }

// What each store pays in the table of earnings. The made-up stores are in the order Orchard,
// Paperlark, Riverbend, Kestrel, Nightstand, without any that doesn't sell the book.
pub fn royalties(tab: BrowserTab) -> List<Text> { tab.texts(css(".earnings .royalty")) }

// Each store in which a price lingers, and for how long.
pub fn stays(tab: BrowserTab) -> List<Text> { tab.texts(css(".stays li")) }

// What each of a store's bars says of itself, from left to right.
pub fn bars(tab: BrowserTab, store: Str) -> List<Text> {
  row = ".store-row[aria-label={store}]"
  List.filled_by(tab.count(css("{row} .stretch")), at => {
    tab.attribute(css("{row} .stretch:nth-child({at + 1})"), "aria-label") else ""
  })
}

pub fn enter_sale(tab: BrowserTab, price: Str, first_day: Str, last_day: Str) {
  tab.type("Sale price", price)
  tab.type("First day", first_day)
  tab.type("Last day", last_day)
}

pub fn are_apart(boxes: [BoundingBox]) -> Bool {
  for at, box in boxes {
    if boxes[..at].any(other => box.overlaps(other)) { return false }
  }

  true
}
