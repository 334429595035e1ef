// The stores and the books, as both the server and the page know them.
import ./money { Usd }
import ./royalty { Bands }

pub type StoreName = Text
  where not it.is_blank() and it.char_count() <= 40, "Enter a name of up to 40 characters."

pub type DaysToGoUp = Int where 0 <= it <= 30, "Enter a whole number of days from 0 to 30."

// `rivals` has the ids of the stores whose prices this one matches. It keeps such a price for
// `days_to_go_up` after the rival's last day with it.
pub data Store {
  key id: Text,
  name: StoreName,
  bands: Bands,
  rivals: List<Text>,
  days_to_go_up: DaysToGoUp = 0,
}

// Returns the chosen ids that are stores', once each and in the stores' own order.
pub fn known_ids(stores: [Store], chosen: [Text]) -> List<Text> {
  stores.filter(store => chosen.has(store.id)).map(store => copy store.id)
}

pub type Title = Text
  where not it.is_blank() and it.char_count() <= 120, "Enter a title of up to 120 characters."

pub type Series = Text where it.char_count() <= 120, "Keep the series to 120 characters."
pub type RegularPrice = Usd where 0.01 <= it <= 999.99, "Enter a price from $0.01 to $999.99."

// A book is sold in every store but those in `not_sold_in`, so a new store has it from the start.
pub data BookDetails {
  title: Title,
  series: Series = "",
  price: RegularPrice,
  not_sold_in: List<Text> = [],
}

// `author` is a name, which can change and may be someone else's too. `is_mine` says whether the
// person who asked is its author, and so may change it.
pub data Book { key id: Text, details: BookDetails, author_id: Text, author: Text, is_mine: Bool }

pub fn stores_selling(stores: [Store], book: BookDetails) -> List<Store> {
  stores.filter(store => not book.not_sold_in.has(store.id))
}

// Whether an edit changes a book's regular price, or puts it back in one of these stores.
pub fn is_pricing_edit(was: BookDetails, now: BookDetails, stores: [Store]) -> Bool {
  now.price != was.price or is_put_back(was, now, stores)
}

pub fn is_put_back(was: BookDetails, now: BookDetails, stores: [Store]) -> Bool {
  stores.any(store => was.not_sold_in.has(store.id) and not now.not_sold_in.has(store.id))
}
