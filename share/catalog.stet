// The stores, as both the server and the page know them.
import ./royalty { Bands }

pub type StoreName = Text
  where not it.is_blank() and it.char_count() <= 40, "Enter a name of up to 40 characters."

// `rivals` has the ids of the stores whose prices this one matches.
pub data Store { key id: Text, name: StoreName, bands: Bands, rivals: List<Text> }

// Returns the chosen ids that are stores', once each and in the stores' own order.
pub fn known_ids(stores: [Store], chosen: [Text]) -> List<Text> {
  stores.filter(store => chosen.has(store.id)).map(store => copy store.id)
}
