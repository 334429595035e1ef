// Keeps the version of each discount that a manager has opened in this tab, until they decide on
// it. A screen's vars start over after a link, Back or a reload, and would take in an edit
// unannounced.
import json
import ../../src/decisions { Opened }
import ../../src/reviews { Review }

pub fn as_opened(review: Review) -> Opened {
  Opened { id: review.discount.id, revision: review.discount.revision, book: review.book.details }
}

pub fn recall(id: Str) -> Opened? {
  json.try_decode<Opened>(try Storage.get(:session, key_of(id)))
}

// If the browser stores nothing, the version only lasts as long as the screen.
pub fn remember(opened: Opened) {
  _ = Storage.set(:session, key_of(opened.id), json.encode(opened))
}

pub fn forget(id: Str) { _ = Storage.set(:session, key_of(id), none) }

fn key_of(id: Str) -> Text { "opened-{id}" }
