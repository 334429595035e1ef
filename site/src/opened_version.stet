// Keeps the version of each discount that a manager has opened, until they decide on it or sign
// out. A screen's vars start over after a link, Back or a reload, and would take in an edit
// unannounced. Each tab keeps its own for the discount's screen, in `:session`, and the browser
// keeps the last from any tab for the list, in `:local`.
import json
import ../../src/decisions { Opened }
import ../../src/reviews { Review }

pub fn as_opened(review: Review) -> Opened {
  Opened { id: review.discount.id, revision: review.discount.revision, book: review.book.details }
}

pub fn in_this_tab(id: Str) -> Opened? {
  json.try_decode<Opened>(try Storage.get(:session, key_of(id)))
}

// This tab's own stands in if the browser has none, as when its storage was full.
pub fn last_in_any_tab(id: Str) -> Opened? {
  stored = Storage.get(:local, key_of(id)) else return in_this_tab(id)
  if stored == decided { none } else { json.try_decode<Opened>(stored) }
}

// If the browser stores nothing, the version only lasts as long as the screen.
pub fn remember(opened: Opened) {
  _ = Storage.set(:session, key_of(opened.id), json.encode(opened))
  remember_for_list(opened)
}

// Coming back to a screen opens its version again, unless the screen is asking about a newer one.
// Even then they've seen what's waiting, so the list mustn't be left with nothing to go by.
pub fn come_back_to(review: Review) {
  shown = as_opened(review)
  is_unwatched = review.allowed.has(:approve) and last_in_any_tab(shown.id) is none
  if in_this_tab(shown.id) == shown or is_unwatched { remember_for_list(shown) }
}

pub fn forget(version: Opened) {
  _ = Storage.set(:session, key_of(version.id), none)

  // Another tab may have opened a later one while the decision's answer was on its way.
  if last_in_any_tab(version.id) is some(last) and last.revision <= version.revision {
    _ = Storage.set(:local, key_of(version.id), decided)
  }
}

// A decision leaves this mark, so that what another tab opened earlier doesn't stand in.
const decided = "decided"

fn remember_for_list(opened: Opened) {
  _ = Storage.set(:local, key_of(opened.id), json.encode(opened))
}

fn key_of(id: Str) -> Text { "opened-{id}" }
