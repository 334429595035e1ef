// Which version of a discount a manager has opened, and so which they may decide on. A version is
// the discount's revision with its book's details. The server refuses any but the latest, so the
// page's part is never to send one that the manager hasn't seen.
//
// - A discount's screen sends the version that was opened in its tab (`opening`).
// - The list sends the version that was ticked, unless another was opened (`list_refusal`).
//
// A version stays opened until they decide on it or sign out. A screen's vars start over after a
// link, Back or a reload, and would take in an edit unannounced, so it's kept in storage.
import json
import ../../share/catalog { BookDetails }
import ../../share/discount { Discount }
import ../../src/decisions { Opened }
import ../../src/reviews { Review }

pub fn version_of(discount: Discount, book: BookDetails) -> Opened {
  Opened { id: discount.id, revision: discount.revision, book }
}

fn version_in(review: Review) -> Opened { version_of(review.discount, review.book.details) }

// ## A discount's screen

// `review` follows the author's edits as she makes them, but `version` stays as it was until the
// manager says that they've read the changes.
pub helper opening(review: Review, is_manager: Bool) {
  var held = in_this_tab(review.discount.id) else version_in(review)
  pub live version = @held
  pub live is_behind = @held != version_in(review)

  task remember {
    run while is_manager
    restart on @held

    if in_this_tab(@held.id) != @held {
      save_in_tab(@held.id, @held)
      save_in_browser(@held.id, :opened(@held))
      return
    }

    // They've come back to the screen. Back first shows its old results, so this asks again. If
    // that fails, so do the screen's own queries, which say so.
    latest = await Server.reviews.one(@held.id) catch _ { return }
    come_back_to(latest)
  }

  pub fn open_new_version() { @held = version_in(review) }
}

// Coming back to a screen opens its version again, unless the screen is asking about a newer one.
// Even then they've seen what's waiting, so the list mustn't be left with nothing to go by.
fn come_back_to(review: Review) {
  shown = version_in(review)
  list_would_take_any_version = review.allowed.has(:approve) and last_opened(shown.id) is none
  if in_this_tab(shown.id) == shown or list_would_take_any_version {
    save_in_browser(shown.id, :opened(shown))
  }
}

// ## The list

pub type Refusal = changed_since_opened | changed_since_ticked

// Returns why the list mustn't send a ticked version, or none if it may. `listed` is the version
// that its row shows now. A row doesn't show what has changed, so a tick is no way round opening a
// new version.
pub fn list_refusal(ticked: Opened, listed: Opened) -> Refusal? {
  opened = try last_opened(ticked.id)
  if opened == ticked { return none }

  // If they've opened the new version in another tab, only the tick is out of date.
  has_opened_latest = opened == listed or opened.revision > listed.revision
  if has_opened_latest { :changed_since_ticked } else { :changed_since_opened }
}

// The version that was last opened in any tab, unless it has been decided on since.
fn last_opened(id: Str) -> Opened? {
  match in_browser(id) {
    some(:opened(version)) => version
    some(:decided) => none
    none => in_this_tab(id)  // The browser's storage may have been full.
  }
}

// ## After a decision, from either

pub fn mark_decided(version: Opened) {
  save_in_tab(version.id, none)

  // Another tab may have opened a later one while the decision's answer was on its way.
  if last_opened(version.id) is some(last) and last.revision <= version.revision {
    save_in_browser(version.id, :decided)
  }
}

// ## Storage
// If the browser stores nothing, a version only lasts as long as its screen.

fn in_this_tab(id: Str) -> Opened? {
  json.try_decode<Opened>(try Storage.get(:session, key_of(id)))
}

fn save_in_tab(id: Str, version: Opened?) {
  _ = Storage.set(:session, key_of(id), version.map(it => json.encode(it)))
}

// What the manager last did with a discount in any tab. A decision is kept too, since a tab that
// found nothing would go by what it had opened itself.
type LastStep = opened(Opened) | decided

fn in_browser(id: Str) -> LastStep? {
  stored = try Storage.get(:local, key_of(id))
  if json.try_decode<Opened>(stored) is some(version) { :opened(version) } else { :decided }
}

// Browsers have these from earlier releases, so the form that's stored can't change.
fn save_in_browser(id: Str, step: LastStep) {
  stored: Text = match step {
    :opened(version) => json.encode(version)
    :decided => "decided"
  }

  _ = Storage.set(:local, key_of(id), stored)
}

fn key_of(id: Str) -> Text { "opened-{id}" }
