// The waiting discounts that a manager has ticked on the list. A data table's own selection won't
// do, since it gives every row a box, and drops the rows that a filter hides.
import ../../src/decisions { Opened }
import ../../src/planner { Overview }
import ./opened_version { version_of }
import ./wording { days_of }

pub helper tick_list(overview: Overview) {
  // Each one's version when it was ticked. The list follows an author's edits, but these don't.
  var held = Map<Text, Opened>()
  pub var is_locked = false
  pub live waiting = waiting_versions(overview)
  pub live versions = @held.values()

  // A tick goes for good, and doesn't come back if its discount is sent again.
  task drop_those_not_waiting {
    restart on @waiting

    @held.retain((id, _) => @waiting.has(id))
  }

  pub fn can_tick(id: Str) -> Bool { @waiting.has(id) }
  pub fn has(id: Str) -> Bool { @held.has(id) }

  // Each one's book and its days as they are now, by id.
  pub fn names() -> Map<Text, Text> {
    var found = Map<Text, Text>()
    for discount in overview.discounts {
      version = @held.get(discount.id) else continue
      found[discount.id] = "{version.book.title}, {days_of(discount, overview.today)}"
    }

    found
  }

  // One that's already ticked keeps its version.
  pub fn set(ids: [Text], is_ticked: Bool) {
    for id in ids {
      if not is_ticked {
        _ = @held.swap_remove(id)
      } else if @waiting.get(id) is some(version) and not @held.has(id) {
        @held[id] = version
      }
    }
  }

  // Once they've been sent, it's too late to untick one.
  pub fn lock() { @is_locked = true }

  pub fn clear() {
    @held.clear()
    @is_locked = false
  }
}

// What can be ticked, by id. For an author, that's nothing.
fn waiting_versions(overview: Overview) -> Map<Text, Opened> {
  var found = Map<Text, Opened>()
  if not overview.is_manager { return found }
  books = Map.of(overview.books, book => (copy book.id, copy book.details))
  for discount in overview.discounts {
    if discount.stage(overview.today) is :waiting and books.get(discount.book_id) is some(book) {
      found[discount.id] = version_of(discount, book)
    }
  }

  found
}

pub view RowBox(ticks: tick_list, id: Text, name: Str) {
  if ticks.can_tick(id) {
    <TickBox
      aria-label="Tick {name}"
      disabled={ticks.is_locked}
      checked={ticks.has(id)}
      on.change={ticks.set([id], checked)}
    />
  }
}

// `ids` are those of the page that's shown.
pub view HeadingBox(ticks: tick_list, ids: [Text]) {
  live waiting = ids.filter(id => ticks.can_tick(id))
  live ticked = @waiting.count(id => ticks.has(id))

  <TickBox
    aria-label="Tick the waiting discounts on this page"
    disabled={ticks.is_locked or @waiting.is_empty()}
    checked={0 < @ticked and @ticked == @waiting.size}
    indeterminate={0 < @ticked < @waiting.size}
    on.change={ticks.set(@waiting, checked)}
  />
}

view TickBox(...input) {<label class="tick"><input type="checkbox" .../></label>}
