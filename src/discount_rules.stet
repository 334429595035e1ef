// The rules that every change to a discount has to follow. `State.rules` applies them, and
// state.tests breaks each one.
import time { Date }
import ../share/catalog { BookDetails }
import ../share/discount { Status, Terms }
import ../share/lingering { Network }
import ./quotas
import ./saved_discount { EventKind, SavedDiscount }

// `before` is none for a discount that's being added, and `after` for one that's being removed.
pub data Change { author_id: Text, before: SavedDiscount?, after: SavedDiscount? }

// This doesn't call `Status.is_approved`, so that a slip there can't weaken the rule as well.
fn is_agreed(status: Status) -> Bool { status is not :waiting | :declined | :withdrawn }

// Whether a discount is waiting, approved or running. For the same reason, this doesn't call
// `stage`.
pub fn is_open(discount: SavedDiscount, today: Date) -> Bool {
  match discount.status {
    :waiting => today <= discount.terms.first_day
    :approved => today <= discount.terms.last_day
    :cut_short(last_day) => today <= last_day
    :declined | :withdrawn => false
  }
}

pub fn is_approved_or_running(discount: SavedDiscount, today: Date) -> Bool {
  is_agreed(discount.status) and is_open(discount, today)
}

// Whether a discount is finished, and still has lingering days in one of these stores.
pub fn is_lingering(discount: SavedDiscount, network: Network, today: Date) -> Bool {
  last_day = if discount.status is :cut_short(day) { day } else { discount.terms.last_day }
  is_agreed(discount.status)
    and last_day < today
    and network.lingering_days(discount.terms.stores)
      .any(days => time.days_between(last_day, today) <= days)
}

// Whether these terms lower this book's price, and only in stores that it isn't left out of.
pub fn suits(terms: Terms, book: BookDetails) -> Bool {
  terms.price < book.price and terms.stores.all(id => not book.not_sold_in.has(id))
}

// Ending a discount early leaves it approved, so that can't be a way round the manager, and nor can
// undoing it.
pub fn Change.is_decided_properly(self, user_id: Str, is_manager: Bool) -> Bool {
  after = @after else return true
  is_a_decision = match after.status {
    :approved | :declined => @before != after
    :cut_short(_) => not is_agreed(@before?.status else :waiting)
    :waiting | :withdrawn => false
  }

  not is_a_decision or (is_manager and user_id != @author_id)
}

// A manager can approve only what's waiting, by its first day. They can also decline what they've
// approved.
pub fn Change.decides_only_what_is_asked(self, today: Date) -> Bool {
  after = @after else return true
  if @before == after { return true }
  match after.status {
    :approved => @before?.status == :waiting and today <= after.terms.first_day
    :declined => @before?.status is not some(:declined | :withdrawn)
    :waiting | :cut_short(_) | :withdrawn => true
  }
}

// Readers have seen a discount that has begun, so all that can happen to it is to end today.
pub fn Change.only_ends_what_has_begun(self, today: Date) -> Bool {
  (some(before), some(after)) = (@before, @after) else return true
  if after == before { return true }
  has_begun = is_agreed(before.status) and before.terms.first_day <= today
  if has_begun { after.status == :cut_short(today) } else { after.status is not :cut_short(_) }
}

pub fn Change.proposes_no_past_day(self, today: Date) -> Bool {
  after = @after else return true
  @before == after or after.status is not :waiting or today <= after.terms.first_day
}

// All that anyone else can do to a discount is decide on it or end it early, as it stands.
pub fn Change.is_by_author_or_a_manager(self, user_id: Str, is_manager: Bool) -> Bool {
  if user_id == @author_id { return true }
  (some(before), some(after)) = (@before, @after) else return false
  is_manager
    and after.terms == before.terms
    and after.status is :approved | :declined | :cut_short(_)
}

pub fn Change.sends_edits_back(self) -> Bool {
  after = @after else return true
  @before?.terms == after.terms or after.status is :waiting
}

pub fn Change.adds_no_days_by_ending_early(self) -> Bool {
  (some(before), some(after)) = (@before, @after) else return true
  :cut_short(new_end) = after.status else return true
  new_end <= if before.status is :cut_short(old_end) { old_end } else { before.terms.last_day }
}

pub fn Change.makes_a_new_revision(self) -> Bool {
  (some(before), some(after)) = (@before, @after) else return true
  after == before or after.revision() > before.revision()
}

// The earlier entries stay as they were, and one more says who did what, and when.
pub fn Change.is_recorded_truly(self, user_id: Str, now: Moment) -> Bool {
  after = @after else return true
  if @before == after { return true }
  entry = after.history.last() else return false
  after.history[..after.history.size - 1] == (@before?.history else [])
    and entry.by == user_id
    and entry.at == now
    and entry.terms == after.terms
    and (entry.kind == kind_for(after.status, is_new: @before is none)
      or (entry.kind is :book_changed and @is_sent_back()))
}

table kind_for(status: Status, is_new: Bool) -> EventKind {
  :waiting      | true  => :proposed
  :waiting      | false => :edited
  :approved     | _     => :approved
  :cut_short(_) | _     => :ended_early
  :declined     | _     => :declined
  :withdrawn    | _     => :withdrew
}

// Whether an approved discount is waiting again, with the same terms.
pub fn Change.is_sent_back(self) -> Bool {
  (some(before), some(after)) = (@before, @after) else return false
  before.status is :approved and after.status is :waiting and after.terms == before.terms
}

pub fn Change.edits_no_full_history(self) -> Bool {
  after = @after else return true
  if @before == after or @is_sent_back() { return true }
  after.status is not :waiting or after.history.size <= quotas.longest_history
}

pub fn Change.keeps_its_book(self) -> Bool {
  (some(before), some(after)) = (@before, @after) else return true
  after.book_id == before.book_id
}

pub fn Change.removes_nothing_open(self, today: Date) -> Bool {
  (some(before), none) = (@before, @after) else return true
  not is_open(before, today)
}
