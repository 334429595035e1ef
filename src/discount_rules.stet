// The rules that every change to a discount has to follow. `State.rules` applies them, and
// state.tests breaks each one.
import ./saved_discount { SavedDiscount }

// `before` is none for a discount that's being added, and `after` for one that's being removed.
pub data Change { author_id: Text, before: SavedDiscount?, after: SavedDiscount? }

// Ending a discount early leaves it approved, so that can't be a way round the manager.
pub fn Change.is_decided_properly(self, user_id: Str, is_manager: Bool) -> Bool {
  after = @after else return true
  is_approval = after.status.is_approved() and @before?.status.is_approved() != true
  is_decline = after.status is :declined and @before?.status != :declined
  not (is_approval or is_decline) or (is_manager and user_id != @author_id)
}

// All that anyone else can do to a discount is decide on it, as it stands.
pub fn Change.is_by_author_or_a_decision(self, user_id: Str, is_manager: Bool) -> Bool {
  if user_id == @author_id { return true }
  (some(before), some(after)) = (@before, @after) else return false
  is_manager and after.terms == before.terms and after.status is :approved | :declined
}

pub fn Change.sends_edits_back(self) -> Bool {
  after = @after else return true
  @before?.terms == after.terms or after.status is :waiting
}

pub fn Change.makes_a_new_revision(self) -> Bool {
  (some(before), some(after)) = (@before, @after) else return true
  after == before or after.revision() > before.revision()
}

pub fn Change.keeps_its_book(self) -> Bool {
  (some(before), some(after)) = (@before, @after) else return true
  after.book_id == before.book_id
}
