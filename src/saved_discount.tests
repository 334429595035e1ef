// Makes up discounts for state.tests, including ones that no mutation would save.

pub fn forged(book_id: Str, terms: Terms, status: Status, history: List<Event>) -> SavedDiscount {
  SavedDiscount { book_id, terms, status, history }
}
