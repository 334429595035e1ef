// How much one author may save. Every screen of a manager's loads all the authors' books and
// discounts, and each change to a discount saves its whole history again.

pub const most_books = 1_000
pub const most_discounts = 5_000

// A discount with a history this long can't be edited. It can still be decided, withdrawn, or sent
// back by an edit to its book.
pub const longest_history = 50
