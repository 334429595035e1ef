// What the server saves. Rows are held in memory, and each change is synced to a log on disk before
// the reply is sent.
import time { Date }
import unicode
import server/members
import server/private_rows { Private }
import server/saved_state
import server/store
import ../share/catalog { BookDetails, DaysToGoUp, StoreName, stores_selling }
import ../share/lingering { Network }
import ../share/royalty { Bands }
import ./access
import ./discount_rules { Change, is_approved_or_running, is_lingering, is_open, suits }
import ./quotas
import ./roles
import ./roles { Role }
import ./saved_discount { SavedDiscount }
import ./today { today }

// A form shows the message that follows each `where`.
pub type UserName = Text
  where not it.is_blank() and it.char_count() <= 100, "Enter a name of up to 100 characters."

// `rivals` has the ids of the stores whose prices this one matches.
pub data SavedStore {
  name: StoreName,
  bands: Bands,
  rivals: List<Text>,
  days_to_go_up: DaysToGoUp = 0,
}

// A book is private, and its owner is its author.
pub data SavedBook { details: BookDetails }

pub data BookIndexes { author: store.Index<Text> }

pub BookIndexes is store.Indexes<Text, Private<SavedBook>> {
  fn add_keys(edit self, _id: Text, row: Private<SavedBook>) { @author.add(row.owner) }
}

// A discount is private too, and has the same owner as its book.
pub data DiscountIndexes { book: store.Index<Text>, author: store.Index<Text> }

pub DiscountIndexes is store.Indexes<Text, Private<SavedDiscount>> {
  fn add_keys(edit self, _id: Text, row: Private<SavedDiscount>) {
    @book.add(row.read_for_index(@book).book_id)
    @author.add(row.owner)
  }
}

pub type State {
  // By user id. Show these to others, and not email addresses.
  pub names: store.Table<Text, UserName> = store.Table(),
  // Who last sent each invitation that hasn't been accepted, by the invited person's id. One from
  // before senders were saved has no row.
  pub senders: store.Table<Text, Text> = store.Table(),
  pub stores: store.Table<Text, SavedStore> = store.Table(),  // by id
  pub books: store.Table<Text, Private<SavedBook>, store.InMemory, BookIndexes> = store.Table(),
  pub discounts: store.Table<Text, Private<SavedDiscount>, store.InMemory, DiscountIndexes> =
    store.Table(),
}

pub State is store.Tables

pub const database = saved_state.Database<State>.new()

// Users sign in with an email address that they've shown is theirs. Their session is in a cookie.
pub const store_options: saved_state.Options = saved_state.Options {
  members: members.Options {
    token_transport: :cookie,
    names: :confirmed_emails,
    top_role: Role.manager.rank(),  // So that a manager who leaves can be removed by another.
  },
}

pub State is saved_state.Stored {
  keeps_members = true
  keeps_jobs = true
  staff_role = Role.manager.rank()  // The lowest rank for an export that takes `Staff`.

  // This runs after every change, whichever mutation, job or sign-up made it. If a rule is broken,
  // nothing is saved. `stet prove` shows that no change breaks one that says `keeps_rule`.
  fn rules(before: State, after: State, edit tx: saved_state.Tx) {
    State { names, senders, stores, books, discounts } = after
    (is_manager, day) = (roles.is_manager(tx.role), today(tx.now))

    only_own_name = names.all_changes(before.names, (member_id, _, _) => member_id == tx.user_id)
    tx.guard_rule("only a manager can set someone else's name", only_own_name or is_manager)

    by_managers = senders.all().values().all(id => {
      tx.members.get(id) is some(sender) and roles.is_manager(sender.role) and not sender.disabled
    })

    tx.guard_rule("an invitation's sender is still a manager", by_managers)

    sender_is_known = senders.all_changes(before.senders, (id, _, sender_id) => match sender_id {
      some(sent_by) => sent_by == tx.user_id
      none => tx.members.get(id)?.invited != true
    })

    tx.guard_rule("an open invitation keeps the name of its sender", sender_is_known)

    only_managers = stores.all_changes(before.stores, (_, _, _) => is_manager)
    kept_only_managers = tx.keeps_rule("only a manager changes a store", only_managers)
    proved require kept_only_managers

    only_own_books = books.all_old_rows(before.books, row => row.owner == tx.user_id)
      and books.all_new_values(before.books, row => row.owner, owner => owner == tx.user_id)
    kept_only_own_books = tx.keeps_rule("only its author changes a book", only_own_books)
    proved require kept_only_own_books

    listed_by_author =
      books.all_changes(before.books, (_, old_row, _) => { old_row is not none or not is_manager })

    kept_listed_by_author = tx.keeps_rule("a manager doesn't list books", listed_by_author)
    proved require kept_listed_by_author

    // Who may change a discount, and how.
    by_a_manager =
      all_discounts(before, after, change => change.is_decided_properly(tx.user_id, is_manager))
    kept_by_a_manager =
      tx.keeps_rule("only a manager decides, and not on their own book", by_a_manager)
    proved require kept_by_a_manager

    by_its_author = all_discounts(
      before,
      after,
      change => change.is_by_author_or_a_manager(tx.user_id, is_manager),
    )
    kept_by_its_author = tx.keeps_rule("only its author edits a discount", by_its_author)
    proved require kept_by_its_author

    waits_again = all_discounts(before, after, change => change.sends_edits_back())
    kept_waits_again = tx.keeps_rule("new terms wait for approval", waits_again)
    proved require kept_waits_again

    only_shortens = all_discounts(before, after, change => change.adds_no_days_by_ending_early())
    kept_only_shortens = tx.keeps_rule("ending a discount early adds no days", only_shortens)
    proved require kept_only_shortens

    as_asked = all_discounts(before, after, change => change.decides_only_what_is_asked(day))
    kept_as_asked = tx.keeps_rule("a manager decides only what's being asked", as_asked)
    proved require kept_as_asked

    only_ends = all_discounts(before, after, change => change.only_ends_what_has_begun(day))
    kept_only_ends = tx.keeps_rule("a discount that has begun can only end today", only_ends)
    proved require kept_only_ends

    not_past = all_discounts(before, after, change => change.proposes_no_past_day(day))
    kept_not_past = tx.keeps_rule("a proposal doesn't begin in the past", not_past)
    proved require kept_not_past

    is_counted = all_discounts(before, after, change => change.makes_a_new_revision())
    kept_is_counted = tx.keeps_rule("every change to a discount is a new revision", is_counted)
    proved require kept_is_counted

    is_recorded =
      all_discounts(before, after, change => change.is_recorded_truly(tx.user_id, tx.now))
    kept_is_recorded = tx.keeps_rule("a discount's history tells the truth", is_recorded)
    proved require kept_is_recorded

    // How a discount fits with its book and its stores.
    stays_put = all_discounts(before, after, change => change.keeps_its_book())
      and discounts.all_new_values(
        before.discounts,
        row => (row.owner, unsealed(row)?.book_id),
        ((owner, book_id)) => { books.get(book_id else "")?.owner == owner },
      )
    kept_stays_put = tx.keeps_rule("a discount stays with its author's book", stays_put)
    proved require kept_stays_put

    suits_book = all_discounts(before, after, change => is_a_real_discount(after, change))
    kept_suits_book = tx.keeps_rule(
      "a proposal or approval is below the regular price, in stores that sell the book",
      suits_book,
    )
    proved require kept_suits_book

    still_suits = books.all_changes(before.books, (id, old_row, new_row) => {
      (some(_), some(row)) = (old_row, new_row) else return true
      book = unsealed(row) else return false
      suits_open_discounts(after, id, book.details, day)
    })

    kept_still_suits = tx.keeps_rule("a book goes on suiting its open discounts", still_suits)
    proved require kept_still_suits

    as_approved = books.all_changes(before.books, (id, _, _) => {
      not is_repriced(before, after, id) or has_none_approved_or_running(after, id, day)
    })

    kept_as_approved = tx.keeps_rule("no approval lasts through a pricing edit", as_approved)
    proved require kept_as_approved

    none_lingering = books.all_changes(before.books, (id, _, _) => {
      (some(was), some(now)) = (book_in(before, id), book_in(after, id)) else return true
      not is_put_back(after, was, now) or has_none_lingering(after, id, now, day)
    })

    tx.guard_rule("a book isn't put back while a discount would linger", none_lingering)

    for_a_reason = all_discounts(before, after, change => {
      discount = change.after else return true
      not change.is_sent_back()
        or (discount.history.last()?.kind == :book_changed
          and is_repriced(before, after, discount.book_id))
    })

    kept_for_a_reason = tx.keeps_rule("only a pricing edit sends the same terms back", for_a_reason)
    proved require kept_for_a_reason

    none_lost = all_discounts(before, after, change => change.removes_nothing_open(day))
    kept_none_lost = tx.keeps_rule("an open discount isn't removed", none_lost)
    proved require kept_none_lost

    stores_stay = stores.all_changes(before.stores, (id, _, new_row) => {
      new_row is not none or has_no_open_discount(after, id, day)
    })

    kept_stores_stay = tx.keeps_rule("a store with an open discount isn't removed", stores_stay)
    proved require kept_stores_stay

    // How much an author may save. Rows that are already over a limit can stay.
    few_books = books.all_changes(before.books, (_, old_row, new_row) => {
      (none, some(row)) = (old_row, new_row) else return true
      books.count_by(it => it.author, row.owner) <= quotas.most_books
    })

    kept_few_books = tx.keeps_rule("an author has only so many books", few_books)
    proved require kept_few_books

    few_discounts = discounts.all_changes(before.discounts, (_, old_row, new_row) => {
      (none, some(row)) = (old_row, new_row) else return true
      discounts.count_by(it => it.author, row.owner) <= quotas.most_discounts
    })

    kept_few_discounts = tx.keeps_rule("an author has only so many discounts", few_discounts)
    proved require kept_few_discounts

    few_edits = all_discounts(before, after, change => change.edits_no_full_history())
    kept_few_edits = tx.keeps_rule("a discount is edited only so often", few_edits)
    proved require kept_few_edits
  }

  // These are true of all the rows, and a new release tests them on the ones that it starts with.
  fn invariants(before: State, after: State, edit checks: saved_state.Checks) {
    State { stores, books, discounts, .. } = after

    rivals_exist = stores.all_changes(before.stores, (id, _, changed) => match changed {
      some(saved) => saved.rivals.all(rival => rival != id and stores.has(rival))
      none => not stores.all().values().any(other => other.rivals.has(id))
    })

    checks.guard_rule("a store matches only other stores that exist", rivals_exist)

    names_differ = stores.all_new_values(
      before.stores,
      saved => unicode.name_key(saved.name),
      key => {
        stores.all().values().count(other => unicode.name_key(other.name) == key) == 1
      },
    )

    checks.guard_rule("no two stores share a name", names_differ)

    none_left_behind = books.all_changes(before.books, (id, _, _) => {
      books.has(id) or discounts.count_by(it => it.book, id) == 0
    })

    checks.guard_rule("a book's discounts go with it", none_left_behind)
  }
}

// What's inside a private row, for claims to speak of. These never run.
pub spec fn State.book_at(self, id: Str) -> BookDetails? { unsealed(try @books.row(id))?.details }
pub spec fn State.discount_at(self, id: Str) -> SavedDiscount? { unsealed(try @discounts.row(id)) }

pub fn State.discount_ids_of(self, book_id: Str) -> List<Text> {
  claim every at, id in result { not result[..at].has(id) }
  claim every id in result { @discount_at(id) is some(saved) and saved.book_id == book_id }
  claim every id: Text {
    if @discount_at(id) is some(saved) and saved.book_id == book_id { result.has(id) }
  }

  @discounts.all_with_key(it => it.book, book_id).keys()
}

// Whether each discount that was added, edited or removed passes a test.
fn all_discounts(before: State, after: State, passes: fn(Change) -> Bool) -> Bool {
  after.discounts.all_changes(before.discounts, (_, old_row, new_row) => {
    passes(Change {
      author_id: old_row?.owner else new_row?.owner else "",
      before: if old_row is some(row) { unsealed(row) } else { none },
      after: if new_row is some(row) { unsealed(row) } else { none },
    })
  })
}

// An approval is tested again, since a clock that's set back can revive a missed proposal.
fn is_a_real_discount(db: State, change: Change) -> Bool {
  discount = change.after else return true
  if discount.status is not :waiting | :approved or change.before == discount { return true }
  row = db.books.get(discount.book_id) else return false
  book = unsealed(row) else return false

  // It can also revive an approved one whose store has gone, which a pricing edit still sends back.
  suits(discount.terms, book.details)
    and (change.is_sent_back() or discount.terms.stores.all(id => db.stores.has(id)))
}

fn suits_open_discounts(db: State, book_id: Str, book: BookDetails, day: Date) -> Bool {
  claim result == every id: Text {
    if db.discount_at(id) is some(saved) and saved.book_id == book_id and is_open(saved, day) {
      suits(saved.terms, book)
    }
  }

  db.discount_ids_of(book_id).all(id => {
    saved = open_discount(db, id, day) else return true
    suits(saved.terms, book)
  })
}

// Whether a book has a new regular price, or is back in a store.
fn is_repriced(before: State, after: State, book_id: Str) -> Bool {
  (some(was), some(now)) = (book_in(before, book_id), book_in(after, book_id)) else return false
  now.price != was.price or is_put_back(after, was, now)
}

// Whether a book is sold in a store that didn't sell it. A store that has been removed sells
// nothing, though a book may still list it.
fn is_put_back(db: State, was: BookDetails, now: BookDetails) -> Bool {
  was.not_sold_in.any(id => db.stores.has(id) and not now.not_sold_in.has(id))
}

fn book_in(db: State, id: Str) -> BookDetails? { unsealed(try db.books.get(id))?.details }

fn has_none_approved_or_running(db: State, book_id: Str, day: Date) -> Bool {
  claim result == every id: Text {
    if db.discount_at(id) is some(saved) and saved.book_id == book_id {
      not is_approved_or_running(saved, day)
    }
  }

  db.discount_ids_of(book_id).all(id => {
    saved = open_discount(db, id, day) else return true
    not is_approved_or_running(saved, day)
  })
}

fn has_none_lingering(db: State, book_id: Str, book: BookDetails, day: Date) -> Bool {
  network = Network.of(stores_selling(access.stores(db), book))
  db.discount_ids_of(book_id).all(id => {
    row = db.discounts.get(id) else return false
    unsealed(row) is some(saved) and not is_lingering(saved, network, day)
  })
}

fn has_no_open_discount(db: State, store_id: Text, day: Date) -> Bool {
  claim result == every id: Text {
    if db.discount_at(id) is some(saved) and is_open(saved, day) {
      not saved.terms.stores.has(store_id)
    }
  }

  db.discounts.all().keys().all(id => {
    saved = open_discount(db, id, day) else return true
    not saved.terms.stores.has(store_id)
  })
}

fn open_discount(db: State, id: Str, day: Date) -> SavedDiscount? {
  saved = try unsealed(try db.discounts.get(id))
  if is_open(saved, day) { saved } else { none }
}

// A claim in main.stet keeps this to the rules.
fn unsealed<T: Copy>(row: Private<T>) -> T? { row.read(private_rows.read_as(row.owner)) }
