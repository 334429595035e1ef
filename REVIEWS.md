# Reviews

## January 9, 2027, at 50cbc6c

One small bug, and nothing that loses data or figures a royalty wrongly. The cases start from the scenes' studio, on March 1, 2027.

### What was tried

- **Approving from the list, in scenes:** a second tab, no storage, another manager approving first, a filtered last page, and several messages at once. During a batch of 25: a reload, closing the tab, signing out, being demoted or disabled, lost replies and a 45-second outage.
- **The built program, in Chromium:** double clicks on the button at five speeds and two widths, a session that ends during a batch, and `kill -9` during a batch of 200, after which each had one approval. With 1,000 books and 5,000 discounts, five screens each opened in about half a second or less, and 200 approvals took 4 seconds.
- **The rest:** approving as a visitor, the author and another author, inviting an address that has an account, oddly typed prices, the first and last days of the calendar, two managers editing one band, moving a proposal to another book, and 200 random steps in each role.
- **The page's proofs,** by planting seven slips in a copy. They caught a reply or a wrong revision from the button, the form sending the latest version, and another screen approving. They passed a list that counts every waiting row as ticked, a button with no check on the opened version, and a decision form that approves through the list's `try_to_approve`. README.md now says so.

### Bugs

1. **The Discounts search doesn't find a price or a last day as the list shows it.** Rosa opens Discounts, which has the rows "The Duke's Last Waltz, Mar 27 – Mar 31, Free", "The Duke's Last Waltz, Mar 8 – Mar 14, $0.99" and "A Winter of Letters, Mar 18 – Mar 24, $1.99". She searches for `Free`, `$0.99`, `Mar 24` or `Mar 18 – Mar 24`.
   - Each should find its row. The words are on the screen, and prices and days are searched, since `0.99` and `Mar 18` do find theirs.
   - Each finds no rows, as if she had no such discount. `Free` and `$0.99` find none on a manager's list either.

### For the owner to decide

README.md or NOTES.md allows each of these, but it could hurt someone.

1. **The list can approve a discount that was edited since the manager opened it in another tab.** Mara keeps the list in one tab, and opens A Winter of Letters at $1.99 in a second. Rosa makes it free. The second tab says "This has changed since you opened it", but Mara ticks the heading's box in the first, and is told "3 discounts were approved." The row did show "Free" by then. Leaving the list drops its ticks, so a second tab is the natural way to check figures. The same happens in a single tab if the browser's storage is full.
2. **A change to a book can be approved from the list without being seen.** Mara ticks A Winter of Letters, and Rosa puts the book back in Riverbend. The button refuses it with "It or its book has changed since you ticked it", but the row looks just as it did, and a second tick approves it. The $1.99 now reaches four stores and not one, and Nightstand pays $0.79 in place of $3.89.
3. **An author can make a lingering price vanish from the figures.** With Nightstand at 4 days, on March 6 Harbor Lights pays $0.79 there, and "Lingers until Mar 9". Rosa takes the book out of Kestrel, where the discount ran, and Nightstand at once shows the regular $2.59. NOTES.md says both that the figures follow such a change and that lingering can't be ended early.
4. **A history can seem to name the wrong manager.** Max approves a discount and renames himself Mara Quill. Rosa then reads "Mara Quill approved it".
5. **A reload during a batch stops it, with no report.** The browser asks first. Of 25 ticked, 1 was approved, and the ticks were gone.
6. **A clock that's set back over midnight reopens a running discount.** At 1 a.m. on March 8 the Duke's $0.99 is running. With the clock two hours back, Rosa can withdraw it.
