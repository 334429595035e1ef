# Reviews

## January 9, 2027, at 50cbc6c

One small bug, and nothing that loses data or figures a royalty wrongly. The cases start from the scenes' studio, on March 1, 2027.

### What was tried

- **Approving from the list, in scenes:** a second tab, no storage, another manager approving first, a filtered last page, and several messages at once. During a batch of 25: a reload, closing the tab, signing out, being demoted or disabled, lost replies and a 45-second outage.
- **The built program, in Chromium:** double clicks on the button at five speeds and two widths, a session that ends during a batch, and `kill -9` during a batch of 200, after which each had one approval. With 1,000 books and 5,000 discounts, five screens each opened in about half a second or less, and 200 approvals took 4 seconds.
- **The rest:** approving as a visitor, the author and another author, inviting an address that has an account, oddly typed prices, the first and last days of the calendar, two managers editing one band, moving a proposal to another book, and 200 random steps in each role.
- **The page's proofs,** by planting seven slips in a copy. They caught a reply or a wrong revision from the button, the form sending the latest version, and another screen approving. They passed a list that counts every waiting row as ticked, a button with no check on the opened version, and a decision form that approves through the list's `try_to_approve`. README.md now says so.

### Bugs

1. **The Discounts search doesn't find a price or a last day as the list shows it.** Rosa opens Discounts, which has the rows "The Duke's Last Waltz, Mar 27 – Mar 31, Free", "The Duke's Last Waltz, Mar 8 – Mar 14, $0.99" and "A Winter of Letters, Mar 18 – Mar 24, $1.99". She searches for `Free`, `$0.99`, `Mar 24` or `Mar 18 – Mar 24`.
   - Each should find its row. The words are on the screen, and prices and days are searched, since `0.99` and `Mar 18` do find theirs.
   - Each finds no rows, as if she had no such discount. `Free` and `$0.99` find none on a manager's list either.

### For the owner to decide

README.md or NOTES.md allows each of these, but it could hurt someone.

1. **The list can approve a discount that was edited since the manager opened it in another tab.** Mara keeps the list in one tab, and opens A Winter of Letters at $1.99 in a second. Rosa makes it free. The second tab says "This has changed since you opened it", but Mara ticks the heading's box in the first, and is told "3 discounts were approved." The row did show "Free" by then. Leaving the list drops its ticks, so a second tab is the natural way to check figures. The same happens in a single tab if the browser's storage is full.
2. **A change to a book can be approved from the list without being seen.** Mara ticks A Winter of Letters, and Rosa puts the book back in Riverbend. The button refuses it with "It or its book has changed since you ticked it", but the row looks just as it did, and a second tick approves it. The $1.99 now reaches four stores and not one, and Nightstand pays $0.79 in place of $3.89.
3. **An author can make a lingering price vanish from the figures.** With Nightstand at 4 days, on March 6 Harbor Lights pays $0.79 there, and "Lingers until Mar 9". Rosa takes the book out of Kestrel, where the discount ran, and Nightstand at once shows the regular $2.59. NOTES.md says both that the figures follow such a change and that lingering can't be ended early.
4. **A history can seem to name the wrong manager.** Max approves a discount and renames himself Mara Quill. Rosa then reads "Mara Quill approved it".
5. **A reload during a batch stops it, with no report.** The browser asks first. Of 25 ticked, 1 was approved, and the ticks were gone.
6. **A clock that's set back over midnight reopens a running discount.** At 1 a.m. on March 8 the Duke's $0.99 is running. With the clock two hours back, Rosa can withdraw it.

## January 9, 2027, a second look, at 5728b35

One small bug, on phones, and again no wrong royalty. This review looked where the one above didn't. The code hasn't changed since, so the bug in the search is still open. The cases use the five made-up stores, and all but those on time and languages ran on the built program.

### What was tried

- **The figures on the screens,** against a model written for this review. Ten random sets of 3 to 8 stores, with unsorted bands and delays, each had a book with six discounts: approved, waiting, declined or ended early. Every chart bar, each discount's tabs and lingering list, and two days' panels on the calendar agreed, in three time zones.
- **Forms, in Chromium:** typing a date key by key, double clicks on Delete, Disable and Remove, Back after a decision, a reply of 501 characters, look-alike store names and mistyped links. Two sessions changed the same bands, rivals, stores or days at once, and the later save was stopped each time.
- **Accounts:** an invitation that's sent twice, disabled, expired or sent while the mail relay is down, and odd email addresses. A demotion with each of five screens open, Back after signing out, another person signing in over a half-typed proposal, and ADMIN_EMAIL set to someone who has an account.
- **Saved data:** upgrades from two earlier releases with an old tab still open, going back to them, two servers on one folder, a linked folder, and a log that's damaged, missing or cut short. The upgrades lost nothing. A damaged or missing log is refused.
- **Time and languages, in scenes:** a proposal, a decision and an "End early" left open over midnight, and prices typed in French, Arabic, Thai and Persian browsers.
- **Size and looks:** dark mode, and widths from 320 to 1280 pixels. With 40 stores that all match and 200 books on sale, the calendar opened in under 3 seconds, and four other screens in under 1.

### Bugs

1. **On a phone, a store's form cuts off its royalty percentages.** A manager opens Stores and then Edit Riverbend, in a window 360 or 375 pixels wide.
   - The bands should read 35%, 70% and 35%. They're what she came to check or change, and the ticket has her using a phone.
   - Each shows only its first digit, as "3… %", "7… %" and "3… %", so 35% can't be told from 30%. At 360 pixels the band from $10.00 reads "10…", and with the caret at its end, a field of 35.00 shows ".00". At 390 pixels Paperlark's 52.5% reads "52…". All fit at 414.

### For the owner to decide

README.md or NOTES.md allows the first two, and says nothing of the rest.

1. **An approval follows a book that's given another title.** Mara approves $0.99 for The Duke's Last Waltz. Rosa changes the title to Her New Release, with no warning. Mara's screen then has Her New Release as approved, and its history has only the proposal and her approval. So an author can move an approval to any book of the same price and stores that she hasn't listed yet.
2. **A disabled manager can come back by an invitation from an earlier release.** On the release at 2bfd2d4, Max invites a second address of his as a manager. After the upgrade Mara disables him. His link still works, and he signs in as a manager.
3. **A stranger can end an invitation's link.** An hour after Bo is invited, someone enters Bo's address under "Forgot your password?". The invitation's link is then refused. Bo is mailed another, which works.
4. **A log that's cut short after a crash opens with rows missing.** After `kill -9`, with the log cut in half as an unfinished copy might be, the server started with 93 of 202 discounts, even with DATA_THERE=1. It says so only by a line in its own log about a torn end. After a clean stop it refuses to start. This is the server library's way, and README.md does say never to back up with cp.
5. **People cuts off each person's line on a phone.** At 390 pixels an invited manager reads "june.okafor@example.com · m…", and at 360 the address is cut too. Only the row's buttons show her role, and that she hasn't accepted.
