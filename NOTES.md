# Notes

## Open questions

None.

## Rules that always hold

Who may see and do what:

- A visitor sees nothing but the sign-in form. An author sees the stores' terms, and her own books and discounts, and nothing of another author's. A manager sees them all.
- Nobody joins without a manager's invitation, or by one whose sender has since stopped being a manager, apart from one that was sent before senders were saved.
- Only a manager changes a store. Only a book's author changes it, or proposes, edits or withdraws its discounts.

Approval:

- Only a manager approves or declines a discount, and never one for a book of their own.
- A discount is never approved if its author has edited it since the manager opened it, even if she has changed it back. On the list, ticking it counts as opening it too. The list also approves nothing that was edited since they last opened it in that browser and left it undecided, for as long as they stay signed in.
- The list's button approves no discount that isn't ticked, and each only once, however often it's pressed.
- An edited discount always waits for approval again, and none stays approved or running through a *pricing edit* of its book, which is one that changes its regular price or puts it back in a store.
- A book isn't put back in a store while a finished discount would then have lingering days left, whatever the regular price. A price *lingers* in a store that still has it after the discount's last day.
- A discount that was ended early never gets its days back.
- A discount's history says who did what and when, and is never rewritten.

Money:

- A royalty is a whole number of cents, figured on the price that's left after all matching, at the rate of that price's band.
- On every day, lingering or not, no store is dearer than a rival that it matches, even if the rival has itself matched that price. No store's price drops unless a chain of matches leads from it to a discount.
- Every price goes back up. No discount outlasts its last day by more than all the stores' days added together, so with every store at 0 days nothing lingers.
- When the tip says that a price keeps every store's rate, the preview at that price shows no lower rate on any day.

## Other rules that a user would notice

People:

- An author may save up to 1,000 books and 5,000 discounts, counting old ones, which go only with their book. She can't edit a discount once its history has 50 entries.
- Disabling or demoting a manager deletes for good each unaccepted invitation that they were the last to send. Changing an invited person's role doesn't count as sending.
- Anyone can change their own name, even to someone else's, and a history shows today's names. The Author filters keep namesakes apart, and follow a rename.
- Managers don't list books, but an author who is made a manager keeps hers.

Stores and books:

- A store's first band starts at $0.00, and each runs up to a cent below the next. Its days to go back up are a whole number from 0 to 30, and start at 0.
- A book has one regular price, of $0.01 to $999.99, and is sold in every store but those that its author leaves out. A store that doesn't sell it passes no price on.
- While a discount is waiting, approved or running, its book and its stores can't be removed, the book can't leave those stores, and the regular price has to stay above the discount's. Otherwise a book goes with its old discounts and their histories, and a store that's removed is no longer matched.
- A pricing edit sends each of the book's approved discounts that hasn't begun back to wait, with an entry in the author's name even in a full history. The form lists them before she saves, and changing the book back restores none. The edit is refused while a discount is running, and one that was ended early runs through its last day even if the clock is set back. Every refusal of a pricing edit names the first day on which it would be saved as things stand.
- Every day, even a past one, is figured with today's books and stores. So although a finished discount can't be ended early, its lingering price follows any change to them, and goes at once if the book leaves the store that it came from. Lingering stops no change but putting the book back in a store, and no change to a book or a store costs an approval but a pricing edit.

Discounts:

- A discount may be free, has to be below the regular price, and can't begin before today. Its first and last days both count, and days change at midnight Pacific time. One that's still undecided when its first day ends is missed, and needs new dates.
- Until an approved discount begins, its author can edit or withdraw it, and a manager can take back the approval. After that she or any manager can only end it early, which makes today its last day.
- Saving an approved discount unchanged keeps its approval. Saving a declined or withdrawn one sends it to the manager again.
- Only approved discounts change the figures, unless "Count waiting discounts" is on. A discount's own screen and its preview show what it would do beside the approved ones, leaving out the saved version of one that's being edited.
- If a proposal by itself drops a store to a lower rate, a tip offers the lowest price below the regular one that wouldn't. If the preview at that price would still show a lower rate on some day, the tip says that another approved discount will still lower some rates.

Matching and lingering:

- A store matches on the same day, and keeps the price for its own days after its rival's last day with it. Days add up along a chain, and the longest chain counts. Stores that match one another, directly or through others, go back up together, after all their days added up. A store that the discount names goes back up on time, unless it also matches a rival that has the price.
- Each discount is followed by itself, from its new last day if it was ended early. A store takes the lowest price that it has from any of them. A price that isn't below the regular one lingers nowhere, and nothing lingers past December 31, 9999.
- A lingering store's reason gives its last day, and the later one if two discounts linger at one price. If a running discount gives the same price, that's the reason. The map marks no arrow into a lingering store.
- A discount's screen, its preview and its bar on the calendar go on through its last lingering day, even while it's waiting. The first two list where it would linger by itself, and their notice of another approved discount counts the lingering days of both.

Deciding:

- If a discount or its book changes after a manager has opened it, they have to open the new version before they can decide. A book that's been changed back doesn't count, and nor does a change to the stores or another discount's approval, which the figures just follow.
  - A tab keeps its version until they decide there, sign out or close it, even through other screens, reloads, and opening the new version in another tab.
  - The list goes by the version that was last opened in any tab of the browser, even a closed one, until they sign out or a decision of theirs in that browser is answered. Coming back to a tab that asks about a newer version doesn't open that, unless it's waiting and the list has no version to go by.
  - A tick keeps its version too. One that's out of date is refused, and the row can then be ticked again.
- On a manager's Discounts screen each waiting row has a tick box, and the heading's box ticks or unticks those of the page that's shown. Ticks stay through searches, filters, sorts and pages. They go when the manager leaves the screen, and a row that stops waiting loses its tick for good.
- The button approves every ticked discount, in sight or not, one by one and with no reply. A refusal doesn't stop the others, and nor does going to another screen, but closing the tab may, and the browser asks first. The boxes are locked until all are answered, and are then cleared.
- A message then says how many were approved. If any wasn't, it names each by its book and days, says why, and stays until it's dismissed. One whose answer never came is named as possibly approved.

What's shown:

- A day has its year unless that's this year. A range that begins and ends in different years gives both, as in "Apr 3, 2027 – Apr 9, 2028".
- The Discounts search finds a row by its price, either day or its whole range, as the list shows them. A hyphen will do for the dash.
- In a window of 1280 pixels or more, a book's chart gives the royalty of even a one-day sale. Where amounts would collide, the regular royalty gives way first, then the higher one, and of two that are equal the later. It moves along its bar if it can, and is otherwise left out. A narrow chart only gives the amounts that fit their bars.
- The map shows a store's name whole if it has up to 24 characters, on up to three lines, and in smaller type if its letters are wide. A longer one keeps its first 11 and its last 12.
- From 320 pixels up, a store's form shows every band's price and percentage whole, with no sideways scrolling.
