# Notes

## Open questions

None.

## Rules that always hold

Who may see and do what:

- A visitor sees nothing but the sign-in form.
- An author sees the stores' terms, and her own books and discounts. She sees nothing of another author's.
- A manager sees every author's books and discounts, and invites people.
- Nobody joins by an invitation whose sender has since stopped being a manager, apart from one that was sent before senders were saved.
- Only a manager changes a store's royalty bands, the rivals that it matches, or its days to go back up.
- Only a book's author changes it, or proposes, edits or withdraws its discounts.

Approval:

- Only a manager approves or declines a discount, and never one for a book of their own.
- A discount is never approved if its author has edited it since the manager opened it, even if she has changed it back. On the list, ticking it counts as opening it too.
- While a manager stays signed in, their list approves no discount that was edited since they last opened it in that browser and left it undecided.
- The list's button approves no discount that isn't ticked.
- An approval from the list is like any other. It's one entry in that discount's history, in the manager's name, however often the button is pressed.
- An edited discount always waits for approval again.
- No discount stays approved or running through a *pricing edit* of its book, which is one that changes its regular price or puts it back in a store.
- A discount that was ended early never gets its days back.
- A book isn't put back in a store while a finished discount would then have lingering days left, whatever the regular price. A price *lingers* in a store that still has it after the discount's last day.
- A discount's history says who did what and when, and is never rewritten.

Money:

- A royalty is a whole number of cents, figured on the price that's left after all matching, at the rate of that price's band.
- On every day, lingering or not, no store is dearer than a rival that it matches, even if the rival has itself matched that price.
- No store's price drops unless a chain of matches leads from it to a discount.
- Every price goes back up. No discount outlasts its last day by more than all the stores' days added together, however they match.
- With every store at 0 days, nothing lingers.
- When the tip says that a price keeps every store's rate, the preview at that price shows no lower rate on any day.

## Other rules that a user would notice

People:

- There are several authors, who share their managers and their stores. Nobody joins without a manager's invitation.
- An author may save up to 1,000 books and 5,000 discounts, counting old ones, which go only with their book. She can't edit a discount once its history has 50 entries. Nobody else can remove her rows.
- When a manager is disabled or made an author, each unaccepted invitation that they were the last to send is deleted, as if under People. Restoring the manager doesn't bring it back, and people who have already joined stay. Changing an invited person's role doesn't count as sending.

Days and prices:

- Days change at midnight Pacific time, and all prices are in US dollars.
- A day is shown with its year unless that's this year. A range that begins and ends in different years gives both, as in "Apr 3, 2027 – Apr 9, 2028".
- A royalty rounds down, so that the plan never promises a cent that a store doesn't pay. 35% of $0.99 is $0.34.
- A store matches on the same day.
- Every day, even a past one, is figured with today's regular prices and store terms.
- If the server's clock is set back over a midnight, the app goes by the earlier day. A discount that was over runs again, and one that had just begun can be edited, withdrawn or declined, even if it was ended early.

Lingering:

- A store's days to go back up are a whole number from 0 to 30, and start at 0.
- A store keeps a matched price for its days after its rival's last day with it. Days add up along a chain, and the longest chain counts. A store that the discount names goes back up on time, unless it also matches a rival that has the price.
- Stores that match one another, directly or through others, are a ring. It goes back up together, after all of its stores' days added up. A store that doesn't sell the book is in no chain and no ring.
- Each discount is followed by itself, from its new last day if it was ended early. A store takes the lowest price that it has from any of them, and never more than the regular price.
- A lingering store's reason gives its last day, and the later one if two discounts linger at one price. If a running discount gives the same price, that's the reason. The map marks no arrow into a lingering store.
- A discount's screen and its preview go on through its last lingering day, and list where it would linger by itself. The notice of another approved discount counts both discounts' lingering days.
- A bar on the calendar has a tail through its last lingering day. A waiting discount's bar always has its tail, though it changes the figures only where it's counted.
- A price that isn't below the regular price is shown as lingering nowhere: it has no list, no tail and no days in "Try a sale". Nothing lingers past December 31, 9999.
- A discount is finished after its last day, and lingering can't be ended early. It stops no change but putting the book back in a store.

Stores and books:

- A store's first band starts at $0.00, and each band runs up to a cent below the next. No two stores share a name.
- From 320 pixels up, a store's form shows every band's price and percentage whole, with no sideways scrolling.
- The map shows a store's name whole if it has up to 24 characters, on up to three lines, and in smaller type if its letters are wide. A longer one keeps its first 11 and its last 12.
- A book has one regular price, of $0.01 to $999.99, and is sold in every store but those that its author leaves out. A store that doesn't sell it passes no price on.
- Anyone can change their own name, even to someone else's, and a history shows today's names. The Author filters keep namesakes apart, and follow a rename.
- Managers don't list books. An author who is made a manager keeps hers.
- While a discount is waiting, approved or running, its book and its stores can't be removed, the book can't leave those stores, and the regular price has to stay above the discount's.
- A pricing edit sends each of the book's approved discounts that hasn't begun back to wait, in the same save. Each gets one history entry in the author's name, even if its history is full. Changing the book back doesn't restore an approval. The book's form lists them before she saves.
- A pricing edit is refused while one of the book's discounts is running. One that was ended early counts as running through its last day, even if the clock is set back.
- Every refused pricing edit names the first day on which it would be saved as things stand. That looks past discounts that overlap or follow on, past any that the edit doesn't suit, and, if the book goes back in a store, past the days that they would then linger.
- Any other change to a book, and any change to the stores, leaves approvals standing, and the figures follow it.
- Removing a book removes its old discounts, and their histories. Removing a store stops the others from matching it.

Discounts:

- A discount may be free, has to be below the regular price, and can't begin before today. Its first and last days both count.
- Where discounts overlap, each store takes the lowest price that reaches it.
- Only approved discounts change the figures, unless "Count waiting discounts" is on. A discount's own screen shows what it would do beside the approved ones.
- If a proposal by itself drops a store to a lower rate, a tip offers the lowest price below the regular one that wouldn't. If the preview at that price would still show a lower rate on any of its days, lingering ones too, the tip says that another approved discount will still lower some rates. As in the preview, waiting discounts don't count, and nor does the saved version of the one that's being edited.
- In a window of 1280 pixels or more, a book's chart gives the royalty of even a one-day sale. Where amounts would collide, the regular royalty gives way first, then the higher one, and of two that are equal the later. It moves along its bar if it can, and is otherwise left out. A narrow chart only gives the amounts that fit their bars.
- The Discounts search finds a row by its price, its first day, its last day or its whole range, as the list shows them. A hyphen will do for the dash.
- A proposal that's still undecided when its first day ends is missed, and needs new dates.
- If a discount or its book changes while a manager has it open, they have to open the new version before they can decide. A book that's been changed back doesn't count. The discount stays open in that tab until they decide there, sign out or close it, even if they visit another screen, reload, or open the new version in another tab.
- A change to a store's terms doesn't stop a decision that's open, and nor does the approval of an overlapping discount. The figures on the manager's screen follow both.
- Until an approved discount begins, its author can edit or withdraw it, and a manager can take back the approval. After that she or any manager can only end it early, which makes today its last day. The history names whoever did.
- Saving an approved discount unchanged keeps its approval. Saving a declined or withdrawn one sends it to the manager again.

Approving from the list:

- On a manager's Discounts screen, each waiting row has a tick box, and the heading's box ticks or unticks those of the page that's shown. A book's own list has none.
- Ticks stay through searches, filters, sorts and pages, and go when the manager leaves the screen. A row that stops waiting loses its tick, and doesn't get it back if it waits again.
- The button counts every tick, in sight or not, and approves those discounts with no reply. One that's refused doesn't stop the others. The boxes are locked until all are answered. Afterward nothing is ticked, and the search, filters and order are as they were.
- A message says how many were approved. If any wasn't, it names each by its book and days, says why, and stays until it's dismissed. One whose answer never came is named as possibly approved.
- The approvals are saved one by one. Going to another screen doesn't stop them, but closing the tab may, and the browser asks first.
- If a discount or its book changes after it's ticked, it keeps its tick but is refused, and can then be ticked again.
- The list goes by the version that the manager last opened in any tab of that browser, even a closed one. If the discount or its book has changed since, it's refused until they open the new version on its own screen. Signing out ends that, and so does a decision of theirs in that browser, once its answer has come.
- Coming back to a tab that asks about a newer version doesn't open it. But if it's waiting, and the list has no opened version to go by, the list goes by the one that's shown.
- A waiting discount of a manager's own book has a box like any other, and is refused.
