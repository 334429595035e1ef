# Book Price and Royalty Planner

When an author discounts a book in one store, other stores may match the price, and pay her a lower share of it. This web app shows what a copy earns in each store once they have all matched one another, and until each has gone back up.

A manager enters each store's royalty bands, the rivals that it matches, and the days for which a matched price *lingers* there after a sale. Managers also invite the authors, who all share the same stores and managers. An author lists her books and proposes dated discounts, which a manager approves or declines. Both get a calendar, a chart of each book's earnings, and a map of who matches whom.

## Your first discount

Start the planner from this folder. It saves in data/, and is empty the first time.

    ADMIN_EMAIL=you@example.com ADMIN_PASSWORD=a-long-password stet run

1. Open http://127.0.0.1:8080 and sign in with that address and password. You are the manager.
2. Press "Try five made-up stores", and then "Invite an author". Enter the name `Rosa Linden` and the email `rosa@example.com`, and press "Invite".
3. The invitation is printed in your terminal instead of being mailed. Open the link that's between its quotes, enter the password `another-password`, and press "Set password". Press "Sign in with it", and sign in as Rosa.
4. Press "Add your first book". Enter the title `The Duke's Last Waltz` and the regular price `4.99`, and press "Add book". Its screen shows that a copy earns $3.49 in Orchard, $2.61 in Paperlark, $3.49 in Riverbend, $3.49 in Kestrel and $3.24 in Nightstand.
5. Press "Propose a discount". Enter the sale price `0.99` and tick Orchard. Leave the days as they are, pass over the tip to try $2.99, and press "Send for approval".
6. Sign out with the button beside Rosa's name, and sign in as the manager. Go to Discounts, choose The Duke's Last Waltz, and press "Approve".
7. Choose it in the list again. It's now approved, and its screen shows what a copy earns on the sale's days:

| Store | Reason | Price | Rate | Per copy |
|-|-|-|-|-|
| Orchard | Discounted here | $0.99 | 70% | $0.69 |
| Paperlark | Regular price | $4.99 | 52.5% | $2.61 |
| Riverbend | Matches Orchard | $0.99 | 35% | $0.34 |
| Kestrel | Matches Orchard via Riverbend | $0.99 | 45% | $0.44 |
| Nightstand | Matches Orchard via Riverbend, then Kestrel | $0.99 | 40% | $0.39 |

Rosa discounted one store, but the price reached three more, and each of those pays a lower rate on it. Prices are in US dollars, and a royalty is rounded down to a whole cent. NOTES.md has the rest of the rules.

## What's proved

**The figures are right for any book on any day.**

- They count just the stores that sell the book and its own approved discounts, and its waiting ones if those are asked for. The server sends the stores, books and discounts as they were saved.
- Matching always ends. No store is left dearer than the regular price, its own discount, a price that lingers there or a rival that it matches. No price drops unless a real chain of matches leads to a discount that's running or lingering.
- A store goes back up its own days after the slowest store that passes it the price, and stores that match one another go up together. No discount outlasts its last day by more than all the stores' days added up.
- A royalty is the final price times the rate of that price's band. A table's rows and a chart's bars get those figures unchanged, and the bars cover each day once.
- The check behind the tip's "keep every store's rate" passes just when no store pays below its usual rate on any day that it's asked about.

**Every change that the server saves keeps these rules,** even if it's made by code that's added later.

- Only a manager changes a store, and only its author changes a book or proposes, edits or withdraws its discounts. She can't go past her limits on books, discounts and edits.
- Only a manager approves or declines a discount, and never one of their own. They approve only what's waiting, by its first day. New terms always wait for approval.
- A discount that has begun can only be ended today, which never adds a day.
- Each change adds one true entry to a discount's history, and earlier entries never change, though a history goes with its book.
- A proposal is below the regular price, in stores that sell the book, and not in the past. While it's waiting, approved or running, its book goes on suiting it, and neither it nor its stores can be removed.
- After a book gets a new regular price or goes back in a store, none of its discounts is approved or running. Nothing else sends an approved discount back to wait with the same terms.

**A decision is about the version that was sent.** It succeeds only if the discount and its book are still as the request says, and it changes no other discount. On the page, only a discount's decision form and the list's button can approve, and each sends the version that the page remembers as opened or ticked. A manager is permitted to stop any other person's discount that could still run.

**Authors are kept apart.** Only its author and the managers can read a saved book or discount. Looking one up by its id gives an author the same answer whatever another author has saved.

The server checks these on every change, but they aren't proved:

- A store matches only other stores that exist, and no two stores share a name.
- A book's discounts go with it, and it isn't put back in a store while a finished one would then linger.
- Only a manager sets someone else's name, and an unaccepted invitation's saved sender is still a manager who isn't disabled.

## What's only tested

- The rule that a discount is never approved if it was edited since it was opened is proved only in part. It's only tested that the page remembers the right versions, through links, reloads, outages and other tabs, and that the list's button sends just the ticked rows and refuses one that has changed since it was opened.
- Showing the figures is only tested, against answers that were worked out by hand. That covers which book, days and discounts each screen and the tip ask about, all that's drawn or put into words, the search, and the layout on phones.
- Tests compare a store's lingering days with the longest chain of matches.
- Tests show that a proper request succeeds and is saved as it was entered. They compare the server with a plain model through stale screens, passing days, crashes and callers who act at once. They also cover an approval being saved just once on a bad network or disk, and the day that a refused edit names.
- Accounts, invitations and the time zone are only tested. So are the rules that a visitor is refused, that no other reply gives away an author's plans, and that no request makes the server panic. The search for panics can't get three routes to save, so plain tests cover those.

## Limits

- Every figure uses the book and the stores as they are today, so a change to either changes past and lingering days too.
- The browser remembers what a manager has opened, so the list doesn't know what was opened or decided in another browser. If the browser stores nothing, or its storage is full, a version is forgotten when the manager leaves its screen.
- The page's proofs rest on Stet's experimental model of a page, and the form's wouldn't notice if it were changed to approve through the button's code. The privacy proof doesn't cover timing, the rest of a mutation's reply, or a query that isn't listed in src/privacy.stet. The server's rules cover changes, and not rows that another release saved.
- If the server's clock is set back over a midnight, the app goes by the earlier day. A discount that had just begun can be changed again, even if it was ended early. One that was over or missed can be open again though its book has changed since, but it can't be approved if it no longer suits the book.
- Any manager can demote or disable another, which deletes their unaccepted invitations. One from a release that didn't save senders works for the rest of its week, unless you delete it or send it again under People.
- An author who set out to fill all her limits would take about 1.4 GB of memory. One save can write 64 MiB, so an edit to a book that would send back some 600 approved discounts with the longest histories and notes is refused until she withdraws some.
- The list's button saves its approvals one after another, so each takes a round trip. With 5,000 discounts listed, the server also spends about 20 ms on each.

## Working on it

`stet test` runs the tests, which need Node 22.15 or later and Chromium, and `stet prove` checks the proofs. AGENTS.md says where things are.

The page uses Stet's look, data tables, dialogs, toasts, tabs, tooltips and MultiSelect. Stet has no chart or calendar, so those are drawn here. It leaves out extra/sortable because bands are ordered by price, extra/zoomable because the map fits the screen, and uploads because covers are drawn from their titles. The tick boxes aren't a data table's own selection, which gives every row a box and drops the rows that a filter hides. The short lists aren't data tables, as they have no columns to sort.

## Putting it online

Stet's pages are experimental.

For a hosting service, run `stet release --verify --target x86_64-linux-gnu` and then `stet deploy docker`, which adds a Dockerfile and out/backup. Ship everything in out/, and give it these settings. `stet doc DEPLOY BACKUPS` has the rest.
- HOST=0.0.0.0 serves other machines, and PORT is 8080 by default. HOSTS lists the names that people call it by, separated by commas, such as notes.example.com or a router's nas.lan or nas.fritz.box. The server refuses any other, apart from an address or a local name such as localhost.
- STET_BEHIND_PROXY=https says that a proxy in front of it handles TLS. With no proxy, as on a local network, set it to `none`. Passwords and cookies then travel unencrypted.
- DATA is the folder that it saves in, which has to be on a disk that lasts. After the first start, set DATA_THERE=1, so that it won't start empty if that disk is missing. Back it up with `out/backup --from FOLDER --to NEW_FOLDER`, and never with cp.
- ADMIN_EMAIL and ADMIN_PASSWORD add the first manager. Use an address that's yours, since its mail can reset the password. If no manager can sign in, a new address adds another.
- SMTP is the mail relay's HOST:PORT, and SMTP_LOGIN is user:password@HOST if it needs a login. MAIL_FROM is the sender's address, and SITE_URL is where a mail's links lead. Nobody can be invited without them, unless SMTP=log, which prints each mail.

Data from a release that had no days to go back up opens with every store at 0 days. Such a release won't start on what this one has saved, so take a backup first.
