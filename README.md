# Book Price and Royalty Planner

A discount calendar for authors and their manager. It shows what a copy earns in each store once the stores have matched one another's sale prices, and until each has gone back up.

- **A manager** enters each store's royalty bands, the rivals that it matches and its days to go back up, invites authors, approves or declines their discounts, approves several at once from the list, and can end a running one early.
- **An author** lists her books and proposes dated discounts. As she types, she sees how far the price will travel, how long it will linger, and which royalty bands it will drop her out of.
- **Both** get a month's calendar, a chart of each book's earnings per copy in every store, and a map of who matches whom.

## Starting it

    ADMIN_EMAIL=you@example.com ADMIN_PASSWORD=a-long-password stet run --watch

Open http://127.0.0.1:8081 and sign in with those, which makes you the manager. Enter your stores, or try the five made-up ones, and invite an author under People. `stet run` prints her invitation in place of mailing it. Any manager can demote or disable another, which deletes the unaccepted invitations that they were the last to send. An invitation from an earlier release, whose sender isn't known, isn't deleted that way. It works for the rest of its week, unless you delete it or send it again under People.

`stet test` runs the tests, which need Node 22.15 or later and Chromium, and `stet prove` checks the proofs. After changing a saved type, run `stet accept`.

## What's proved

### The figures

For a book on any day (share/, and earnings.stet, stretches.stet and impact.stet in site/src/):

- The stores are just those that sell the book. The discounts are just its own approved ones, and its waiting ones if they're asked for. One that was ended early stops on that day, and lingers from there.
- Matching always comes to an end. On every day, lingering or not, no store is left dearer than the regular price, its own discount, a price that lingers there or a rival that it matches, however many stores the price passes through.
- No price is lower than that: each is the regular price, or that of a discount that's running or still lingering there, and reaches the store by a real chain of matches.
- A discount lingers only in a store that matches one that it names, directly or through others. That store waits for the slowest store that passes it the price, and then for its own days. Stores that match one another go back up together: they wait for the slowest store that passes the price to any of them, and then for all their own days added up. That this comes to the longest chain, with each store's days counted once, is only tested (share/lingering.tests).
- Every price goes back up: no discount outlasts its last day by more than all the stores' days added together. With every store at 0 days nothing lingers, so the figures are those of the running discounts alone.
- A price is marked as lingering only if no running discount gives it, and its last day is the latest of the discounts that linger there at that price.
- The royalty is that final price times the rate of that price's band, rounded down to a whole cent.
- A table's row has those figures unchanged, under the right store's name. A store's bars on the chart cover each day once, and each has that day's figures.
- The check behind the tip's "keep every store's rate" passes just when no store pays below its usual rate on any of the days that it's asked about. That the tip asks about the preview's days and discounts, at the price that it offers, is only tested (src/scenes/rate_tip.tests).
- The overview that the server sends for all this has every store, and the user's books and discounts, as they were saved.

Every figure uses the book and the stores as they are today. So a lingering price leaves the figures at once if the author takes the book out of the store that it came from, or a manager changes the matches or the days.

Working the figures out is proved, but showing them is only tested. That includes which book, day and discounts each screen asks about, which author a book is shown under, the lists of where a price lingers, the notice of another discount, the calendar's tails, and all that's drawn or put into words.

### Every change that the server can save

These are in `State.rules` (src/state.stet), so they cover mutations that are added later too.

- Only a manager changes a store. Only its author changes a book, and a manager lists none.
- Only a manager approves or declines a discount, and never one of their own. They approve only what's waiting, by its first day, and can't decline what's withdrawn.
- Only its author adds, edits, withdraws or removes a discount, and it stays with her book. New terms always wait for approval.
- An approved discount that has begun can't be changed, except by its author or a manager, to end today. That never adds a day and can't be undone, so it can't be done to one that's over and only lingers.
- Each change adds one entry to a discount's history, with who made it, when, what they did and the terms. Earlier entries never change, but the whole history goes if the author removes the book.
- When a proposal is saved or approved, it's below the regular price, in stores that sell the book, and not in the past.
- While a discount is waiting, approved or running, neither it nor its stores can be removed, and no edit to its book puts the regular price at or below it, or leaves one of its stores.
- After a pricing edit, which changes a book's regular price or puts it back in a store, none of its discounts is approved or running. Only such an edit sends an approved discount back to wait with the same terms, and its history says so. Sending a book's discounts back touches no other (src/repricing.stet).
- An author adds no book or discount past her limit, and edits no discount whose history is full (src/quotas.stet).

These are about changes, and not about rows that another release saved. They take the date from `today`, whose time zone is only tested. If the server's clock is set back over a midnight, they go by the earlier day: a discount that had just begun can be changed again, and one that was over or missed can be open again though its book has had a pricing edit since, or no longer suits it. One that doesn't suit its book can't be approved.

### Decisions

- Only `approve` and `decline` (src/decisions.stet) can record a decision. Each succeeds only if the discount is still at the revision that was sent and its book's details are the same, and it leaves the terms and every other discount alone. That revision is always the request's, and never one that the server made up.
- While another person's discount is waiting, approved or running, a manager is permitted to decline it or to end it early (src/access.stet). That the request then succeeds is only tested.
- On the page, only a discount's decision form and the list's button can approve, and only the form can decline.
- The form sends the version that the page remembers as opened. The button sends only versions that the page remembers as ticked when it's pressed, and no reply. Both rest on Stet's experimental model of a page, and the form's proof wouldn't notice if it were changed to approve through the button's code.
- An approval from the list adds one entry in the manager's name, like any other, and a second one of the same version is refused.

So the rule that a discount is never approved if it was edited since it was opened is proved only in part. That the page remembers the right versions is only tested, and so are the rules that the button approves only ticked rows and refuses one that has changed since it was opened. The browser does the remembering, so the list knows what was opened in any of its tabs, but not what was opened or decided in another browser. If the browser stores nothing, or its storage is full, the list doesn't know what was opened, and a version is forgotten when the manager leaves its screen.

### Privacy

- A saved book or discount can be read only by the rules and by `access.readable`, which opens it for just its author and the managers.
- An author's overview lists no book or discount of another's.
- Looking up a book, a discount or its history by id gives an author the same answer or refusal, whatever another author has saved (src/privacy.stet). That doesn't cover timing, the rest of a mutation's reply, or a query that isn't listed there.

## What's checked on every change

The server refuses a change that breaks one of these, but they aren't proved:

- A store matches only other stores that exist, and no two stores share a name.
- A book's discounts go with it, so it can't be removed while one of them is open.
- A book isn't put back in a store while one of its finished discounts would then have lingering days left.
- Only a manager sets someone else's name.
- Whoever is saved as the last sender of an unaccepted invitation is still a manager, and isn't disabled. That each invitation's sender is saved is only tested (src/invitations.tests).

## What's only tested

- That a proper request succeeds. src/model.tests compares what's allowed and saved with a plain model, through stale screens, passing days and crashes, and src/races.tests does so for three callers at once. src/quotas.tests goes right up to each of an author's limits.
- That a refused pricing edit names the first day on which it would be saved (src/repricing.tests), and that the book's form lists the approvals that a save would cost.
- That an approval is saved once through lost replies, crashes and a failing disk.
- That the version remembered as opened changes only when the manager opens the new one, through links, Back, reloads and outages, and that the list goes by the last one from any tab. src/scenes/other_tabs.tests compares that with a plain model.
- That the list holds just the rows that were ticked, each at its version then, and that the button sends them all, leaves out one that has changed since it was opened, and reports each outcome. src/scenes/approving_late.tests compares the ticks and what's saved with a plain model.
- That a store's bands, rivals and days are saved as the manager entered them.
- That every route refuses a visitor, but for those that let someone in, that only a manager invites people, and that no other reply gives away an author's plans (src/access.tests).
- That no request makes the server panic. That search can't get three routes to save, which it lists, so plain tests cover those.
- That a range of days reads as just those days (site/src/wording.tests), that the words of any cell in the Discounts list find its row, and that a store's bands are whole from 320 pixels up.
- Accounts, and all that the page draws. src/scenes/ reads its figures and drawings back, against answers that were worked out by hand.

## Where things are

- share/ has the pricing: royalty.stet, matching.stet, lingering.stet, forecast.stet with its part tails.stet, and outlook.stet, in that order. The page works out its figures with these, and none is saved.
- src/ is the server. Start with state.stet, which has the data and its rules, and access.stet, which says who may do what.
- site/ is the page, which starts in site/src/app.stet.
- NOTES.md has the rules in a user's words, including those that the brief is silent on.

The page uses Stet's look, data tables, dialogs, toasts, tabs, tooltips and MultiSelect. Stet has no chart or calendar, so those are drawn here. Three parts that might have fitted were left: extra/sortable, since bands are ordered by their prices; extra/zoomable, since the map fits on the screen; and uploads, since covers are only drawn from their titles. The tick boxes aren't a data table's own selection, which gives every row a box and drops the rows that a filter hides. The short lists in cards and on the People screen aren't data tables, as they have no columns to sort.

## Putting it online
Stet's pages are experimental.

For a hosting service, run `stet release --verify --target x86_64-linux-gnu` and then `stet deploy docker`, which adds a Dockerfile and out/backup. Ship everything in out/, and give it these settings. `stet doc DEPLOY BACKUPS` has the rest.
- HOST=0.0.0.0 serves other machines, and PORT is 8080 by default. HOSTS lists the names that people call it by, separated by commas, such as notes.example.com or a router's nas.lan or nas.fritz.box. The server refuses any other, apart from an address or a local name such as localhost.
- STET_BEHIND_PROXY=https says that a proxy in front of it handles TLS. With no proxy, as on a local network, set it to `none`. Passwords and cookies then travel unencrypted.
- DATA is the folder that it saves in, which has to be on a disk that lasts. After the first start, set DATA_THERE=1, so that it won't start empty if that disk is missing. Back it up with `out/backup --from FOLDER --to NEW_FOLDER`, and never with cp.
- ADMIN_EMAIL and ADMIN_PASSWORD add the first manager. Use an address that's yours, since its mail can reset the password. If no manager can sign in, a new address adds another.
- SMTP is the mail relay's HOST:PORT, and SMTP_LOGIN is user:password@HOST if it needs a login. MAIL_FROM is the sender's address, and SITE_URL is where a mail's links lead. Nobody can be invited without them, unless SMTP=log, which prints each mail.

Data from a release that had no days to go back up opens with every store at 0 days. Such a release won't start on what this one has saved, so take a backup first.

An author who set out to fill all her limits would take about 1.4 GB of memory. One save can write 64 MiB, so a pricing edit that would send back some 600 approved discounts with the longest histories and notes is refused, and changes nothing, until she withdraws some.

The list's button saves its approvals one after another, so each takes a round trip. With 5,000 discounts listed, the server also spends about 20 ms on each.
