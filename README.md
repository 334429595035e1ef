# Book Price and Royalty Planner

A discount calendar for authors and their manager. It shows what a copy earns in each store once the stores have matched one another's sale prices.

- **A manager** enters each store's royalty bands and the rivals that it matches, invites authors, and approves or declines their discounts.
- **An author** lists her books and proposes dated discounts. As she types, she sees how far the price will travel, and which royalty bands it will drop her out of.
- **Both** get a month's calendar, a chart of each book's earnings per copy in every store, and a map of who matches whom.

## Starting it

    ADMIN_EMAIL=you@example.com ADMIN_PASSWORD=a-long-password stet run --watch

Open http://127.0.0.1:8081 and sign in with those, which makes you the manager. Enter your stores, or try the five made-up ones, and invite an author under People. `stet run` prints her invitation in place of mailing it. Any manager can demote or disable another.

`stet test` runs the tests, which need Node 22.15 or later and Chromium, and `stet prove` checks the proofs. After changing a saved type, run `stet accept`.

## What's proved

Of the figures for one book on one day, given its stores and the discounts that count (share/forecast.stet):

- Matching always comes to an end. No store is left dearer than its own discount or than a rival that it matches, however many stores the price passes through.
- No price is lower than that: each is the regular price or a discount's, and reaches the store by a real chain of matches.
- The royalty is that final price times the rate of that price's band, rounded down to a whole cent.

Of every change that the server can save (`State.rules` in src/state.stet):

- Only a manager approves or declines a discount, and never one of their own.
- Only its author adds, edits, withdraws or removes a discount. New terms always wait for approval, every change makes a new revision, and ending early never adds a day.
- Only a manager changes a store, and only its author changes a book.

Of the one call that approves (src/decisions.stet):

- It succeeds only for a waiting discount that's still at the revision that the page sent, and it leaves the terms and every other discount alone.

A saved book or discount can be read only by the rules and by `access.readable`, which is proved to open it for just its author and the managers.

## What's only tested

- That the page sends the revision that the manager opened, and that a change to the book also stops an approval.
- Choosing the stores and the discounts that count for a book, and laying the figures out over days.
- Everything about today's date, and that a discount is below the regular price in stores that sell the book.
- That a proper request succeeds, and is saved once through races, lost replies and crashes.
- That no reply gives away another author's plans.
- Accounts, and all that the page draws. src/scenes/ reads its figures and drawings back, against answers that were worked out by hand.

## Where things are

- share/ has the pricing: royalty.stet, matching.stet, forecast.stet and outlook.stet, in that order. The page works out its figures with these, and none is saved.
- src/ is the server. Start with state.stet, which has the data and its rules, and access.stet, which says who may do what.
- site/ is the page, which starts in site/src/app.stet.
- NOTES.md has the rules in a user's words, and the questions that the brief leaves open.

The page uses Stet's look, data tables, dialogs, toasts, tabs, tooltips and MultiSelect. Stet has no chart or calendar, so those are drawn here. Three parts that might have fitted were left: extra/sortable, since bands are ordered by their prices; extra/zoomable, since the map fits on the screen; and uploads, since covers are only drawn from their titles. The short lists in cards and on the People screen aren't data tables, as they have no columns to sort.

## Putting it online
Stet's pages are experimental.

For a hosting service, run `stet release --verify --target x86_64-linux-gnu` and then `stet deploy docker`, which adds a Dockerfile and out/backup. Ship everything in out/, and give it these settings. `stet doc DEPLOY BACKUPS` has the rest.
- HOST=0.0.0.0 serves other machines, and PORT is 8080 by default. HOSTS lists the names that people call it by, separated by commas, such as notes.example.com or a router's nas.lan or nas.fritz.box. The server refuses any other, apart from an address or a local name such as localhost.
- STET_BEHIND_PROXY=https says that a proxy in front of it handles TLS. With no proxy, as on a local network, set it to `none`. Passwords and cookies then travel unencrypted.
- DATA is the folder that it saves in, which has to be on a disk that lasts. After the first start, set DATA_THERE=1, so that it won't start empty if that disk is missing. Back it up with `out/backup --from FOLDER --to NEW_FOLDER`, and never with cp.
- ADMIN_EMAIL and ADMIN_PASSWORD add the first manager. Use an address that's yours, since its mail can reset the password. If no manager can sign in, a new address adds another.
- SMTP is the mail relay's HOST:PORT, and SMTP_LOGIN is user:password@HOST if it needs a login. MAIL_FROM is the sender's address, and SITE_URL is where a mail's links lead. Nobody can be invited without them, unless SMTP=log, which prints each mail.
