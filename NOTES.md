# Notes

## Open questions

The brief is silent on these, so each has the answer that the app gives today.

- **Which way does a royalty round?** Down, so that the plan never promises a cent that a store doesn't pay. 35% of $0.99 is $0.34.
- **Is there one author or several?** Several, who share their managers and their stores. Nobody joins without a manager's invitation.
- **How quickly does a store match?** On the same day, and it goes back up on the day that its rival does.
- **Whose day is it?** Days change at midnight Pacific time, and all prices are in US dollars.
- **Should past days keep the terms of their time?** They don't. This is a planner, so every day is figured with today's regular prices and store terms.

## Rules that always hold

Who may see and do what:

- A visitor sees nothing but the sign-in form.
- An author sees the stores' terms, and her own books and discounts. She sees nothing of another author's.
- A manager sees every author's books and discounts, and invites people.
- Only a manager changes a store's royalty bands, or the rivals that it matches.
- Only a book's author changes it, or proposes, edits or withdraws its discounts.

Approval:

- Only a manager approves or declines a discount, and never one for a book of their own.
- A discount is never approved if its author has edited it since the manager opened it, even if she has changed it back.
- An edited discount always waits for approval again.

Money:

- A royalty is a whole number of cents, figured on the price that's left after all matching, at the rate of that price's band.
- A store charges the lowest price of any rival that it matches, including a price that the rival has itself matched.
- No store's price drops unless a chain of matches leads from it to a discount.
