# Notes

## Rules that must always hold
Who may see and do what:
- **A newcomer** sees nothing of the cooperative until a manager lets them in. One who is made a newcomer again can't change their logs or sales.
- **A grower** enters their own logs, records their own sales, and sees every buyer's prices, haulage and grading record. They don't see anyone else's logs or sales.
- **A grader** also sees everyone's logs, grades them, and keeps the buyers, their price lists and their haulage. They don't see other people's sales.
- **A manager** lets people in, gives roles, keeps the buyers, their price lists and their haulage, sees every log and sale, and can cancel a false sale. A manager doesn't grade.
- Graders and managers may grow teak too. For their own logs, they're growers like any other.
- Only you see the payment that you enter, even as part of a total. A manager does see what a sale came to by the buyer's price list.
- Nobody gets in by an invitation once its recorded sender has been disabled or demoted. That withdraws all their unaccepted invitations, whatever the role, for good. An invitation belongs to whoever sent it last.

Logs:
- Only a grader gives or changes the cooperative's grade, and never for a log of their own.
- A log is remeasured or removed only by a grader who isn't its grower, or by its grower until it's graded.
- Once a sale is recorded, nobody can regrade, remeasure or remove its logs, even if the sale is canceled.
- A log never passes to another grower. Until it's removed, it keeps every grade that it has been given, with who gave it and when.
- Nothing that someone else does puts another log under a grader's finger. While the queue is open, none of its rows moves.

Sales:
- A sale is refused unless its day has come, and each of its logs is the grower's own, was graded by that day, is in no other sale, and is as it was when the grower chose the buyer's grade for it. That means that it's still there, has the same measures, and hasn't changed grade since, even if it was changed back. A note that keeps the grade isn't a change. The form says which log has changed, and the grower chooses again.
- Our grade in a sale is the last one given by the end of the sale's day, so no later grade changes what the sale says about its buyer. A sale that was saved with no such grade goes by the one that its log had when it was recorded.
- Only its grower says what grade the buyer gave a log, and what was paid. They can correct those for as long as the sale stands.
- A sale is never removed, and its grower, buyer, day, prices and logs don't change. Its grower or a manager can cancel it, which frees its logs and can't be undone.
- A canceled sale lists its logs, with their measures and both grades as they stood when it was canceled, unless an earlier release canceled it without keeping them. That list never changes, counts toward nothing, and is shown only to those who may see the sale.

Estimates and plans:
- A buyer gets no estimate for a load containing a grade that they've never bought from the cooperative. That goes by our grade in each sale, and not by what the buyer called the log.
- An estimate applies how often that buyer has moved logs from each grade to each other, in everyone's sales that still stand, to that buyer's current prices. Haulage is counted apart from it, and no payment goes into it, or into a card, a plan or the order of the buyers.
- A price list is never rewritten. A new one takes its place.
- A plan has each log of the load exactly once. It goes to one buyer who still buys and isn't left out, or stays at home, which counts as nothing. No other plan within the grower's choices takes home more, or the same with fewer buyers.
- A part's figures are just those that its buyer's card would show for those logs alone, so no part has a grade that its buyer has never bought.

Money:
- The figures under "What they paid" are those of the receipts that it counts, as its reader is shown them, and its totals are their exact sums. It has no sale that they may not see.
- A payment, a price or an amount of haulage is saved as the number that was typed, or is refused.

## Other rules
Everywhere:
- Every date is the one in Java, wherever it's read.
- An amount is typed as plain digits, or as groups of three parted by dots alone or by commas alone. Anything else is refused with a message that shows those forms, and that includes a first group that begins with 0, as in 0.500.
- A sale, a correction, a price list or haulage that's half entered stays on that device until it's saved or discarded, or whoever entered it signs out.
- Canceling a sale, or giving someone a role, is refused if that sale or role has changed since it was shown.

Logs:
- The app numbers each log, for writing on its end. Numbers run across the whole cooperative.
- A log is 4 to 150 cm across and 40 to 2,000 cm long. Its volume is a cylinder's, to the nearest 0.001 m³. Up to 100 of one size are entered at a time.
- In an open queue, a log that's graded elsewhere stays, with its grade. One that's sold or removed stays, marked as gone, and can't be graded. If that sale is canceled, the row shows the locked grade. New logs join at the end, under their grower's name. Opening the queue again, even from the tab beside it, starts it afresh.

Buyers:
- A price is for a cubic meter, from Rp 50,000 to Rp 500,000,000, by grade and by diameter: under 20 cm, 20 to 29 cm, or 30 cm and up. A lower grade can't have a higher price. Each log's value is rounded down to a whole rupiah.
- A buyer may leave a size unpriced, and then gets no estimate for a load with that size in it.
- Haulage is up to Rp 100,000,000 for each delivery, and up to Rp 10,000,000 for each cubic meter. Both are entered together, and either may be 0. Until then it counts as nothing, and the buyer's card and part say so.
- No buyer is given a name that differs from another's only in capitals or spacing, as Jatimulya does from Jati Mulya. Such a pair that's already saved can still be edited.
- A sale can be recorded to a buyer who no longer buys. If none is buying, the first screen says so, and links to their list.
- A buyer's pattern counts logs, whatever their size, and shows no names.
- Buyers are listed by the share of logs that they've downgraded, least first. Those who have bought fewer than 10 come after the rest. Those who no longer buy come last.

Comparing buyers:
- A grower may add logs with a guessed grade to a load. Those are planned like any other, and are never saved.
- An estimate is called a rough guess if the buyer has bought fewer than 10 logs of a grade in the load. Prices over 60 days old get a warning, even on a screen that was already open. Only saving them again clears it.
- Take-home may be negative. Cards that tie on it go by probable payment, then by what the list says, and then by name.
- "Best take-home", "Best price list" and "Best payment" compare only the buyers who have an estimate, if there are two or more. Buyers who tie share a badge.
- The headline is about payment. If nobody with the best payment has the best take-home, it adds who has, and how much more that leaves than the best of them does.

Plans:
- The grower allows at most one, two or three buyers, three to begin with, and can leave any out of the plan. Those choices last as long as the ticked logs do. A plan is never saved.
- The same load, choices and data always give the same plan. Its parts go by take-home.
- A log stays at home unless selling it adds to the total. It says either that no buyer who may be used has an estimate for it, or that it isn't worth hauling in this plan.
- A plan says how much it beats the best single buyer by, if it does. So one that keeps everything at home says how much that saves.
- A part with a graded log links to the sale's form, with its buyer chosen, its logs first and marked, and no buyer's grade filled in. The form warns if another buyer is chosen. A half-entered sale that was begun that day from a link to the same buyer comes back as it was, and any other waits for "Continue here".

Sales:
- The sale's form has today's date, even past midnight, until something is entered. Then its day stays, even if that entry is cleared. Whenever its day isn't today, the form says so.
- The sale's form shows each log's grade on the chosen day, and says so where that isn't its latest.
- A canceled sale stays listed, with who canceled it. It has no totals, so the list of sales counts no logs for it.

What a buyer paid:
- Each listed sale leads to its receipt, and its difference is the payment less the due. A missing figure is a dash. Another's payment reads "Private", whether or not it's been entered, and has a dash for its difference. The section says whose sales it covers.
- In the summary, a payment of 0 counts, and a sale that's over offsets one that's short. Only equal totals are "paid in full", so a small gap may show as 0% of the due.
- The summary says how many sales it leaves out even when there's nothing to sum up, but omits a count of 0.
- This section and the buyer's grading table fit a phone that's 360 px wide, with no scrolling sideways.
