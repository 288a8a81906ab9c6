# Notes

## Open questions
There are none.

## Rules that must always hold
Who may see and do what:
- **Someone who has just joined** sees nothing of the cooperative until the manager lets them in. One who is made a newcomer again can't change their logs or sales.
- **A grower** enters their own logs, records their own sales, and sees every buyer's prices, haulage and grading record. They don't see anyone else's logs or sales.
- **A grader** also sees everyone's logs, grades them, and keeps the buyers, their price lists and their haulage. They don't see other people's sales.
- **The manager** lets people in, gives roles, keeps the buyers, their price lists and their haulage, sees every log and sale, and can cancel a false sale. The manager doesn't grade.
- Nobody gets in by an invitation once its sender has been disabled or demoted. That withdraws all their unaccepted invitations, whatever the role, for good. An invitation belongs to whoever sent it last. One that was last sent before this rule belongs to nobody, and stays.
- Graders and the manager may grow teak too. For their own logs, they're growers like any other.

Grades:
- Only a grader gives or changes the cooperative's grade, and never for a log of their own.
- Once a log is graded, its grower can't remeasure or remove it.
- Once a sale is recorded, nobody can regrade, remeasure or remove its logs, even if the sale is canceled.
- A log keeps every grade that it has been given, with who gave it and when, unless a grader removes the log.
- A log never passes to another grower.
- Nothing that someone else does puts another log under a grader's finger. While the queue is open, none of its rows moves.

Sales:
- A log is graded before it's sold, and is in one sale at most.
- Our grade in a sale is the last one given by the end of the sale's day in Java, so no later grade changes what the sale says about its buyer. Sales that were saved before this rule keep the grade that their logs had when they were recorded.
- A sale is refused if one of its logs has changed grade, however often, since the grower chose the buyer's grade for it. A note that keeps the grade isn't a change.
- Only its grower says what grade the buyer gave a log.
- A sale is never removed, and its grower, buyer, day, prices and logs don't change. It can only be canceled, which frees its logs and can't be undone.
- A canceled sale lists its logs, with their measures and both grades as they stood when it was canceled. That list never changes, counts toward nothing, and is shown only to those who may see the sale. Sales that were canceled before this rule have none.
- Only you see the payment that you enter. The manager does see what a sale came to by the buyer's price list.

Estimates:
- A buyer gets no estimate for a load containing a grade that they've never bought from the cooperative. That goes by our grade in each sale, and not by what the buyer called the log.
- An estimate applies how often that buyer has moved logs from each grade to each other, in everyone's sales, to that buyer's current prices.
- A price list is never rewritten. A new one takes its place.
- Haulage changes no estimate, receipt or grading record, and doesn't make old prices fresh.

Plans:
- A plan has each log of the load exactly once, and no other plan within the grower's choices takes home more.
- A part's figures are just those that its buyer's card would show for those logs alone, so no part has a grade that its buyer has never bought.

What a buyer paid:
- The figures under "What they paid" are those of the receipts that it counts, as its reader is shown them, and its totals are their exact sums. It pools no sales or payments, so it has no sale that they may not see, and nobody else's payment, even in a total.
- No payment changes an estimate, a card, a plan or the order of the buyers.

Amounts:
- A payment, a price or an amount of haulage is saved as the number that was typed, or is refused.

## Other rules
- There are four grades, from A (best) to D, and buyers use the same four.
- The app numbers each log, for writing on its end. Numbers run across the whole cooperative, and none is used twice.
- A log is 4 to 150 cm across and 40 to 2,000 cm long. Its volume is a cylinder's, to the nearest 0.001 m³. Up to 100 of one size are entered at a time, and a grower may have 2,000 waiting for a grade.
- In an open queue, a log that's graded elsewhere stays, with its grade. One that's sold or removed stays, marked as gone, and can't be graded. If that sale is canceled, the row shows the locked grade. New logs join at the end, under their grower's name. Opening the queue again, even from the tab beside it, starts it afresh.
- A price is for a cubic meter, from Rp 50,000 to Rp 500,000,000, by grade and by diameter: under 20 cm, 20 to 29 cm, or 30 cm and up. A lower grade can't have a higher price.
- A payment, a price or an amount of haulage is typed as plain digits, or as groups of three parted by dots alone or by commas alone. Anything else is refused with a message that shows those forms, and that includes a first group that begins with 0, as in 0.500.
- A buyer may leave a size unpriced, and then gets no estimate for a load with that size in it. One who no longer buys is left out of comparisons, though a sale to them can still be recorded. If none is buying, the first screen says so, and links to their list.
- Buyers are never removed, and no two have names that differ only in capitals or spacing, as Jati Mulya and Jatimulya do. If such a pair is already saved, both stay.
- A buyer's pattern counts logs, whatever their size. It shows no names, and changes as soon as a sale does.
- Each log's value is rounded down to a whole rupiah.
- An estimate is called a rough guess if the buyer has bought fewer than 10 logs of a grade in the load. Prices over 60 days old get a warning, even on a screen that was already open, which saving them again clears.
- A buyer's haulage is up to Rp 100,000,000 for each delivery, and up to Rp 10,000,000 for each cubic meter. Both are entered together, and either may be 0. Until then it counts as nothing, and the buyer's card and part say so.
- A load's haulage is one delivery, plus each log's amount by its volume, rounded down for each log. Take-home is the probable payment less haulage, and may be negative.
- Cards go by take-home, then by probable payment, then by what the list says, and then by name.
- "Best take-home", "best price list" and "best payment" compare only the buyers who have an estimate, if there are two or more. Buyers who tie share a badge.
- The headline is about payment. If nobody with the best payment has the best take-home, it adds who has, and how much more that leaves than the best of them does.
- Buyers are listed by the share of logs that they've downgraded, least first. Those who have bought fewer than 10 come after the rest. Those who no longer buy come last.
- A grower may add logs with a guessed grade to a load. Those are never saved.
- A plan sends each log, guessed or not, to one buyer who still buys and has an estimate for it, or leaves it at home, which counts as nothing. A log stays at home unless selling it adds to the total.
- The grower allows at most one, two or three buyers, three to begin with, and can leave any out. That changes only the plan, and lasts as long as the ticked logs do. A plan is never saved.
- Of equal plans, one with the fewest buyers is taken. The same load, choices and data always give the same plan. Its parts go by take-home.
- A log that stays at home says either that no buyer who may be used has an estimate for it, or that it isn't worth hauling in this plan.
- A plan says how much it beats the best take-home for the whole load from one buyer who may be used, if there is one and it does. So one that keeps everything at home says how much that saves.
- A part with a graded log links to the sale's form, with its buyer chosen, and its logs first and marked. No buyer's grade is filled in, other logs can still be sold, and a half-entered sale isn't lost: one that was begun that day from a link to the same buyer comes back as it was, and any other waits for "Continue here". The form warns if the buyer who is chosen isn't the part's.
- Every date is the one in Java, wherever it's read.
- A sale's day can't be after today in Java, or before the day that one of its logs was first graded.
- The sale's form has today's date, even past midnight, until something is entered. Then its day stays, even if that entry is cleared. Whenever its day isn't today, the form says so.
- The sale's form shows each log's grade on the chosen day, and says so where that isn't its latest. Everywhere outside a sale, a log has its latest grade.
- A sale is also refused if one of its logs is now sold or removed, or has other measures than when the grower chose the buyer's grade for it. After that or a change of grade, the form says which, and they choose again.
- A sale, a correction, a price list or haulage that's half entered stays on that device until it's saved or discarded, or whoever entered it signs out. It may also be erased once their session has ended, since phones are shared.
- A sale is valued by the latest price list that had been entered by its day. Later lists don't change that.
- Its grower can correct a sale's payment and the buyer's grades at any time. For a wrong buyer, day or log, they cancel it and record it again.
- Canceling a sale, or giving someone a role, is refused if that sale or role has changed since it was shown.
- Once a grower has canceled 100 of their own sales, only a manager can cancel more.
- A canceled sale stays listed, with who canceled it, and no longer counts toward the buyer's pattern. It has no totals, so the list of sales counts no logs for it.
- A sale's due is what its receipt shows "At their grades", and its difference is the payment less the due.
- "What they paid" is on every buyer's screen, even if they no longer buy. It lists the five latest sales to them that aren't canceled, by day and then by when they were recorded, and each leads to its receipt. A missing figure is a dash.
- The manager's list has everyone's sales, and anyone else's has their own. Another's payment reads "Private", whether or not it's been entered, and has a dash for its difference. The section says whose sales it covers.
- Its summary covers all the reader's own sales to that buyer that aren't canceled, and have both a due and a payment, even one of 0. A sale that's over offsets one that's short. Only equal totals are "paid in full", so a small gap may show as 0% of the due.
- The summary also says how many of the reader's own sales it leaves out for having no due, and how many more for having no payment yet, even when there's nothing to sum up. It omits a count of 0, and counts no canceled sale.
- A buyer's grading table and "What they paid" fit a phone that's 360 px wide, with no scrolling sideways.
