# Notes

## Open questions
- **Which grades does the cooperative use?** The brief doesn't say. The app has four, from A (best) to D, and assumes that buyers use the same four.
- **Should old sales count for less?** Today every sale counts the same, however old, so a buyer who changes their ways is slow to show it.
- **What about a log that a buyer turns away?** Today it's left out of the sale, stays ready to sell, and doesn't count against the buyer.
- **May a sale be taken back?** Today one that was recorded by mistake can be canceled, but the grades of its logs stay locked. Otherwise canceling would be a way round the lock.

## Rules that must always hold
Who may see and do what:
- **Someone who has just joined** sees nothing of the cooperative until the manager lets them in.
- **A grower** enters their own logs, records their own sales, and sees every buyer's prices and grading record. They don't see anyone else's logs or sales.
- **A grader** also sees everyone's logs, grades them, and keeps the buyers and their price lists. They don't see other people's sales.
- **The manager** lets people in, gives roles, keeps the buyers and their price lists, sees every log and sale, and can cancel a false sale. The manager doesn't grade.
- Graders and the manager may grow teak too. For their own logs, they're growers like any other.

Grades:
- Only a grader gives or changes the cooperative's grade, and never for a log of their own.
- Once a log is graded, its grower can't remeasure or remove it.
- Once a sale is recorded, nobody can regrade, remeasure or remove its logs, even if the sale is canceled.
- A log keeps every grade that it has been given, with who gave it and when.
- A log never passes to another grower.

Sales:
- A log is graded before it's sold, and is in one sale at most.
- Only its grower says what grade the buyer gave a log.
- Only you see what you were paid.

Estimates:
- A buyer gets no estimate for a load containing a grade that they've never bought from the cooperative. That goes by the cooperative's grade, and not by what the buyer called the log.
- An estimate applies how often that buyer has moved logs from each grade to each other, in everyone's sales, to that buyer's current prices.
- A price list is never rewritten. A new one takes its place.

## Other rules
