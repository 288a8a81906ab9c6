# Reviews

## 8 January 2027, at 9a4c014
One small bug, and no lost data, leak or wrong sum.

### What was tried
- **In scenes:** lost and late replies, with a reload or a restart. Two people editing one price list or haulage, and two devices correcting one sale. Two half-entered sales at once, a correction to a sale that's then canceled, and another member signing in over a draft. Amounts and measures in English and Indonesian browsers, odd buyers' names, a manager demoted with a screen open, a clock set back, ties among the cards, and percents at a half.
- **On the built server, with Chromium at 360 px:** 20,000 sales, a sale of 2,000 logs, 2,000 logs waiting, and four-digit counts in every cell of the grading table. Typing on a slow network before the page's script has come. A stranger and a grader asking for a receipt, eight sales of one log at once, a data file cut short, and a second server on the same data. The slowest thing was saving a sale of 2,000 logs from its form, at 9 s.

### Bugs
**1. A sale isn't refused if its log was regraded and then regraded back, so a downgrade can be saved as a raise.** It takes two regradings, on different days, while a sale is half entered.
- **Input:** Log 1, 25 × 204 cm, is graded A on 1 March. On 2 March its grower begins a sale for that day to Jati Mulya, whose list makes it Rp 400,000, 300,000 or 200,000 as an A, a B or a C. She chooses B for it, and doesn't save yet. Later that day the grader makes it C, and on 3 March makes it A again. She then presses "Record sale of 1 log".
- **Right answer:** It's refused until she chooses again. NOTES.md says that "a sale is refused if one of its logs has been regraded … since the grower chose the buyer's grade for it. The form says which, and they choose again."
- **What it did:** "Choose again" appeared after the first regrading, and went away after the second. The form did note that grade C would count, but kept her B, and saved it at the first press. The receipt has our C and their B, "0 of 1" downgraded and +Rp 100,000, and the buyer's record has a C raised to B. She had chosen B for an A.

### For the owner to decide
Each of these was seen, follows the rules as they're written, and could hurt someone.
1. **A wrong price list can't be put right for a day that's past.** The office typed 40,000,000 for 4,000,000 on 1 March, and mended it on the 2nd. A sale for 1 March, recorded after that and paid the true Rp 400,000, reads "Rp 3,600,000 short, or 90%". It stays in the grower's summary until it's canceled, and recording it again for that day gives the same due.
2. **A list that's entered later on a sale's day values that sale,** if it's recorded after. With a price that rose from Rp 400,000 to Rp 500,000 in between, a buyer who paid the earlier price in full is "Rp 100,000 short, or 20%".
3. **A sale with no due is left out of the summary, which doesn't say how many were.** One unpriced log is enough. With one sale paid its Rp 400,000, and another of a priced and an unpriced log paid nothing, the summary says "For 1 sale … paid in full". A sale from before its buyer's first list was entered has no due either, which is likely of the first sale to any new buyer.
4. **A grower picks among a log's past grades by picking the sale's day.** A log was graded A on 1 March and C on the 2nd, and was sold on the 3rd as our C and their C. Its grower canceled that, and recorded it for 1 March. It now counts as an A that the buyer downgraded, in everyone's estimates. SPEC.md says that growers can't change the cooperative's grade.
5. **A sale's form that's left open keeps the day that it was opened on,** even if nothing was entered. Opened on 1 March and filled in on the 3rd, it showed and saved 1 March, at that day's prices, with no warning. Only canceling puts a day right.
