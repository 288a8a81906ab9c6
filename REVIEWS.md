# Reviews
Findings 1, 3, 6 and 11 have been fixed, and so have the first review's gaps 3 and 5. The owner has accepted 2. The rest are among the limits in README.md.

## 8 January 2027, at 9a4c014
One small bug, and no lost data, leak or wrong sum.

### What was tried
- **In scenes:** lost and late replies, with a reload or a restart. Two people editing one price list or haulage, and two devices correcting one sale. Two half-entered sales at once, a correction to a sale that's then canceled, and another member signing in over a draft. Amounts and measures in English and Indonesian browsers, odd buyers' names, a manager demoted with a screen open, a clock set back, ties among the cards, and percents at a half.
- **On the built server, with Chromium at 360 px:** 20,000 sales, a sale of 2,000 logs, 2,000 logs waiting, and four-digit counts in every cell of the grading table. Typing on a slow network before the page's script has come. A stranger and a grader asking for a receipt, eight sales of one log at once, a data file cut short, and a second server on the same data. The slowest thing was saving a sale of 2,000 logs from its form, at 9 s.

### Bugs
**1. A sale isn't refused if its log was regraded and then regraded back, so a downgrade can be saved as a raise.** It takes two regradings, on different days, while a sale is half entered.
- **Input:** Log 1, 25 × 204 cm, is graded A on 1 March. On 2 March its grower begins a sale for that day to Jati Mulya, whose list makes it Rp 400,000, 300,000 or 200,000 as an A, a B or a C. She chooses B for it, and doesn't save yet. Later that day the grader makes it C, and on 3 March makes it A again. She then presses "Record sale of 1 log".
- **Right answer:** It's refused until she chooses again. NOTES.md says that "a sale is refused if one of its logs has been regraded … since the grower chose the buyer's grade for it. The form says which, and they choose again."
- **What it did:** "Choose again" appeared after the first regrading, and went away after the second. The form did note that grade C would count, but kept her B, and saved it at the first press. The receipt has our C and their B, "0 of 1" downgraded and +Rp 100,000, and the buyer's record has a C raised to B. She had chosen B for an A.

### For the owner to decide
Each of these was seen, follows the rules as they're written, and could hurt someone.
1. **A wrong price list can't be put right for a day that's past.** The office typed 40,000,000 for 4,000,000 on 1 March, and mended it on the 2nd. A sale for 1 March, recorded after that and paid the true Rp 400,000, reads "Rp 3,600,000 short, or 90%". It stays in the grower's summary until it's canceled, and recording it again for that day gives the same due.
2. **A list that's entered later on a sale's day values that sale,** if it's recorded after. With a price that rose from Rp 400,000 to Rp 500,000 in between, a buyer who paid the earlier price in full is "Rp 100,000 short, or 20%".
3. **A sale with no due is left out of the summary, which doesn't say how many were.** One unpriced log is enough. With one sale paid its Rp 400,000, and another of a priced and an unpriced log paid nothing, the summary says "For 1 sale … paid in full". A sale from before its buyer's first list was entered has no due either, which is likely of the first sale to any new buyer.
4. **A grower picks among a log's past grades by picking the sale's day.** A log was graded A on 1 March and C on the 2nd, and was sold on the 3rd as our C and their C. Its grower canceled that, and recorded it for 1 March. It now counts as an A that the buyer downgraded, in everyone's estimates. SPEC.md says that growers can't change the cooperative's grade.
5. **A sale's form that's left open keeps the day that it was opened on,** even if nothing was entered. Opened on 1 March and filled in on the 3rd, it showed and saved 1 March, at that day's prices, with no warning. Only canceling puts a day right.

## 8 January 2027, at 6087a99
Three small bugs, one of which loses a half-entered form. No saved data was lost, and there was no leak or wrong sum. The numbers go on from the review above, whose findings are still open.

### What was tried
- **In scenes:** sessions that run out or are ended from another device, and signing out offline, with a second tab, or before Back. Invitations that are repeated, disabled or withdrawn, and two managers removing each other at once. Quick presses in the grader's queue on a bad network, a log removed or sold under an open form, switching sizes off in a price list, odd days and addresses, the tables' searches, a full or failing disk, and the limits in README.md on what a grower, a grader or a manager can get away with.
- **On the built server:** five kills while eight callers sold and canceled. All 2,595 sales that had been answered were whole, and the estimates matched a count of the receipts. Restarts with another ADMIN_EMAIL, with no mail, and with the data missing.
- **With Chromium at 360 px:** half-entered sales in two tabs over plain HTTP, nine tabs at once, two graders in one queue, and 5,000 logs waiting from 40 growers, which opened in 2.6 s. The slowest thing was saving a correction to a sale of 2,000 logs, at 5.5 s. A name with an unbroken word of 40 letters makes its screens too wide, which I let go.

### Bugs
**2. A half-entered sale is erased if its grower's session has ended, though they never signed out.** Every session ends 30 days after signing in, even with daily use.
- **Input:** Sri signs in at 16:00 on 1 March. At 15:00 on 31 March she begins a sale to Jati Mulya, chooses B for log 1, types a payment of 280000 and closes the tab. At 17:00 she opens "Record a sale" on the same device, and is asked to sign in, which she does.
- **Right answer:** Her sale comes back, as it does if she begins it a day sooner. NOTES.md says that what's half entered "stays on that device until it's saved or discarded, or whoever entered it signs out."
- **What it did:** The form was blank, with no "Continue here". A notice said "Your last change may not have been saved before you left. Please check.", but had nothing that she'd entered. A correction, a price list and haulage were lost in the same way. So was a sale after she changed her password on another device and then reloaded, also on the built server. It's kept if she signs in again on the open page, with no reload.

**3. Prices that pass 60 days while the first screen is open get no warning.**
- **Input:** Jati Mulya's prices are from 1 March. Sri opens the first screen on 30 April, with a log that they have an estimate for. She leaves it open, and reads it on 2 May.
- **Right answer:** The card says "These prices are from Mar 1, 2027, so ask if they still stand." They're 62 days old, and NOTES.md says that "prices over 60 days old get a warning".
- **What it did:** There was no such warning until she reloaded.

**4. Searching a list of logs for "Log 1" finds nothing.**
- **Input:** Under "My logs", or a grader's "Graded, not sold", a row reads "Log 1". Type `Log 1` in Search.
- **Right answer:** That row is found, since that's what it shows and what every screen calls the log.
- **What it did:** It said "No results". Typing just `1` finds it.

### For the owner to decide
Each of these was seen, and could hurt someone. README.md already names 6 to 10 among its limits.

6. **A manager who is disabled can take the cooperative back.** Dewi invited another address as a manager, and was then disabled. Six days later that link still worked, and the new account disabled the only other manager. Disabling her doesn't end her invitations.
7. **A grader can change what a sale says before it's recorded, and leave little or no trace.** A log that was sold on 1 March was remeasured from 204 cm to 102 cm on the 2nd. The sale, recorded for the 1st with Rp 200,000 paid of the true Rp 400,000, read "paid in full". A regrading from A to C on the sale's own day left no downgrade. A graded log that the grader removed just left its grower's list, with no word.
8. **One log in one member's sale can redirect everyone's plans.** Budi recorded one D as an A to Sumber Baru. Sri's two D logs went from Jati Mulya, at Rp 200,000 on a record of ten, to Sumber Baru at Rp 840,000. The part did say that it was a rough guess.
9. **A grower can lock a grade for good with no real sale.** After a sale was recorded and canceled, the grader was refused a regrading, with "A sale has been recorded for this log".
10. **A grader can work out another's sale.** The buyer's open screen gained an A called C just as Sri's log 1 became sold.
11. **With two graders at work, a press can grade the wrong log.** When one graded log 1, its row left the other's queue at once, and the rest moved up. The other's press where "D" for log 2 had been, 0.3 s later, made log 3 a D with no warning.
