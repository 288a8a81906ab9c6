# How Buyers Grade Our Teak

This is a web app for a cooperative of teak growers in Java. It shows a grower what each timber buyer would probably pay for their logs, which is often less than that buyer's price list promises.

The cooperative's grader gives each log a grade before it's sold. The buyer then grades it again, and pays by their own grade, which the grower records. The app learns how often each buyer moves logs from one grade to another, and applies that to the buyer's current prices.

A grower also sees their take-home, which is the probable payment less haulage, and a plan that splits the load between up to three buyers so as to take home the most. Each buyer's screen shows whether that buyer has paid them what was due, which is what the list came to at the buyer's own grades.

## Running it

Run this in the project's folder:

    ADMIN_EMAIL=you@example.com ADMIN_PASSWORD=a-long-password stet run

Open http://127.0.0.1:8080 and sign in with that address and password, which makes you the manager. The app saves in the folder data/, and starts empty if there's none. With no mail settings, it prints each mail in the terminal.

### An example

This goes from an empty start to a first comparison. A manager may grow teak but can't grade, so you'll be the grower, and will also sign in as a grader.

1. Under **People**, invite Joko, at joko@example.com, with the role of grader. Find the link that's printed in the terminal, and open it in a private window. Choose a password there, and sign in as Joko.
2. In your own window, under **Buyers**, press "Add a buyer", and save the name Jati Mulya. Switch on "Buys medium logs", and save the prices below, which are in rupiah for a cubic meter. Do the same for Raja Kayu.

   | Buyer | Grade A | Grade B | Grade C | Grade D |
   |-|-|-|-|-|
   | Jati Mulya | 4,000,000 | 3,000,000 | 2,000,000 | 1,000,000 |
   | Raja Kayu | 5,000,000 | 3,500,000 | 2,500,000 | 1,500,000 |

3. Under **My logs**, add 3 logs with a diameter of 25 cm and a length of 204 cm. Each comes to 0.100 m³.
4. In Joko's window, under **Grading**, press A for each of the three.
5. In your own window, under **Sales**, press "Record a sale". Press A for log 1, choose Jati Mulya, and record it. Then record a second sale, of log 2 to Raja Kayu, who called it a C.
6. Open **Compare**, where log 3 is your load.

The screen now says:

> **The best price list brings the worst payment**
>
> Of those with an estimate, Raja Kayu promises the most, but Jati Mulya would probably pay Rp 150,000 more.

| Buyer | Badges | Their list says | Their grading | They'd probably pay |
|-|-|-|-|-|
| Jati Mulya | Best take-home, Best payment | Rp 400,000 | No change | Rp 400,000 |
| Raja Kayu | Best price list | Rp 500,000 | −Rp 250,000 | Rp 250,000 |

Raja Kayu has called our only A a C, so the app expects their price for a C. Both estimates are marked as rough guesses, since each rests on one log. The plan under them sends log 3 to Jati Mulya.

In real use, invite the growers too, or let in those who have joined by themselves, and enter each buyer's haulage. A grower can correct a sale's payment and the buyer's grades from its receipt. For a wrong buyer, day or log, they cancel the sale and record it again.

## What's proved, and what's only tested

A proof covers every input, and a test covers only those that it tries. The first three rows are the rules in the brief, SPEC.md.

| Rule | How it's known |
|-|-|
| **Growers can't change the cooperative's grade.** | Proved |
| **The grader can't change it after a sale is recorded.** | Proved |
| **A buyer gets no estimate for a load with a grade that they've never bought.** | Proved |
| An estimate applies that buyer's own record to their current prices. | Proved |
| The cards go by take-home, and the facts behind the headline are true. | Proved |
| No other plan within the grower's choices takes home more. | Proved |
| A sale's logs and grades are saved as they were sent, and no sale is ever removed. | Proved |
| Receipts and the totals under "What they paid" add up. | Proved |
| A grower is sent only their own logs and sales, and nobody is sent another's payment. | Proved |
| Nothing more leaks through the lists of logs and sales, or through saving a change. | Only tested |
| A dismissed manager's invitations are withdrawn, and no buyer is given another's name. | Checked on every change, and tested |
| Accounts work, and only a manager gives roles. | Only tested |
| The page sends what was entered, shows what it's sent, and keeps half-entered forms. | Only tested |
| Saved data outlasts a crash, and opens in a new release. | Only tested |

The sections below say just how far each proof goes. NOTES.md has the rules. The proofs are about calls that return, and assume that Stet's store and sign-in work as their authors say. They also rest on these, which are only tested:
- Only a manager gives roles. The proofs go by whatever role a member has.
- A price list or a sale that's saved later gets a later id. The proofs take "latest" and "current" from those ids.
- The date in Java is worked out correctly.
- The page sends what its user chose or typed, and shows what it's sent.

### Changes to the data
These are **proved** of every call that can change the data, including any that's added later. They're also checked on each change.
- Only a grader gives or changes a grade, and never for their own log. Earlier grades stay in the log's history, with who gave them and when, until the log is removed.
- Once a log is graded, only a grader who isn't its grower can remeasure or remove it.
- Once a sale is recorded, nobody can regrade, remeasure or remove its logs, even if it's canceled.
- A log stays with the member who entered it, and no log's number is used twice.
- Only its grower can sell a log or set the buyer's grade, only once it's graded, and in one sale at a time. It joins a sale as that's recorded, and leaves only if that's canceled.
- A sale's day has come, and isn't before its logs were first graded. It's saved with the buyer's latest prices as of that day.
- Our grade in a new sale is the last one given by the end of its day, and our grade in any sale never changes while the sale stands.
- A sale is never removed, and its grower, buyer, day and prices never change. Only its grower or a manager cancels it, in their own name, and for good.
- When a sale is canceled, and only then, it's given a list of just its logs, with their measures and both grades as they stood. That list is never changed or removed.
- Only a sale's grower enters, changes or removes its payment.
- Only a grader or a manager changes buyers, prices and haulage. No buyer is removed, and no price list is rewritten, or posted under another's name or another day.
- A newcomer changes no log, sale or payment.
- Nobody adds a log that leaves them with over 2,000 waiting for a grade, and only a manager cancels over 100 of their own sales. The two numbers, and that nothing is refused sooner, are **only tested**.
- Every sold log is in a sale by its grower to its buyer that hasn't been canceled, and every sale is to a known buyer. A new release also checks this of the rows that it finds.

A server that refused everything would keep those rules. So these are **proved** too:
- The check of who may grade, correct, sell or cancel lets through just those whom NOTES.md allows. That a valid request then gets all the way through is **only tested**.
- New logs, grades, a new sale and a correction are saved as they were sent. It's **only tested** that prices and haulage are, that a payment left blank in a new sale stays blank, and that a correction leaves the grower's other sales alone.
- A sale is saved only if each log has the size, the latest grade and the grade on the sale's day that were sent with it, and has had no other grade, however briefly, since the point in its history that was sent. That the page sends the log as it was when the grower chose is **only tested**.

### Estimates and receipts
These are **proved** of what the server sends the page:
- Every member is sent every buyer. A buyer's pattern has exactly the number of logs that they've moved from each grade to each other, in everyone's sales that still stand, going by our grade in each sale.
- Every member can compare, and a load with any logs in it gets an answer for just the buyers who still buy.
- A buyer gets no estimate if the load has a grade that was never ours in a sale to them that still stands. Otherwise they get one whenever they have a price for every size in it.
- An estimate uses that buyer's own pattern and their current price list.
- What their list promises is the sum of each log's price, by its size, volume and grade. The probable payment is the sum of what each log would fetch in each grade, weighted by how often they give that grade.
- No log is valued above the best grade that they've given its like, or below the worst. So if a buyer has never lowered a grade, their probable payment is never less than their list promises.
- A load's haulage is that buyer's amount for a delivery, plus each log's by its volume, rounded down for each log. It's marked as not entered just when it hasn't been. Saving haulage changes nothing but that buyer's haulage, and saving their details keeps it.
- The workings by grade add up to the whole, and each is the estimate for that grade's logs.
- A sale's receipt has its buyer, its day and just its logs, each with our grade in that sale and the buyer's. They're valued at the prices that were saved with the sale. It has totals just when every log has a price, and those add up. The list of sales has the same figures.
- A canceled sale's list of logs is sent as it was kept, with no values. That list counts toward no record, estimate or total.

Two things that the page works out are **proved**. The cards' order has every buyer with an estimate, best take-home first. The facts behind the headline are true: who promises the most, who would probably pay the most, and who leaves how much more after haulage. The headline's words, the order of cards that tie, the three badges and the warnings are **only tested**.

### Plans
These are **proved** of the plan that the server sends the page, for any load and choices:
- It has each log of the load exactly once, in a part or at home.
- It has no more parts than the grower allows, and each is for a different buyer, who still buys and isn't left out.
- No other plan within those choices takes home more, and none that takes home the same has fewer buyers.
- A part's figures are just those that its buyer's card would be sent for those logs alone. No part has a grade that its buyer has never bought, or a log that would fetch no more than its own volume costs to haul.
- A log at home is listed as having no estimate just when no buyer who may be used has one for it.
- The plan is compared with the best take-home for the whole load from one buyer who may be used, whenever there is one.

How much the plan beats that one buyer by, the link to a sale, and the plan's speed are **only tested**. Plans are also compared with a slow model that tries every way to place a few logs, and with a second search on the built server, for 30 buyers and 1,000 logs.

### What a buyer paid
These are **proved** of what the server sends the page:
- Every member gets an answer for every buyer, even one who no longer buys. It covers just the sales to that buyer that the member may see and that aren't canceled. Each counts once, with its receipt's figures.
- The list has the five latest of those, or all if there are fewer, by day and then by when they were recorded.
- The summary counts just those that have both a due and a payment of the member's own, listed or not, and its totals are their exact sums.
- Each other sale of the member's own is counted once as left out: for having no due, or else for having no payment yet. Nobody else's is.
- No saved payment, not even your own, makes a difference to an estimate, a plan, or the buyers' records from which the page puts them in order. That saving a payment leaves the sale's grades alone is **only tested**.

The page works out each difference, how much is short or over, the percent and the words for what's left out. Those, the links, following changes and the fit on a phone are **only tested**. The list and the totals are also compared with a slow model, and checked on the built server for 2,000 sales. Summing up 20,000 takes about 0.05 s.

### Who sees what
These are **proved** of what the server sends the page:
- A newcomer is refused every log, sale, buyer, estimate and plan.
- Every member is sent all of their own logs and sales, and a grader every log that's unsold.
- A grower is sent only their own logs. Asking for another's by its number tells them nothing, not even that it exists.
- Only a manager is sent another's sale, or what was in it when it was canceled.
- Asking for another's log doesn't tell a grader its buyer or the buyer's grade.
- Another's payment makes no difference to anything that you're sent, or to whether your canceling a sale is accepted. The compiler also checks that just one function can read a saved payment.
- The day and prices of a sale that you may not see make no difference to anything that you're sent. For the list of sales and "What they paid", less is proved: just that they have no such sale.

A sale isn't wholly secret. Its logs' grades count in its buyer's pattern, and so in everyone's estimates and plans. A grader who watches the patterns change can work out a sale, as the limits below explain. The run of log numbers is no secret either.

The proofs that something makes no difference cover the queries that are listed in src/privacy.stet, which today are all but the manager's list of people. They say nothing of timing, or of what several answers reveal together.

That nothing more leaks through the lists of logs and sales, through "What they paid" or through saving a change is **only tested**. Those tests play a scene twice with a different secret: a grade, a payment, a sale's day, its seller, which of its logs was downgraded, or what was in a canceled sale.

### The rest
That only a manager sets another's name, that no invitation stays open once its recorded sender is disabled or demoted, and that no buyer is given another's name, are **checked on every change, and not proved**. Everything else is **only tested**. That includes accounts, recording who sent an invitation, ending its link, reading a typed amount, opening an earlier release's data, the refusal of a save from a screen that's behind, keeping a half-entered sale and its day, keeping the queue's rows in place, crashes and races, and all that the page shows.

## Limits

### For growers who compare buyers
- **Old sales count as much as new,** so a buyer who changes their ways is slow to show it. A log that a buyer turns away stays ready to sell, and doesn't count against them.
- **Haulage is the same for every grower, and doesn't count trucks.** A load is one delivery, however large it is and wherever it starts from. A change of haulage leaves no history.
- **A plan trusts a rough guess as much as any estimate.** So one log in one member's sale can redirect everyone's plans, and the part only warns that it's a rough guess.
- **A plan tries every set of up to three buyers.** For 1,000 logs that takes about 0.02 s with 30 who still buy, and a second with 200. A load of over about 25,000 logs is too large a request to plan.

### For growers who record sales and check payments
- **"What they paid" doesn't pool payments,** since only you see the ones that you enter. A grower or a grader sees their own sales there. The manager's list has everyone's, but sums only the manager's own payments. So it can't warn a grower of a buyer who has paid others short.
- **A due goes by the list that the office had entered by the sale's day,** and leaves out haulage. A buyer may look short because that list was out of date, or because they took haulage off the payment.
- **A sale has no due if one of its logs is unpriced,** or if its day is before its buyer's first list was entered. The summary only says how many such sales it leaves out.
- **A grader may be able to work out a sale.** A sold log leaves the grader's list just as its buyer's counts change, which can show whose logs went to whom, and at what grades. The counts change at once so that estimates don't lag.
- **A sale of 2,000 logs takes five to ten seconds to save or correct** in a browser, and a name with an unbroken word of 40 letters makes its screens too wide for a phone.

### For graders, and whoever keeps the prices
- **Only the grader's queue holds its rows still.** "Graded, not sold" follows other people's changes, but a press there only opens a log.
- **A wrong price list can't be put right for a day that's past.** Sales on that day keep the wrong due, even if they're canceled and recorded again. A list that's entered later on a sale's own day does value it, if it's recorded after, so a buyer who paid the earlier price may look short.

### For the manager, who has to watch for abuse
- **A regrading on a sale's own day counts,** since nobody can tell whether it came first. So a grader who hears of a downgrade that day, before the sale is recorded, can still hide it. A grade that's given on a later day doesn't count, except in sales that were saved before the app went by the sale's day.
- **A grower picks among a log's past grades by picking the sale's day.** A log that was an A on 1 March and a C on the 2nd counts as an A if its sale is recorded for the 1st, and nothing checks that day. That can add a false downgrade to everyone's estimates.
- **A canceled sale's logs stay locked, and nobody can unlock them.** So a grower can fix a too generous grade for good, by recording a false sale and canceling it. The manager can see which logs that sale had.
- **Some changes leave no history.** None is shown when a grader remeasures a graded log, or removes it with all its grades, when a grower changes the buyer's grades in a sale, or when the office renames a buyer. A grader can still remeasure or remove a log between its sale and the recording, so record a sale soon. A new size changes the due, so a buyer who paid half may read "paid in full".
- **A manager is trusted.** One can invite a second address of their own as a grader, and so grade their own logs. Disabling or demoting one withdraws their unaccepted invitations, but not those sent before the app kept who sent each, and anyone who has already accepted stays. So look through People when one leaves.
- **A grower may have 2,000 logs waiting for a grade, and cancel 100 of their own sales.** After that the manager cancels for them. Nothing limits what the office adds, or how many strangers wait under People.
- **Two members may share a name.** The manager can tell them apart by their addresses, under People.

### For everyone
- **Grades go from A, the best, to D,** for the cooperative and its buyers alike, and the app is in English only.
- **A half-entered form may be erased once its session has ended.** That's 30 days after signing in, or when the password is changed on another device.
- **The page takes today's date from the device's clock.** If a computer wakes from sleep without hiding and showing the tab, the date may be ten minutes late in catching up.
- **To search a list of logs, type just the number.** "Log 1" finds nothing.

## Working on it

`stet prove` checks the proofs, and `stet test --scripts` runs the tests. `stet run --watch` serves the page at port 8081 and takes each edit while it's open, but a mailed link still says 8080, so change that by hand. The tests and `--watch` need Node 22.15 or later, some tests need Chromium, and two scripts need Python 3.9 or later.

- src/state.stet has the saved types. Run `stet accept` after changing one.
- The rules for changing the data are in src/people_rules.stet, src/log_rules.stet, src/sale_rules.stet, src/payment_rules.stet and src/buyer_rules.stet.
- src/access.stet says who may see and do what. src/sight.stet says it again for claims to compare with, and src/privacy.stet has the proofs about secrets.
- src/selling.stet records a sale, src/corrections.stet corrects or cancels it, src/receipts.stet values it, and src/payments.stet sums up what a buyer paid.
- src/learning.stet learns a buyer's pattern, src/estimate.stet applies it, src/grade_shares.stet gives the workings, and src/offers.stet compares the buyers.
- src/plans.stet plans a load, among the buyers that src/teams.stet picks. src/plan_rules.stet says what a plan has to be, and src/plan_proofs.stet says why the best team gives the best plan.
- site/src/ has a file for each screen, and share/ has what both sides use.
- src/sales.stet and site/src/sale_draft.stet have the types in which half-entered sales are stored. Each says why they can't be changed or moved.
- site/src/today.stet keeps today's date, and is the only part of the page that may read the clock.
- src/helpers/ has the helpers that tests share, and src/readme.tests follows the example above.
- src/old_data/ has data that earlier releases saved or kept on a device, which src/upgrade.tests opens.

The page uses Stet's look, data tables, dialogs, menus, tabs, toasts and icons. It leaves out the combobox, since a cooperative's few buyers fit a plain select, or a list of ticks for a plan, with no typing, and tooltips, since growers mostly use phones. The grader's queue and the lists of logs to pick from are lists of controls, and not data tables. A plan's parts are cards, like the buyers'. Stet has no part for charts, so the bars and ribbons are drawn here.

## Putting it online

Stet's pages are experimental.

For a hosting service, run `stet release --verify --target x86_64-linux-gnu` and then `stet deploy docker`, which adds a Dockerfile and out/backup. Ship everything in out/, and give it these settings. `stet help deploy` lists the other kinds of host.
- HOST=0.0.0.0 serves other machines, and PORT is 8080 by default. HOSTS lists the names that people call it by, separated by commas, such as notes.example.com or a router's nas.lan or nas.fritz.box. The server refuses any other, apart from an address or a local name such as localhost.
- STET_BEHIND_PROXY=https says that a proxy in front of it handles TLS. With no proxy, as on a local network, set it to `none`. Passwords and cookies then travel unencrypted.
- DATA is the folder that it saves in, which has to be on a disk that lasts. After the first start, set DATA_THERE=1, so that it won't start empty if that disk is missing. Back it up with `out/backup --from FOLDER --to NEW_FOLDER`, and never with cp.
- ADMIN_EMAIL and ADMIN_PASSWORD add a manager. Use an address that's yours, since its mail can reset the password. If no manager can sign in, a new address adds another. Managers can demote or disable each other.
- SMTP is the mail relay's HOST:PORT, and SMTP_LOGIN is user:password@HOST if it needs a login. MAIL_FROM is the sender's address, and SITE_URL is where a mail's links lead. Without those, nobody can join or be invited.
