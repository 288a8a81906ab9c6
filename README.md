# How Buyers Grade Our Teak

A web app for a Javanese teak growers' cooperative. Growers enter their logs, a grader grades them, and after a sale the grower records what grade the buyer gave. The app learns how often each buyer moves logs from one grade to another, and applies that to the buyer's current prices. A grower then sees what each buyer would probably pay for a load, and when the best price list brings the worst payment.

## Starting it

    ADMIN_EMAIL=you@example.com ADMIN_PASSWORD=a-long-password stet run --watch

Open http://127.0.0.1:8081 and sign in with those, as the manager. Under People, invite a grader and some growers, or let in those who have joined by themselves. With no mail settings, `stet run` prints each mail instead. Under Buyers, add the buyers and their prices. A buyer's estimates begin once a sale to them is recorded.

`stet prove` and `stet test --scripts` check the app. The tests and `--watch` need Node 22.15 or later, and some tests need Chromium.

## What's proved, and what's tested

NOTES.md has the rules. These are proved of every call that can change the data:
- Only a grader gives or changes a grade, and never for their own log. Earlier grades stay in the log's history.
- Once a log is graded, only a grader who isn't its grower can remeasure or remove it.
- Once a sale is recorded, nobody can regrade, remeasure or remove its logs, even if it's canceled.
- A log stays with the member who entered it. Only they can sell it or set the buyer's grade, only once it's graded, and in one sale at a time. Only they or a manager can take it out of that sale.
- Nobody enters, changes or removes a payment in another's name.
- Only a grader or a manager changes buyers and prices, and no price list is rewritten.

These are proved of the estimates:
- A buyer gets no estimate if the load has a grade of which no saved log is sold to them.
- Given a buyer's pattern and a price list, there's an estimate whenever they've bought every grade in the load and have a price for every size. It's the sum of what each log would fetch in each grade, weighted by how often they give that grade. No log is valued above the best grade that they've given its like, or below the worst.

The compiler checks that just one function can read a saved payment, and it's proved to give one only to its owner. That a sold log agrees with its sale is checked on every change.

The rest is only tested. That includes the exact counts in a pattern, finding the current price list, a log's volume and size, the totals by list price, the dates of a sale, who may see logs and sales, accounts, and all that the page shows. The proofs assume that Stet's store works as its authors say.

## Finding your way

- src/state.stet has the saved data and its rules, with those about logs in src/log_rules.stet. src/access.stet says who may see and do what.
- src/learning.stet learns a buyer's pattern, src/estimate.stet applies it, and src/offers.stet compares the buyers.
- site/src/ has a file for each screen, and share/ has what both sides use.
- Run `stet accept` after changing a saved type.

The page uses Stet's look, data tables, dialogs, menus, tabs, toasts and icons. It leaves out the combobox, since a cooperative's few buyers fit a plain select, and tooltips, since growers mostly use phones. The grader's queue and the lists of logs to pick from are lists of controls, and not data tables. Stet has no part for charts, so the bars and ribbons are drawn here.

## Putting it online
Stet's pages are experimental.

For a hosting service, run `stet release --verify --target x86_64-linux-gnu` and then `stet deploy docker`, which adds a Dockerfile and out/backup. Ship everything in out/, and give it these settings. `stet doc DEPLOY BACKUPS` has the rest.
- HOST=0.0.0.0 serves other machines, and PORT is 8080 by default. HOSTS lists the names that people call it by, separated by commas, such as notes.example.com or a router's nas.lan or nas.fritz.box. The server refuses any other, apart from an address or a local name such as localhost.
- STET_BEHIND_PROXY=https says that a proxy in front of it handles TLS. With no proxy, as on a local network, set it to `none`. Passwords and cookies then travel unencrypted.
- DATA is the folder that it saves in, which has to be on a disk that lasts. After the first start, set DATA_THERE=1, so that it won't start empty if that disk is missing. Back it up with `out/backup --from FOLDER --to NEW_FOLDER`, and never with cp.
- ADMIN_EMAIL and ADMIN_PASSWORD add a manager. Use an address that's yours, since its mail can reset the password. If no manager can sign in, a new address adds another. Managers can demote or disable each other.
- SMTP is the mail relay's HOST:PORT, and SMTP_LOGIN is user:password@HOST if it needs a login. MAIL_FROM is the sender's address, and SITE_URL is where a mail's links lead. Without those, nobody can join or be invited.
