# Nights in the Yard

A web app for a trailer yard on the Mexican border. Guards hand in the trailer numbers that they see each night, and the manager accepts or returns each list. From the accepted lists it builds stays and monthly statements, and keeps the nights that were **witnessed** apart from those that are only **inferred**. It flags likely typos for the manager to decide, and each carrier sees just its own stays. Once the manager closes a month its statements are fixed and mailed to the carriers, and later changes to it are carried forward as **adjustments**. NOTES.md has the rules.

A carrier belongs to a stay, which is an unbroken run of one number's billed nights. **Two trailers with one number that no walk separates are one stay,** and it can only have one carrier. That also happens if the only list between them is returned. If just one of the two had a carrier, the whole stay is then that carrier's.

## Starting it

    ADMIN_EMAIL=you@example.com ADMIN_PASSWORD=… stet run --watch

That needs Node 22.15 or later. Open http://127.0.0.1:8081, and sign in as the manager. Then:
1. In **Settings**, set the price of a night and the yard's city, and add the carriers.
2. In **People**, invite the guards and each carrier's people. `stet run` prints their mail.
3. A guard hands in a list. Accept it in **Lists**, and give each new stay its carrier in **Trailers**.
4. Once a list has been accepted in the next month, close this one in **Billing**, and invoice from its statements. Each carrier's people are mailed theirs.

Managers can demote or disable each other.

## What's proved, and what's only tested

| Proved, by `stet prove` | Only tested |
|-|-|
| **Nights.** A trailer's night is witnessed just when it's on one of that night's accepted lists. It's inferred just when the night has none, and the trailer is on the nearest accepted lists on both sides. No other list counts. | Reading what a guard types into numbers, with the refusal of a space between digits, and that handing in, accepting, returning, withdrawing and setting a price each save what was asked for |
| **Statements.** One is given just to a manager or that carrier's people. Until the month is closed, it has every night of the month that's billed in one of that carrier's stays, once, and no other. Each night is counted as witnessed or inferred, at that night's price. Its own total, its adjustments' total and the amount due add up. | Which month it is today, whether a month's last nights await a walk, and the spreadsheet |
| **Closing.** It only succeeds for a manager, in the month's turn, with a first price and an accepted list in a later month, and with no waiting list or undecided typo up to the month's end. Billing is told of an obstacle just when one of those is missing. It saves the bill that the month has at that moment. No change then reopens the month, alters that bill or reprices one of its nights, and its statements and Billing give that bill's dates and figures. | That a press does succeed when nothing is in the way, and is refused if a figure has changed. The confirmation's two amounts, which obstacles are named, the closing date, the reminder and a review's remark |
| **Adjustments.** Only the first month that isn't closed has any that aren't fixed. They have each closed night that has to be charged or credited, once, and no other, in whole runs within a month. A charge is as the night is now, a credit is as it was charged, and each is at that night's price. Over the closed statements and those adjustments, charges less credits, a carrier pays exactly once for each closed night that's now theirs, and for no other night. | |
| **Removed numbers.** A carrier's statement gives a row's number just when that trailer is theirs on one of its nights, or on the night just before or after. A manager's always does. | That the order of the rows doesn't give a number away |
| **Mail.** Only closing a month queues a statement's mail. One is only sent for a month that's closed, to the address of one person who works for that carrier, has accepted their invitation and isn't disabled, and only if the statement has a line or an adjustment. It's written from the closed statement's three totals, and from its rows' dates and figures unless there are more than 500. Those rows give a number just when the carrier's own statement would. All of that is as of the try that sends it. | Putting those dates and figures into words, the rows' order, the subject and the link. That everyone who should get a mail does, and that a refused press mails nothing. That closing doesn't wait, and that a mail is tried again |
| **The manager's overview** puts each billed night under its stay's carrier, or under none, as of closing if the month is closed. The balances add up to its total, and each carrier's amount due is their own total plus their adjustments. | What a review says that a list would change, that Accept and Return go through only if that's still so, and the reminders' counts |
| **Typos.** The manager is asked about just the undecided pairs where no guard wrote a trailer on one walk, though it's on those either side, while a nearly identical number appeared. That leaves out a list where either number is already settled by a merge. A decision never changes which pairs are suspected on its own night. The test for whether two numbers are one slip apart is exact. | That "nearly identical" means that or a mix-up such as O for 0, and the evidence that's shown with a question |
| **Merges.** A number counts as it was written, unless a ruling merges it. Only a manager's Decide adds a ruling, and it saves just the pair and the verdict that they sent. It's accepted just when that pair is an open question. Undo is accepted just when a manager sends a decision that stands, and it takes back that one and no other. | The list of decisions |
| **Whose a stay is.** It has a carrier just when one of its nights has a record and all its records agree. Assigning only succeeds for whole stays whose dates and carriers are as they were picked. It then gives each the chosen carrier, records that on just their nights, and changes no other stay's carrier. Return, Decide and Undo change no record, and nor does any other change to a list. | That a press on stays that haven't changed does succeed, and that the page sends every ticked stay |
| **Suggestions.** An unassigned stay suggests the carrier of its number's latest earlier stay that has one. Confirming records just the suggestions that were sent, only if they still hold, and changes no other stay's carrier. | That each confirmed stay then shows that carrier |
| **An old yard.** Its numbers' carriers are recorded on just the nights that are billed when it's first opened, and no change can give a number a carrier for all time again. | That this runs before any request, on files that the last release saved |
| **Carriers.** A carrier's list of trailers has every number that has a stay of theirs, and no other. "Last seen" and "In the yard" come from their own latest stay. Their chart has only their own stays, with no hint of a typo, and marks each of their nights as it's billed. A timeline has no night of anyone else's stay, and a number with no stay of theirs is refused in the same words as one that was never seen. | That a number is listed just once, that the chart and a timeline leave none of theirs out, the chart's counts and its nights that await a walk, and that nothing else in a reply or a refusal depends on a rival's stays |
| A saved list is only handed out whole to its guard or a manager. | What each screen then does with it, that a review gives each person's address, and that a guard or a carrier is sent nobody else's |
| Only a guard hands in a list, in their own name. Only a manager accepts or returns one, and never accepts their own. An accepted list's numbers don't change, and no list or line of its history is erased. | Refusing a press from an out-of-date screen, two people at once, lost replies, crashes and restarts |
| Only a manager changes carriers, prices, or whose a stay is, or closes a month, and nobody else's call changes which nights are billed, to whom or at what price. | Accounts, invitations, and giving roles |
| No list is begun for a night after the yard's latest. Once there's a first price, no change alters the price of a night that's billed. | Working out which night it is |

**Where the proofs stop.**
- They trust sign-in to say who is calling and in what role, and the store to keep its rows. They're about calls that return, so a panic is left to the tests.
- Those about changes cover every route and job of this build, but not rows that an earlier one saved.
- They share with the code the function that reads a night's record from a number's assignments. What assigning does to that record is proved. They also share the one that reads from a line which of its nights were inferred, and a new line is proved to read as its nights are billed.
- A new export gets the rules on changes by itself, but what it shows needs a claim of its own.
- Code that's added to src/typos.stet could call `decide` on a manager's behalf, though only for an open question, and code in src/trailers.stet could call `assign` or `confirm`, and code in src/closing.stet could call `close`. No other module can.

**Checked at run time.** That only a manager sets someone else's name, and that a closed line's carrier exists, are checked on every change, and aren't proved as rules. The other rules in src/rules.stet are both checked and proved, and those in src/harms.stet are only proved.

**The widest tests.** src/model.tests takes generated steps on the real server and in a yard that's run on paper, and compares their bills, adjustments, stays, suggestions, typos and mail. It closes only one month, and scenes cover several. src/privacy.tests tries the routes as each role. It also plays scenes twice, with and without a secret, and compares what a carrier is sent. Those cover a rival's sighting, a number that comes back, a merge between two carriers' numbers, its undo, a returned list, a reassigned stay, a trailer that's taken off a closed statement, and a manager's address.

Nothing about the page is proved. Its tests read back figures, tables and the chart, and some need Chromium. To run everything:

    stet prove --thorough && stet test --thorough --scripts

## The code
- src/ledger.stet has the billing rule, src/stays.stet and src/spans.stet build stays from it, src/ownership.stet says whose each one is, and src/suspects.stet finds typos. They're plain functions.
- src/bill.stet is what a closed month keeps, src/closing.stet closes one, and src/billing_adjustments.stet works out what has changed since.
- src/billing_summary.stet is what a mail says of a statement, and src/statement_mail.stet words it, queues it and sends it.
- src/state.stet is what's saved, src/rules.stet limits every change, and src/access.stet says who may see what. Most other files in src/ export what one screen calls.
- src/facts.stet says what the saved rows mean, and most claims are written in its terms. src/billing_claims.stet says when a bill is right, and src/harms.stet what no change may do. The files that end in _proofs.stet are only for the prover.
- site/src/ is the page, which starts in app.stet.

Stays aren't saved, and are worked out from all the lists for each request. What's saved is each assignment, as a number's first night, last night and carrier, and each closed month's lines and adjustments. With 200,000 sightings, or about two years of a 300-trailer yard, the slowest query in test/large_yard.py took about 0.8 s. That grows with the yard's history. At about a million sightings a trailer's timeline runs out of the memory that one request may use, and at about two million so do the other screens that show stays. Adjustments are found by comparing every closed month, one at a time. With 1.4 million sightings over a year, that took Billing from 0.5 s to 0.7 s, or 1.6 s once every stay had been reassigned. One month has to fit in a request's memory: one with about 650,000 sightings did, and after one with 1.1 million was closed, the next month's Billing and statements ran out. The manager's Trailers is sent every stay there has been. One press can take about 15,000 of them, since a request can't be over 2 MB. A mail that lists its rows reads all the lists too, and with a million sightings, 40 mails of 500 rows each took 7 s.

The page uses Stet's look, data table, dialogs, menus, toasts, tooltips and icons. It leaves the combobox. A guard's hundreds of numbers go in a text area and not a MultiSelect, since they're kept as one draft and nothing should be suggested. Carriers are few enough for a plain select.

## Putting it online
Stet's pages are experimental, and `stet doc KNOWN.pages` lists their known bugs.

**Back up a yard that's already running before you deploy this release.** A release from before months could be closed can't open data that has one, so going back to that takes the backup, and a yard from then starts with no month closed. Months that are already closed aren't mailed. If it's from before each stay had its own carrier, the first start also gives every stay so far its number's carrier. Open tabs need a reload.

For a hosting service, run `stet release --verify --target x86_64-linux-gnu` and then `stet deploy docker`, which adds a Dockerfile and out/backup. Ship everything in out/, and give it these settings. `stet doc DEPLOY BACKUPS` has the rest.
- HOST=0.0.0.0 serves other machines, and PORT is 8080 by default. HOSTS lists the names that people call it by, separated by commas, such as notes.example.com or a router's nas.lan or nas.fritz.box. The server refuses any other, apart from an address or a local name such as localhost.
- STET_BEHIND_PROXY=https says that a proxy in front of it handles TLS. With no proxy, as on a local network, set it to `none`. Passwords and cookies then travel unencrypted.
- DATA is the folder that it saves in, which has to be on a disk that lasts. After the first start, set DATA_THERE=1, so that it won't start empty if that disk is missing. Back it up with `out/backup --from FOLDER --to NEW_FOLDER`, and never with cp.
- ADMIN_EMAIL and ADMIN_PASSWORD add a manager. Use an address that's yours, since its mail can reset the password. If no manager can sign in, a new address adds another.
- SMTP is the mail relay's HOST:PORT, and SMTP_LOGIN is user:password@HOST if it needs a login. MAIL_FROM is the sender's address, and SITE_URL is where a mail's links lead. Without them a month still closes, and its statements wait for a start that has them. A statement that the relay won't take is tried again about every ten minutes, with no end, and only the log says so. If its address is dead, disable that person.
