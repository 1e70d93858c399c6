# Nights in the Yard

A web app for a trailer yard on the Mexican border. Guards hand in the trailer numbers that they see each night, and the manager accepts or returns each list. From the accepted lists it builds stays and monthly statements, and keeps the nights that were **witnessed** apart from those that are only **inferred**. It flags likely typos for the manager to decide, and each carrier sees just its own stays. Once the manager closes a month its statements are fixed and mailed to the carriers, and later changes to it are carried forward as **adjustments**. NOTES.md has the rules.

A carrier belongs to a stay, which is an unbroken run of one number's billed nights. **Two trailers with one number that no walk separates are one stay,** and it can only have one carrier. That also happens if the only list between them is returned. If just one of the two had a carrier, the whole stay is then that carrier's. **The lists can't settle whether two sightings are one trailer.** So a Return first shows the manager the nights whose carrier it would change, and leaves the choice to them. Accepting a list or deciding a typo can join or split stays too, and gives no such warning.

## Starting it

    ADMIN_EMAIL=you@example.com ADMIN_PASSWORD=… stet run --watch

That needs Node 22.15 or later. Open http://127.0.0.1:8081, and sign in as the manager. Then:
1. In **Settings**, set the price of a night and the yard's city, and add the carriers.
2. In **People**, invite the guards and each carrier's people. `stet run` prints their mail.
3. A guard hands in a list. Accept it in **Lists**, and give each new stay its carrier in **Trailers**.
4. Once a list has been accepted in the next month, close this one in **Billing**, and invoice from its statements. Each carrier's people are mailed theirs.

Managers can demote or disable each other, which also withdraws that manager's invitations that haven't been accepted. **Invitations that an earlier release sent are left alone,** since it didn't record who sent them. Look for "Invited" in **People**, and withdraw those or send them again. Accounts whose invitations were already accepted stay too, so check the list of managers when one leaves.

## What's proved, and what's only tested

Each rule below is proved by `stet prove`. The line under it says which parts of that job are only tested.

**Nights.** A trailer's night is witnessed just when the trailer is on one of that night's accepted lists. It's inferred just when the night has no accepted list, and the trailer is on the nearest ones on both sides. No other list counts.
- Only tested: reading what a guard types into numbers, and refusing a space between digits.

**Lists.** Only a guard hands in a list, in their own name, for a night that has begun. Only a manager accepts or returns one, and never accepts their own. An accepted list's numbers don't change, and no list or line of its history is erased. A whole list is only handed out to its guard or a manager.
- Only tested: working out which night it is, and that handing in, accepting, returning and withdrawing each save what was asked for. What a review says that a list would change, and that Accept and Return are stopped if that's no longer so. What each screen shows of a list, that a review gives the manager each person's address, and that a guard or a carrier is sent nobody else's.

**Returns.** The dates in a Return's warning cover each night that's billed both with and without the list and whose carrier would change, and no other. A Return only succeeds if it's sent the fingerprint of those nights, with their carriers before and after, as they are when it's saved. That trusts SHA-256 to tell two sets of rows apart.
- Only tested: the rows' carrier names, counts and order, and that each is a whole run. That the fingerprint leaves no part of a row out, that the page shows the rows whose fingerprint it sends, and that a Return does succeed when they haven't changed.

**Typos.** A typo is suspected when a trailer is on the walks before and after a night, but no guard wrote it that night, and a nearly identical number appeared. The manager is asked about every such pair that's undecided, and no other. A merge also settles the other pairs that either number is in on the same list. Deciding one pair doesn't change what's suspected on that night.
- Only tested: which numbers count as nearly identical, though the check for one wrong, added, missing or swapped character is proved. The evidence that's shown with a question.

**Merges.** A number counts as it was written, unless a manager has merged it. Decide works just when a manager sends an open question, and saves their answer on that pair and no other. Undo works just when a manager sends a decision that still stands, and takes back only that one.
- Only tested: the list of past decisions.

**Whose a stay is.** Assigning a stay records the carrier on each of its nights, and no others. A stay has a carrier just when at least one of its nights has a record, and all its records agree. Assigning is refused if a picked stay's dates or carrier have changed. If it succeeds, each picked stay has the chosen carrier, and no other stay's carrier changes. No change to a list alters a record, and nor does Decide or Undo. They can still change whose a night is, by joining or splitting stays.
- Only tested: that assigning does succeed when nothing has changed, and that the page sends every ticked stay.

**Suggestions.** An unassigned stay suggests the carrier of its number's latest earlier stay that has one. Confirming records just the suggestions that were sent, only if they still hold, and changes no other stay's carrier.
- Only tested: that each confirmed stay then shows that carrier.

**Prices.** Once there's a first price, a night's price can't change while that night is billed, or after its month is closed. That leaves one way to reprice a night in a month that isn't closed: return the lists that bill it, change the price, and accept them again.
- Only tested: that setting a price saves what was asked for, and only once it's confirmed. What the question says, though the price that it's sent for that night is proved.

**Statements.** Only a manager or that carrier's people can read one. Until the month is closed, it has each of the month's billed nights in that carrier's stays, once, and no other. Each night is counted as witnessed or inferred, at that night's price. The month's total and the adjustments' total are the sums of their rows, and together they make the amount due.
- Only tested: which month it is today, the notice that a month's last nights await a walk, and the download.

**Billing,** the manager's overview, puts each billed night under its stay's carrier, or under "No carrier yet". A closed month has them as they were at closing. Its rows' amounts for the month add up to its total. On each carrier's row, the amount due is that amount plus their adjustments.
- Only tested: that a carrier who has adjustments but no nights in the month gets a row. The reminders and their counts.

**Closing.** Only a manager can close a month, and only in its turn. There has to be a first price and an accepted list in a later month, and no waiting list or undecided typo up to the month's end. Billing has an obstacle to show just when one of those conditions isn't met. Closing saves the bill that the month has at that moment. Nothing then reopens the month or alters that bill, and its statements and Billing give that bill's dates and figures.
- Only tested: that closing does succeed when nothing is in the way, and is refused if a figure has changed. The confirmation's two amounts, which obstacles are named, the closing date, and a review's remark that its night is in a closed month.

**Adjustments.** The first month that isn't closed carries the adjustments, and later months have none. They cover each closed night that has to be charged or credited, once, and no other. Each adjustment is a whole run of nights within one month, at those nights' own prices. A charge counts a night as it is now, and a credit counts it as it was charged. Over the closed statements and those adjustments, charges less credits, a carrier pays exactly once for each closed night that's now theirs, and for no other.

**Removed numbers.** A carrier's statement gives a row's trailer number just when that trailer is theirs on one of the row's nights, or on the night just before or after. A manager is always given it.
- Only tested: that the order of the rows doesn't give a number away.

**Mail.** A statement is only mailed for a closed month, and only if it has a line or an adjustment. It's addressed to one person, who works for that carrier, has accepted their invitation and isn't disabled when it's sent. It's written from the closed statement's three totals, and from its rows' dates and figures unless there are more than 500. It follows the rule on removed numbers, as of when it's sent. Only closing a month queues such a mail.
- Only tested: that closing mails that month and no earlier one, once to everyone who should get it, and with no copy to anyone else. That a refused press mails nothing, that closing doesn't wait for the mail, and that a mail is tried again. Putting the dates and figures into words, the rows' order, the subject and the link.

**What a carrier sees.** Their list of trailers has every number that has a stay of theirs, and no other. "Last seen" and "In the yard" come from their own latest stay. Their chart has only their own stays, with no hint of a typo, and marks each night as it's billed. The dates of a timeline's stays cover only their own nights. Asking for a number that has no stay of theirs is refused in the same words as one that was never seen.
- Only tested: the nights that a timeline shows within each stay, and why it says that each is billed. That a number is listed just once, and that the chart and a timeline leave none of their stays out. The counts on both, and the chart's nights that await a walk. That nothing else in a reply or a refusal depends on another carrier's stays.

**Who can change a bill.** Only a manager changes carriers, prices or whose a stay is. Nothing that anyone else does changes which nights are billed, to whom or at what price.
- Only tested: accounts, invitations and giving roles. That includes recording who sent an invitation, withdrawing a former manager's, and saying which those were.

**Upgrading.** An early release gave each number one carrier for all time. When its data is first opened, that carrier is recorded on just the nights that are billed then. No change can give a number a carrier for all time again.
- Only tested: that this runs before any request, on files that such a release saved.

**Where the proofs stop.**
- They trust sign-in to say who is calling and in what role, and the store to keep its rows. Panics, two people at once, lost replies, crashes and restarts are left to the tests, as are most refusals of a press from an out-of-date screen.
- The rules on changes cover every route and job of this build, but not rows that an earlier one saved. A new export gets those rules by itself, but what it shows needs a claim of its own.
- The claims share two helpers with the code, so a slip in one would change both. One finds the carrier that's recorded on a night, and the other tells which of a line's nights were inferred. It's proved that each reads back what assigning or billing wrote.
- New code in src/typos.stet could decide an open question on a manager's behalf. In the same way, new code in src/trailers.stet could assign a stay, in src/closing.stet close a month, and in src/statement_mail.stet queue a mail. No other module can.

**Checked at run time.** Three rules are checked on every change, and aren't proved: only a manager sets someone else's name, an invitation's recorded sender is an enabled manager, and a closed line's carrier exists. The other rules in src/rules.stet are both checked and proved, and those in src/harms.stet are only proved.

**The widest tests.** src/model.tests takes generated steps on the real server and in a yard that's run on paper, and compares their bills, adjustments, stays, suggestions, typos, Return warnings and mail. It closes only one month, and scenes cover several. src/invitations.tests does the like for invitations, and src/search.tests draws spellings of a number. src/privacy.tests tries the routes as each role. It also plays scenes twice, with and without a secret, and compares what a carrier is sent. Those cover a rival's sighting, a number that comes back, a merge between two carriers' numbers, its undo, a returned list, a reassigned stay, a trailer that's taken off a closed statement, and a manager's address.

Nothing about the page is proved. Its tests read back figures, tables and the chart, and some need Chromium. To run everything:

    stet prove --thorough && stet test --thorough --scripts

## The code
- src/ledger.stet has the billing rule, src/stays.stet and src/spans.stet build stays from it, src/ownership.stet says whose each one is, and src/suspects.stet finds typos. They're plain functions.
- src/carrier_changes.stet finds the nights whose carrier a Return would change.
- src/bill.stet is what a closed month keeps, src/closing.stet closes one, and src/billing_adjustments.stet works out what has changed since.
- src/billing_summary.stet is what a mail says of a statement, and src/statement_mail.stet words it, queues it and sends it.
- src/state.stet is what's saved, src/rules.stet limits every change, and src/access.stet says who may see what. Most other files in src/ export what one screen calls.
- src/facts.stet says what the saved rows mean, and most claims are written in its terms. src/billing_claims.stet says when a bill is right, and src/harms.stet what no change may do. The files that end in _proofs.stet are only for the prover.
- site/src/ is the page, which starts in app.stet. A table that can be searched for a trailer gets its rows through trailer_search.stet.

Stays aren't saved, and are worked out from all the lists for each request. What's saved is each assignment, as a number's first night, last night and carrier, and each closed month's lines and adjustments. With 200,000 sightings, or about two years of a 300-trailer yard, the slowest query in test/large_yard.py took about 0.8 s. That grows with the yard's history. At about a million sightings a trailer's timeline runs out of the memory that one request may use, and at about two million so do the other screens that show stays, and the Return of an accepted list. That works out every stay twice, which took 0.3 s with a million sightings. Reviewing and accepting don't do it. Adjustments are found by comparing every closed month, one at a time. With 1.4 million sightings over a year, that took Billing from 0.5 s to 0.7 s, or 1.6 s once every stay had been reassigned. One month has to fit in a request's memory: one with about 650,000 sightings did, and after one with 1.1 million was closed, the next month's Billing and statements ran out. The manager's Trailers is sent every stay there has been. One press can take about 15,000 of them, since a request can't be over 2 MB. A mail that lists its rows reads all the lists too, and with a million sightings, 40 mails of 500 rows each took 7 s.

The page uses Stet's look, data table, dialogs, menus, toasts, tooltips and icons. It leaves the combobox. A guard's hundreds of numbers go in a text area and not a MultiSelect, since they're kept as one draft and nothing should be suggested. Carriers are few enough for a plain select.

## Putting it online
Stet's pages are experimental, and `stet doc KNOWN.pages` lists their known bugs.

**Back up a yard that's already running before you deploy this release.** An earlier one can't open the data once this one has recorded an invitation's sender, so going back takes the backup. A yard from before months could be closed starts with none closed. Months that are already closed aren't mailed. If it's from before each stay had its own carrier, the first start also gives every stay so far its number's carrier. Open tabs need a reload.

For a hosting service, run `stet release --verify --target x86_64-linux-gnu` and then `stet deploy docker`, which adds a Dockerfile and out/backup. Ship everything in out/, and give it these settings. `stet doc DEPLOY BACKUPS` has the rest.
- HOST=0.0.0.0 serves other machines, and PORT is 8080 by default. HOSTS lists the names that people call it by, separated by commas, such as notes.example.com or a router's nas.lan or nas.fritz.box. The server refuses any other, apart from an address or a local name such as localhost.
- STET_BEHIND_PROXY=https says that a proxy in front of it handles TLS. With no proxy, as on a local network, set it to `none`. Passwords and cookies then travel unencrypted.
- DATA is the folder that it saves in, which has to be on a disk that lasts. After the first start, set DATA_THERE=1, so that it won't start empty if that disk is missing. Back it up with `out/backup --from FOLDER --to NEW_FOLDER`, and never with cp.
- ADMIN_EMAIL and ADMIN_PASSWORD add a manager. Use an address that's yours, since its mail can reset the password. If no manager can sign in, a new address adds another.
- SMTP is the mail relay's HOST:PORT, and SMTP_LOGIN is user:password@HOST if it needs a login. MAIL_FROM is the sender's address, and SITE_URL is where a mail's links lead. Without them a month still closes, and its statements wait for a start that has them. A statement that the relay won't take is tried again about every ten minutes, with no end, and only the log says so. If its address is dead, disable that person.
