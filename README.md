# Nights in the Yard

This is a web app for a trailer yard on the Mexican border, where carriers pay by the night. Guards hand in the trailer numbers that they see, and the yard manager accepts or returns each list. From the accepted lists the app works out each trailer's stays, and each carrier's monthly statement.

A night is **witnessed** if the trailer is on that night's list. It's **inferred** if nobody walked, but the trailer is on the nearest lists on both sides. The app flags likely typos for the manager to decide, and shows each carrier just its own stays. Closing a month fixes its statements and mails them, and any later change to its nights is carried forward as an **adjustment**. NOTES.md has the rules in full.

## From the first start to a statement

You need Stet, and Node 22.15 or later. Start the app from this folder:

    ADMIN_EMAIL=manager@example.com ADMIN_PASSWORD=nights-in-the-yard stet run

It saves in the folder data/, and prints its mail in the terminal.

1. Open http://127.0.0.1:8080, and sign in as manager@example.com with the password nights-in-the-yard.
2. In **Settings**, set the price to 350, and add a carrier named Norte.
3. In **People**, invite Gus, at gus@example.com, as a guard. Look for "You're invited" in the terminal, and open the link below it in a private window. Choose a password there, and sign in as him.
4. In his **My lists**, pick two nights of the same month that have one night between them. Hand in a list for each, with just the number 53012.
5. As the manager, open each of those lists in **Lists**, and accept it.
6. In **Trailers**, tick 53012 and assign it to Norte.
7. In **Billing**, go back a month if that's where those nights are, and click Norte.

The statement has two witnessed nights and an inferred one, and **MX$1,050.00** is due. Anyone whom you invite to work for Norte can read it too. Once a list has been accepted in the next month, you can close this one in **Billing**, which mails them the statement. Taxes and payments are left to the yard's invoicing, and the app is only in English.

## Limits

- **A carrier can miss its mail, and the manager isn't told.** If the relay refuses a mail, only the log says so. If its person is disabled while it waits, it can be dropped for good.
- **A waiting list or a typo early in the next month doesn't stop closing.** Accepting or merging it later may add or take away nights at the end of the closed month, which makes an adjustment.
- **"Removed" stands for a number that a carrier may no longer see.** It means that the trailer isn't theirs on any of that row's nights, or on the night just before or after. Their own trailer can read so too, as when its lists are returned. A manager always sees the number, so take care in passing on a manager's download or print.
- **A list is read literally.** "53012-53013" is read as one number, "53,012" as two, and a word such as "vacio" as a trailer.
- **Only a flagged typo can be merged.** To correct any other, return the list to its guard.
- **Two carriers' names can differ only in their spaces,** and then look the same.
- **Two trailers with one number are one stay unless a walk separates them,** and a stay has just one carrier. So a change to the lists can join or split stays, and move nights between carriers. A Return warns of that, but accepting a list and deciding a typo don't.
- **Screens get slower as the history grows.** With 200,000 sightings, or about two years of a 300-trailer yard, the slowest query takes about 0.8 s. At about a million, a trailer's timeline runs out of the memory that one request may use. At about two million, so do the other screens that show stays, and the Return of an accepted list. One month can have about 650,000 sightings, and one press can assign about 15,000 stays.

## What's proved, and what's only tested

This proves the claims and runs the tests, some of which need Chromium:

    stet prove --thorough && stet test --thorough --scripts

**Nights.** It's proved that a night is billed just when it's witnessed or inferred, and that only accepted lists count. Reading what a guard types is only tested.

**Lists.** It's proved that only a guard hands in a list, in their own name and for a night that has begun. Only a manager accepts or returns one, and nobody accepts their own. An accepted list's numbers don't change, no list or line of its history is erased, and a whole list is only handed out to its guard or a manager. Working out which night it is, saving what was asked for, and what a review shows are only tested.

**Returns.** It's proved that the dates in a Return's warning cover just the nights that stay billed and change carrier. A Return only succeeds if it's sent the fingerprint of those changes, which trusts SHA-256. The rows' names, counts and order are only tested, and so is that the fingerprint covers all that the page shows of a change.

**Typos.** It's proved that the manager is asked about every suspected pair that's undecided, and no other. A number counts as it was written unless a manager has merged it, and Decide and Undo change only the pair that was sent. Which numbers count as nearly identical is partly proved and otherwise tested. The evidence and the list of past decisions are only tested.

**Whose a stay is.** It's proved that assigning gives each picked stay the chosen carrier, changes no other stay's, and is refused if a picked stay's dates or carrier have changed. An unassigned stay suggests the carrier of its number's latest earlier stay that has one, and confirming records just the suggestions that were sent and still hold. It's only tested that these presses succeed when nothing has changed, and that a confirmed stay then shows its carrier.

**Prices.** It's proved that once there's a first price, a night's price can't change while the night is billed, or after its month is closed. Only a manager changes carriers, prices or whose a stay is, and nothing that anyone else does changes which nights are billed, to whom or at what price. Confirming and saving a price are only tested.

**Statements.** It's proved that only a manager or that carrier's people can read one. Until its month is closed, it has each of that carrier's billed nights once, at that night's price, and no other. Its totals are the sums of its rows, and Billing's rows add up to the month's total. Which month it is today, the reminders and the download are only tested, and so is that a carrier who has only adjustments gets a row in Billing.

**Closing.** It's proved that only a manager closes a month, in its turn and with nothing in the way. That saves the bill that the month has then, and its statements and Billing give that bill's figures from then on. It's only tested that closing succeeds when it may, and is refused if a figure has changed.

**Adjustments.** It's proved that they cover each closed night that has to be charged or credited, once and at its own price. Over the closed statements and the adjustments, a carrier pays exactly once for each closed night that's now theirs, and for no other.

**What a carrier sees.** It's proved that their trailers, chart and timelines have only their own stays, and that asking for a rival's number is refused in the same words as one that was never seen. A statement or a mail has "Removed" just where the rule above says. The nights within a timeline's stays are only tested. So is that the chart and a timeline leave nothing out, and that nothing else in a reply, such as the order of its rows, depends on a rival's stays.

**Mail.** It's proved that a statement is only mailed for a closed month, from that statement's figures, and to one person who works for that carrier and isn't disabled. Its wording is only tested, and so is that everyone gets theirs, even after an outage.

**Accounts.** Signing in, invitations and giving roles are only tested. Three rules are checked on every change, and aren't proved: only a manager sets someone else's name, an invitation's sender is an enabled manager, and a closed line's carrier exists.

**Where the proofs stop.** Nothing about the page is proved. The proofs trust sign-in to say who is calling, and the store to keep its rows. Panics, two people at once, lost replies, crashes and most presses from an old screen are left to the tests, as is opening an earlier release's files. The claims share two helpers with the code, which read the carrier that's recorded on a night, and which of a line's nights were inferred. It's proved that each reads back what was written. A new export gets the rules on changes by itself, but what it shows needs a claim of its own. Nothing stops new code in the module that decides typos, assigns stays, closes a month or queues its mail from doing that on a manager's behalf, though no other module can.

The widest tests are in src/model.tests, which compares the real server with a yard that's run on paper, and in src/privacy.tests, which tries the routes as each role and looks for leaks between carriers.

## The code

The server is in src/, and the page is in site/src/, where it starts in app.stet.

- ledger.stet has the billing rule. stays.stet and spans.stet build stays from it, ownership.stet says whose each one is, and suspects.stet finds typos.
- state.stet is what's saved, rules.stet limits every change, and access.stet says who may see what. Stays aren't saved, but are worked out from the lists for each request.
- billing.stet and its parts draw up the statements, closing.stet closes a month, and statement_mail.stet mails it. carrier_changes.stet has a Return's warning. Most other files export what one screen calls.
- facts.stet, billing_claims.stet and harms.stet have the terms in which the promises are made. state_proofs.stet and billing_proofs.stet have the lemmas, which are only for the prover.

The page uses Stet's look, data table, dialogs, menus, toasts, tooltips and icons. It leaves the combobox, since carriers are few enough for a plain select, and a guard's numbers are one draft in which nothing should be suggested.

## Putting it online

For a hosting service, run `stet release --verify --target x86_64-linux-gnu` and then `stet deploy docker`, which adds a Dockerfile and out/backup. Ship everything in out/, and give it the settings below. `stet doc DEPLOY BACKUPS` has the rest. Stet's pages are experimental, and `stet doc KNOWN.pages` lists their known bugs.

- HOST=0.0.0.0 serves other machines, and PORT is 8080 by default. HOSTS lists the names that people call it by, separated by commas. The server refuses any other, apart from an address or a local name such as localhost.
- STET_BEHIND_PROXY=https says that a proxy in front of it handles TLS. With no proxy, as on a local network, set it to `none`. Passwords and cookies then travel unencrypted.
- DATA is the folder that it saves in, which has to be on a disk that lasts. After the first start, set DATA_THERE=1, so that it won't start empty if that disk is missing. Back it up with `out/backup --from FOLDER --to NEW_FOLDER`, and never with cp.
- ADMIN_EMAIL and ADMIN_PASSWORD add a manager. Use a password of your own, and an address that's yours, since its mail can reset the password. If no manager can sign in, a new address adds another. When a manager leaves, disable them in **People**, and check the managers whom they invited, since those accounts stay.
- SMTP is the mail relay's HOST:PORT, and SMTP_LOGIN is user:password@HOST if it needs a login. MAIL_FROM is the sender's address, and SITE_URL is where a mail's links lead. Without them a month still closes, and its statements wait for a start that has them. A statement that the relay won't take is tried again about every ten minutes, with no end, so disable a person whose address is dead.

### Upgrading a running yard

Back it up first, since an earlier release may not open the data afterward, and have people reload their open tabs. This release opens the data of every earlier one, and saves the same as the one before it. An older yard needs a little more care:

- If it's from before each stay had its own carrier, the first start gives every stay so far its number's carrier. It's proved that this covers just the nights that are billed then.
- If it's from before months could be closed, it starts with none closed.
- If it's from before statements were mailed, the months that are already closed aren't mailed.
- If it's from before an invitation's sender was recorded, its open invitations aren't withdrawn when their sender is disabled. Look for "Invited" in **People**, and withdraw those or send them again. Once a sender has been recorded, going back to such a release takes the backup.
