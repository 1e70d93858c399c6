# Nights in the Yard

A web app for a trailer yard on the Mexican border. Guards hand in the trailer numbers that they see each night, and the manager accepts or returns each list. From the accepted lists it builds stays and monthly statements, and keeps the nights that were **witnessed** apart from those that are only **inferred**. It flags likely typos for the manager to decide, and each carrier sees just its own trailers. NOTES.md has the rules and the open questions.

## Starting it

    ADMIN_EMAIL=you@example.com ADMIN_PASSWORD=… stet run --watch

That needs Node 22.15 or later. Open http://127.0.0.1:8081, and sign in as the manager. Then:
1. In **Settings**, set the price of a night and the yard's city, and add the carriers.
2. In **People**, invite the guards and each carrier's people. `stet run` prints their mail.
3. A guard hands in a list. Accept it in **Lists**, and give each new trailer its carrier in **Trailers**.

Managers can demote or disable each other.

## What's proved, and what's only tested

| Proved, by `stet prove` | Only tested |
|-|-|
| Given the nights that were walked, a trailer's night is witnessed just when that walk saw it. It's inferred just when nobody walked and the nearest walks on both sides saw it. | Turning the accepted lists, and no others, into those walks |
| A trailer's stays in a period have each of its billable nights exactly once. | Where one stay ends and the next begins, which trailers a statement covers, and all amounts and totals |
| A number on a list counts as it was written, unless a ruling merges it. Only a manager can make or undo a ruling. | Which pairs are flagged, and that only those can be merged |
| The walks that a carrier's screens are built from have no trailer but their own. | That every reply to a carrier keeps to those walks. One test tries each route as each role, and another compares a carrier's replies with and without a rival's trailer |
| A saved list is only handed out whole to its guard or a manager. | What each screen then does with it |
| Only a guard hands in a list, in their own name. Only a manager accepts or returns one, and never accepts their own. An accepted list's numbers don't change, and no list or line of its history is erased. | Refusing a press from an out-of-date screen, two people at once, lost replies, crashes and restarts |
| Only a manager changes carriers, prices, or whose a trailer is. | Accounts, and giving roles |
| No list is begun for a night after the yard's latest, and no price is changed for a night that counts as billed. | Working out which night it is, and which nights count as billed |

Nothing about the page is proved. Its tests read back figures, tables and the chart, and some need Chromium. To run everything:

    stet prove --thorough && stet test --thorough --scripts

## The code
- src/ledger.stet has the billing rule, src/stays.stet builds stays from it, and src/suspects.stet finds typos. They're plain functions.
- src/state.stet is what's saved, src/rules.stet limits every change, and src/access.stet says who may see what. Most other files in src/ export what one screen calls.
- site/src/ is the page, which starts in app.stet.

Stays aren't saved, and are worked out from all the lists for each request. With 200,000 sightings, or about two years of a 300-trailer yard, the slowest query in test/large_yard.py took 0.6 s. That grows with the yard's history.

The page uses Stet's look, data table, dialogs, menus, toasts, tooltips and icons. It leaves the combobox. A guard's hundreds of numbers go in a text area and not a MultiSelect, since they're kept as one draft and nothing should be suggested. Carriers are few enough for a plain select.

## Putting it online
Stet's pages are experimental, and `stet doc KNOWN.pages` lists their known bugs.

For a hosting service, run `stet release --verify --target x86_64-linux-gnu` and then `stet deploy docker`, which adds a Dockerfile and out/backup. Ship everything in out/, and give it these settings. `stet doc DEPLOY BACKUPS` has the rest.
- HOST=0.0.0.0 serves other machines, and PORT is 8080 by default. HOSTS lists the names that people call it by, separated by commas, such as notes.example.com or a router's nas.lan or nas.fritz.box. The server refuses any other, apart from an address or a local name such as localhost.
- STET_BEHIND_PROXY=https says that a proxy in front of it handles TLS. With no proxy, as on a local network, set it to `none`. Passwords and cookies then travel unencrypted.
- DATA is the folder that it saves in, which has to be on a disk that lasts. After the first start, set DATA_THERE=1, so that it won't start empty if that disk is missing. Back it up with `out/backup --from FOLDER --to NEW_FOLDER`, and never with cp.
- ADMIN_EMAIL and ADMIN_PASSWORD add a manager. Use an address that's yours, since its mail can reset the password. If no manager can sign in, a new address adds another.
- SMTP is the mail relay's HOST:PORT, and SMTP_LOGIN is user:password@HOST if it needs a login. MAIL_FROM is the sender's address, and SITE_URL is where a mail's links lead.
