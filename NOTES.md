# Notes

## Open questions
None.

## Rules that always hold
1. A night with an accepted list is billed, as witnessed, for just the trailers on that night's accepted lists. A night without one is billed, as inferred, only if the trailer is on the nearest accepted lists on both sides. A list that's waiting, returned or withdrawn counts for nothing.
2. Over all their statements, charges less credits, a carrier pays exactly once for each night that's now theirs, and for no other.
3. A suspected typo is never merged without the manager's decision on that pair, and nothing else is merged at all. A merge never changes what the guard wrote.
4. A carrier is never shown or mailed another carrier's trailer, a stay that isn't theirs, even one with their trailer's number, or the other half of a typo. They're given the number on a line or an adjustment only while that trailer is theirs on one of its nights, or on the night just before or after them. Otherwise it reads "Removed", and nothing says whose it is now. A mail goes by the moment that it's sent.
5. Only a guard hands in a list, in their own name, for a night that has begun. Only a manager accepts or returns one, and nobody accepts their own.
6. An accepted list's numbers can't be changed, and no list or line of its history is ever erased.
7. A change of price never reaches a night while it's billed. Nor does it reach one in a closed month, even if every list is returned.
8. Only a manager says whose a stay is, whom an account works for, and what a night costs.
9. A stay is an unbroken run of one number's billed nights. It has a carrier when at least one of its nights has a record, and all its records agree. Otherwise it's unassigned, and only managers see it.
10. Assigning a stay records the carrier on each night that it has at that moment, replacing what was there, and "No carrier" clears those nights. That changes no other stay's carrier. Nothing else adds, changes or removes a record, but for the first start of a yard that was saved before stays had carriers.
11. A Return never changes the carrier of a night that stays billed, unless the manager was shown that change. "No carrier" counts as a carrier here.
12. Only a manager closes a month, for all carriers at once. Months close in order, even empty ones, and none is reopened.
13. Once a month is closed, the dates and figures on its statements, its downloads and its Billing never change. Its mail has those same dates and figures, and nothing is mailed for a month that isn't closed.
14. No invitation can be accepted once its sender has been disabled, or is no longer a manager. Those from before senders were recorded are the one exception.
15. Each person sees and does only what their role allows:

| Person | Sees | Does |
|-|-|-|
| Manager | Everything | Accepts and returns lists, decides typos, assigns stays, sets prices, closes months, gives roles |
| Guard | Their own lists, and which nights have an accepted one. No stays, carriers or prices, and nobody else's address | Hands in, corrects and withdraws their own lists |
| Carrier | Their company's stays, with the trailers and statements that those make, and which nights have an accepted list. Nobody else's address | Only reads |
| Newcomer | Nothing, until a manager gives them a role | Nothing |

## Other rules

### Lists
- A night is named for the date of its evening, and begins at 6 pm on the yard's clock. That's Nuevo Laredo's until the manager picks another border city.
- A trailer number has 2 to 12 letters and digits. Capitals, spaces, hyphens and dots in it don't matter, so "tx-4821" is TX4821. But an entry is refused if a space, even a no-break one, has a digit anywhere before it and anywhere after it, as in "53012 53013" or "53 012". The preview and the refusal quote it, and say to put each number on its own line.
- A guard has one list for each night, and can begin one for any of the last 31 nights. They can correct or withdraw it until it's accepted. Two guards can share a night. They're never offered earlier numbers to tick, so that a sighting is a real one.
- An empty list has to be ticked as meant, since it ends every stay.
- There's no longest gap that may be bridged. A list's review gives the witnessed and inferred nights that it would add, and says when its night is in a closed month.
- A Return takes a reason, and only the list's guard can then hand it in again. An accepted list can be returned too. The manager is first shown the nights that are billed both with and without it and whose carrier would change, even in a closed month, and can still go ahead. There's a row for each unbroken run of one number's nights with the same change, by number and then by date. It has the number, the first and last nights, their count, and the carriers now and afterward.

### Typos
- A typo is suspected when a trailer is on one walk, on none of the next one's lists and back on the one after, and a nearly identical number is new on the middle one. Nights when nobody walked are skipped. Nearly identical means one character wrong, added or left out, two neighbors swapped, or any mix-ups of O/0, I/1, Z/2, S/5 and B/8. The question names the carriers of each number's stays on those three walks.
- Until a typo is decided, both numbers are billed just as they were written. A decision stands until it's undone or its list is returned, even if the lists around it change.
- A merge covers one night's sighting, which then counts as witnessed, and its carrier is told that the number was corrected. It settles the other look-alikes on the same list. One on another guard's list, or on a list that's accepted later, is still asked about.

### Stays
- A stay keeps its carrier as it grows, but a number that comes back after a walk missed it starts unassigned. A carrier's "Last seen" and "In the yard" go by their own stays alone.
- An unassigned stay suggests the carrier of its number's latest earlier stay that has one. A suggestion by itself bills nothing and shows a carrier nothing. One press confirms those of all the ticked stays, and leaves the stays without one alone.
- The manager's Trailers has a row for each stay, and a reminder counts the unassigned ones. On the manager's chart, a number has a row for each carrier whose stays it has, and one for its unassigned stays.
- A search in Trailers, Yard or the decisions in Typos finds a number, or part of one, however it's spelled. A carrier's name or a date is searched for as it's written, and can be given beside a number. So a search with spaces is taken for one number if a row has that number, and otherwise each word may be any of the three.

### Prices and statements
- There's one price, in pesos, for every carrier and both kinds of night. The first covers all earlier nights, and a later one has to start after the latest accepted list. Each is confirmed before it's saved, and declining keeps what was typed. For a change, the question gives the new price, its first night, and what that night would otherwise cost. Canceling a change asks nothing.
- The first month to close is that of the earliest accepted list. Those before it then count as closed and empty, and give its closing date, which is the day on the yard's clock.
- Closing needs a first price, an accepted list in a later month, and no waiting list or undecided typo on any night up to the month's end, even in a month that's closed. Unassigned stays don't stop it. Billing says what's in the way, and a reminder says when a month is ready. The confirmation gives what the carriers owe, with their adjustments, and the unassigned amount, and says that the statements will be mailed.
- A closed month goes by today's names for the carriers, and gives a later carrier zeros.
- The first month that isn't closed carries the adjustments, which keep changing until it's closed. A charge stands once it's on a closed statement, until a closed statement credits it. A closed month's night is charged if it's now billed to the carrier and no charge stands, and credited, as it was charged, if a charge stands and it's no longer billed to them. Each goes at its own night's price. A change between witnessed and inferred makes no adjustment, and nor does an unassigned night.
- An adjustment is a whole, unbroken run of one number's nights within one month, all charged or all credited. A credit's amount is negative, and its counts of nights aren't. The mail marks each as a charge or a credit, and so does one more column in a download that has any.
- A statement, and each carrier's row in Billing, gives the month's own total, the adjustments' total and the amount due, which can be negative. The amount due is a statement's first figure.
- In a download or a mail, rows go by trailer number and then by date. "Removed" ones come last, by date, since a place among the numbers would give one away. A statement's screen sorts its rows by date.

### Mail
- Closing a month mails each carrier's statement to everyone who works for it then, in a separate mail for each. That leaves out anyone who's disabled or hasn't accepted their invitation, and a statement with no lines and no adjustments.
- The mail is plain text, with a subject such as "Statement for February 2027: Norte". It has the three totals, the lines, the adjustments and a link to the statement. With more than 500 rows in all, it only says how many there are. Dates and amounts are written as on the screens, in American English.
- Closing never waits for the mail, or fails because of it. A mail that's waiting outlasts a restart, but is dropped if, at one of its tries, its person is disabled or no longer works for that carrier. It's sent twice if the relay takes it and its answer is lost, as in a crash.

### People and carriers
- Anyone can create an account, and is a newcomer until a manager gives them a role.
- People can change their own names, to any name. So a list's review shows the manager each person's address beside their name.
- An invitation is from whoever sent it last, even if the invited person's role is changed or they ask for a new link. Until it's accepted, any manager can withdraw it, which ends its link and frees its address. It's also withdrawn, for good, when its sender is disabled or given another role. Whoever does that is told the addresses, in a notice that stays until it's dismissed.
- Carriers can be renamed but not removed, and no two share a name.

### Presses from an old screen
A press is refused whole if what it decides on has changed since it was shown, and the manager can then look and press again. Adding or renaming a carrier isn't such a change.

| Press | What it decides on |
|-|-|
| Accept | The list, and its counts of witnessed and inferred nights, as they were when the review was opened |
| Return | The same, and the rows of nights whose carrier would change |
| Assign | Each picked stay's dates and carrier. A ticked row stays on the screen as it was until the press |
| Confirm suggestions | The same, and each ticked stay's suggestion |
| Close the month | Each of that month's figures in Billing, as they were when the confirmation opened |
