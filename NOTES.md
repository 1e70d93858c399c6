# Notes

## Open questions
None.

## Rules that always hold
1. A night with an accepted list is billed, as witnessed, for just the trailers on that list.
2. A night without one is billed, as inferred, only if the trailer is on the nearest accepted lists on both sides. A list that's waiting, returned or withdrawn counts for nothing.
3. Over all their statements, charges less credits, a carrier pays exactly once for each night that's now theirs, and for no other.
4. A suspected typo is never merged without the manager's decision on that pair, and nothing else is merged at all. A merge never changes what the guard wrote.
5. A carrier is never shown another carrier's trailer, a stay that isn't theirs, even one with their trailer's number, or the other half of a typo. They see the number on a line or an adjustment only while that trailer is theirs on one of its nights, or on the night just before or after them. Otherwise it reads "Removed", and nothing says whose it is now.
6. Only a guard hands in a list, in their own name, for a night that has begun.
7. Only a manager accepts or returns a list, and nobody accepts their own.
8. An accepted list's numbers can't be changed, and no list or line of its history is ever erased.
9. A change of price never reaches back to a night while it's billed. Nor does it reach one in a closed month, even if every list is returned.
10. Only a manager says whose a stay is, whom an account works for, and what a night costs.
11. Assigning a stay records the carrier on each night that it has at that moment, replacing what was there. "No carrier" clears those nights. Nothing else adds, changes or removes a record.
12. A stay is an unbroken run of one number's billed nights. It has a carrier when at least one of its nights has a record, and all its records agree. Otherwise it's unassigned, and only managers see it.
13. Assigning one stay changes no other stay's carrier.
14. Only a manager closes a month, for all carriers at once. Months close in order, even empty ones, and none is reopened.
15. Once a month is closed, the dates and figures on its statements, its downloads and its Billing never change.
16. A mail's dates and figures are those of the closed statement. Rule 5 holds for a mail too, as of when it's sent.
17. Nothing is mailed for a month that isn't closed.
18. A Return never changes the carrier of a night that stays billed, unless the manager was shown that change. "No carrier" counts as a carrier here.
19. No invitation can be accepted once its sender has been disabled, or is no longer a manager. Those from before senders were recorded are the one exception.

Who may see and do what:

| Person | Sees | Does |
|-|-|-|
| Manager | Everything | Accepts and returns lists, decides typos, assigns stays, sets prices, closes months, gives roles |
| Guard | Their own lists, and which nights have an accepted one. No stays, carriers or prices | Hands in, corrects and withdraws their own lists |
| Carrier | Their company's stays, with the trailers and statements that those make, and which nights have an accepted list | Only reads |
| Newcomer | Nothing, until a manager gives them a role | Nothing |

## Other rules
- A night is named for the date of its evening, and begins at 6 pm on the yard's clock.
- Capitals, spaces, hyphens and dots in a trailer number don't matter, so "tx-4821" is TX4821. A number has 2 to 12 letters and digits.
- Nor do they matter to a search for a number, or part of one, in Trailers, Yard or the decisions in Typos. A carrier's name or a date is still searched for as it's written, and can be given beside a number. So a search with spaces is taken for one number if a row has that number, and otherwise each word may be any of the three.
- An entry is refused if a space has a digit anywhere before it and anywhere after it, as in "53012 53013" or "53 012". The preview and the refusal quote it, and say to put each number on its own line. A no-break space, wide or narrow, is a space.
- A guard has one list for each night, and can begin one for any of the last 31 nights. They can correct or withdraw it until it's accepted. They're never offered earlier numbers to tick, so that a sighting is a real one.
- Two guards can share a night. A trailer was seen that night if it's on any of the night's accepted lists.
- There's no longest gap that may be bridged. The manager sees how many nights a list would infer before accepting it.
- An empty list has to be ticked as meant, since it ends every stay.
- Accept and Return are stopped once if the list, or its counts of witnessed and inferred nights, have changed since its review was opened. Accept isn't stopped by a change in which nights those are.
- People can change their own names, to any name. So a list's review shows the manager each person's address beside their name. Guards and carriers are shown nobody else's address.
- Returning a list takes a reason. An accepted list can be returned too, and then stops counting.
- Before the manager confirms the Return of an accepted list, it shows the nights that are billed both with and without it, and whose carrier it would change, even in a closed month. There's a row for each unbroken run of one number's nights with the same change, by number and then by date. It has the number, the first and last nights, their count, and the carriers now and afterward. With no such nights, nothing more is shown. The manager can still go ahead.
- Return is also stopped once if those rows have changed since they were shown. Renaming a carrier doesn't change them.
- A Return can't be taken back. Only the list's guard can hand it in again.
- A typo is suspected when a trailer is on one walk, off the next and back on the one after, and a nearly identical number is new on the middle one. Nights when nobody walked are skipped. Nearly identical means one character wrong, added or left out, two neighbors swapped, or any mix-ups of O/0, I/1, Z/2, S/5 and B/8.
- A typo isn't flagged when that night's other list has the right number, and both numbers are then billed.
- A manager can withdraw an invitation until it's accepted, which ends its link and frees its address.
- An invitation is from whoever sent it last. Changing the invited person's role doesn't change that, and nor does their asking for a new link.
- Disabling a manager, or giving them another role, withdraws every invitation of theirs that hasn't been accepted, whatever its role. Whoever does it is told those addresses, in a notice that stays until it's dismissed. Making them an enabled manager again brings none back.
- Anyone can create an account, and is a newcomer until a manager gives them a role. Carriers can be renamed but not removed, and no two share a name.
- A stay keeps its carrier as it grows, but a number that comes back after a walk missed it starts unassigned. A carrier's "Last seen" and "In the yard" go by their own stays alone.
- When a yard that was saved by an earlier release is first opened, every stay so far is given its number's carrier, as if the manager had assigned it. That's the one exception to rule 11.
- The manager's Trailers has a row for each stay, with its dates, and the reminder counts the unassigned ones. A press is refused whole if a picked stay's dates or carrier have changed since it was picked. A ticked row stays on the screen as it was until then.
- An unassigned stay suggests the carrier of its number's latest earlier stay that has one. A suggestion by itself bills nothing and shows a carrier nothing. One press confirms those of all the ticked stays, and leaves the stays without one alone. It's also refused whole if a suggestion has changed.
- On the manager's chart, a number has a row for each carrier whose stays it has, and one for its unassigned stays. A typo's question names the carriers of each number's stays on its three walks.
- A merge covers one night's sighting, which then counts as witnessed. It settles the other look-alikes on the same list. One on another guard's list, or on a list that's accepted later, is still asked about.
- Until a typo is decided, both numbers are billed just as they were written. A merge, like any decision, stands until it's undone or its list is returned, even if the lists around it change.
- A carrier is told that a night's number was corrected, but not what the guard wrote.
- There's one price for every carrier and both kinds of night, in pesos. The first price covers all earlier nights, and a later one has to start after the latest accepted list. So a night in a month that isn't closed can be repriced once its lists are returned.
- Every price is confirmed before it's saved. For a change, the question gives the new price, its first night, and what that night would otherwise cost. Declining saves nothing, and keeps what was typed. Canceling a change asks nothing.
- The first month to close is that of the earliest accepted list. Those before it then count as closed and empty, and give its closing date. A closing date is the day on the yard's clock.
- Closing needs a first price, an accepted list in a later month, and no waiting list or undecided typo on any night up to the month's end, even in a month that's closed. Billing says what's in the way, and a reminder says when a month is ready. Unassigned stays don't stop it.
- The confirmation gives what the carriers owe, with their adjustments, and the unassigned amount. The press is refused if any of that month's Billing figures differs from when the confirmation opened. A carrier that's added or renamed changes no figure: a closed month goes by today's names, and gives a later carrier zeros.
- The first month that isn't closed carries the adjustments. A charge stands once it's on a closed statement, until a closed statement credits it. A closed month's night is charged if it's now billed to the carrier and no charge stands, and credited, as it was charged, if a charge stands and it's no longer billed to them. Each goes at its own night's price. A change between witnessed and inferred makes no adjustment, and nor does an unassigned night.
- An adjustment is a whole, unbroken run of one number's nights within one month, all charged or all credited. A credit's amount is negative, and its counts of nights aren't. Adjustments keep changing until the month that carries them is closed.
- A statement, and each carrier's row in Billing, gives the month's own total, the adjustments' total and the amount due, which can be negative. A download that has adjustments has one more column, which marks each as a charge or a credit.
- "Removed" rows come after the others, in the order of their dates, since a place among the numbers would give one away. A statement's screen may sort them among the others by date. Managers always see the number.
- Closing a month mails each carrier's statement to everyone who works for it then, in a separate mail for each, and the confirmation says so. That leaves out anyone who's disabled or hasn't accepted their invitation, and a statement with no lines and no adjustments. A refused press mails nothing, and nor do the months that an earlier release closed.
- The mail is plain text, with a subject such as "Statement for February 2027: Norte". It has the amount due, the month's own total and the adjustments' total, then the lines, the adjustments and a link to the statement. Rows go by trailer number and then by date, with "Removed" ones last, and an adjustment is marked as a charge or a credit. With more than 500 rows in all, it only says how many there are. Dates and amounts are written as on the screens, in American English.
- Closing never waits for the mail, or fails because of it. A mail that can't be sent, even one that the relay refuses, is tried again until it goes, also after a restart. It's dropped if, at one of those tries, its person is disabled or no longer works for that carrier. It's sent twice if the relay takes it and its answer is lost, as in a crash.
- The amount due is the first figure on a statement's screen.
- A list's review says when its night is in a closed month. Taxes and payments are left to the yard's invoicing.
- The yard's clock is Nuevo Laredo's until the manager picks another border city.
- The app is in English.
