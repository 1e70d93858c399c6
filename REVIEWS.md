# Reviews

## January 8, 2027, at 2473634
I found one small bug, in the order of a screen's rows. I found no wrong amount, lost data, panic or leak between carriers beyond the gaps that README.md and NOTES.md name. A night costs MX$350 below, and lists are accepted.

### What I tried
- **Mail,** from the built server to an SMTP relay of my own: odd carrier names and addresses, a relay that's down or stalls, nine kinds of refusal for some people among good ones, missing settings, and a kill while sending. Every good address got its statement. After the kill, 2 of 12 people got a second copy with the same message id, as NOTES.md allows.
- **The server:** a stranger, a guard and a rival on other people's routes, eight presses of Close at once, a demoted manager across a restart, the years 0 and 9999, and oddly typed lists.
- **Size:** lists of 12,500 numbers, closing and mailing with 1.1 million sightings, and 62,000 suspected typos. The slowest query that I timed was the chart with those typos, at 5 s.
- **The page:** lost replies to Accept and Close, a shared phone, one guard on two devices, a list that's accepted while its guard types, 6 pm passing, odd prices, ticking across pages, downloads, a Spanish browser, and scrolling and printing 600 rows.

### Bug
**1. A statement's screen doesn't put "Removed" rows last.**
- Input: AA is on February 26, BB is on February 27 and 28, and March 1's list is empty. Both stays are Norte's. Close February, assign AA's stay to Bravo, and open February's statement as Norte.
- Right answer: BB and then Removed. NOTES.md says that "Removed" rows come after the others, and the download has them that way.
- What it did: "Removed | Feb 26" came first, and then "BB | Feb 27 – Feb 28". The figures were right, and the order gave no number away.

### For the owner to decide
These follow the rules as they're written, and could still hurt someone. I saw each one, and the worst come first.
1. **Returning one list can bill and mail a rival's stay to a carrier.** Norte's 53012 is on December 10, the 11th's list is empty, and another carrier's 53012 is on the 20th, not yet assigned. January 1's list is empty. Return the 11th's list, and Norte owes MX$3,850 in place of MX$350. Nothing is unassigned any more, December is "ready to close", and Norte is mailed December 10 to 20. Should a Return warn that it joins two stays, or should a returned list stop closing?
2. **A carrier can miss its statement, and the manager isn't told.** The confirmation says that the statements will be mailed, even with no mail settings. If the relay refuses an address, only the log says so. If someone is disabled during an outage and enabled again 8 seconds later, their mail can be dropped for good, and even the log doesn't say that. Nothing sends it again. Should Billing show who has been mailed?
3. **A night that was billed can be repriced by way of a Return.** 53012 is on December 20 and 25, for MX$2,100. Return the 25th's list, start a price of MX$900 on the 21st, and accept the same list again. The same nights now cost MX$4,850. A closed month is safe. Rule 9's "even if every list is returned" can be read as forbidding this, so either the rule or the program should change.
4. **Two numbers with a dot or a hyphen between them are saved as one.** "53012.53013" and "53012-53013" both become 5301253013, which ends both real stays. A numbered line such as "1.53012" becomes 153012, and "53,012" becomes two trailers, 53 and 012. None is refused, so someone has to notice it in the preview or the review.
5. **A typo on a second guard's list is billed as another trailer.** 53012 is on three nights running, and another guard writes 53O12 on the middle one. Nothing is flagged, and Billing has four nights. The extra one is a stay of its own, which the manager has to know not to assign.
6. **A mistaken Return can't be undone once its guard has left.** Accepting that list again is refused, and only its guard can hand it in.
7. **A carrier's own trailer reads "Removed" once its lists are returned,** on both the closed line and its credit, though it never was anyone else's. They can't then tell which trailer either is for.
8. **Two carriers can have names that look the same.** "Norte Sur" was accepted beside the same name with two spaces in it, and stays are assigned by picking a name.

## January 8, 2027, at 0f36cde
This second review looked where the one above didn't. The code is the same, so that one's bug and gaps still stand. I found two more small bugs, and no wrong amount, panic or leak between carriers. A night costs MX$350 below, and lists are accepted unless I say otherwise.

### What I tried
- **Accounts:** inviting odd, taken and already invited addresses, links and sessions after disabling or a new password, ADMIN_EMAIL set to someone else's address, and two managers changing one role.
- **The page, in Chromium:** sorting and searching the tables, double clicks on Keep apart, Undo and Cancel, ticks under a filter, handing in with no signal or a slow one, drafts for two nights, a session that ends while typing, a move to another carrier with tabs open, and the manager's screens on a phone.
- **Parts that are only tested:** 1,750 random steps with two guards, merges and assignments, against a model of my own. The charts, timelines, counts and reviews' figures all agreed with it.
- **Saved data:** two servers on one folder, writes that start to fail, both earlier releases' files, and each journal file cut short, changed or missing. Each time it kept everything or refused to start, but for a journal that was cut short after a kill. It then starts with what's left, and says so in the log.
- **A long history:** four years of a 300-trailer yard, with 85,000 stays and 47 closed months. A scratch build that allows older lists wrote it, and the committed one read it. The slowest query took 1.2 s, and assigning from Trailers 2.6 s. With 20 statements read at once, the server reached 1 GB.

### Bugs
**1. Searching for a trailer doesn't find it if its number is typed with a hyphen.**
- Input: a guard hands in "tx-4821", and that stay is Norte's. As Norte or the manager, type "tx-4821" in the search box of Trailers or Yard.
- Right answer: the row for TX4821. NOTES.md says that hyphens in a number don't matter, and gives this very number as its example.
- What it did: "No results", as if the trailer had never been in the yard. "TX 4821" and "TX.4821" both find it.

**2. Accept isn't stopped when the nights that a list would bill change, if their count stays the same.**
- Input: AA is on December 10. The 15th's list has AA and BB, and is waiting. Open its review, which gives +4 inferred nights: AA's 11th to 14th. From elsewhere, accept a list for the 12th with AA and BB. Then press Accept in the open review.
- Right answer: it's stopped once, as NOTES.md says it is if "the nights that it would bill" have changed. They're now the 13th and 14th for both AA and BB.
- What it did: it accepted the list at the first press. With the other list on the 13th, the count changes and it is stopped. The bill is right for the lists either way.

### For the owner to decide
These follow the rules as they're written, and could still hurt someone. I saw each one, and the worst come first.
1. **Returning one old list can take a whole stay off its carrier's statement.** 53012 is assigned to Norte on its first night, December 10, and is then on every list through January 1. Return the 10th's list to correct another number, and Norte's December goes from MX$7,700 to nothing, since only that night had a record. The review gives just that night's sightings as its effect. December is still "ready to close", and Norte is mailed no statement. The stay does show as unassigned, and accepting the list again charges those nights as adjustments. Should a Return say which stays would lose their carrier?
2. **A mistyped change of price is saved without a question, and soon sticks.** The first price asks for a confirmation, but a later one doesn't. I typed 35000 for 350.00, and the next list's review gave no price. Once that list was accepted, Norte owed MX$35,000 for the night, and canceling the price was refused. The only way back is to return every list since then. Should a change be confirmed too?
3. **A manager who's disabled can get back in by an invitation that they sent earlier.** One invited a second address as a manager, and was then disabled. The link still worked, and gave a manager's account. People does list the invitation, but not who sent it. Should disabling someone withdraw theirs?
4. **Words on a list are saved as trailers.** "Fila 3" becomes FILA3, and "53013 ok" becomes 53013OK. A list that says only "vacio" or "none" needs no tick for an empty yard, and ends every stay. Should a number have to contain a digit?
5. **A typo on the first walk of the next month doesn't stop closing, though it changes the bill.** Norte's 53012 is on December 20 and January 2, January 1 has 53O12, and nobody walked on the other nights. December is "ready to close" at MX$350 with that typo undecided. Merging it afterward adds MX$3,850 of December's nights, as an adjustment in January.
