# Reviews

## January 8, 2027, at 2473634
I found one small bug, in the order of a screen's rows. I found no wrong amount, lost data, panic or leak between carriers beyond the gaps that README.md and NOTES.md name. A night costs MX$350 below, and lists are accepted.

### What I tried
- **Mail,** from the built server to an SMTP relay of my own: odd carrier names and addresses, a relay that's down or stalls, nine kinds of refusal for some people among good ones, missing settings, and a kill while sending. Every good address got its statement. After the kill, 2 of 12 people got a second copy with the same message id, as NOTES.md allows.
- **The server:** a stranger, a guard and a rival on other people's routes, eight presses of Close at once, a demoted manager across a restart, the years 0 and 9999, and oddly typed lists.
- **Size:** lists of 12,500 numbers, closing and mailing with 1.1 million sightings, and 62,000 suspected typos. The slowest query that I timed was the chart with those typos, at 5 s.
- **The page:** lost replies to Accept and Close, a shared phone, one guard on two devices, a list that's accepted while its guard types, 6 pm passing, odd prices, ticking across pages, downloads, a Spanish browser, and scrolling and printing 600 rows.

### Bug
**1. A statement's screen doesn't put "Removed" rows last.**
- Input: AA is on February 26, BB is on February 27 and 28, and March 1's list is empty. Both stays are Norte's. Close February, assign AA's stay to Bravo, and open February's statement as Norte.
- Right answer: BB and then Removed. NOTES.md says that "Removed" rows come after the others, and the download has them that way.
- What it did: "Removed | Feb 26" came first, and then "BB | Feb 27 – Feb 28". The figures were right, and the order gave no number away.

### For the owner to decide
These follow the rules as they're written, and could still hurt someone. I saw each one, and the worst come first.
1. **Returning one list can bill and mail a rival's stay to a carrier.** Norte's 53012 is on December 10, the 11th's list is empty, and another carrier's 53012 is on the 20th, not yet assigned. January 1's list is empty. Return the 11th's list, and Norte owes MX$3,850 in place of MX$350. Nothing is unassigned any more, December is "ready to close", and Norte is mailed December 10 to 20. Should a Return warn that it joins two stays, or should a returned list stop closing?
2. **A carrier can miss its statement, and the manager isn't told.** The confirmation says that the statements will be mailed, even with no mail settings. If the relay refuses an address, only the log says so. If someone is disabled during an outage and enabled again 8 seconds later, their mail can be dropped for good, and even the log doesn't say that. Nothing sends it again. Should Billing show who has been mailed?
3. **A night that was billed can be repriced by way of a Return.** 53012 is on December 20 and 25, for MX$2,100. Return the 25th's list, start a price of MX$900 on the 21st, and accept the same list again. The same nights now cost MX$4,850. A closed month is safe. Rule 9's "even if every list is returned" can be read as forbidding this, so either the rule or the program should change.
4. **Two numbers with a dot or a hyphen between them are saved as one.** "53012.53013" and "53012-53013" both become 5301253013, which ends both real stays. A numbered line such as "1.53012" becomes 153012, and "53,012" becomes two trailers, 53 and 012. None is refused, so someone has to notice it in the preview or the review.
5. **A typo on a second guard's list is billed as another trailer.** 53012 is on three nights running, and another guard writes 53O12 on the middle one. Nothing is flagged, and Billing has four nights. The extra one is a stay of its own, which the manager has to know not to assign.
6. **A mistaken Return can't be undone once its guard has left.** Accepting that list again is refused, and only its guard can hand it in.
7. **A carrier's own trailer reads "Removed" once its lists are returned,** on both the closed line and its credit, though it never was anyone else's. They can't then tell which trailer either is for.
8. **Two carriers can have names that look the same.** "Norte Sur" was accepted beside the same name with two spaces in it, and stays are assigned by picking a name.
