# Reviews

## 2027-01-09, after "Prices that end in 9"
I ran the built program against a stand-in marketplace, with:
- about 120,000 generated models at crowded prices, and 38,000 more with pauses, comparing `end_in_9` on and off
- bad settings, odd feed lines, odd readings, redirects, 429s, a linked ledger, a damaged data folder and a second copy
- an undercutting bot, and kills and restarts among sales, purchases, and slow and late edits
- 1,000 listings with a million offers and a ledger of 395,000 lines

It never panicked, or sent a price with the wrong ending. It broke a floor or the order only in the cases that are listed for the owner below, and never broke the limit. I didn't try setting the date, or a failing disk. I found two bugs, both small.

The examples have the ticket's shop: 8% commission, a fee of 10 and a margin of 50. Listing c is a fair iPhone 13 with list price 900, and b a good one with 950. Each starts at its list price, with one phone that cost 400, so its floor is 500.

### Bugs
**1. After `seller` is corrected, the shop's own offer still counts as a rival's.**
- Input: with `seller` misspelled "Drugie Zycie", feed an offer of 800 for b from "Drugie Życie". That takes c to 779 and b to 799. Correct `seller` to "Drugie Życie", and run again with the same data folder, feeding that seller's offer of 799. Run once more, feeding its withdrawal.
- Right answer: b goes back to 950 and c to 900, as they do with an empty data folder. NOTES.md says that our own offers are ignored, and there's no other.
- What it did: both runs sent nothing, gave no warning and exited with 0. So b stayed 151 too low, to beat ourselves.

**2. With `end_in_9`, a listing that's held by a pause is cut for its ending.**
- Input: with the setting off, r offers 785, 775, 765 and 755 for b, in four runs one after another. That pauses r, with b at 764 and c at 744. Add a phone for c that cost 625, turn `end_in_9` on, and run again with r's offer of 755.
- Right answer: c goes to 749, and b stays at 764. README.md and NOTES.md say that a held listing isn't edited for its ending, and neither a floor nor the order needs a cut. With the setting off, or without the new phone, b stays.
- What it did: after c's edit it sent `b: 764.00 -> 759.00 confirmed: to stay above c`. That's a cut during the pause, with the reason for a rise.

### For the owner to decide
I saw each of these. They may be deliberate, but could cost you money.
1. **A 429 can stop all editing, with no warning.** With c at 450, under its floor, and every edit of c answered with 429, a sold-out listing of another model stayed on sale for all of a 70-second run. Only "postponed" lines were printed. After one `Retry-After: 86400`, even a restart sends nothing and prints nothing. Should a long hold give a warning?
2. **With `end_in_9`, a rival just over the floor costs the margin and isn't beaten.** Offers of 505 and 900 take b from 950 to 509, where 899 would beat one of them. This is the open question in NOTES.md.
3. **With `end_in_9`, a deep cut can be undone at once.** Set `grade_gap` to 0, put c and b at 500, and have b sold out, its last phone having cost 403. An offer of 502 for a very good phone at 1000 cuts that to 509, and two edits later raises it to 999. If edits are scarce, it's on sale at 509 meanwhile. A test records this, but README.md and NOTES.md don't.
4. **A reading that has a listing twice is taken at its last price.** With entries of 900 and then 700 for c, which was really at 900, an offer of 755 cut b to 754 before c had moved. There was no warning, and it exited with 0. Should two prices count as unusable?
5. **Slips in serial numbers give no warning.** A sale of "ab1" is ignored if the purchase was "AB1", so a listing that follows stock stayed on sale with no phone. Two phones entered as "n/a", at 800 and then 400, count as one at 400, so b was cut to 754.

These are in README.md's limits, or you've settled them, and each still happens as described there:
- A ledger that was rewritten with the same size and time, a half-written new one, and a purchase during an edit each left b at 754, under its real floor.
- A price that was just changed by hand, and a listing that was missing from a reading, each let b be cut below c.
- A sold-out c whose last phone cost 700 kept b from following an offer of 755.
- An offer from an earlier run is still followed when the new feed doesn't have it.

## 2027-01-09, a second look
I looked where the review above didn't, and ran the built program against a stand-in marketplace, with:
- a date that's set, reboots, and hours passing. These were faked by shifting what the program reads for the date and the uptime.
- 126 runs with a failing read, write, sync or rename, each followed by a restart
- closed, full and blocked standard streams, a rotated log, a deleted data folder, and signals during a flood or a hung call
- outages, dropped idle connections, a refused token, a bad certificate, huge readings and extreme settings
- 7,200 generated models of up to 20 listings, with following stock, refusals and 429s, each run twice
- 4,800 listings, which took 45 seconds, and 300 rivals for each of 960 listings, which took 17

It never panicked, sent a price under its floor, broke the limit or sent an edit that wasn't in the log. The order broke only in the third case for the owner below. I found three bugs. The examples have the same shop as above.

### Bugs
**1. On a machine that's switched off every night, spent edits don't come back.**
- Input: `edit_limit` is 2 edits in 86,400 seconds. Each day the program starts a minute after boot, runs for nine hours, and gets SIGTERM. On the first day, an offer of 755 spends both edits. Then add a phone for b that cost 800, so that b, at 754, is under its floor of 934.79.
- Right answer: b is raised on the third day at the latest, when the machine has been on for 24 hours since those edits. NOTES.md leaves out only the time that it was off. Without the reboots, b is raised on the second day.
- What it did: after seven days, and 63 hours of running, it had sent nothing more. So b was still on sale at a loss, with no warning, and each run exited with 0.
- With a limit for each hour, it also held b back on a machine that had been on for eight hours since its reboot. Those edits were three days old, and had been made at ten minutes' less uptime.

**2. If the date is corrected during a run, a restart ends a pause that began afterward.**
- Input: start with the date two hours slow, and put it right while the program runs, as a time service does after boot. Then r offers 785, 775, 765 and 755 for b, two seconds apart, which pauses r with b at 764. Restart at once, and feed r's offer of 755.
- Right answer: nothing is sent for an hour, by rule 5, as when the date was right all along. README.md and NOTES.md except only a date that's set between runs.
- What it did: it announced a pause until a time that had already passed, and two seconds later the next run cut c to 734 and b to 754. The log's times also stay wrong for the whole run. With a date that began 30 days fast, the one-hour pause still held three days later.

**3. A sale that's entered late is taken for the last phone sold.**
- Input: c is sold out. Its ledger has the sale of a phone that cost 400, dated 2027-01-08, and on the next line that of one that cost 700, dated 2026-06-01. Then r offers 755 for b.
- Right answer: c goes to 734 and b to 754, as they do with the two lines swapped. NOTES.md says that a sold-out listing's cost is that of the last phone sold, which cost 400.
- What it did: it sent nothing, gave no warning and exited with 0.

### For the owner to decide
I saw each of these. They may be deliberate, but could cost you money.
1. **A repair's cost that's entered after the sale puts the phone back on sale.** It's the same line as a return. With `follow_stock`, c came back at 900 with no real phone, and no warning. Should a return have a line of its own?
2. **One wrong price that can't be edited moves its whole model.** With c mistyped as 9000 and its cut refused, b was raised to 9020 and a like-new one to 9060. With a like-new one at 550 that had no cost, b was cut from 950 to 520 and c to 500. The warning names only the listing that can't be edited.
3. **An edit that's confirmed but doesn't stick is repeated at every reading, with no warning or rest.** A marketplace that drops the grosze was sent a floor of 1000.55 every ten seconds, which would use up most limits. One that confirmed c's cut without making it had b cut below c.
4. **A seller can be paused though none of our edits arrived.** While connections were refused, r offered 800, 790, 780 and 770 for b, 11 seconds apart. That paused r, so b stayed at 950 when the marketplace came back, though r had never seen a new price of ours. The same happens with 429s.
5. **An offer is ignored if only a gap is in the way.** With both floors at 500, an offer of 515 left b at 950, though c at 500 and b at 514 would keep every rule.
6. **Stopping for a refused token loses the latest offers, as a crash does.** A withdrawal of 755 took b back to 950, and then a 401 ended the run. The next run cut b to 754 again, to beat the withdrawn offer. After SIGTERM it doesn't.
7. **A token that can read but not edit is blamed on the price.** After a 401 or 403 for an edit, the warning is "the marketplace refused its last price", and it exits with 1, not 3.
8. **Offers for "iPhone13", or with a double or no-break space, are ignored with no warning,** so b stayed at its list price.
