# Reviews

## 2027-01-09, after "Prices that end in 9"
I ran the built program against a stand-in marketplace, with:
- about 120,000 generated models at crowded prices, and 38,000 more with pauses, comparing `end_in_9` on and off
- bad settings, odd feed lines, odd readings, redirects, 429s, a linked ledger, a damaged data folder and a second copy
- an undercutting bot, and kills and restarts among sales, purchases, and slow and late edits
- 1,000 listings with a million offers and a ledger of 395,000 lines

It never panicked, or sent a price with the wrong ending. It broke a floor or the order only in the cases that are listed for the owner below, and never broke the limit. I didn't try setting the date, or a failing disk. I found two bugs, both small.

The examples have the ticket's shop: 8% commission, a fee of 10 and a margin of 50. Listing c is a fair iPhone 13 with list price 900, and b a good one with 950. Each starts at its list price, with one phone that cost 400, so its floor is 500.

### Bugs
**1. After `seller` is corrected, the shop's own offer still counts as a rival's.**
- Input: with `seller` misspelled "Drugie Zycie", feed an offer of 800 for b from "Drugie Życie". That takes c to 779 and b to 799. Correct `seller` to "Drugie Życie", and run again with the same data folder, feeding that seller's offer of 799. Run once more, feeding its withdrawal.
- Right answer: b goes back to 950 and c to 900, as they do with an empty data folder. NOTES.md says that our own offers are ignored, and there's no other.
- What it did: both runs sent nothing, gave no warning and exited with 0. So b stayed 151 too low, to beat ourselves.

**2. With `end_in_9`, a listing that's held by a pause is cut for its ending.**
- Input: with the setting off, r offers 785, 775, 765 and 755 for b, in four runs one after another. That pauses r, with b at 764 and c at 744. Add a phone for c that cost 625, turn `end_in_9` on, and run again with r's offer of 755.
- Right answer: c goes to 749, and b stays at 764. README.md and NOTES.md say that a held listing isn't edited for its ending, and neither a floor nor the order needs a cut. With the setting off, or without the new phone, b stays.
- What it did: after c's edit it sent `b: 764.00 -> 759.00 confirmed: to stay above c`. That's a cut during the pause, with the reason for a rise.

### For the owner to decide
I saw each of these. They may be deliberate, but could cost you money.
1. **A 429 can stop all editing, with no warning.** With c at 450, under its floor, and every edit of c answered with 429, a sold-out listing of another model stayed on sale for all of a 70-second run. Only "postponed" lines were printed. After one `Retry-After: 86400`, even a restart sends nothing and prints nothing. Should a long hold give a warning?
2. **With `end_in_9`, a rival just over the floor costs the margin and isn't beaten.** Offers of 505 and 900 take b from 950 to 509, where 899 would beat one of them. This is the open question in NOTES.md.
3. **With `end_in_9`, a deep cut can be undone at once.** Set `grade_gap` to 0, put c and b at 500, and have b sold out, its last phone having cost 403. An offer of 502 for a very good phone at 1000 cuts that to 509, and two edits later raises it to 999. If edits are scarce, it's on sale at 509 meanwhile. A test records this, but README.md and NOTES.md don't.
4. **A reading that has a listing twice is taken at its last price.** With entries of 900 and then 700 for c, which was really at 900, an offer of 755 cut b to 754 before c had moved. There was no warning, and it exited with 0. Should two prices count as unusable?
5. **Slips in serial numbers give no warning.** A sale of "ab1" is ignored if the purchase was "AB1", so a listing that follows stock stayed on sale with no phone. Two phones entered as "n/a", at 800 and then 400, count as one at 400, so b was cut to 754.

These are in README.md's limits, or you've settled them, and each still happens as described there:
- A ledger that was rewritten with the same size and time, a half-written new one, and a purchase during an edit each left b at 754, under its real floor.
- A price that was just changed by hand, and a listing that was missing from a reading, each let b be cut below c.
- A sold-out c whose last phone cost 700 kept b from following an offer of 755.
- An offer from an earlier run is still followed when the new feed doesn't have it.
