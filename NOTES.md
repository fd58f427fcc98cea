# Notes

## Open questions
None.

## Rules that must always hold
These go by what the program knows. README.md's limits say where that can be wrong, and its other sections explain the words.

1. No price is sent that leaves me less than the phone's cost, the fees and my minimum margin. So no listing comes back under its floor.
2. No edit leaves a worse grade or a smaller storage size of a model priced above a better one, among the listings that may be on sale. That holds halfway through a group of changes, when an edit's answer is lost, when a listing is resting or its price is unknown, and after a crash.
3. The marketplace never receives more edits than it allows, even across an outage and a restart. Spent edits always come back while the program runs, across any number of reboots.
4. When edits are scarce, they go where the most money is at stake. A listing that's only off its target never takes an edit that mending a floor or the order then has to wait for.
5. Once another automatic seller has undercut me again and again, I stop following it down until the pause is over.
6. Every edit that is sent has its reason in the log first.
7. No edit is sent from a ledger that was seen to be rewritten in place, until it's restored or replaced, or I restart.
8. No listing is put on sale without a phone in stock, or taken off sale with one, going by the ledger when the edit was decided. One that doesn't follow stock is never taken off or brought back.
9. With `pricing.end_in_9` on, every price that's sent ends in 9.00, and rules 1 and 2 still hold. With it off, nothing is rounded.
10. A listing that follows an offer never aims at a price above that offer.

## Other rules
SPEC.md and README.md give the rest. A line that's marked "(settled)" includes a point that the owner has decided.

### Targets
- A listing with no cost in the ledger is never repriced. The others fit around it, as they do around one that's resting.
- A sold-out listing that doesn't follow stock moves only to make room or to mend the order. It's never cut below the floor of the phone whose sale comes last in the ledger, however long ago that was, and the better ones have to stay above it. The seller has to lower it by hand, or take it off the marketplace. If it's under that floor, the floor lifts better phones only while a worse one's price or floor is above the listing's price. (settled)
- With `end_in_9`, a gap that a floor pushes up is rounded down like any other price, so it may come out short. A sold-out listing that makes room is rounded up, so that it pulls nothing down. A listing is under its floor only if it's under the exact one.

### Mending
- If prices are out of order at the start, one edit can't always mend that, but each edit puts its own listing in order with all of its relatives. A listing may go above its target, and even its list price, until the worse ones have come down. (settled)
- A listing that's under its floor, out of order or coming back, and can't reach its target, goes as near to it as the other prices allow. Relatives that are in its way go as near to their own targets as they can. Only if no series of safe edits could put it right, as when its floor is above a better one that can't be edited, is nothing sent and the seller told. (settled)
- No other edit begins until every model's mending is known to have taken effect, even if the limit has room to spare, so a sold-out listing stays on sale meanwhile. But taking off a listing that's in the way counts as that mending, and if a relative is out of order only with such listings, that's all that mends it. (settled)
- Nothing is held back for what can't be mended now, because a listing has no cost, is resting or has an unknown price. So when a rest ends, the mending may have to wait for the limit. (settled)

### Spending edits
- A group of edits that's waiting for a confirmation keeps the edits that it still needs.
- Listings are taken off in the shop file's order. Unless it's mending, taking off only ranks ahead of the stakes, and neither holds them back nor counts among the edits that a stake is shared by.
- The stake of a listing that's coming back is its whole price times the phones that it's likely to apply to, and `min_stake` doesn't apply.
- An edit counts against the limit until a whole period after its answer, even if it failed. That includes one that a crash left open, or during which the marketplace hung up, even in its TLS handshake. It doesn't include one whose connection was refused.

### Offers and pauses
- Model and seller names ignore case and surrounding spaces. In the shop file, spaces with no width count among those by which two model names mustn't differ.
- A seller has one offer for each product, and a pause is for one seller and one product.
- Any new offer that we would answer with a cut counts as undercutting, even one that matches our price or is above it by less than `pricing.undercut`. While worse phones come down to make way for a cut, or for a listing that's coming back, an offer is judged against the price that's coming.
- During a pause the listing doesn't rise while that seller has an offer, unless it's coming back or a floor or the order requires it. It still follows other sellers down.
- Offers are saved every minute, and a crash loses those that came since. Saved offers and pauses outlast a restart, and expire between runs by the date. So an offer that was withdrawn while the program was off is still followed for up to `offer_life_seconds`. (settled)

### Off sale
- There's no warning about a listing that's off sale, unless it's due to come back. If a reading has it both on sale and off, it counts as on sale.
- A listing that's to be taken off isn't repriced, and there's no warning about its cost. Unless it's resting, its relatives' targets leave it out at once, but the order counts it until it's known to be off sale.
- The targets of a listing that's coming back, and of its relatives, are worked out as if it were on sale, ignoring its old price and any paused seller's offer for it. No relative is moved for it if it can't come back, or while it's resting.

### Readings
- A price that was changed by hand is repriced like any other. But one that's neither the old nor the new price of an unconfirmed edit is unusable, until that edit can no longer take effect.
- A listing that's missing from a reading is left out, so a better phone can be cut below it. If it reappears, it's out of order until the next reading and an edit. (settled)
- If the feed ends while the last reading is too old, the run waits for a new one if it has an edit to make, and otherwise exits with 1.
- Whether an edit had an effect is judged by the first reading that's asked for after its confirmation, or else after `settle_seconds`, passing over any in which its price is unusable. It had none if that shows the old price, or shows it still off sale. A third price, a listing that's missing or was hidden by hand, or a postponed edit neither counts toward a rest nor clears the count. If the listing's next edit begins before that reading, a confirmation clears the count.

### The log
- After a run that didn't end cleanly, the next one replaces the log with a copy of itself, or warns if it can't. So follow the log by its name, as `tail -F` does.
