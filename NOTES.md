# Notes

## Open questions
None.

## Rules that must always hold
1. No price is sent that leaves me less than the phone's cost, the fees and my minimum margin. So no listing comes back under its floor.
2. No edit leaves a worse grade or a smaller storage size of a model priced above a better one, among the listings that may be on sale. That holds halfway through a group of changes, when an edit's answer is lost, when a listing is resting or its price is unknown, and after a crash.
3. The marketplace never receives more edits than it allows, even across an outage and a restart. Spent edits always come back while the program runs, across any number of reboots.
4. When edits are scarce, they go where the most money is at stake. A listing that's only off its target never takes an edit that mending a floor or the order then has to wait for.
5. Once another automatic seller has undercut me again and again, I stop following it down until the pause is over.
6. Every edit that is sent has its reason in the log first.
7. No edit is sent from a ledger that was seen to be rewritten in place, until it's restored or replaced, or I restart.
8. No listing is put on sale without a phone in stock, or taken off sale with one, going by the ledger when the edit was decided. One that doesn't follow stock is never taken off or brought back.
9. With `pricing.end_in_9` on, every price that's sent ends in 9.00, and rules 1 and 2 still hold. With it off, nothing is rounded.
10. A listing that follows an offer never aims at a price above that offer.

## Other rules
- A listing's target is just under the cheapest offer for the same model, storage and grade that it can afford to match, with room for the gaps over worse phones' floors. Cheaper offers are ignored, since going part of the way would only give up margin. With no such offer it's the list price, and the floor beats both.
- A better phone's competition pulls the worse ones down, and a worse phone's floor pushes the better ones up. A better grade with less storage isn't compared.
- The gaps between grades and sizes are aimed for, but only the order is guaranteed, so two prices may be equal.
- With `end_in_9`, a target is rounded down, and a worse phone's gap is measured from the better one's rounded target. It's rounded up instead where that would go under 9.00, its floor, or the least that a worse phone can cost. A gap that a floor pushes up is rounded down like any other price, so it may come out short.
- With `end_in_9`, a listing that's held by a pause, or is sold out, keeps its price while that's its target. If a relative moves the target, it's rounded, which can cut a held listing. A sold-out one that makes room is rounded up, so that it pulls nothing down.
- With `end_in_9`, the prices on the way to a target end in 9 too. If none that does covers a listing's floor and keeps the order, it isn't sent one, and there's the usual warning if it needs mending or is due to come back. A listing is under its floor only if it's under the exact one.
- The stake is the change in price times the phones that it's likely to apply to: one more than sold in the last week, as far as the stock goes. For a listing that's coming back it's the whole price times those phones, and `min_stake` doesn't apply.
- Listings under their floor come first, then those out of order, then taking off in the shop file's order, and then the highest stake for each edit that it takes, whether a listing is off its target or coming back. A group that's waiting for a confirmation keeps the edits that it still needs.
- No other edit begins while a floor or the order is being mended, which lasts until those edits are known to have taken effect. Taking off a listing that's in the way of mending counts as that mending. Any other taking off only ranks ahead, and neither holds the rest back nor counts among the edits that a stake is shared by. Nothing is held back for what can't be mended now, because a listing has no cost, is resting or has an unknown price.
- To mend prices that began out of order, a listing may go above its target, and even its list price, until the worse ones have come down.
- A listing that's under its floor, out of order or coming back, and can't reach its target, goes as near to it as the other prices allow. Relatives that are in its way go as near to their own targets as they can, and it's said to be stuck only if no series of safe edits could put it right.
- A pause is for one seller and one product. Any new offer that we would answer with a cut counts as undercutting, even one that matches our price or is above it by less than `pricing.undercut`. While worse phones come down to make way for a cut, or for a listing that's coming back, an offer is judged against the price that's coming. During a pause the listing doesn't rise while that seller has an offer, unless it's coming back or a floor or the order requires it, and it still follows other sellers down.
- A listing that's off sale isn't repriced, and the order leaves it out. There's no warning about it unless it's due to come back. If a reading has it both on sale and off, it counts as on sale.
- A listing that follows stock and has no phone is taken off sale instead of being repriced, with no warning about its cost. Unless it's resting, its relatives' targets leave it out at once, but the order counts it until it's known to be off sale. If a relative is out of order only with such listings, taking them off is what mends it.
- A listing that follows stock, is off sale and has a phone comes back, whoever hid it. Its target and its relatives' are worked out as if it were on sale, ignoring its old price and any paused seller's offer for it. Relatives that are in its way move first, and are confirmed. If no price can cover its floor and keep the order, it stays off sale with a warning. No relative is moved for it then, or while it's resting.
- A sold-out listing that doesn't follow stock moves only to make room or to mend the order, and its cost is that of the phone whose sale comes last in the ledger, whatever the dates say. If it's under that floor, the floor lifts better phones only while a worse one's price or floor is above the listing's price.
- A listing with no cost in the ledger is never repriced, and one that's resting gets no edit at all. The others fit around them. One that isn't on the marketplace is left out.
- A listing rests for ten minutes after a refusal, or after three edits in a row that had no effect, confirmed or not. From then on each failure of either kind doubles its rest, up to a day, until an edit takes effect or the program is restarted. An edit is judged by the first reading that's asked for after its confirmation, or else after `settle_seconds`, passing over any in which its price is unusable. It had no effect if that shows the old price, or shows it still off sale. A third price, a listing that's missing or was hidden by hand, or a postponed edit neither counts nor clears the count. If the listing's next edit begins before that reading, a confirmation clears the count. Relatives move as soon as an edit is confirmed, and a run whose feed has ended doesn't wait for the reading.
- Prices are read from the marketplace every ten seconds, and nothing is sent until a reading works. One that was changed by hand is repriced like any other. If the feed ends while the last reading is too old, the run waits for a new one if it has an edit to make, and otherwise exits with 1.
- A price is unusable if it's missing, or isn't a number from 0 to 1,000,000 in whole grosze, or if its entry's `on_sale` is neither true nor false, or if the listing's entries that are on sale give different prices. So is one that's neither the old nor the new price of an unconfirmed edit, until that edit can no longer take effect. An entry whose id is missing, or isn't text, is ignored like any other that isn't in the shop file.
- No edit is sent while the ledger can't be read, or while the same file no longer begins with everything that was read from it. That includes a line that was bad or half written. A run whose feed has ended waits for the ledger too. A sale of a phone that isn't in stock is ignored.
- Model and seller names ignore case and surrounding spaces. In the shop file, spaces with no width count among those by which two model names mustn't differ. A seller has one offer for each product, and our own are ignored. So is any offer or pause that an earlier run kept under the name that's now ours. The shop can't list one product twice, and its file is read only at the start.
- Every edit counts against the limit, even a failed one, until a whole period after its answer, unless it certainly never left this machine, as when the connection was refused. One counts if the marketplace hung up during the call or its TLS handshake, or if a crash left it open.
- After a crash with an edit unanswered, the next run waits for `settle_seconds` before it trusts any price. A crash may lose the offers since they were last saved, which is every minute, but a pause is saved at once.
- After a run that didn't end cleanly, the next one replaces the log with a copy of itself, or warns if it can't. So follow the log by its name, as `tail -F` does.

### Settled by the owner
- The program speaks a small HTTP API of its own, and a real marketplace needs an adapter. It assumes that the marketplace never acts on a call more than a known time after it was sent. A listing that someone else changes or relists is only seen at the next reading.
- Any of a listing's phones may be the next to sell, so its cost is that of the dearest one in stock.
- Fees are a commission and a fixed amount for each sale. Tax, including Poland's margin scheme for used goods, has to be allowed for in those or in the minimum margin.
- If prices are out of order at the start, one edit can't always mend that. Each edit puts its own listing in order with all of its relatives, and mending comes before chasing competitors.
- If a listing is under its floor, and a better one that can't be edited is in the way, nothing is sent and the seller is told.
- A price goes by the ledger as it was when the edit was decided. The edit isn't dropped for a later purchase, and the listing is raised afterward.
- A listing that's missing from a reading is left out, so a better phone can be cut below it. If it comes back, it's out of order until the next reading and an edit.
- A sold-out listing that doesn't follow stock can't be cut below the floor of that phone, however long ago it was sold, and the better ones have to stay above it. The seller has to lower it by hand, or take it off the marketplace.
- Saved offers outlast a restart, so one that was withdrawn while the program was off is still followed for up to `offer_life_seconds`.
- Between runs, offers and pauses expire by the date, so setting that forward ends a pause.
- A bad line in the ledger can't be mended in place, since it's part of what was already read. After correcting it, the seller renames a new file over the ledger, or restarts.
- No edits are kept for a resting listing that needs mending. So when its rest ends, the mending may have to wait for the limit.
- Taking off waits for mending, even when the limit has room to spare. So a sold-out listing stays on sale while any model's mending is unconfirmed.
