# Used Phone Repricer

This program sets the prices of a used-phone seller's listings on a marketplace that allows only so many edits. It follows competitors' offers, and spends those edits where they're worth the most money.

As far as it knows your costs and prices, it never sends a price that leaves you less than your minimum margin, or that puts a worse phone above a better one of the same model. It logs the reason for every price that it sends.

## Try it
You need Stet and Python 3. These commands build the program, and run it on the files in [example/](example) against a stand-in marketplace.

    stet build
    python3 example/marketplace.py example/shop.json \
      tmp/main --shop example/shop.json --ledger example/ledger.jsonl --data data < example/offers.jsonl

It prints a line for each edit:

    s22-128-b: 999.00 -> 1035.86 confirmed: the lowest price that covers the cost, the fees and the minimum margin
    ip13-128-c: 1299.00 -> 1229.00 confirmed: to stay below ip13-128-b
    ip13-128-b: 1399.00 -> 1249.00 confirmed: to stay below ip13-128-a
    ip13-128-a: 1549.00 -> 1289.00 confirmed: to beat fonmax at 1290.00

The Galaxy S22 was too cheap for what it cost, so it was raised first. Then the like-new iPhone was cut to beat a competitor, once the two worse grades had come down to make room. Delete the folder `data` to start afresh.

## How it sets prices
A **listing** is one model, storage size and grade that you sell. Its **relatives** are your other listings of that model.

A listing's **floor** is the lowest price that covers a phone's cost, the marketplace's fees and your minimum margin. Any of its phones may be the next to sell, so it goes by the dearest one in stock.

Prices are **in order** when no listing costs more than a relative that's at least as good in both grade and storage. A better grade with less storage isn't compared. The program aims for a **gap** between such relatives, but guarantees only the order, so two prices may be equal.

A listing's **target** is the price that it aims for. That's just under the cheapest offer for the same model, storage and grade that it can afford to match, with room for the gaps over worse phones' floors. Cheaper offers are ignored, since going part of the way would only give up margin. If no such offer is lower, the target is the **list price** that you gave the listing, and the floor outranks both. A better phone's competition pulls the worse ones' targets down, and a worse phone's floor pushes the better ones' up.

The **stake** is what an edit is worth. It's the change in price times the phones that it's likely to apply to, which is one more than sold in the last week, as far as the stock goes.

**Mending** means putting right a price that's under its floor or out of order. Edits go to mending first, then to taking sold-out listings off sale if you've asked for that, and then to the highest stakes. Up to four are sent at a time, and each waits until the edits that make it safe have been confirmed.

Every ten seconds the program asks the marketplace for your current prices, and the answer is called a **reading**.

If a competitor undercuts you quickly three times within an hour, it's taken for an automatic seller. The program then **pauses** that contest, and stops following that seller's offer for that listing for an hour, within the [limits](#limits) below.

## Running it for your shop
Write the shop file and the ledger that are described below. Set `MARKETPLACE_URL` and `MARKETPLACE_TOKEN`, and run `tmp/main` with the same three options as above, piping the feed of offers in. A real marketplace needs an adapter that answers [the program's four calls](#the-marketplaces-calls).

It runs until SIGTERM or Ctrl-C, or until the feed has ended and no worthwhile edit is left. Warnings go to standard error.

| Exit code | Meaning |
|-|-|
| 0 | It finished, or was asked to stop. |
| 1 | It finished, but skipped a bad offer, or a warning still stands. |
| 2 | It couldn't start. |
| 3 | It had to stop, because its token was refused for a reading, or it couldn't read the feed or write. |

In every file, money is in złoty, up to 1,000,000, and the grades are `fair`, `good`, `very_good` and `like_new`.

### The shop file
This file has your terms and listings, and is read only at the start.

    {
      "seller": "Drugie Życie",
      "terms": {"commission_percent": 8, "fixed_fee": 12.99, "min_margin": 80},
      "edit_limit": {"edits": 20, "per_seconds": 60},
      "listings": [
        {"id": "s22-128-b", "model": "Galaxy S22", "storage_gb": 128, "grade": "good", "list_price": 999}
      ]
    }

- `seller` is your own name among the offers, so that you don't compete with yourself.
- In `terms`, `commission_percent` is the marketplace's share of the price, `fixed_fee` is what it charges for each sale besides, and `min_margin` is the least that you want to be left with. Allow for tax in these, including Poland's margin scheme for used goods.
- `edit_limit` says that the marketplace allows as many as `edits` in any period of `per_seconds`.
- A listing's `id` is the marketplace's name for it, and `list_price` is what it asks when no competitor is cheaper.

The file is refused if two listings have the same id, or the same model, storage and grade. It's also refused if two model names differ only in their inner spaces, ignoring case, as "iPhone 13" and "iphone13" do.

These settings are optional. A name such as `pricing.undercut` is written as `"pricing": {"undercut": 1}`.

| Setting | Default | Meaning |
|-|-|-|
| `follow_stock` | false | Whether to take sold-out listings off sale, and bring them back. A listing may have its own, which overrides the shop's. |
| `pricing.undercut` | 1 | How far to go below a competitor. |
| `pricing.grade_gap` | 20 | The gap for each step up in grade. |
| `pricing.storage_gap` | 50 | The gap for more storage. |
| `pricing.min_stake` | 5 | The least stake that's worth an edit. |
| `pricing.end_in_9` | false | Whether to send only whole złoty that end in 9, as explained below. |
| `contests.rounds` | 3 | How many quick undercuts, within the length of a pause, start one. |
| `contests.reaction_seconds` | 300 | How soon after an edit is sent an undercut counts as quick. |
| `contests.pause_seconds` | 3600 | How long a pause lasts. |
| `contests.offer_life_seconds` | 86400 | How long an offer stands if it isn't repeated. |
| `warm_up_seconds` | 30 | How long to gather offers before the first edit. |
| `settle_seconds` | 30 | How long after the program has given up on a call the marketplace may still act on it. |

### The ledger
The ledger has a line for each phone that you buy, and one for each that you sell. You can append to it at any time, or replace it by renaming a new file over it. Don't [rewrite it in place](#a-ledger-that-cant-be-trusted).

    {"type":"purchase","serial":"S200","listing":"s22-128-b","cost":700}
    {"type":"sale","serial":"S200","at":"2027-01-08T14:05:00+01:00"}

To enter a repair's cost or a new grade for a phone that's in stock, repeat its purchase with its whole cost. The same line after its sale enters a return. A sale of a phone that isn't in stock is ignored.

### The feed
The feed has a line for each competitor's offer, and one for each withdrawal. It should start with the offers that already stand, and repeat each at least daily.

    {"type":"offer","seller":"FonMax","model":"iPhone 13","storage_gb":128,"grade":"like_new","price":1290}
    {"type":"withdrawal","seller":"TaniGSM","model":"iPhone 13","storage_gb":128,"grade":"like_new"}

### The log
The data folder holds what the next run needs, and `log.jsonl`, which has a line for each edit, each answer and each pause.

    {"event":"sending","at":"2027-01-09T15:33:18.110936Z","listing":"ip13-128-c","from":1299.00,"to":1229.00,"cost":850.00,"reason":"to stay below ip13-128-b","goal":"ip13-128-a","need":"off_target","stake":260.00}
    {"event":"answered","at":"2027-01-09T15:33:18.112936Z","listing":"ip13-128-c","to":1229.00,"outcome":"confirmed","details":"answered 200"}

`goal` is the listing that the edit is for the sake of, and `need` and `stake` are that listing's. A `from` or `to` of null means off sale.

## Following stock
With `follow_stock` true, a listing is taken off sale when the ledger has no phone for it, and no longer holds its relatives' prices up. When it has a phone again it comes back, even if it was hidden by hand, at a fresh price that covers its floor and keeps the order. Any relatives that are in its way move first. If there's no such price, it stays off sale with a warning. To keep a listing with a phone off sale, set its own `follow_stock` to false.

    c: 900.00 -> off sale confirmed: no phone in stock
    c: off sale -> 679.00 confirmed: to stay below b

## Prices that end in 9
With `pricing.end_in_9` true, every price that's sent is one of 9.00, 19.00 and so on up to 999,999.00, even to bring a listing back. It's the nearest at or below the one that would have been asked, so 754.00 and 758.99 become 749.00, and a list price of 950 becomes 949.00. The printed line and the log give the price that's sent.

    c: 900.00 -> 729.00 confirmed: to stay below b
    b: 950.00 -> 749.00 confirmed: to beat r at 755.00

- A worse phone's gap is measured from the better one's rounded target.
- The stake is measured to the rounded price, and `min_stake` applies. So a listing at 950 isn't sent 949 unless that's worth an edit.
- The floor and the order come first, so a price is rounded up where rounding down would take it under its floor, the least that a worse phone can cost, or 9.00. With a floor of 500, an offer of 509 is matched. If no price that ends in 9 fits, none is sent, and there's a warning if the listing needs mending or is due to come back.
- An offer is ignored, like one under the floor, if no price that ends in 9 at or under it covers both the listing's floor and the least that a worse phone can cost. So with a floor of 500, an offer of 505 is ignored, and the next cheapest counts, or else the list price.
- A listing that's sold out, or held by a pause, keeps its price, whatever that ends in, for as long as that price is its target. A target that moves is rounded, even during a pause.

## Limits
The program can't see these, so they can lead to a price that's under the real floor, or out of order:
- **A ledger that's rewritten with the same size and time** isn't read again until it next changes.
- **A new ledger file that's still being written** is taken for the whole ledger whenever it ends with a whole line. So is a half-written one at a restart. Listings that follow stock are taken off sale meanwhile if their phones aren't in it yet. Write it under another name, and rename it when it's complete.
- **A purchase that's entered after an edit was decided** doesn't stop that edit, which on a slow disk can go out seconds later. The listing is raised afterward.
- **A price that's changed by hand since the last reading,** or a listing that's put back on sale by hand, isn't known, so a relative's edit can leave it out of order. That reading can be up to 60 seconds old, and doesn't count for a listing whose own edit was waiting for an answer.
- **A false confirmation,** for an edit that the marketplace didn't make or made at another price, is believed until the next reading. Relatives move as soon as an edit is confirmed, so that can leave prices out of order. A run whose feed has ended doesn't wait for that reading, and so may end with them out of order and no warning.

These follow from how it works, and can cost you money:
- **A slip in a serial number gives no warning.** A sale of "ab1" is ignored if the purchase was "AB1", so the listing seems to have a phone still. Two phones that are both entered as "n/a" count as one, at the later cost.
- **A repair's cost that's entered after the sale looks like a return.** The phone counts as in stock again, so a listing that follows stock goes back on sale, with no warning.
- **A sale that's entered late sets a sold-out listing's cost,** since that goes by the order of the ledger's lines and not by their dates. So an old, dear phone can keep the better listings from following their offers.
- **An offer whose model has other inner spaces is ignored,** with no warning. "iPhone13" doesn't match "iPhone 13", and nor does a name with a double or no-break space.
- **An offer is ignored even if only a gap is in the way.** If a fair and a good phone both have floors of 500, an offer of 515 for the good one isn't followed.
- **One wrong price that can't be edited moves its whole model.** If a fair phone is stuck at 9000, the better ones are raised above it, and if a like-new one is stuck at 550, the worse ones are cut below it. The warning names only the listing that can't be edited.
- **A seller can be paused though none of your edits arrived,** since an edit counts toward a pause even if the marketplace was down or postponed it.
- **With `end_in_9`, a listing can be cut during a pause.** If a worse phone's floor moves its target, that's rounded down, so 764.00 can become 759.00, with the reason "to stay above" that phone.
- **Correcting the date during a run changes the length of a pause after a restart.** The run keeps counting from the date that it began with, in the log too. If that was slow, a restart can end a pause at once, and if it was fast, the pause lasts that much longer.
- **A 429 (too many requests) can stop all editing, with no warning.** No edit is sent for as long as the marketplace asks, even for a day or after a restart. If it keeps postponing a listing's mending, other models wait too.
- **A token that can read but not edit is blamed on the price.** A 401 or 403 for an edit gives the warning that the marketplace refused the price, and the exit code is 1 and not 3.
- **Stopping for a refused token loses the latest offers and withdrawals,** as a crash does, so the next run may follow an offer that was withdrawn.
- **A kill while standard output is blocked can lose more than a minute of running time,** since nothing is saved meanwhile. Spent edits then take that much longer to come back after a reboot.

## What's proved
Stet's compiler proves each rule below for every input, apart from the parts that are said to be only tested. The numbers are those of the rules in [NOTES.md](NOTES.md). Each proof is about what the program knows: the shop file, the ledger as it last read it, and its own record of the marketplace. [Limits](#limits) says where that can be out of date, and the next section has the unproved parts that several rules share.

**The floor (rules 1 and 7).** Every price that's sent, even to bring a listing back, covers the fees, the minimum margin and the cost of every unsold phone that the ledger has for that listing. The floor is the lowest price that covers those for a given cost. The program looks at the ledger just before it decides on edits, and reads it again if its size or time has changed, or it's a new file. It decides on none if the ledger has a bad line, or the same file no longer begins with what was read from it.

These are only tested: that the costs which are read at the start are the ones used until the ledger changes, a sold-out listing's cost, that no cost is higher than it has to be, and that edits resume once the ledger is put right.

**The order (rule 2).** An edit begins only if its price is in order with every worse and better listing of its model that may be on sale, whichever unconfirmed edits take effect. So prices that are in order stay so, however an edit ends. No edit begins if the last good reading is over 60 seconds old, or a listing of that model has no usable price.

These steps in keeping the record are proved too:
- A confirmed edit changes it, a refused or postponed one doesn't, and after a lost answer both prices are allowed for.
- A reading can't undo a newer edit, and has a listing off sale only if the marketplace said so. A price is taken from it only if every entry that has that listing on sale gives that price.
- After a crash with an edit unanswered, no price is trusted for `settle_seconds`.

These are only tested: that these steps together keep the record true, and which names count as one model.

**The limit (rule 3).** The marketplace gets no more than the limit in any one period, as long as each edit reaches it before the answer comes, or within `settle_seconds` of a lost answer or a crash. Every edit is counted, and the count is saved before it's sent. It's taken off the count early only if it certainly never left this machine.

These are only tested: waiting when the marketplace asks for that, [resting](#edits-that-fail) a listing whose edits fail, that an edit is sent only once, and that more edits are allowed when the period has passed, even across reboots.

**The ranking (rule 4).** The plan of edits puts listings under their floors first, then those out of order, then those to take off, and then those that are off target or coming back. Within each rank, the most money for each edit comes first. While the plan has a floor or the order to mend, no other edit begins.

These are only tested: which listings go in the plan, their ranks, targets and stakes, and that edits are really spent in the plan's order. So is that other edits wait until the last mending is confirmed, and don't wait for what can't be mended.

**Pauses (rule 5).** A pause is saved before it's logged, and no offer, withdrawal, expiry or edit ends it early. The first step in choosing a listing's price, which compares the offers, never cuts it to beat a paused seller.

These are only tested: recognizing an automatic seller, and that the later steps don't follow it either. Those are the gaps, the order and rounding, which can still cut a listing during a pause.

**Your own offers.** The program never holds an offer or a pause under the shop's own name, even one that an earlier run saved.

These are only tested: taking that name from the shop file, which spellings count as it, and that other sellers' are kept.

**The log (rule 6).** No edit is sent until its own line has been written to the log, with its listing, any price and cost, and a reason.

These are only tested: that the reason is the right one, and that the line survives a power cut.

**The stock (rule 8).** An edit takes a listing off sale only if the program counts no phone for it, and brings it back only if it counts at least one. Neither happens unless that listing follows stock.

These are only tested: counting the phones in the ledger, and the price that a listing comes back at, apart from its floor, order and ending.

**The ending (rule 9).** With `pricing.end_in_9` on, every price that's sent ends in 9.00. That's checked on every edit, and it's the same price that keeps the floor and the order. Rounding down or up gives the nearest such price, and changes nothing with the setting off.

These are only tested: which prices are rounded and which way, the gaps and stakes that follow, that no edit is held up by failing the check, and that the setting changes nothing else when it's off.

## What's only tested
Besides what's named above, several of the rules depend on these:
- Which offers are followed, and that a listing never aims above the one that it follows (rule 10).
- That every listing which a series of safe edits could mend or bring back is, and gets no warning that it can't be.
- That anything is sent at all, that a group of edits gets finished, and the warnings.
- Reading the shop file, which gives the fees, the limit and the settings.
- That a call goes to the right address for its listing, and for repricing, hiding or showing it.
- That the count of edits and the pauses are the same after a restart, and what happens if the date is set. Setting it forward between runs ends a pause, and a restart can end one if it was corrected during the run before.

Costs, rewritten ledgers, rests, the spending of scarce edits, mending, bringing back, rounded targets and contests are compared with plain models on generated inputs.

The whole program runs against a fake marketplace with two models. It checks the order and the limit at each edit that reaches it, and every edit that's sent is checked against the seller's real costs and stock, and the log. The runs have purchases, sales, corrections, refusals, slow readings, missing prices, listings hidden by hand, outages, lost and late calls, false confirmations, crashes, power cuts, reboots and disk failures. A script floods the built program with a million offers for 960 listings, and another has it take 640 of them off sale and bring them back. Both run with and without `pricing.end_in_9`.

That each answer is for an edit that's open is checked at run time.

To check all of this yourself, run `stet prove --thorough` and `stet test --thorough --scripts`.

## The marketplace's calls
The program makes four calls, each with the token as a bearer token. It assumes that the marketplace never acts on a call more than `settle_seconds` after the program has given up on it.

- `GET /listings` is a reading. It returns `{"listings":[{"id":"…","price":1299.00}]}`, with every confirmed edit in it. An entry with `"on_sale":false` is off sale, so its price is ignored, it isn't repriced and the order leaves it out. A missing `on_sale` means true. An entry is ignored if its id is missing, isn't text or isn't in the shop file.
- `POST /listings/ID/price` sends `{"price":1229.00}`.
- `POST /listings/ID/hide` sends `{}`, and takes a listing off sale.
- `POST /listings/ID/show` sends `{"price":679.00}`, and sets the price and puts the listing on sale in one step.

The last three are all edits, with the same limit, log and answers. A 200 or 204 confirms an edit, a 429 postpones it, and another 4xx apart from 408 refuses it. After anything else the answer counts as lost, and the program allows for both the old state and the new until `settle_seconds` have passed and there has been another reading. An edit that certainly never left this machine is postponed too, and doesn't count against the limit.

## When something goes wrong
### Edits that fail
A listing is **rested**, with a warning, after a refusal, or after three edits in a row that the next reading shows had no effect, even if they were confirmed. It then gets no edit for ten minutes, and for twice as long after each further failure of either kind, up to a day. That starts afresh once an edit takes effect, or the program is restarted.

### Prices that can't be read
Nothing is sent until a reading has worked. While the last good one was asked for more than 60 seconds ago, there's a warning and no edit begins, even to mend a floor.

A listing's price is unusable if it's missing, or isn't a number from 0 to 1,000,000 in whole grosze. It's also unusable if its `on_sale` is neither true nor false, or if the listing's entries that are on sale give different prices. There's then a warning, and no listing of its model is edited until a reading has that price or leaves the listing out. A run whose feed has ended doesn't wait for that, and exits with 1.

### A ledger that can't be trusted
While the ledger can't be read or has a bad line, there's a warning and no edit is sent, and even a run whose feed has ended waits. The same goes for a ledger that's rewritten in place, until it again begins with everything that was read from it, a new file is renamed over it, or the program is restarted. A bad or half-written line counts as read, so to correct one, rename a new file over the ledger or restart.

### Time between runs
All the time that the program runs counts toward the limit's period, and toward the wait after a 429, across any number of reboots. A crash or a power cut may lose the last minute of it, or more if standard output was blocked.

Time between runs counts only as far as both the date and the machine's uptime show it. So these are left out:
- The time that the machine was off, and the time from the end of a run until it was switched off.
- Any boot in which the program didn't run.
- After a reboot, as much of the new uptime as the machine had when the last run ended, if it has been on for at least that long again. The program can't tell that there was a reboot.
- Whatever the date doesn't show, if it was set back.
