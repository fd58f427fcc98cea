# Notes

## Open questions
- **Which marketplace?** The spec names none, so the program speaks a small HTTP API of its own, and a real marketplace needs an adapter. It assumes that the marketplace never acts on a call more than a known time after it was sent, and that nobody else changes the seller's prices while it runs.
- **What does a listing cost, when its phones were bought at different prices?** Any of them may be the next to sell, so the dearest one in stock counts.
- **Is VAT a fee?** Fees are taken to be a commission and a fixed amount for each sale. Tax, including Poland's margin scheme for used goods, has to be allowed for in those or in the minimum margin.
- **What if prices are already out of order at the start?** One edit can't always mend that. Each edit puts its own listing in order with all of its relatives, and mending comes before chasing competitors.
- **What if the two guarantees conflict?** That happens when a listing is under its floor, and a better one that can't be edited is in the way. Nothing is sent, and the seller is told.

## Rules that must always hold
1. No price is sent that leaves me less than the phone's cost, the fees and my minimum margin.
2. No edit leaves a worse grade or a smaller storage size of a model priced above a better one. That holds halfway through a group of changes, when an edit's answer is lost, and after a crash.
3. I never make more edits than the marketplace allows, even across a restart.
4. When edits are scarce, they go where the most money is at stake.
5. Once another automatic seller has undercut me again and again, I stop following it down until the pause is over.
6. Every price that is sent has its reason in the log first.
