#!/usr/bin/env python3
"""Floods the built program with a million offers for 960 listings, with 100,000 phones in its ledger."""
import json
import os
import random
import subprocess

from large_shop import ARGUMENTS, PRODUCTS, earns_margin, run_and_check, write_shop

random.seed(1)
listings = write_shop(edits_per_second=200, warm_up_seconds=0.01)

dearest = {}
with open("ledger.jsonl", "w") as file:
    for serial in range(100_000):
        listing, cost = f"l{serial % len(listings)}", random.randrange(300, 900)
        print(json.dumps({"type": "purchase", "serial": str(serial), "listing": listing, "cost": cost}), file=file)
        if serial < 97_000:
            print(json.dumps({"type": "sale", "serial": str(serial), "at": "2026-01-01T00:00:00Z"}), file=file)
        else:
            dearest[listing] = max(cost, dearest.get(listing, 0))

fields = [json.dumps(product)[1:-1] for product in PRODUCTS]
with open("offers.jsonl", "w") as file:
    for _ in range(1_000_000):
        seller, price = random.randrange(30), random.randrange(400, 3000)
        file.write(f'{{"type":"offer","seller":"s{seller}",{random.choice(fields)},"price":{price}}}\n')

with open("offers.jsonl") as offers:
    sent = run_and_check([os.environ["PROGRAM"], *ARGUMENTS], dearest, stdin=offers, stdout=subprocess.DEVNULL)
assert 500 < len(sent) < 10_000
assert all(entry["to"] is not None for entry in sent)

prices = {listing["id"]: listing["list_price"] for listing in listings}
prices.update((entry["listing"], entry["to"]) for entry in sent)
for listing, price in prices.items():
    assert earns_margin(price, dearest[listing]), (listing, price)
