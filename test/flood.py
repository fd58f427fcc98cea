#!/usr/bin/env python3
"""Floods the built program with a million offers for 960 listings, with 100,000 phones in its ledger."""
import json
import os
import random
import subprocess
import sys
import time
from decimal import Decimal

marketplace = os.path.join(os.path.dirname(os.path.abspath(__file__)), "../example/marketplace.py")
end_in_9 = "--end-in-9" in sys.argv
random.seed(1)
products = [
    {"model": f"Phone {model}", "storage_gb": size, "grade": grade}
    for model in range(60)
    for size in (64, 128, 256, 512)
    for grade in ("fair", "good", "very_good", "like_new")
]

# The opening prices are in no order, and many are under their floors.
listings = [{"id": f"l{i}", "list_price": random.randrange(500, 3000), **p} for i, p in enumerate(products)]
with open("shop.json", "w") as file:
    json.dump({
        "seller": "Us",
        "terms": {"commission_percent": 8, "fixed_fee": 10, "min_margin": 50},
        "edit_limit": {"edits": 200, "per_seconds": 1},
        "warm_up_seconds": 0.01,
        "pricing": {"end_in_9": end_in_9},
        "listings": listings,
    }, file)

dearest = {}
with open("ledger.jsonl", "w") as file:
    for serial in range(100_000):
        listing, cost = f"l{serial % len(listings)}", random.randrange(300, 900)
        print(json.dumps({"type": "purchase", "serial": str(serial), "listing": listing, "cost": cost}), file=file)
        if serial < 97_000:
            print(json.dumps({"type": "sale", "serial": str(serial), "at": "2026-01-01T00:00:00Z"}), file=file)
        else:
            dearest[listing] = max(cost, dearest.get(listing, 0))

fields = [json.dumps(product)[1:-1] for product in products]
with open("offers.jsonl", "w") as file:
    for _ in range(1_000_000):
        seller, price = random.randrange(30), random.randrange(400, 3000)
        file.write(f'{{"type":"offer","seller":"s{seller}",{random.choice(fields)},"price":{price}}}\n')

command = [os.environ["PROGRAM"], "--shop", "shop.json", "--ledger", "ledger.jsonl", "--data", "data"]
started = time.monotonic()
with open("offers.jsonl") as offers:
    subprocess.run([sys.executable, marketplace, "shop.json", *command], stdin=offers, stdout=subprocess.DEVNULL, check=True)

with open("data/log.jsonl") as file:
    log = [json.loads(line, parse_float=Decimal) for line in file]
sent = [entry for entry in log if entry["event"] == "sending"]
print(f"{len(sent)} edits in {time.monotonic() - started:.1f} s")
assert not end_in_9 or all(entry["to"] % 10 == 9 for entry in sent)
assert 500 < len(sent) < 10_000

prices = {listing["id"]: listing["list_price"] for listing in listings}
prices.update((entry["listing"], entry["to"]) for entry in sent)
for listing, price in [(entry["listing"], entry["to"]) for entry in sent] + list(prices.items()):
    assert price * Decimal("0.92") - 10 - dearest[listing] >= 50, (listing, price)
