#!/usr/bin/env python3
"""Has the built program take two thirds of 960 listings off sale, and then bring them all back."""
import json
import os
import random
import subprocess
import sys
import time
from decimal import Decimal

marketplace = os.path.join(os.path.dirname(os.path.abspath(__file__)), "../example/marketplace.py")
end_in_9 = "--end-in-9" in sys.argv
random.seed(1)
products = [
    {"model": f"Phone {model}", "storage_gb": size, "grade": grade}
    for model in range(60)
    for size in (64, 128, 256, 512)
    for grade in ("fair", "good", "very_good", "like_new")
]

# The opening prices are in no order, and many are under their floors.
listings = [{"id": f"l{i}", "list_price": random.randrange(500, 3000), **p} for i, p in enumerate(products)]
with open("shop.json", "w") as file:
    json.dump({
        "seller": "Us",
        "terms": {"commission_percent": 8, "fixed_fee": 10, "min_margin": 50},
        "edit_limit": {"edits": 1000, "per_seconds": 1},
        "follow_stock": True,
        "pricing": {"end_in_9": end_in_9},
        "listings": listings,
    }, file)

costs = {listing["id"]: random.randrange(300, 900) for listing in listings}
sold_out = set(random.sample(list(costs), 640))
with open("ledger.jsonl", "w") as ledger, open("delivery.jsonl", "w") as delivery:
    for name, cost in costs.items():
        purchase = {"type": "purchase", "serial": name, "listing": name, "cost": cost}
        print(json.dumps(purchase), file=delivery if name in sold_out else ledger)

# The stand-in fails if any edit breaks the order. The last run sees whether any work was left.
run = '"$PROGRAM" --shop shop.json --ledger ledger.jsonl --data data'
story = f"{run} > first && cat delivery.jsonl >> ledger.jsonl && {run} > second && {run} > third"
started = time.monotonic()
subprocess.run([sys.executable, marketplace, "shop.json", "sh", "-c", story], stdin=subprocess.DEVNULL, check=True)


def printed(run, words):
    with open(run) as file:
        return sorted(line.split(":")[0] for line in file if words in line)


assert printed("first", "-> off sale confirmed") == printed("second", ": off sale ->") == sorted(sold_out)
assert printed("first", ": off sale ->") == printed("second", "-> off sale") == printed("third", "") == []

with open("data/log.jsonl") as file:
    log = [json.loads(line, parse_float=Decimal) for line in file]
sent = [entry for entry in log if entry["event"] == "sending"]
print(f"{len(sent)} edits in {time.monotonic() - started:.1f} s")
assert not end_in_9 or all(entry["to"] is None or entry["to"] % 10 == 9 for entry in sent)
for entry in sent:
    assert entry["to"] is None or entry["to"] * Decimal("0.92") - 10 - costs[entry["listing"]] >= 50, entry
