#!/usr/bin/env python3
"""Has the built program take two thirds of 960 listings off sale, and then bring them all back."""
import json
import random
import subprocess

from large_shop import ARGUMENTS, run_and_check, write_shop

random.seed(1)
listings = write_shop(edits_per_second=1000, follow_stock=True)

costs = {listing["id"]: random.randrange(300, 900) for listing in listings}
sold_out = set(random.sample(list(costs), 640))
with open("ledger.jsonl", "w") as ledger, open("delivery.jsonl", "w") as delivery:
    for name, cost in costs.items():
        purchase = {"type": "purchase", "serial": name, "listing": name, "cost": cost}
        print(json.dumps(purchase), file=delivery if name in sold_out else ledger)

# The last run sees whether any work was left.
run = " ".join(['"$PROGRAM"', *ARGUMENTS])
story = f"{run} > first && cat delivery.jsonl >> ledger.jsonl && {run} > second && {run} > third"
run_and_check(["sh", "-c", story], costs, stdin=subprocess.DEVNULL)


def printed(run, words):
    with open(run) as file:
        return sorted(line.split(":")[0] for line in file if words in line)


assert printed("first", "-> off sale confirmed") == printed("second", ": off sale ->") == sorted(sold_out)
assert printed("first", ": off sale ->") == printed("second", "-> off sale") == printed("third", "") == []
