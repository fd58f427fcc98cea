"""What flood.py and restock.py share: a shop of 960 listings, and checks of its log."""
import json
import os
import random
import subprocess
import sys
import time
from decimal import Decimal

MARKETPLACE = os.path.join(os.path.dirname(os.path.abspath(__file__)), "../example/marketplace.py")
END_IN_9 = "--end-in-9" in sys.argv
ARGUMENTS = ["--shop", "shop.json", "--ledger", "ledger.jsonl", "--data", "data"]
PRODUCTS = [
    {"model": f"Phone {model}", "storage_gb": size, "grade": grade}
    for model in range(60)
    for size in (64, 128, 256, 512)
    for grade in ("fair", "good", "very_good", "like_new")
]


def write_shop(edits_per_second, **settings):
    """Returns the listings. Their opening prices are in no order, and many are under their floors."""
    listings = [{"id": f"l{i}", "list_price": random.randrange(500, 3000), **p} for i, p in enumerate(PRODUCTS)]
    with open("shop.json", "w") as file:
        json.dump({
            "seller": "Us",
            "terms": {"commission_percent": 8, "fixed_fee": 10, "min_margin": 50},
            "edit_limit": {"edits": edits_per_second, "per_seconds": 1},
            "pricing": {"end_in_9": END_IN_9},
            "listings": listings,
            **settings,
        }, file)
    return listings


def earns_margin(price, cost):
    return price * Decimal("0.92") - 10 - cost >= 50


def run_and_check(command, costs, **streams):
    """Returns the edits that the log says were sent, once each price's floor and ending are checked.

    The stand-in marketplace fails if any edit breaks the order or the limit.
    """
    started = time.monotonic()
    subprocess.run([sys.executable, MARKETPLACE, "shop.json", *command], check=True, **streams)
    with open("data/log.jsonl") as file:
        log = [json.loads(line, parse_float=Decimal) for line in file]
    sent = [entry for entry in log if entry["event"] == "sending"]
    print(f"{len(sent)} edits in {time.monotonic() - started:.1f} s")

    for entry in sent:
        if entry["to"] is not None:
            assert earns_margin(entry["to"], costs[entry["listing"]]), entry
            assert not END_IN_9 or entry["to"] % 10 == 9, entry
    return sent
