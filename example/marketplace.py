"""A stand-in marketplace: python3 marketplace.py SHOP_FILE COMMAND...

Puts the shop's phones on sale at their list prices, and runs the command with MARKETPLACE_URL and
MARKETPLACE_TOKEN set. It ends when the command does, and fails if an edit broke the order of the
prices or the limit on edits.
"""
import json
import os
import subprocess
import sys
import threading
import time
from http.server import BaseHTTPRequestHandler, ThreadingHTTPServer

GRADES = ["fair", "good", "very_good", "like_new"]

with open(sys.argv[1], encoding="utf-8") as file:
    shop = json.load(file)
listings = {listing["id"]: listing for listing in shop["listings"]}
prices = {name: listing["list_price"] for name, listing in listings.items()}
hidden, arrivals, complaints, lock = set(), [], [], threading.Lock()


def is_inverted(worse, better):
    a, b = listings[worse], listings[better]
    return (
        a["model"] == b["model"]
        and a["storage_gb"] <= b["storage_gb"]
        and GRADES.index(a["grade"]) <= GRADES.index(b["grade"])
        and not {worse, better} & hidden
        and prices[worse] > prices[better]
    )


def edit(name, action, body):
    if action == "hide":
        hidden.add(name)
    else:
        prices[name] = body["price"]
    if action == "show":
        hidden.discard(name)
    if any(is_inverted(name, other) or is_inverted(other, name) for other in listings):
        complaints.append(f"{name} is out of order at {prices[name]}")

    now, limit = time.monotonic(), shop["edit_limit"]
    arrivals.append(now)
    if len(arrivals) > limit["edits"] and now - arrivals[-limit["edits"] - 1] < limit["per_seconds"]:
        complaints.append(f"the edit of {name} was over the limit")


class Handler(BaseHTTPRequestHandler):
    def do_GET(self):
        with lock:
            listed = [{"id": name, "price": price, "on_sale": name not in hidden} for name, price in prices.items()]
        self.respond({"listings": listed})

    def do_POST(self):
        body = json.loads(self.rfile.read(int(self.headers["content-length"])))
        name, action = self.path.split("/")[2:]
        if action not in ("price", "hide", "show"):
            return self.send_error(404)
        with lock:
            edit(name, action, body)
        self.respond({})

    def respond(self, value):
        body = json.dumps(value).encode()
        self.send_response(200)
        self.send_header("content-length", str(len(body)))
        self.end_headers()
        self.wfile.write(body)

    def log_message(self, *_):
        pass


server = ThreadingHTTPServer(("127.0.0.1", 0), Handler)
threading.Thread(target=server.serve_forever, daemon=True).start()
os.environ["MARKETPLACE_URL"] = f"http://127.0.0.1:{server.server_port}"
os.environ["MARKETPLACE_TOKEN"] = "example"
exit_code = subprocess.call(sys.argv[2:])
sys.exit("\n".join(complaints) or exit_code)
