#!/bin/sh
# Runs the README's example with the built program, $PROGRAM, in an empty folder.
set -eu
example=$(dirname "$0")/../example

python3 "$example/marketplace.py" "$example/shop.json" \
  "$PROGRAM" --shop "$example/shop.json" --ledger "$example/ledger.jsonl" --data data \
  < "$example/offers.jsonl" > out

diff - out <<'END'
s22-128-b: 999.00 -> 1035.86 confirmed: the lowest price that covers the cost, the fees and the minimum margin
ip13-128-c: 1299.00 -> 1229.00 confirmed: to stay below ip13-128-b
ip13-128-b: 1399.00 -> 1249.00 confirmed: to stay below ip13-128-a
ip13-128-a: 1549.00 -> 1289.00 confirmed: to beat fonmax at 1290.00
END
test "$(grep -c '"event":"sending"' data/log.jsonl)" = 4
