#!/bin/sh
# Runs the two large scripts again, each in a folder of its own, with prices that end in 9.
set -eu
here=$(cd "$(dirname "$0")" && pwd)

for script in flood restock; do
  mkdir "$script"
  (cd "$script" && python3 "$here/$script.py" --end-in-9)
done
