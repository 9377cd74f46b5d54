#!/bin/sh
# Runs the built program, $PROGRAM, on the example.
set -eu

example=$(dirname "$0")/../example

"$PROGRAM" bill "$example/usage.csv" "$example/current.json" --month 2026-11 -o bills.csv
diff "$example/bills.csv" bills.csv

# Usage may come through a pipe.
cat "$example/usage.csv" | "$PROGRAM" bill /dev/stdin "$example/current.json" -m 2026-11 > piped.csv
diff bills.csv piped.csv
