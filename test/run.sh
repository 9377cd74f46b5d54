#!/bin/sh
# Runs the built program, $PROGRAM, on README.md's examples.
set -eu

example=$(dirname "$0")/../example

"$PROGRAM" bill "$example/usage.csv" "$example/current.json" --month 2026-11 -o bills.csv
diff "$example/bills.csv" bills.csv

"$PROGRAM" compare "$example/usage.csv" "$example/current.json" "$example/proposed.json" \
  --month 2026-11 > comparison.csv
diff "$example/comparison.csv" comparison.csv

# This is the change of plan.
"$PROGRAM" bill "$example/change.csv" "$example/current.json" -m 2026-11 > change.csv
diff "$example/change_bills.csv" change.csv

# This is the bill that's too small to collect.
cat "$example/small.csv" | "$PROGRAM" bill /dev/stdin "$example/waiving.json" -m 2026-11 > small.csv
diff "$example/small_bills.csv" small.csv
