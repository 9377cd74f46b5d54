#!/bin/sh
# Runs the built program, $PROGRAM, with pipes for its usage and its output.
set -eu

example=$(dirname "$0")/../example

# Usage may come through a pipe.
cat "$example/usage.csv" | "$PROGRAM" bill /dev/stdin "$example/current.json" -m 2026-11 > piped.csv
diff "$example/bills.csv" piped.csv

# A reader that leaves early ends the command quietly, as it would any other.
{ echo customer,plan,units,days; seq -f 'c%g,starter,12500,30' 20000; } > many.csv
{ "$PROGRAM" bill many.csv "$example/current.json" -m 2026-11 2> errors || echo $? > code; } | head -1
test "$(cat code)" = 141
test ! -s errors
# Usage that comes through a pipe is refused as a file would be.
refuses() {
  echo old > kept.csv
  for out in "" "-o kept.csv"; do
    printf "customer,plan,units,days\r\n$1" | "$PROGRAM" compare /dev/stdin "$example/current.json" \
      "$example/proposed.json" -m 2026-11 $out > printed 2>&1 || echo "exit $?" >> printed
    printf 'billing: /dev/stdin: %s\nexit 1\n' "$2" | diff - printed
    test "$(cat kept.csv)" = old
  done
}
refuses 'ada,starter,12500,30\r\n"Dee, Inc.",bulk,1100,"30"' \
  "line 3: the file may have been cut off, and must end with a line break"
refuses 'ada,starter,10,30\nada ,starter,10,30\n' \
  "line 3: the customer can't start or end with a space or a tab"
refuses 'ada,starter,12500,30\n"Dee,\000 Inc.",bulk,100000,30\n' \
  "line 3: the customer has a zero byte, so the file may be damaged"
refuses 'ada,starter,10,10\nbo,starter,10,30\nada,bulk,10,20\n' \
  "line 4: this customer is also on line 2, and their rows must be together"
refuses 'ada,starter,10,10\nada,bulk,10,21\n' \
  "line 3: this customer's days add up to more than the month's 30"
