#!/bin/sh
# Runs the built program, $PROGRAM, on the example.
set -eu

example=$(dirname "$0")/../example

"$PROGRAM" bill "$example/usage.csv" "$example/current.json" --month 2026-11 -o bills.csv
diff "$example/bills.csv" bills.csv

# This is README.md's change of plan.
"$PROGRAM" bill "$example/change.csv" "$example/current.json" -m 2026-11 > change.csv
diff "$example/change_bills.csv" change.csv

# This is README.md's bill that's too small to collect.
cat "$example/small.csv" | "$PROGRAM" bill /dev/stdin "$example/waiving.json" -m 2026-11 > small.csv
diff "$example/small_bills.csv" small.csv

# Usage may come through a pipe.
cat "$example/usage.csv" | "$PROGRAM" bill /dev/stdin "$example/current.json" -m 2026-11 > piped.csv
diff bills.csv piped.csv

# A reader that leaves early ends the command quietly, as it would any other.
{ echo customer,plan,units,days; seq -f 'c%g,starter,12500,30' 20000; } > many.csv
{ "$PROGRAM" bill many.csv "$example/current.json" -m 2026-11 2> errors || echo $? > code; } | head -1
test "$(cat code)" = 141
test ! -s errors

# The output's name needn't be UTF-8, and a file that's replaced keeps its mode.
for name in "$(printf 'bills\377.csv')" private.csv; do
  touch "$name" || continue  # Some file systems refuse such a name.
  chmod 600 "$name"
  "$PROGRAM" bill "$example/usage.csv" "$example/current.json" -m 2026-11 -o "$name" 2> errors
  diff bills.csv "$name"
  test ! -s errors
  test "$(ls -l "$name" | cut -c 1-10)" = -rw-------
done

# A link stays a link, and one to standard output is written in place.
mkdir linked
ln -s linked/bills.csv link.csv
ln -s /dev/stdout stdout.csv
for name in link.csv stdout.csv; do
  "$PROGRAM" bill "$example/usage.csv" "$example/current.json" -m 2026-11 -o $name >> printed.csv
  test -L $name
done
diff bills.csv linked/bills.csv
diff bills.csv printed.csv

# Output that can't be written exits with 3, even if it's only the summary.
compare() {
  "$PROGRAM" compare "$example/usage.csv" "$example/current.json" "$example/proposed.json" \
    -m 2026-11 "$@"
}
if [ -e /dev/full ]; then
  test "$(compare > /dev/full || echo $?)" = 3
  test "$(compare -o /dev/full || echo $?)" = 3
  test "$(compare -o changes.csv 2> /dev/full || echo $?)" = 3
fi

# Whatever is wrong with a path, the exit code says whether it was the output's or an input's.
ln -s loop loop
for path in loop loop/x "$(printf '%0300d' 0)" nowhere/x bills.csv/x .; do
  test "$(compare -o "$path" || echo $?)" = 3
  test "$("$PROGRAM" bill "$path" "$example/current.json" -m 2026-11 -o bills.csv || echo $?)" = 2
  test "$("$PROGRAM" bill "$example/usage.csv" "$path" -m 2026-11 -o bills.csv || echo $?)" = 2
done

# Usage that comes through a pipe is refused as a file would be.
refuses() {
  echo old > kept.csv
  for out in "" "-o kept.csv"; do
    printf "customer,plan,units,days\r\n$1" | "$PROGRAM" compare /dev/stdin "$example/current.json" \
      "$example/proposed.json" -m 2026-11 $out > printed 2>&1 || echo "exit $?" >> printed
    printf 'billing: /dev/stdin: %s\nexit 1\n' "$2" | diff - printed
    test "$(cat kept.csv)" = old
  done
}
refuses 'ada,starter,12500,30\r\n"Dee, Inc.",bulk,1100,"30"' \
  "line 3: the file may have been cut off, and must end with a line break"
refuses 'ada,starter,10,30\nada ,starter,10,30\n' \
  "line 3: the customer can't start or end with a space or a tab"
refuses 'ada,starter,12500,30\n"Dee,\000 Inc.",bulk,100000,30\n' \
  "line 3: the customer has a zero byte, so the file may be damaged"
refuses 'ada,starter,10,10\nbo,starter,10,30\nada,bulk,10,20\n' \
  "line 4: this customer is also on line 2, and their rows must be together"
refuses 'ada,starter,10,10\nada,bulk,10,21\n' \
  "line 3: this customer's days add up to more than the month's 30"
