#!/bin/sh
# Runs the built program, $PROGRAM, on odd names, links, devices and paths that lead nowhere.
set -eu

example=$(dirname "$0")/../example

cp "$example/bills.csv" bills.csv

# The output's name needn't be UTF-8, and a file that's replaced keeps its mode.
for name in "$(printf 'bills\377.csv')" private.csv; do
  touch "$name" || continue  # Some file systems refuse such a name.
  chmod 600 "$name"
  "$PROGRAM" bill "$example/usage.csv" "$example/current.json" -m 2026-11 -o "$name" 2> errors
  diff bills.csv "$name"
  test ! -s errors
  test "$(ls -l "$name" | cut -c 1-10)" = -rw-------
done

# A link stays a link, and one to standard output is written in place.
mkdir linked
ln -s linked/bills.csv link.csv
ln -s /dev/stdout stdout.csv
for name in link.csv stdout.csv; do
  "$PROGRAM" bill "$example/usage.csv" "$example/current.json" -m 2026-11 -o $name >> printed.csv
  test -L $name
done
diff bills.csv linked/bills.csv
diff bills.csv printed.csv

# Output that can't be written exits with 3, even if it's only the summary.
compare() {
  "$PROGRAM" compare "$example/usage.csv" "$example/current.json" "$example/proposed.json" \
    -m 2026-11 "$@"
}
if [ -e /dev/full ]; then
  test "$(compare > /dev/full || echo $?)" = 3
  test "$(compare -o /dev/full || echo $?)" = 3
  test "$(compare -o changes.csv 2> /dev/full || echo $?)" = 3
fi

# Whatever is wrong with a path, the exit code says whether it was the output's or an input's.
ln -s loop loop
for path in loop loop/x "$(printf '%0300d' 0)" nowhere/x bills.csv/x .; do
  test "$(compare -o "$path" || echo $?)" = 3
  test "$("$PROGRAM" bill "$path" "$example/current.json" -m 2026-11 -o bills.csv || echo $?)" = 2
  test "$("$PROGRAM" bill "$example/usage.csv" "$path" -m 2026-11 -o bills.csv || echo $?)" = 2
done
