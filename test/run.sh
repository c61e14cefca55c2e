#!/bin/sh
# Runs the built program, $PROGRAM, on the examples that README.md shows.
set -eu
example=$(dirname "$0")/../example

"$PROGRAM" "$example/beds.csv" --fossils "$example/fossils.csv" > out
diff "$example/first_report.txt" out

"$PROGRAM" "$example/beds.csv" --fossils "$example/fossils.csv" --pins "$example/pins.csv" \
  --dates "$example/dates.csv" > out
diff "$example/report.txt" out

"$PROGRAM" "$example/beds.csv" --fossils "$example/fossils.csv" --pins "$example/pins.csv" \
  --dates "$example/dates.csv" --names "$example/names.csv" > out
diff "$example/named_report.txt" out

# A report that can't be written isn't taken for a finished one.
if [ -w /dev/full ]; then
  code=0
  "$PROGRAM" "$example/beds.csv" > /dev/full 2> err || code=$?
  test "$code" = 3
  grep -q 'the report is incomplete' err
fi
