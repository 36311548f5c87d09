#!/bin/sh
# Runs the built program, $PROGRAM, on the example books. It starts in an empty folder.
set -eu

cp -r "$(dirname "$0")/../example" book
cp -r "$(dirname "$0")/../example-corrected" corrected

expect_exit() {
  expected_code=$1
  shift
  code=0
  "$@" > printed 2> errors || code=$?
  if [ "$code" != "$expected_code" ]; then
    echo "$*: expected exit code $expected_code, but got $code: $(cat errors)"
    exit 1
  fi
}

expect_text() {
  grep -qF -- "$2" "$1" || { echo "expected '$2' in $1, but got: $(cat "$1")"; exit 1; }
}

expect_printed() { printf '%s\n' "$@" | diff - printed; }

summary='Parts:          11
Families:       10
Opening stock:  99
Queries:        4'

expect_exit 0 "$PROGRAM" book out
expect_printed "$summary"
expect_text out/opening_stock.csv 'F0001,KP-2642,14'
expect_text out/family_vehicles.csv 'F0003,Hiace diesel,2008,2018'

# An empty folder will do, however it's spelled, but a full one won't.
mkdir empty
expect_exit 0 "$PROGRAM" book/ empty/
diff -r out empty
expect_exit 3 "$PROGRAM" book out
expect_text errors save
diff /dev/null printed
diff -r out empty

# Stock that's typed without its hyphens gives the same results.
cp -r book boxes
tr -d - < book/stock.csv > boxes/stock.csv
expect_exit 0 "$PROGRAM" boxes counted
diff -r out counted

# The same book has no changes, and the corrected one goes on from those results.
expect_exit 0 "$PROGRAM" book again --since out
expect_printed "$summary" 'Changes:        0'
expect_exit 0 "$PROGRAM" corrected relabeled --since again
expect_printed 'Parts:          12' 'Families:       12' 'Opening stock:  99' 'Queries:        5' \
  'Changes:        2' 'Move 04465-26420 from F0001 to F0012, 2 in stock' \
  'Add NEW-1 to F0011, 0 in stock'

# A part that's put first gets a new code, and the others keep theirs.
cp -r book longer
cp corrected/parts.csv longer
expect_exit 0 "$PROGRAM" longer second --since out
expect_text printed 'Changes:        1'
expect_text second/changes.txt 'Add NEW-1 to F0011, 0 in stock'
grep -v NEW-1 second/families.csv | diff out/families.csv -
diff -r out empty

expect_exit 0 "$PROGRAM" --since=second/ book third
expect_text third/retired.csv F0011

# A retired.csv that can't be read isn't taken for one that's missing.
ln -s nowhere empty/retired.csv
expect_exit 2 "$PROGRAM" book other --since empty
expect_text errors retired.csv

expect_exit 2 "$PROGRAM" missing other
expect_text errors 'no such file or folder'

expect_exit 0 "$PROGRAM" --help
expect_text printed usage
