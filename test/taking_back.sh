#!/bin/sh
# Takes back long batches. Each run takes a second or two, and would take minutes if the cost of an
# undo grew with the size of its batch or with the number of workers that wait for it.
set -eu

# Runs the script that an awk program prints, on a new tree.
run() {
  rm -rf db
  "$PROGRAM" init db
  awk "BEGIN { $1 }" > script
  timeout 60 "$PROGRAM" run db script --wait -q > out
}

count() { grep -c "$1" out; }

# Ann changes 200,000 keys twice, and takes back all but her first 1,000 changes.
run 'print "ann begin"
  for (n = 0; n < 400000; n++) print "ann put r" n % 200000, n
  for (n = 1000; n < 400000; n++) print "ann undo"
  print "ann commit"'
seq 0 999 | sed 's/.*/r& &/' | LC_ALL=C sort > expected
"$PROGRAM" scan db | cmp - expected

# 100,000 workers each wait for one of Ann's keys, and go on as she takes it back.
run 'print "ann begin"
  for (n = 0; n < 100000; n++) print "ann put k" n "\nw" n " get k" n
  for (n = 0; n < 100000; n++) print "ann undo"'
test "$(count 'finds no')" = 100000
sed -n 's/^w\(.*\) goes on/\1/p' out > order
seq 99999 -1 0 | cmp - order
