#!/bin/sh
# Gives `run --wait` long backlogs, crowds and chains. Each run takes a second or two, and would take
# minutes if the cost of a step grew with the number of steps or workers that are waiting.
set -eu

# Runs the script that an awk program prints, on a new tree.
run() {
  rm -rf db
  "$PROGRAM" init db
  awk "BEGIN { $1 }" > script
  timeout 60 "$PROGRAM" run db script --wait -q > out
}

count() { grep -c "$1" out; }

# Bob has 200,000 steps set aside, and then gives way with all of them and takes them again.
run 'print "ann begin\nann put a ann\ncy begin\ncy put c cy\nbob begin\nbob put b bob\nbob put a bob"
  for (n = 0; n < 200000; n++) print "bob put r" n, n
  print "bob put c bob\nbob commit\ncy put b cy\ncy commit\nann commit"'
test "$(count 'bob rolled back, to give way to cy on c')" = 1
"$PROGRAM" check db | grep -q '^200,003 entries'

# 2,000 workers wait for one key, with 100 steps each. They commit in the order that they came.
run 'print "ann begin\nann put key ann"
  for (n = 0; n < 2000; n++) print "w" n " begin\nw" n " put key " n
  for (n = 0; n < 200000; n++) print "w" n % 2000 " put r" n, n
  for (n = 1999; n >= 0; n--) print "w" n " commit"
  print "ann commit"'
sed -n 's/^w\(.*\) committed/\1/p' out > order
seq 0 1999 | cmp - order
test "$("$PROGRAM" get db key)" = 1999

# 200,000 workers wait for one key, and each leaves its batch open.
run 'for (n = 0; n <= 200000; n++) print "w" n " begin\nw" n " put key " n'
test "$(count 'goes on')" = 200000
test "$(count 'left open')" = 200001

# 100,000 workers each wait for the one before, until the first closes the circle.
chain='for (n = 0; n < 100000; n++) print "w" n " begin\nw" n " put k" n
  for (n = 1; n < 100000; n++) print "w" n " put k" n - 1'
run "$chain"'; print "w0 put k99999"'
test "$(count 'give way')" = 1
test "$(count 'left open')" = 100000

# That chain comes apart from its front, while newcomers keep asking for the key at its back.
run "$chain"'; for (n = 0; n < 100000; n++) print "w" n " abort\nv" n " get k99999"'
test "$(count 'finds no k99999')" = 100000
