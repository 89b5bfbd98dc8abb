#!/bin/sh
# Runs readers together in real pipes. A scan's output is too long for its pipe to hold.
set -eu

awk 'BEGIN { for (n = 0; n < 3000; n++) printf "r%06d report %033d\n", n, n }' > reports
cut -d ' ' -f 2- reports > values
"$PROGRAM" init db
{ echo ann begin; sed 's/^/ann put /' reports; echo ann commit; } | "$PROGRAM" run db - > out

# Leaves enough to recover that the trace is too long for a pipe too.
crash() {
  code=0
  { echo bob begin; sed 's/^/bob delete /; s/ report .*//' reports; echo flush; echo crash; } |
    "$PROGRAM" run db - > out 2>&1 || code=$?
  test "$code" = 4
}

look_up_each() {
  "$PROGRAM" scan db -q | while read -r key _; do timeout 20 "$PROGRAM" get db "$key"; done > found
  cmp values found
}

look_up_each
crash
look_up_each

# Three scans start together on a crashed tree, and one program reads them side by side.
crash
mkfifo a b c
for pipe in a b c; do timeout 20 "$PROGRAM" scan db > $pipe 2> $pipe.trace & done
paste a b c > found
wait
paste reports reports reports | cmp - found
test "$(cat ./*.trace | grep -c 'recovery: done')" = 1

# A scan's trace shares its pipe, as with `2>&1 | less`, and only the first line is read.
crash
"$PROGRAM" scan db 2>&1 | { read -r _; timeout 20 "$PROGRAM" get db r000000 > found; }
head -n 1 values | cmp - found

# A run reads all of its script before it waits for the scan that's making it.
{ echo cy begin; "$PROGRAM" scan db | sed 's/.*/cy put & seen/'; echo cy commit; } |
  timeout 20 "$PROGRAM" run db - > out
"$PROGRAM" scan db > found
sed 's/$/ seen/' reports | cmp - found
