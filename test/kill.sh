#!/bin/sh
# Kills a real run partway. Ann commits batches of ten, while Bob's one batch stays open among them.
set -eu

awk 'BEGIN {
  print "bob begin"
  for (n = 0; n < 100000; n++) {
    if (n % 10 == 0) print "ann begin"
    printf "ann put r%06da kept\nbob put r%06db abandoned\n", n, n
    if (n % 10 == 9) print "ann commit"
  }
}' > script

"$PROGRAM" init db --page-size 256
mkfifo pipe
"$PROGRAM" run db script --cache-pages 8 > pipe &
run=$!

# The run can't finish before the kill, since the pipe holds only a little of its trace.
{
  for _ in $(seq 500); do read -r line && echo "$line"; done
  kill -KILL "$run"
  cat
} < pipe > output
code=0
wait "$run" || code=$?
test "$code" = 137

"$PROGRAM" scan db > found 2> trace
grep -q 'bob has no commit record' trace
"$PROGRAM" check db > /dev/null

# One more commit may have been synced just before the kill, and not yet acknowledged.
acknowledged=$(grep -c '^ann committed' output)
entries=$(wc -l < found)
test "$entries" -eq $((acknowledged * 10)) || test "$entries" -eq $((acknowledged * 10 + 10))
awk -v count="$entries" 'BEGIN { for (n = 0; n < count; n++) printf "r%06da kept\n", n }' | cmp - found
