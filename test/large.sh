#!/bin/sh
# Four workers add 400,000 scattered reports, and abandon every fifth batch.
set -eu

awk 'BEGIN {
  for (n = 0; n < 400000; n++) {
    batch = int(n / 1000)
    worker = "worker" batch % 4
    entry = sprintf("r%07d report number %d about a pothole", n * 611953 % 1000003, n)
    if (n % 1000 == 0) print worker, "begin" > worker
    print worker, "put", entry > worker
    if (n % 1000 == 999) print worker, (batch % 5 ? "commit" : "abort") > worker
    if (batch % 5) print entry
  }
}' | LC_ALL=C sort > expected

"$PROGRAM" init db
"$PROGRAM" run db worker0 worker1 worker2 worker3 --seed 1 > trace
grep -q 'found by search' trace
"$PROGRAM" scan db > found
cmp expected found
"$PROGRAM" check db | grep -q '^320,000 entries'
