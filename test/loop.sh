#!/bin/sh
# Looks up each report that a scan lists. The scan's output is too long for its pipe to hold.
set -eu

awk 'BEGIN { for (n = 0; n < 3000; n++) printf "r%06d report %033d\n", n, n }' > reports
cut -d ' ' -f 2- reports > values
"$PROGRAM" init db
{ echo ann begin; sed 's/^/ann put /' reports; echo ann commit; } | "$PROGRAM" run db - > out

"$PROGRAM" scan db | while read -r key _; do timeout 20 "$PROGRAM" get db "$key"; done > found
cmp values found
