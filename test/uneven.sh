#!/bin/sh
# Runs one long script beside many short ones. That takes seconds, and would take minutes if each of
# the long one's turns cost a look at the scripts that have ended.
set -eu

mkdir spool
awk 'BEGIN {
  for (n = 0; n < 50000; n++) {
    file = "spool/" n
    print "w" n " begin\nw" n " put k" n " v\nw" n " abort" > file
    close(file)
  }

  for (n = 0; n < 2000000; n++) {
    if (n % 1000 == 0) print "ann begin"
    print "ann put r" n, "Lamp"
    if (n % 1000 == 999) print "ann commit"
  }
}' > long

for options in '' '--seed 1'; do
  rm -rf db
  "$PROGRAM" init db
  timeout 60 "$PROGRAM" run db long spool/* -q $options > out
  test "$(grep -c 'rolled back$' out)" = 50000
  "$PROGRAM" check db | grep -q '^2,000,000 entries'
done
