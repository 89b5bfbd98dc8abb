#!/bin/sh
# Logs about 48 MiB and crashes. By then the log has started over once, at 32 MiB.
set -eu

awk 'BEGIN {
  for (n = 0; n < 16000; n++) {
    if (n % 100 == 0) print "ann begin"
    printf "ann put report %01550d\n", n
    if (n % 100 == 99) print "ann commit"
  }
  print "crash"
}' > script

"$PROGRAM" init db
code=0
"$PROGRAM" run db script > out 2>&1 || code=$?
test "$code" = 4

mebibytes=$(($(wc -c < db/log) / 1048576))
test "$mebibytes" -eq 15
test "$("$PROGRAM" get db report -q)" = "$(printf '%01550d' 15999)"
