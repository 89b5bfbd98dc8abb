#!/bin/sh
# Crashes the built program, $PROGRAM, and recovers its real files. It runs in an empty folder.
set -eu

"$PROGRAM" init db --page-size 256
code=0
"$PROGRAM" run db - > out 2>&1 <<END || code=$?
ann begin
ann put r1 abandoned
bob begin
bob put r2 kept
bob commit
flush
crash
END
test "$code" = 4
grep -q abandoned db/pages

"$PROGRAM" recover db > out
grep -q 'undo ann r1: removed from its original page 1' out
test "$("$PROGRAM" scan db)" = 'r2 kept'
