#!/bin/sh
# Puts another tree in the place of a run's own, just after the run's first commit.
set -eu

awk 'BEGIN {
  for (n = 0; n < 20000; n++) {
    if (n % 1000 == 0) print "ann begin"
    print "ann put r" n, "pothole report\nann get r" n
    if (n % 1000 == 999) print "ann commit"
  }
}' > script
mkfifo pipe

# Takes the run's folder, the command that replaces it, where the two trees are afterward, and the
# run's exit code.
replace() {
  rm -rf mon tue current mon.old
  "$PROGRAM" init mon
  "$PROGRAM" init tue
  ln -s mon current
  printf 'bob begin\nbob put t1 Tuesday\nbob commit\n' | "$PROGRAM" run tue - > out
  cat tue/log tue/pages > before

  # The run can't finish meanwhile, since the pipe holds only a little of its output.
  "$PROGRAM" run "$1" script -q > pipe &
  run=$!
  { grep -q committed; sh -c "$2"; cat; } < pipe > out
  code=0
  wait "$run" || code=$?
  test "$code" = "$5"

  cat "$4/log" "$4/pages" | cmp - before
  test "$("$PROGRAM" scan "$4")" = 't1 Tuesday'
  "$PROGRAM" check "$3" | grep -q '^20,000 entries'
}

replace current 'ln -sfn tue current' mon tue 0
replace mon 'mv mon mon.old; mv tue mon' mon.old mon 0
replace mon 'mkdir mon.old; mv mon/* mon.old; mv tue/* mon' mon.old mon 3
