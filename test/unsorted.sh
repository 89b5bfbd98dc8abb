#!/bin/sh
# Adds 1.5 million reports in key order and out of order, and compares the bytes that are written.
# Each run takes seconds, and would take minutes if a report cost a whole page.
set -eu

if ! test -r /proc/self/io; then
  echo "this system doesn't count the bytes that a process writes" > "$SKIP_FILE"
  exit 0
fi

# Each key is this many after the one before.
reports() {
  awk -v stride="$1" 'BEGIN {
    for (n = 0; n < 1500000; n++) {
      if (n % 1000 == 0) print "ann begin"
      printf "ann put r%07d Broken lamp on the corner of Mill Lane, by the school gate\n",
        n * stride % 1500000
      if (n % 1000 == 999) print "ann commit"
    }
  }'
}

reports 1 > sorted
reports 618041 > unsorted
sed -n 's/^ann put //p' sorted > expected

# Runs a script on a new tree with pages of this size. A shell's count includes its children's.
bytes_written() {
  rm -rf db
  "$PROGRAM" init db --page-size "$2"
  sh -c 'timeout 90 "$PROGRAM" run db "$0" -q > out && sed -n "s/^wchar: //p" /proc/$$/io' "$1"
}

for page_size in 4096 65536; do
  in_order=$(bytes_written sorted $page_size)
  out_of_order=$(bytes_written unsorted $page_size)
  test "$out_of_order" -le $((3 * in_order))
  "$PROGRAM" scan db | cmp - expected
done
