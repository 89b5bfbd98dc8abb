# Reviews

## 2027-01-09, at 7645e8e: two bugs

### 1. A run whose folder is replaced writes its log into the other tree, and ruins both

    tmp/main init mon; tmp/main init tue; ln -s mon current
    printf 'bob begin\nbob put t1 Tuesday\nbob commit\n' | tmp/main run tue -
    awk 'BEGIN { for (n = 0; n < 1000000; n++) {
      if (n % 1000 == 0) print "ann begin"
      print "ann put r" n, "pothole report"
      if (n % 1000 == 999) print "ann commit" } }' > big.txt
    rm -f out; tmp/main run current big.txt --quiet > out &
    until [ -s out ]; do sleep 0.01; done
    ln -sfn tue current; wait $!
    tmp/main get mon r0; tmp/main get tue t1

- **Right answer:** `pothole report` and `Tuesday`. The run may finish in `mon`, or stop with exit
  code 3, but it has to keep the commits that it acknowledged (NOTES.md, rule 6), and leave `tue`
  alone. It never had that tree to itself (rule 8).
- **What it did:** the run printed `ann committed` 1,000 times and exited with 0, with no warning.
  It had overwritten `tue/log`. Every command that opens either tree then exits with 3, `recover`
  too: `mon` with "the log is older than the page file", and `tue` with "the page file and the log
  are from different trees". That happened in three tries out of three.
- **It needs no link.** Restoring a backup during a run, by `mv db db.old; mv backup db`, leaves the
  restored tree with "the page file is older than the log". That run exited with 0 too.

### 2. After 49 runs that only flush, `scan`, `get`, `tree` and `check` never end

    tmp/main init db
    printf 'ann begin\nann put r10 Lamp\nann commit\n' | tmp/main run db -
    for i in $(seq 49); do echo flush | tmp/main run db -; done
    tmp/main get db r10

- **Right answer:** `Lamp`, at once, as after 48 of them. Every run succeeded, the tree is sound, and
  no other command is running. A job that flushes every minute gets there in an idle hour.
- **What it did:** it printed nothing and kept a core busy, until it was killed after 60 s. The
  other three hang too. `log` shows just a checkpoint. `recover` says "nothing is left to recover",
  and neither it nor a `checkpoint` step helps. Reads work again after a run that commits a batch.

### For the owner to decide

README.md or NOTES.md names each of these, so they aren't counted as bugs. Each was seen.

- **Damage to the log's end drops an acknowledged commit.** Commit `k 1`, commit `k 2`, `crash`, and
  cut a byte off the log or flip a bit near its end. `get k` prints 1 and exits with 0. Only the trace
  mentions "an unfinished write", and `--quiet` hides that.
- **One page that goes back to an older version isn't noticed.** `get` prints the old value, and
  `check` passes.
- **Nor is the page file of a copy of the tree.** Copy a tree, commit `k 2` in one and `k 3` in the
  other, and put the second's `pages` in the first. `get k` prints 3, and `check` passes.
- **`undo` doesn't always free the key,** though the ticket says so. After `ann put a 1`,
  `ann put a 2` and `ann undo`, Bob's `put a` is refused. This is NOTES.md's open question. Holding
  the key looks right, since Ann's abort could otherwise wipe out Bob's commit.

### Tried, with nothing found

- About 2,500 random runs against a new model of the scripts, comparing the output, the exit code,
  `scan` and `check`. They had undos, `--wait`, up to 20 workers, keys and values at their limits,
  pages of 256 to 65,536 bytes, caches down to one page, and crashes in runs and in recoveries.
- 25 kills of a busy run, and 1,200 cuts and flipped bits in the two files. Apart from the end of a
  crashed log, each gave the right entries or exit code 3.
- A byte order mark, CRLF, control characters, Unicode spaces, keys that look like flags, empty values
  and ranges, a script given twice, closed or full output, and one tree inside another. A `log` file
  that's a link out of the folder is refused, with exit code 3.
- 400,000 puts and deletes on the largest pages, a rollback and `compact` of 400,000 entries on the
  smallest, 300,000 open batches, 4,000 workers crossing on two keys, and 5,000 scripts. None took 10 s.

Power cuts, wrecked sectors and a full disk weren't tried.
