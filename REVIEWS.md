# Reviews

## 2027-01-09, at 7645e8e: two bugs

### 1. A run whose folder is replaced writes its log into the other tree, and ruins both

    tmp/main init mon; tmp/main init tue; ln -s mon current
    printf 'bob begin\nbob put t1 Tuesday\nbob commit\n' | tmp/main run tue -
    awk 'BEGIN { for (n = 0; n < 1000000; n++) {
      if (n % 1000 == 0) print "ann begin"
      print "ann put r" n, "pothole report"
      if (n % 1000 == 999) print "ann commit" } }' > big.txt
    rm -f out; tmp/main run current big.txt --quiet > out &
    until [ -s out ]; do sleep 0.01; done
    ln -sfn tue current; wait $!
    tmp/main get mon r0; tmp/main get tue t1

- **Right answer:** `pothole report` and `Tuesday`. The run may finish in `mon`, or stop with exit
  code 3, but it has to keep the commits that it acknowledged (NOTES.md, rule 6), and leave `tue`
  alone. It never had that tree to itself (rule 8).
- **What it did:** the run printed `ann committed` 1,000 times and exited with 0, with no warning.
  It had overwritten `tue/log`. Every command that opens either tree then exits with 3, `recover`
  too: `mon` with "the log is older than the page file", and `tue` with "the page file and the log
  are from different trees". That happened in three tries out of three.
- **It needs no link.** Restoring a backup during a run, by `mv db db.old; mv backup db`, leaves the
  restored tree with "the page file is older than the log". That run exited with 0 too.

### 2. After 49 runs that only flush, `scan`, `get`, `tree` and `check` never end

    tmp/main init db
    printf 'ann begin\nann put r10 Lamp\nann commit\n' | tmp/main run db -
    for i in $(seq 49); do echo flush | tmp/main run db -; done
    tmp/main get db r10

- **Right answer:** `Lamp`, at once, as after 48 of them. Every run succeeded, the tree is sound, and
  no other command is running. A job that flushes every minute gets there in an idle hour.
- **What it did:** it printed nothing and kept a core busy, until it was killed after 60 s. The
  other three hang too. `log` shows just a checkpoint. `recover` says "nothing is left to recover",
  and neither it nor a `checkpoint` step helps. Reads work again after a run that commits a batch.

### For the owner to decide

README.md or NOTES.md names each of these, so they aren't counted as bugs. Each was seen.

- **Damage to the log's end drops an acknowledged commit.** Commit `k 1`, commit `k 2`, `crash`, and
  cut a byte off the log or flip a bit near its end. `get k` prints 1 and exits with 0. Only the trace
  mentions "an unfinished write", and `--quiet` hides that.
- **One page that goes back to an older version isn't noticed.** `get` prints the old value, and
  `check` passes.
- **Nor is the page file of a copy of the tree.** Copy a tree, commit `k 2` in one and `k 3` in the
  other, and put the second's `pages` in the first. `get k` prints 3, and `check` passes.
- **`undo` doesn't always free the key,** though the ticket says so. After `ann put a 1`,
  `ann put a 2` and `ann undo`, Bob's `put a` is refused. This is NOTES.md's open question. Holding
  the key looks right, since Ann's abort could otherwise wipe out Bob's commit.

### Tried, with nothing found

- About 2,500 random runs against a new model of the scripts, comparing the output, the exit code,
  `scan` and `check`. They had undos, `--wait`, up to 20 workers, keys and values at their limits,
  pages of 256 to 65,536 bytes, caches down to one page, and crashes in runs and in recoveries.
- 25 kills of a busy run, and 1,200 cuts and flipped bits in the two files. Apart from the end of a
  crashed log, each gave the right entries or exit code 3.
- A byte order mark, CRLF, control characters, Unicode spaces, keys that look like flags, empty values
  and ranges, a script given twice, closed or full output, and one tree inside another. A `log` file
  that's a link out of the folder is refused, with exit code 3.
- 400,000 puts and deletes on the largest pages, a rollback and `compact` of 400,000 entries on the
  smallest, 300,000 open batches, 4,000 workers crossing on two keys, and 5,000 scripts. None took 10 s.

Power cuts, wrecked sectors and a full disk weren't tried.

## 2027-01-09, at 40831b9: two more bugs, both of speed

The code is as it was for the review above, so that review's two bugs are still open. They're worse
than these two, which lose no data and give the right answer in the end.

### 1. On the largest pages, 1.5 million unsorted reports take two minutes and 71 GB of writes

    awk 'BEGIN { for (n = 0; n < 1500000; n++) {
      if (n % 1000 == 0) print "ann begin"
      printf "ann put r%07d Broken lamp on the corner of Mill Lane, by the school gate\n",
        n * 618041 % 1500000
      if (n % 1000 == 999) print "ann commit" } }' > reports.txt
    tmp/main init db --page-size 65536
    time tmp/main run db reports.txt --quiet

- **Right answer:** seconds. The script has 114 MB, and the tree ends up at 129 MB, which fits in the
  default cache. The same reports in key order take 6 s and write 0.7 GB.
- **What it did:** it took 122 s, and 114 s on a second try, and wrote 71 GB (`wchar` in
  /proc/PID/io). As one batch, it took 218 s and wrote 91 GB.
- **It sets in as the tree grows.** 250,000 such reports take 1.3 s, 500,000 take 6 s, and a million
  take 84 s. With the default page size, the 1.5 million take 30 s and write 8 GB.

### 2. One long script beside many short ones takes ten times as long as running them apart

    mkdir spool
    for i in $(seq 50000); do printf "w$i begin\nw$i put k$i v\nw$i commit\n" > spool/$i; done
    awk 'BEGIN { for (n = 0; n < 2000000; n++) {
      if (n % 1000 == 0) print "ann begin"
      print "ann put r" n, "Lamp"
      if (n % 1000 == 999) print "ann commit" } }' > big.txt
    tmp/main init db
    time tmp/main run db big.txt spool/* --quiet

- **Right answer:** about 10 s. No two scripts share a key, and as two runs, `spool/*` takes 6 s and
  `big.txt` takes 5 s.
- **What it did:** it took 107 s, and 109 s on a second try. 20,000 short scripts beside one of a
  million lines take 26 s, so only a very large intake will notice.

### For the owner to decide

Each was seen. They follow from the ticket, or from what README.md or NOTES.md says, so they aren't
counted as bugs.

- **With `--wait`, a put that was reported as taken back can be committed.** On an empty tree, this
  prints `ann can't delete x` and `ann took back a`. Then Ann gives way to Bob. On her second try the
  `delete` works, so the same `undo` prints `ann took back x`, and `a Wrong` is committed. The exit
  code is 1. The ticket has `undo` repeated, and also says that what's taken back is never committed.
  Should a repeated `undo` be able to take back a different step? It works the other way too: if a
  `delete` is refused only on the second try, its `undo` drops the good `put` before it.

      ann begin
      ann put a Wrong
      ann delete x
      ann undo
      ann put b Tree
      bob begin
      bob put x Lamp
      bob get b
      ann get x
      bob commit
      ann commit

- **A backup that's copied while a run starts can hold half a batch, and `check` passes.** On a tree
  of a million reports, start `cp -r db backup`, and 20 ms later commit a batch that changes the first
  key and the last. In five tries out of five, the backup had only the second change, and no command
  warned. README.md says to keep backups, but not how. `flock -s db cp -r db backup` gave sound ones.
- **A reader in a loop over a run's output hangs both.** With 10,000 commits in the script,
  `tmp/main run db script | while read line; do tmp/main get db r0; done` was stuck until it was
  killed, though it says after 10 s that it's waiting for the lock. It follows from the rule on
  locks, but isn't among README.md's "three limits".
- **Once a full disk has stopped a run, nothing can be read until there's room.** `get` has to recover
  first, and exits with 3. With room again, every commit was there.
- **One wrecked sector can take several acknowledged commits.** After four commits and a `crash`,
  zeroing the log's last 512-byte sector lost all four. `scan --quiet` printed nothing, with exit code 0.
- **With `--wait`, one update can silently overwrite another.** Two batches each `get n`, read 1 and
  `put n 2`. Both commit, and the exit code is 0. Without `--wait`, the second `put` is refused.

### Tried, with nothing found

- About 9,000 power cuts, made by replaying the built program's recorded writes and syncs, with the
  unsynced ones lost, torn or garbled, and the log's rename kept or lost. Some fell in recoveries.
- About 8,400 runs and reads with a system call made to fail (full disk, I/O error, interrupt) or to
  kill the program. Every acknowledged commit was kept, and no batch was kept in part.
- The trace of 59,000 undone changes, against leaves rebuilt from the trace's own splits and merges.
  Each used its original page just when it should, and all four reasons for a search came up.
- 400 trees handed between this release and four earlier ones, crashed or clean, and back to the
  release before `undo` after a `recover`.
- 4,000 commands on one tree, 64 at a time, of which 787 were runs that crashed. Also two `init`s at
  once, and SIGTERM, SIGINT and SIGHUP during a run.
- Odd folder names, scripts from pipes and links, `init` over somebody's own `log` file, file modes,
  and the largest numbers that the options take.
- Recovery of a batch of 6 million changes, of 2 million open batches, and of a worker with a 50 MB
  name. With `--wait`, a chain of 100,000 whose far end keeps moving, and 2,000 workers on 300 keys.

The power cuts and the full disk were simulated. No real device or network file system was tried.
