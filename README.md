# pagetree: undo after the key moved

pagetree keeps one ordered index of keys and values in a folder on disk. It's for several workers who
add reports to that index at once, each in batches that they commit or abandon. An abandoned batch is
taken out again, even if the others' work has since moved its keys to other pages. After a crash,
the index holds exactly the batches that were committed.

You drive it with scripts of the workers' steps, and it prints a trace that explains each choice.

The index is a B+ tree in a page file, with a write-ahead log. Each split or merge is logged as a
finished action that belongs to no batch. Undo goes to the page where a change was made if the key
still belongs there and the old value fits, and otherwise searches from the root.

Before you rely on it, read [its limits](#limits) and
[what's proved and what's only tested](#whats-proved-and-whats-only-tested).

## Try it

Run `stet build` in this folder, which writes the program to `tmp/main`. In this script, Ann adds two
reports and Bob adds four. Then Ann abandons her batch, and Bob commits his.

    $ cat examples/key-moved.txt
    # With 256-byte pages, Bob's reports split the page that Ann's are on.
    ann begin
    ann put r10 Pothole on Elm Street
    ann put r50 Broken light at the depot
    bob begin
    bob put r20 Flooded underpass
    bob put r30 Fallen tree on Mill Lane
    bob put r40 Blocked drain by the school
    bob put r60 Loose railing on the pier
    ann abort
    bob commit

Make a tree with small pages, so that Bob's reports split one, and run the script on it. The indented
lines are the trace.

    $ tmp/main init tmp/db --page-size 256
    $ tmp/main run tmp/db examples/key-moved.txt
      split page 1: keys from r30 move to page 2 (finished action, record 12)
      roll back ann: 2 changes to undo
      undo ann r50: original page 1 now covers [..r30), so search from the root
      undo ann r50: removed from page 2, found by search
      undo ann r10: removed from its original page 1, where the key still belongs and the change fits
    ann rolled back
    bob committed

The split had moved Ann's r50, so her rollback had to search for it. Her reports are gone, while Bob's
reports and the split remain.

    $ tmp/main tree tmp/db
    page 3 [..) branch
      page 1 [..r30) leaf: r20
      page 2 [r30..) leaf: r30 r40 r60
    4 entries, 2 leaves, 1 branch, 0 free pages, height 2

The next script crashes with a batch open. Recovery repeats the log, and then rolls back what didn't
commit.

    $ cat examples/crash.txt
    # Run this after key-moved.txt. Cy deletes a report, and Di's take the room that it had.
    cy begin
    cy delete r40
    cy put r70 Graffiti
    di begin
    di put r35 Burst water main outside the library
    di put r45 Traffic signal stuck on red at the station
    di commit
    # Cy's uncommitted changes reach the page file before the crash.
    flush
    crash
    $ tmp/main run tmp/db examples/crash.txt --quiet
    di committed
    pagetree: crashed, as asked
    $ tmp/main recover tmp/db
      recovery: 9 records to redo after the checkpoint at record 18
      redo 19: cy begins
      redo 20: whole copy of page 2, in case the page file's is torn
      redo 21: cy deletes r40 from page 2
      redo 22: cy puts r70 on page 2
      redo 23: di begins
      redo 24: di puts r35 on page 2
      redo 25: split page 2: keys from r60 move to page 4 (finished action)
      redo 26: di puts r45 on page 2
      redo 27: di commits
      recovery: cy has no commit record, so roll it back
      roll back cy: 2 changes to undo
      undo cy r70: original page 2 now covers [r30..r60), so search from the root
      undo cy r70: removed from page 4, found by search
      undo cy r40: original page 2 has no room for the old value, so search from the root
      split page 2: keys from r35 move to page 5 (finished action, record 29)
      undo cy r40: restored on page 5, found by search
      recovery: done
    nothing is left to recover
    $ tmp/main get tmp/db r40
    Blocked drain by the school

To start again, remove `tmp/db`.

## Commands

| Command | What it does |
|-|-|
| `init DIR [--page-size N]` | Creates an empty tree, whose pages have 4096 bytes by default |
| `run DIR SCRIPT...` | Runs scripts, where `-` is standard input. `--wait` has workers wait for held keys. `--cache-pages N` fixes the size of the cache |
| `recover DIR` | Recovers from a crash. `run`, `scan`, `get`, `tree` and `check` also do that first |
| `scan DIR [--from KEY] [--before KEY]` | Prints the entries in order |
| `get DIR KEY` | Prints one value |
| `tree DIR`, `check DIR` | Check every page, and print the pages or just the totals |
| `log DIR` | Prints the log as it is, without recovering |

`--quiet` leaves out the trace. With `--crash-after N`, `run` and `recover` crash once they have
logged N records, which may be partway through a rollback.

The exit code is 1 for a refused step or a missing key, 2 for a bad command line or script, 3 for a
failing disk or a missing or damaged tree, and 4 for a crash that you asked for. Output that can't be
written gives 101, though the run's commits are made. A closed pipe gives 141, and stops a run as a
crash would.

## Scripts

Each line is a step, and one that starts with `#` is a comment. If any line is wrong, nothing runs.

| Step | What it does |
|-|-|
| `WORKER begin` | Opens the worker's batch |
| `WORKER put KEY VALUE`, `WORKER delete KEY` | Changes a key, and holds it until the batch ends or takes the change back. Meanwhile, others' steps on that key are refused, or with `--wait` they wait |
| `WORKER get KEY` | Prints the worker's own value for the key, or else the committed one |
| `WORKER undo` | Takes back the batch's newest `put` or `delete` that no `undo` has answered yet. The batch stays open |
| `WORKER commit`, `WORKER abort` | Ends the batch. One that's still open at the end of the run is rolled back |
| `flush` | Writes the log and every changed page, committed or not |
| `checkpoint` | Flushes, and starts the log over |
| `compact` | Merges sparse pages, such as those that a rollback has emptied |
| `crash` | Stops at once, and loses the cache and the unsynced log |

One script can interleave many workers, and without `--wait` it runs in exactly the order in which
it's written. Several scripts take turns, a step at a time, or in a shuffled order that `--seed N`
repeats. A worker can appear in only one of them.

## Taking back a change

`ann undo` answers the newest `put` or `delete` in Ann's open batch that no `undo` has answered yet,
and puts its key back to what it was just before. It prints a rollback's trace for that one change,
and then `ann took back r10`, even with `--quiet`. She can undo again, make more changes, commit or
abort. It's refused if no batch is open, or there's no such step.

- **A refused `put` or `delete` counts too,** so you can tell from a script which step each `undo`
  answers. That `undo` changes nothing, logs nothing, and is refused with `ann can't undo: that step
  was refused`. A further one answers the step before.
- **The key is free at once, unless the batch has an earlier change to it.** That change isn't
  committed and may yet be rolled back, so it holds the key until it's taken back too or the batch ends.
- **A later rollback,** also in recovery, counts and undoes only the changes that are left.
- **With `--wait`,** an `undo` is set aside and repeated like any other step, and answers the same
  step on every try. Those who wait for a key that it frees go on, but one who gave way to the batch
  still waits for its end.

## Waiting for a held key

With `run --wait`, a `put`, `delete` or `get` on a key that another batch holds isn't refused. That
step and its worker's later ones are set aside, and the other workers carry on. The waiting worker's
batch stays open, and keeps its keys. Here Bob wants Ann's r10, and then Ann wants Bob's r30:

    $ cat examples/give-way.txt
    # Run this with --wait. Bob wants a key that Ann holds, and then Ann wants one of Bob's.
    ann begin
    ann put r10 Broken lamp on the corner of Mill Lane
    ann put r50 Fallen tree across the cycle path
    bob begin
    bob put r20 Flooded underpass by the station
    bob put r30 Loose paving outside the library
    bob put r10 Lamp mended
    bob commit
    ann put r30 Paving relaid
    ann commit
    $ tmp/main init tmp/streets
    $ tmp/main run tmp/streets examples/give-way.txt --wait --quiet
    bob waits for r10: ann holds the key
    ann rolled back, to give way to bob on r30
    bob goes on
    bob committed
    ann tries again
    ann committed

- **Going on.** A worker is ready when nobody holds its key. Before the scripts' next step, ready
  workers take their set-aside steps, starting with the one whose wait began first. A step is judged
  when it runs, so a `delete` that waited may find no key.
- **Giving way.** If a wait would close a circle of workers who wait for each other's keys, the one
  that's asking is rolled back instead. It tries its batch again from `begin`, once the holder's batch
  has committed, aborted or been rolled back as left open. Repeated steps print again.
- **The end of a run.** Of the workers that aren't waiting, the first by name with a batch open is
  rolled back, and the ready ones go on. That repeats until no batch is open and nobody waits.

`flush`, `checkpoint`, `compact` and `crash` never wait, and a crash loses what's set aside. Waiting
and giving way leave the exit code at 0. Any refusal gives 1, even in an attempt that gave way.

## Several commands at once

`scan`, `get`, `tree`, `check` and `log` are readers. Any number can read one tree at once, however
slowly their output is read, so this works:

    tmp/main scan tmp/db | while read key value; do tmp/main get tmp/db "$key"; done

`init`, `run` and `recover` have the tree to themselves. They wait for the readers, and readers wait
for them, but one that's only waiting holds up nobody. After a crash, the first reader other than
`log` recovers the tree, and has it to itself for just that long.

## Backing up, moving and restoring a tree

A tree is a folder with two files, `log` and `pages`. To back it up, copy it under its lock:

    flock -s db cp -r db backup

A command opens its folder once, after reading any scripts and before waiting for its turn. It
finishes there whatever the name comes to mean. So you can repoint a link, or restore a backup by
`mv db db.old; mv backup db`, at any time. A run that had `db` open makes all of its commits in
`db.old`.

If you move the two files and not their folder, a run stops with exit code 3 when it next has to save
its log, and those files keep every commit that it acknowledged. The lock stays with the folder, so
let the run end before you use them. To move or copy files into a tree's folder safely, wait for its
lock, as in `flock db cp backup/* db`.

## Limits

### Batches

- **A key and its value have to fit in under half a page.** With the default of 4096 bytes, a key can
  have 256 bytes, and a key and its value 1,754.
- **A `get` holds no key.** Another batch can change what you've read before yours commits, and a
  batch that's tried again reads afresh.

### Commands that wait for each other

- **A `run` in a loop over a long `scan` waits for the scan,** which waits for the loop, so neither
  ends. Save the scan to a file first, or pipe it through `sed` into one `run DIR -`, which reads its
  scripts before it waits.
- **A reader in a loop over a run's long output waits for the run,** which waits for the loop, so
  neither ends. Save the run's output to a file first.
- **Readers that keep overlapping can keep a run waiting,** and an `init` or a `recover` too.
- **A recovery waits for a `log` that's still printing,** and so do the readers that need it. After a
  crash, save a long `log` to a file before you loop over it with other commands.

### Copies and moves

- **A plain `cp -r` of a tree that's in use can hold half a batch, and still pass `check`.**
  `flock -s db cp -r db backup` makes a sound backup.
- **Don't copy over the files of a tree that's in use,** as `cp backup/* db` does without the lock.
- **A `mv` to another disk is a copy,** which lacks what a run commits afterward.
- **Moving the two files isn't safe just as a command opens them or saves a new log.** In that instant,
  it can overwrite a log that you move in, and ruin both trees.
- **Copies of a tree share its id,** so one's page file can pass for another's.
- **Before you go back to a release without `undo`,** `recover` with this one. Trees from earlier
  releases open as they are.

### The disk

pagetree survives crashes and power cuts if a torn write harms only the bytes being written, and the
disk keeps what it has synced. It can't survive everything, so keep backups.

- **Damage to the end of the log can lose commits that you were told were made.** After a crash, it
  passes for a torn write. Unless a page depends on it, recovery drops it and the command succeeds.
- **A wrecked sector isn't survived.** If a power cut ruins a whole sector, and not just the bytes
  being written, it can take earlier commits or leave the tree unreadable.
- **One page that goes back to an older version of itself isn't noticed.** Its old entries are shown
  as if they were current, and `check` can pass.
- **After a crash, the entries can't be read until recovery can write.** So a full disk needs room
  first.

### Memory, the log's size and speed

Reports can come in any order. 1.5 million of them write about 0.7 GB in key order, and about 1 GB
shuffled. For that, a run keeps the pages that it changes in memory, and writes them when the log
starts over.

- **The log can reach 1 GiB, and sometimes more.** It starts over once it has grown by 32 MiB, or by
  twice the size of the pages that it has had to copy, up to 1 GiB. It copies a page that's already
  there the first time that a key on it changes, so scattered changes can take it to twice the size
  of the page file. It also starts with the open batches' changes, and may grow by their size if
  that's more. `compact` can take it further.
- **Recovery can take several times the log's size in memory.** A log of 325 MB took 1.5 GB.
- **The cache can reach 1 GiB of pages,** which can take several times that in memory. It starts with
  4,096 pages, and grows as it needs to keep changed ones. `--cache-pages N` fixes its size instead.
- **Scattered changes to a tree that's larger than the cache are slow,** since each can cost a whole
  page. For those, sort the reports or give a larger `--cache-pages`.

## What's proved, and what's only tested

The proofs are about single steps, such as one split or one rollback. That those add up to a tree with
exactly the committed entries is only tested. `stet prove` checks the proofs, and
`stet test --scripts` runs the tests.

Some of the rules speak of the page file's *mark*. That's a note in the file, which names its tree and
its checkpoint, and says whether any page has been written since.

### Proved

Each proof is about one call that returns, so none says that a command ends. The proofs also take
the pages as the cache gives them, and the records as they're read from the log.

- **One page.** Its keys are in order and within its range. Changing one key leaves its other
  entries alone.
- **The search.** It starts at the root, and leaves each branch by the child whose range has the key.
  A change goes to a leaf that covers its key.
- **Splits and merges.** Each is logged as one record, whose pages have exactly the old entries and
  the old range between them. If the parent gave the old pages their ranges, it gives the new ones
  theirs, and its other links stay as they were. A new root links to both halves, and a merge frees
  the root only if it had no other child.
- **Rollback.** Each change is logged and remembered with the value that the search found before it.
  A rollback undoes every remaining change once, newest first, by logging that value, and only then
  ends the batch. It never merges pages, and leaves the other batches as they were.
- **Taking back.** An `undo` logs the old value of the batch's newest change, and drops just that
  change from the batch. It never merges pages, and leaves the other batches as they were. The key
  stays held if the batch has another change to it, and is freed otherwise. That it's freed isn't
  claimed for a batch from a release without `undo`, which recovery ends before any step runs.
- **The original page.** It's chosen exactly when it's a leaf that covers the key and would stay
  within its capacity. Otherwise undo logs the page that the search found.
- **Recovery.** It redoes every record once, in order, before it rolls anything back. A commit's record
  ends its batch, and no batch is open once the tree has been opened. Recovery is skipped only if the
  log has nothing to redo or undo, and it starts from the batches that the checkpoint saved.
- **The log.** A commit is acknowledged only after its record is added to the log and the log has been
  synced, and a sync first writes the records that were waiting. A logged change to a key is made on
  the cached page that it names. A checkpoint writes every changed page in the cache and syncs the
  page file before it drops the old log, and it keeps the open batches.
- **The wrong page file.** It stops the tree from opening if it's too short for the checkpoint's pages,
  if its mark names another tree or an earlier checkpoint, or if it has no mark and lacks a page which
  the log can't replace.
- **A page that's newer than the log.** It stops the tree from opening, unless the page isn't whole, or
  the file's mark says that none has been written since a checkpoint that the log reaches.
- **Opening the tree.** `run` and `recover` take an exclusive lock first. The readers `scan`, `get`,
  `tree` and `check` take a shared one, and read only a tree with nothing to redo or undo. While it
  opens the tree, a reader changes files only to recover it, after taking the exclusive lock. It waits
  for that lock less than a second at a time.
- **One folder.** A command opens at most one folder to edit. Apart from making folders, as `init`
  does, it changes files only through a folder or a file that it has open.
- **Waiting.** With `--wait`, no step is refused for a held key. A worker takes the steps that it was
  given in order, and none while it waits. It moves past a step only once that has been served or
  refused. One that waits for a key is chosen to go on only when no other batch holds it.
- **Giving way.** A batch's steps are set aside again only after it has been rolled back, which
  leaves the other batches as they were. They start at a `begin`, and never include a commit or an
  abort that was already taken.

### Checked as the program runs

The program checks each of these every time, and stops if it doesn't hold.

- A search ends at a leaf that covers the key.
- No two open batches have changed the same key.
- A page is never written before its records are synced, and it fits in its place on disk.
- A run with `--wait` ends with no batch open and nobody waiting.

### Only tested

- **The whole.** The tree stays sound, a rollback leaves the entries as if its batch had never been,
  a change that was taken back is never committed, and after recovery the tree holds exactly the
  committed entries. A worker's `get` never shows another batch's uncommitted value.
  src/engine_model.tests makes random interleavings, with undos among their steps, and compares every
  read, rollback and recovery with a plain model. It does that through crashes, torn writes, failed
  syncs, crashes during recovery, losses of the log's end and wrong page files. It uses pages of 256
  to 65,536 bytes, and keys outside ASCII.
- **The tree's shape.** A search of an undamaged tree never fails. A `put`, or an undo that had to
  search, splits pages until its value fits. The pages of a split or a merge reach the cache and the
  page file, and the list of free pages is kept. When pages merge is only tested too, and so are the
  order and the ends of a scan.
- **The files.** The cache, the page file and the log give back what was put in them. Each tree gets
  and keeps its own id, and the mark and the pages' record numbers are kept true.
- **Which step an `undo` answers.** It's the same step whatever was refused, and the batch's newest
  change is that step's. When an `undo` is refused is only tested too. The model in
  src/run_model.tests reads these from the script alone, and is compared with runs with and without
  `--wait`.
- **Runs with `--wait`.** Each worker is given all of its steps, and a run ends with every step taken.
  The right worker gives way or goes on next, and the tree is as if the committed batches had been
  made one at a time. src/run_model.tests compares random scripts' output and entries with a plain
  model, through crashes too. test/wait.sh sets aside 200,000 steps, and has 200,000 workers wait for
  one key and 100,000 wait in a chain.
- **Several commands at once.** The locks are on the tree's folder and are held for long enough, and
  commands wait for each other as described above. A reader tries to recover only a tree that needs
  it, gets to read in the end, and writes nothing once the tree is open. src/sharing.tests runs readers
  whose output is blocked among runs and crashes, in many orders, and test/pipes.sh runs them in real
  pipes.
- **Every reader ends,** on a sound tree that nobody else is using. src/sharing.tests tries that after
  random spells of idle runs and crashes.
- **A command works in just one tree.** src/replacing.tests replaces the folder before each file
  operation.
- **When the log starts over, and how much a run writes.** src/writes.tests tries several orders of
  keys, and test/unsorted.sh runs the 1.5 million reports.
- **The scripts' turns.** They come in the right order, and uneven scripts aren't slow. test/uneven.sh
  runs one of two million lines beside 50,000 short ones.
- **The files' format, the scripts, the trace and the commands.** src/main.tests runs those under
  simulated kills and power cuts. The scripts in test/ kill the real program, and give it 400,000
  reports and about as many undos.

## The code

The code is in src/. Start with engine.stet, which has batches, rollback and recovery, and undo.stet,
which has the rule for the original page. In the code, to *undo* is to reverse one change, and the
script's `undo` step is called `take_back`.

opening.stet has how each command opens and locks its tree. It gives a writer an Engine, and a reader
a Reader (reader.stet), which has no log.

Below those are tree.stet (the search, splits and merges), links.stet (a branch's children),
pager.stet (the cache) and page_file.stet. wal.stet writes the log, history.stet reads it, and
record.stet lists all that can be logged. sizing.stet decides how large the cache and the log may grow.

Above the engine, runner.stet takes a script's steps, and unanswered.stet has those that an `undo`
can answer. For `--wait`, scheduler.stet chooses which to take, backlog.stet keeps each worker's
steps, and waits.stet has who waits for what.

The tests that run whole commands share the helpers in commands.tests, and the others those in
helpers.tests. NOTES.md lists the rules that must always hold.
