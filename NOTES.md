# Notes

## Rules that must always hold
1. Rolling back my batch takes back all of my changes, and never touches anybody else's keys.
2. A split or a merge loses no entry, and every key can still be found, in order. Once it has
   finished it stays, whatever becomes of the batch that caused it.
3. Undo uses the original page exactly when the key still belongs there and the change fits.
4. The tree holds exactly the committed batches' changes, as if they'd been made one batch at a time,
   in the order of their commits. That's so after recovery too, even if recovery itself crashed.
5. A batch commits whole or not at all, and at most once. A change that was taken back, or was made
   in an attempt that gave way, is never committed, even after a crash.
6. Once I'm told that my batch is committed, no crash or power cut loses it.
7. While one command changes the tree's files, no other reads or changes them. So a reader shows
   exactly the committed entries of one moment, whatever other commands are running.
8. A reader whose standard output is waiting to be read never holds up another reader, except that a
   recovery waits for a `log` that's still printing. On a sound tree that no other command is using,
   every reader ends.
9. With `--wait`, every run ends. Short of a crash or a failure, no step is refused for a held key
   or left untaken, and each worker's steps run in its own order.
10. An `undo` answers the same step of my script, whatever was refused and however often its batch is
    tried.
11. A command never changes any tree but the one that it opened.

README.md gives the limits of these, for a faulty disk and for files that are moved or copied.

## Other rules

### Steps
- Keys are ordered by their bytes. A key is one word, and a value is the rest of its line, trimmed.
  A value may be empty. Scripts are UTF-8, with no NUL bytes. A space, a tab, a carriage return or a
  form feed ends a word.
- A key can take a sixteenth of a page. A key and its value can take 7/16 of a page, less 38 bytes.
- A `put` or a `delete` with no open batch, or a `put` that's too large, is refused without waiting.
  Deleting a missing key is refused. A `get` needs no open batch.
- A batch can still commit after one of its steps was refused.
- Recovery, and the end of a run, roll back open batches in order of their workers' names.

### Pages and the log
- A page that a delete or a shorter value leaves under a quarter full merges with a neighbor that has
  the same parent, if they fit on one page. One that a rollback or an `undo` empties stays until later
  work merges it. Freed pages are used again, but the file never shrinks.
- A split or a merge is safe from a crash once its record is synced, and not before. That happens
  with the next commit or page write, so the trace can show one that a crash then loses.
- The log starts over after a run or a recovery, so `log` has most to show after a crash. Only a
  batch's record starts it over for its size, and never a split, a merge or `compact`.
- `log` and a recovery's `redo` lines show an `undo` step as `ann takes back r10 on page 1`. It's one
  record, and a later rollback doesn't count it as undone before the crash.

### The tree's files
- `log` and `pages` can't be symbolic links, though their folder can.
- A reader of a tree that needs no recovery opens neither file for writing. One that recovers prints
  that trace to standard error, once the recovery has ended or failed.
- Damaged files are reported and not repaired, and so is a log that has lost a record that a page
  depends on. To find that out, the first command after a crash may read the whole page file.
- A page file that's missing, cut short, blank or from before the log's checkpoint is reported before
  recovery changes anything, so putting the right one back loses nothing. So is another tree's, unless
  its mark is torn, the two trees are copies of one, or both are from a release without tree ids.
  Any other damaged page is reported when it's read.
