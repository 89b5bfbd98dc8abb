# Notes

## Rules that must always hold
1. Rolling back my batch takes back all of my changes, and never touches anybody else's keys.
2. A split or a merge that has finished stays, whatever becomes of the batch that caused it.
3. A split or a merge loses no entry, and every key can still be found, in order.
4. Undo uses the original page exactly when the key still belongs there and the change fits.
5. After recovery, the tree holds exactly the committed entries, even if recovery itself crashed.
6. Once I'm told that my batch is committed, no crash or power cut loses it.
7. A reader shows exactly the committed entries of one moment, whatever other commands are running.
8. While one command changes the tree's files, no other reads or changes them.
9. A reader whose standard output is waiting to be read never holds up another reader. The one
   exception is that a recovery waits for a `log` that's still printing.
10. With `--wait`, every run ends. Short of a crash or a failure, no step is refused for a held key
    or left untaken, and each worker's steps run in its own order.
11. An attempt that gave way leaves none of its changes behind, even after a crash, and its batch
    commits at most once.
12. The tree holds the committed batches' changes, as if they'd been made one batch at a time, in the
    order of their commits.
13. A change that was taken back is never committed, even after a crash, and the batch's other changes
    still commit together or not at all.
14. A command never changes any tree but the one that it opened. README.md gives the limits, if files
    are moved or copied into its folder meanwhile.
15. An `undo` answers the same step of my script, whatever was refused and however often its batch is
    tried.
16. On a sound tree that no other command is using, every reader ends.

## Other rules
- Keys are ordered by their bytes. A key is one word, and a value is the rest of its line, trimmed.
  A value may be empty. Scripts are UTF-8, with no NUL bytes. A space, a tab, a carriage return or a
  form feed ends a word.
- A key can take a sixteenth of a page. A key and its value can take 7/16 of a page, less 38 bytes.
- Without `--wait`, a step on a key that another batch holds is refused. So a script runs in exactly
  the order in which it's written.
- With `--wait`, that step and its worker's later ones are set aside until nobody holds the key. Ready
  workers go on before the scripts' next step, even a `crash`, in the order in which their waits began.
- A worker whose wait would close a circle gives way. Its batch is rolled back, and tried again from
  its `begin` once the holder's batch has committed, aborted or been rolled back as left open.
- A `put` or a `delete` with no open batch, or a `put` that's too large, is refused without waiting.
- A refusal in an attempt that gave way still makes the run exit with 1, even if the step then works.
- A worker's `get` needs no open batch, and doesn't hold the key. Deleting a missing key is refused.
- After an `undo`, a key stays held until its batch has no change to it left. `undo` prints the same
  line whether or not it frees the key.
- `log` and a recovery's `redo` lines show an `undo` step as `ann takes back r10 on page 1`. It's one
  record, and a later rollback doesn't count it as undone before the crash.
- A batch can still commit after one of its steps was refused. The run then exits with 1.
- A page that a delete or a shorter value leaves under a quarter full merges with a neighbor that has
  the same parent, if they fit on one page. Freed pages are used again, but the file never shrinks.
- A rollback or an `undo` never merges pages. Those that it empties stay until later work merges them.
- A split or a merge is safe from a crash once its record is synced, and not before. That happens
  with the next commit or page write, so the trace can show one that a crash then loses.
- The log starts over at a checkpoint: after a run or a recovery, and whenever a batch's record finds
  that it has grown by as much as README.md allows. So `log` has most to show after a crash.
- `compact` starts no checkpoint, and nor does any other split or merge.
- `log` and `pages` can't be symbolic links, though their folder can.
- A reader of a tree that needs no recovery opens neither file for writing.
- A reader prints its recovery's trace once the recovery has ended or failed, and not as it goes.
- Recovery, and the end of a run, roll back open batches in order of their workers' names. A run
  passes over workers that are waiting, and lets the ready ones go on after each rollback.
- A commit that a crash or a disk error cuts off before it's acknowledged is kept whole or not at all.
- A torn write is taken to harm only the bytes being written, and the disk is trusted to keep what
  it has synced. So damage to the log's end after a crash passes for a torn write and can drop
  acknowledged commits, a wrecked sector isn't survived, and one page that reverts goes unnoticed.
- Damaged files are reported and not repaired, and so is a log that has lost a record that a page
  depends on. To find that out, the first command after a crash may read the whole page file.
- A page file that's missing, cut short or blank is reported before recovery changes anything, so
  putting the right one back loses nothing. Any other damaged page is reported when it's read.
- A page file from before the log's checkpoint is reported too. So is another tree's, unless its
  mark is torn, or the two trees are copies of one, or both are from a release without tree ids.
