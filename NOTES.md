# Notes

## Open questions
- May a rollback merge the pages that it empties? That would look like reversing a split, so it
  doesn't. The pages stay until later work merges them.
- What if two open batches want one key? The second one's step is refused, and its batch stays open.
  Nobody waits, so a script runs in exactly the order in which it's written.

## Rules that must always hold
1. Rolling back my batch takes back all of my changes, and never touches anybody else's keys.
2. A split or a merge that has finished stays, whatever becomes of the batch that caused it.
3. A split or a merge loses no entry, and every key can still be found, in order.
4. Undo uses the original page exactly when the key still belongs there and the change fits.
5. After recovery, the tree holds exactly the committed entries, even if recovery itself crashed.
6. Once I'm told that my batch is committed, no crash or power cut loses it.
