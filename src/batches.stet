// The open batches (transactions), what it takes to undo them, and the keys that they hold. A
// worker has one batch open at most, so its name identifies the batch.
import bytes { Bytes }
import ./page { PageId }

// A change to one key. `page` is where the key was at the time, and `before` is its value until
// then, or none if it was absent.
pub data Change { key: Text, before: Text?, page: PageId }

// The newest `undone` of the changes have been rolled back.
pub data Batch { changes: List<Change> = [], undone: Size = 0 } where undone <= changes.size

pub fn Batch.left_to_undo(self) -> Size { @changes.size - @undone }

// The worker that holds a key, and where in its batch the first change to that key is.
data Owner { worker: Text, first_change: Size? }

// Releases without `undo` saved only the worker. No step runs before recovery has ended their
// batches.
pub Owner is Bytes {
  version = 2
  fn upgrade(take old: Text) -> Owner { Owner { worker: old, first_change: none } }
}

pub type Batches { pub readonly open: Map<Text, Batch>, owners: Map<Text, Owner> }
  // A batch holds every key that it has changed.
  // allow(slow-guard): the loops visit each change once.
  claim every worker, batch in @open {
    every at, change in batch.changes {
      @owners.get(change.key) is some(owner)
        and owner.worker == worker
        and if owner.first_change is some(first) { first <= at }
    }
  }

  // A key is held only for a change that's still in its batch.
  claim every key, owner in @owners {
    if owner.first_change is some(first) {
      @open.get(owner.worker) is some(batch)
        and first < batch.changes.size
        and batch.changes[first].key == key
    }
  }

pub Batches is Bytes { is_saved = true }

// Whichever batch is rolled back, it has no key to undo that another open batch has changed.
pub proof fn no_key_is_shared(batches: Batches, first: Text, second: Text) {
  require first != second and batches.open.has(first) and batches.open.has(second)
  claim every mine in batches.open[first].changes {
    every theirs in batches.open[second].changes { mine.key != theirs.key }
  }
}

// Whether every batch but this worker's is as it was.
pub spec fn Batches.keeps_others(self, before: Batches, worker: Str) -> Bool {
  every other: Text {
    other == worker or @open.get(other) == before.open.get(other)
  }
}

// Whether the only difference is that the worker's batch has gained this change.
pub spec fn Batches.has_added(self, before: Batches, worker: Str, change: Change) -> Bool {
  @keeps_others(before, worker)
    and (before.open.get(worker), @open.get(worker)) is (some(earlier), some(now))
    and now.changes == earlier.changes + [change]
    and now.undone == 0
}

// Whether the only difference is that one more of the worker's changes has been undone.
pub spec fn Batches.has_undone_one(self, before: Batches, worker: Str) -> Bool {
  @keeps_others(before, worker)
    and (before.open.get(worker), @open.get(worker)) is (some(earlier), some(now))
    and now.changes == earlier.changes
    and now.undone == earlier.undone + 1
}

// Whether the only difference is that the worker's batch has lost its newest change.
pub spec fn Batches.has_taken_back(self, before: Batches, worker: Str) -> Bool {
  @keeps_others(before, worker)
    and (before.open.get(worker), @open.get(worker)) is (some(earlier), some(now))
    and earlier.changes.size > 0
    and now.changes == earlier.changes[..earlier.changes.size - 1]
    and now.undone == 0
}

pub fn Batches.new() -> Batches { Batches { open: Map(), owners: Map() } }

// Returns the worker that holds the key, unless it's free or is this worker's own.
pub fn Batches.rival(self, worker: Str, key: Str) -> Str? {
  from self

  owner = try @owners.get(key)
  if owner.worker == worker { none } else { owner.worker }
}

pub fn Batches.begin(edit self, worker: Str) {
  require not @open.has(worker)

  @open[worker] = Batch {}
}

pub fn Batches.add_change(edit self, worker: Str, take change: Change) {
  require @open.has(worker) and @open[worker].undone == 0
  require @rival(worker, change.key) is none
  claim (old @owners).has(change.key) or @owners[change.key].first_change is not none

  edit changes = @open[worker].changes
  _ = @owners.get_or_insert(change.key, Owner { worker, first_change: changes.size })
  changes.push(change)
}

// Returns the newest change that hasn't been rolled back.
pub fn Batches.next_to_undo(self, worker: Str) -> Change? {
  require @open.has(worker)
  claim if result is some(change) { @open[worker].changes.has(change) }
  claim if result is some(change) {
    change == @open[worker].changes[@open[worker].changes.size - 1 - @open[worker].undone]
  }

  claim (result is none) == (@open[worker].undone == @open[worker].changes.size)

  batch = @open[worker]
  batch.changes.get(batch.left_to_undo() - 1)
}

pub fn Batches.mark_undone(edit self, worker: Str) {
  require @open.has(worker)

  @open[worker].undone += 1
}

// Forgets the newest change. Its key stays held if the batch has an earlier change to it, or a
// rollback of that one could wipe out another worker's value.
pub fn Batches.take_back(edit self, worker: Str) {
  require @open.has(worker) and @open[worker].undone == 0 and @open[worker].changes.size > 0

  spec key = (old @open)[worker].changes[(old @open)[worker].changes.size - 1].key
  claim if (old @owners)[key].first_change is not none {
    @owners.has(key) == any left in @open[worker].changes { left.key == key }
  }

  edit changes = @open[worker].changes
  change = changes.pop() else panic("the batch has a change")
  if @owners[change.key].first_change == changes.size { _ = @owners.swap_remove(change.key) }
}

// Ends the batch, and frees its keys.
pub fn Batches.finish(edit self, worker: Str) {
  require @open.has(worker)

  batch = @open.swap_remove(worker) else panic("the batch is open")
  for change in batch.changes { _ = @owners.swap_remove(change.key) }
}
