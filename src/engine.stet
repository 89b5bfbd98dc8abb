// Batches of changes to the shared tree, which commit or roll back as a whole. After any failure
// but a Refusal, drop the Engine and open it again.
import io
import ./batches { Batch, Batches, Change }
import ./history { History, Logged }
import ./page { Layout }
import ./page_source { PageSource }
import ./pager { Pager }
import ./record { Record, Write }
import ./trace { Trace }
import ./tree
import ./undo
import ./wal { Wal }

// Why a step wasn't taken. Nothing has changed, and an open batch stays open.
pub type Refusal =
  | no_batch
  | already_open
  | held_by(worker: Text)
  | no_such_key
  | nothing_to_take_back
  | step_was_refused  // the one that an `undo` answers
  | key_too_long(max_size: Int)
  | entry_too_large(max_size: Int)

pub type Engine { pager: Pager, pub readonly batches: Batches, lock: io.Lock }

// Recovers if the log calls for it. The Engine keeps the tree's exclusive lock until it's dropped.
pub fn Engine.new(take pager: Pager, history: History, take lock: io.Lock) -> Engine {
  from pager
  claim if succeeds { result.batches.open.is_empty() }

  // Recovery is skipped only if the log has nothing to redo or undo, and it starts from the batches
  // that were open at the checkpoint.
  claim if succeeds {
    (history.records.is_empty() and history.checkpoint.batches.open.is_empty())
      or any Engine.recover(_, given) returned _ { identical(given, history) }
  }

  claim before Engine.recover(opened, given) { identical(opened.batches, given.checkpoint.batches) }

  var engine = Engine { pager, batches: history.checkpoint.batches, lock }
  if not history.is_clean() { engine.recover(history) }
  engine
}

// Repeats all that was logged, committed or not, so that each page is as it was at the crash. Then
// the batches that are still open can be rolled back in the usual way.
fn Engine.recover(edit self, history: History) {
  claim if succeeds { @batches.open.is_empty() }

  // Each record is redone once, in order, before any batch is rolled back.
  claim before Engine.redo(_, logged) { history.records.get(Engine.redo.calls.size) == logged }
  claim before Engine.roll_back(_, _) { Engine.redo.calls.size == history.records.size }
  claim if succeeds {
    Engine.redo.calls.size == history.records.size and Engine.redo never failed
  }

  Trace.note(:recovery(history.checkpoint_lsn, history.records.size))
  if history.torn_size > 0 { Trace.note(:torn_log(history.torn_size)) }
  for logged in history.records { @redo(logged) }

  workers = @active_workers()
  for at, worker in workers {
    invariant every other, _ in @batches.open { workers[at..].has(other) }

    Trace.note(:uncommitted(worker))
    @roll_back(worker)
  }

  @pager.checkpoint(@batches)
  Trace.note(:recovered)
}

fn Engine.redo(edit self, logged: Logged) {
  // The pages and the batches both get the record, so one that committed is no longer open.
  claim if succeeds {
    any Pager.apply(_, lsn, record) returned _ { lsn == logged.lsn and record == logged.record }
  }

  claim if succeeds { follows(old @batches, logged.record, @batches) }

  Trace.note(:redo(logged))
  @pager.apply(logged.lsn, logged.record)
  @track(logged.record)
}

pub fn Engine.begin(edit self, worker: Str) {
  if @batches.open.has(worker) { fail Refusal.already_open }
  @log(:begin(worker))
}

// Returns the worker's own uncommitted value, or else the committed one. It needs no open batch.
pub fn Engine.get(edit self, worker: Str, key: Str) -> Text? {
  claim identical(@batches, old @batches)
  claim if succeeds {
    any tree.get(_, asked) returned found { asked == key and found == result }
  }

  if @batches.rival(worker, key) is some(rival) { fail Refusal.held_by(rival) }
  tree.get(edit @pager, key)
}

// Gives the key a value, or deletes it if the value is none.
pub fn Engine.set(edit self, worker: Str, key: Str, value: Str?) {
  // It logs one change, with the value that the key had until then.
  claim if succeeds { Engine.log.calls.size == 1 and Engine.log returned _ }
  claim before Engine.log(_, record) {
    record is :update(who, change, after)
      and who == worker
      and change.key == key
      and after == value
      and (any Engine.get(_, _, asked) returned found { asked == key and found == change.before })
      and any tree.make_room(_, asked, _) returned found { asked == key and found == change.page }
  }

  if not @batches.open.has(worker) { fail Refusal.no_batch }
  if value is some(text) { check_size(@pager.layout, key, text) }
  before = @get(worker, key)
  if before is none and value is none { fail Refusal.no_such_key }

  leaf = tree.make_room(edit @pager, key, value)
  has_shrunk = page.entry_space(key, value) < page.entry_space(key, before)
  @log(:update(worker, Change { key, before, page: leaf }, value))
  if has_shrunk { tree.merge_sparse(edit @pager, key) }
}

fn check_size(layout: Layout, key: Str, value: Str) {
  if key.size > layout.max_key_size() { fail Refusal.key_too_long(layout.max_key_size()) }
  if key.size + value.size > layout.max_entry_size() {
    fail Refusal.entry_too_large(layout.max_entry_size())
  }
}

pub fn Engine.commit(edit self, worker: Str) {
  // The commit is in the log, and the whole log is on the disk.
  claim if succeeds {
    any Wal.append(_, record) returned _ { record is :commit(who) and who == worker }
  }

  claim if succeeds { @pager.wal.synced_below == @pager.wal.next_lsn }

  if not @batches.open.has(worker) { fail Refusal.no_batch }
  @log(:commit(worker))
  @pager.sync_log()
}

pub fn Engine.abort(edit self, worker: Str) {
  claim if succeeds { Engine.roll_back(_, worker) returned _ }

  if not @batches.open.has(worker) { fail Refusal.no_batch }
  @roll_back(worker)
}

// Undoes the batch's changes, newest first. It may split a page to make room, but never merges.
pub fn Engine.roll_back(edit self, worker: Str) {
  require @batches.open.has(worker)
  claim never uses tree.merge
  claim before Engine.undo(engine, who, change) {
    who == worker and engine.batches.open.get(worker) is some(own) and own.changes.has(change)
  }

  // Each change that's left is undone once, newest first, and only then is the batch ended.
  spec changes = (old @batches).open[worker].changes
  spec left = changes.size - (old @batches).open[worker].undone
  claim before Engine.undo(_, _, change) {
    changes.get(left - 1 - Engine.undo.calls.size) == change
  }

  claim before Engine.log(_, record) {
    if record is :rolled_back(_) { Engine.undo.calls.size == left }
  }

  claim if succeeds { Engine.undo.calls.size == left and Engine.undo never failed }
  claim if succeeds { not @batches.open.has(worker) }
  claim if succeeds { @batches.keeps_others(old @batches, worker) }

  batch = @batches.open[worker]
  Trace.note(:rollback(worker, batch.left_to_undo(), batch.undone))
  while @batches.next_to_undo(worker) is some(change) {
    invariant @batches.open.get(worker) is some(own)
      and own.changes == changes
      and changes.size - own.undone == left - Engine.undo.calls.size

    @undo(worker, change)
  }

  @log(:rolled_back(worker))
}

fn Engine.undo(edit self, worker: Str, change: Change) {
  claim if succeeds { Engine.log returned _ and undo.obstacle returned _ }
  claim Engine.log.calls.size <= 1
  claim if succeeds { @batches.has_undone_one(old @batches, worker) }
  claim before Engine.log(_, record) {
    record is :undo(who, write) and who == worker and is_prepared_undo(change, write)
  }

  write = @prepare_undo(worker, change)
  @log(:undo(worker, write))
}

// Undoes the batch's newest change, and returns its key. The batch stays open.
pub fn Engine.take_back(edit self, worker: Str) -> Text {
  claim never uses tree.merge
  claim if succeeds { @batches.has_taken_back(old @batches, worker) }
  claim if succeeds { Engine.log.calls.size == 1 and Engine.log returned _ }
  claim before Engine.log(_, record) {
    record is :take_back(who, write)
      and who == worker
      and (old @batches).open.get(worker) is some(own)
      and own.changes.last() is some(newest)
      and is_prepared_undo(newest, write)
  }

  if not @batches.open.has(worker) { fail Refusal.no_batch }
  change = @batches.open[worker].changes.last() else fail Refusal.nothing_to_take_back
  write = @prepare_undo(worker, change)
  @log(:take_back(worker, write))
  change.key
}

spec fn is_prepared_undo(change: Change, write: Write) -> Bool {
  any Engine.prepare_undo(_, _, about) returned prepared { about == change and prepared == write }
}

// Returns the write that undoes the change, once its page has room for it.
fn Engine.prepare_undo(edit self, worker: Str, change: Change) -> Write {
  claim identical(@batches, old @batches)
  claim before undo.obstacle(_, judged, about) {
    about == change
      and any PageSource.page(_, id) returned found { id == change.page and found == judged }
  }

  // It has the key's old value, on the original page if the rule allows, and else after a search.
  claim if succeeds {
    undo.obstacle returned _
      and result.key == change.key
      and result.value == change.before
      and if undo.obstacle returned none {
        result.page == change.page
      } else {
        any tree.make_room(_, key, _) returned found { key == change.key and result.page == found }
      }
  }

  original = @pager.page(change.page)
  var leaf = change.page
  if undo.obstacle(@pager.layout, original, change) is some(obstacle) {
    Trace.note(:undo_blocked(worker, change, obstacle))
    leaf = tree.make_room(edit @pager, change.key, change.before)
    Trace.note(:undo_by_search(worker, change, leaf))
  } else {
    Trace.note(:undo_in_place(worker, change))
  }

  Write { page: leaf, key: change.key, value: change.before }
}

// Returns the workers that have a batch open, in order of name.
pub fn Engine.active_workers(self) -> List<Text> { @batches.open.keys().sorted() }

pub fn Engine.compact(edit self) { tree.compact(edit @pager) }
pub fn Engine.flush(edit self) { @pager.flush() }

// Does nothing if nothing has been logged since the last one.
pub fn Engine.checkpoint(edit self) {
  // The new log has all that it takes to undo the open batches.
  claim before Pager.checkpoint(_, batches) { identical(batches, old @batches) }

  if @pager.wal.growth > 0 { @pager.checkpoint(@batches) }
}

fn Engine.log(edit self, record: Record) {
  claim if succeeds { follows(old @batches, record, @batches) }
  claim if succeeds {
    Wal.append(_, record) returned _ and Pager.apply(_, _, record) returned _
  }

  _ = @pager.log(record)
  @track(record)
  if @pager.is_checkpoint_due() { @checkpoint() }
}

// Whether the batches have changed just as the record says.
spec fn follows(before: Batches, record: Record, after: Batches) -> Bool {
  match record {
    :begin(worker) => after.keeps_others(before, worker) and after.open.get(worker) == Batch {}
    :update(worker, change, _) => after.has_added(before, worker, change)
    :undo(worker, _) => after.has_undone_one(before, worker)
    :take_back(worker, _) => after.has_taken_back(before, worker)
    :commit(worker) | :rolled_back(worker) =>
      after.keeps_others(before, worker) and not after.open.has(worker)
    :checkpoint(_) | :image(_) | :action(_, _) => identical(after, before)
  }
}

// Makes a record's change to the open batches.
fn Engine.track(edit self, record: Record) {
  claim follows(old @batches, record, @batches)

  match record {
    :begin(worker) => @batches.begin(worker)
    :update(worker, change, _) => @batches.add_change(worker, change)
    :undo(worker, _) => @batches.mark_undone(worker)
    :take_back(worker, _) => @batches.take_back(worker)
    :commit(worker) | :rolled_back(worker) => @batches.finish(worker)
    :checkpoint(_) | :image(_) | :action(_, _) => {}
  }
}
