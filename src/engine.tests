import system { FakeDisk }
import ./helpers { Transcript }
import ./opening { create, open_folder, open_to_write }
import ./sizing { Sizing }

with Trace = Transcript {}, Fs, Disk, FileInfo, FileControl = FakeDisk.new()

// With a key of one letter, this fills exactly half a page.
const half_page = "v".repeat(73)

// Returns the folder of an empty tree.
fn new_tree() -> io.Folder {
  create("db", Layout { page_size: 256 })
  open_folder("db")
}

// Opens a batch that gives each of the keys the same value.
fn Engine.start(edit self, worker: Str, keys: Str, value: Str? = half_page) {
  @begin(worker)
  for key in keys.words() { @set(worker, key, value) }
}

fn Engine.save(edit self, worker: Str, keys: Str, value: Str? = half_page) {
  @start(worker, keys, value)
  @commit(worker)
}

// Lists each leaf's number and keys.
fn Engine.leaves(edit self) -> Text {
  var leaves = List<Text>()
  _ = survey_pages(edit self, (position, found) => if found is :leaf(leaf) {
    leaves.push("{position.id}:{leaf.entries.map(entry => entry.key).join("")}")
  })

  leaves.join(" ")
}

fn undo_lines() -> List<Text> { Trace.lines.filter(line => line.starts_with("undo")) }

test "undo follows a key that another batch's split has moved" {
  db = new_tree()
  var engine = open_to_write(db)
  engine.start("ann", "a c")
  engine.start("bob", "d")
  expect engine.leaves() == "1:a 2:cd"

  engine.roll_back("ann")
  expect engine.leaves() == "1: 2:d"
  expect undo_lines() == [
    "undo ann c: original page 1 now covers [..c), so search from the root",
    "undo ann c: removed from page 2, found by search",
    "undo ann a: removed from its original page 1, where the key still belongs and the change fits",
  ]
}

test "a split outlives the batch that caused it" {
  db = new_tree()
  var engine = open_to_write(db)
  engine.start("ann", "a b c")
  engine.roll_back("ann")
  expect engine.leaves() == "1: 2:"
}

test "undo follows a key whose page another batch has merged away" {
  db = new_tree()
  var engine = open_to_write(db)
  engine.save("bob", "a b c")
  engine.start("ann", "c", "short")
  engine.save("bob", "b", none)
  expect engine.leaves() == "1:ac"

  engine.roll_back("ann")
  expect engine.get("bob", "c") == half_page
  expect undo_lines() == [
    "undo ann c: original page 2 was freed by a merge, so search from the root",
    "undo ann c: restored on page 1, found by search",
  ]
}

test "undo doesn't touch an original page that has become a branch" {
  db = new_tree()
  var engine = open_to_write(db)
  engine.save("bob", "a b c")
  engine.start("ann", "c", none)
  engine.save("bob", "b", none)
  engine.save("bob", "x y")

  engine.roll_back("ann")
  expect engine.leaves() == "1:ac 3:xy"
  expect undo_lines()[0]
    == "undo ann c: original page 2 is no longer a leaf, so search from the root"
}

test "undo splits a page whose room another batch has taken" {
  db = new_tree()
  var engine = open_to_write(db)
  engine.save("bob", "a c")
  engine.start("ann", "c", none)
  engine.save("bob", "b")

  engine.roll_back("ann")
  expect engine.leaves() == "1:a 2:bc"
  expect undo_lines() == [
    "undo ann c: original page 1 has no room for the old value, so search from the root",
    "undo ann c: restored on page 2, found by search",
  ]
}

test "nobody else reads or changes a key that an open batch has changed" {
  db = new_tree()
  var engine = open_to_write(db)
  engine.save("ann", "a", "first")
  engine.start("ann", "a", each(none, some("second")))
  engine.begin("bob")
  expect engine.get("bob", "a") fails Refusal.held_by("ann")
  expect engine.set("bob", "a", "mine") fails Refusal.held_by("ann")

  engine.roll_back("ann")
  expect engine.get("bob", "a") == "first"
}

test "a key is held until the batch's first change to it is taken back" {
  db = new_tree()
  var engine = open_to_write(db)
  engine.save("bob", "a", "first")
  engine.start("ann", "b a", "second")
  engine.set("ann", "a", each(none, some("third")))
  expect engine.take_back("ann") == "a"
  expect engine.get("ann", "a") == "second"
  expect engine.get("bob", "a") fails Refusal.held_by("ann")

  expect engine.take_back("ann") == "a"
  expect engine.get("bob", "a") == "first"
  expect engine.get("bob", "b") fails Refusal.held_by("ann")
}

test "the end of a batch leaves alone a key that it took back" {
  db = new_tree()
  var engine = open_to_write(db)
  engine.start("ann", "b a", "slip")
  _ = engine.take_back("ann")
  engine.start("bob", "a", "mine")
  if each(false, true) { engine.commit("ann") } else { engine.abort("ann") }
  expect engine.get("bob", "a") == "mine"
  expect engine.get("ann", "a") fails Refusal.held_by("bob")
}

test "taking back may split a page, but never merges one" {
  db = new_tree()
  var engine = open_to_write(db)
  engine.start("ann", "a c")
  engine.set("ann", "c", none)
  engine.save("bob", "b")
  for leaves in ["1:a 2:bc", "1:a 2:b", "1: 2:b"] {
    _ = engine.take_back("ann")
    expect engine.leaves() == leaves
  }
}

test "a refused step logs nothing" {
  db = new_tree()
  var engine = open_to_write(db)
  engine.begin("ann")
  next_lsn = engine.pager.wal.next_lsn
  expect engine.begin("ann") fails Refusal.already_open
  expect engine.set("ann", "a", none) fails Refusal.no_such_key
  expect engine.set("ann", "k".repeat(17), "") fails Refusal.key_too_long(16)
  expect engine.set("ann", "ab", half_page) fails Refusal.entry_too_large(74)
  expect engine.set("bob", "a", "") fails Refusal.no_batch
  expect engine.take_back("ann") fails Refusal.nothing_to_take_back
  expect engine.take_back("bob") fails Refusal.no_batch
  expect engine.commit("bob") fails Refusal.no_batch
  expect engine.abort("bob") fails Refusal.no_batch
  expect engine.pager.wal.next_lsn == next_lsn
}

test "a page merges once a shorter value leaves it under a quarter full, and no sooner" {
  db = new_tree()
  var engine = open_to_write(db)
  engine.save("ann", "a b c")
  engine.save("ann", "b", none)

  // With its key and its overhead, this value takes exactly a quarter of the page's 160 bytes.
  engine.start("ann", "c", "v".repeat(33))
  expect engine.leaves() == "1:a 2:c"
  engine.set("ann", "c", "v".repeat(32))
  expect engine.leaves() == "1:ac"
}

test "a sparse page isn't merged by a change that doesn't shrink it" {
  db = new_tree()
  var engine = open_to_write(db)
  engine.start("ann", "a b c")
  engine.roll_back("ann")
  engine.start("bob", "a", "short")
  engine.set("bob", "a", each("equal", "longer"))
  expect engine.leaves() == "1:a 2:"
}

// Returns how far the log had grown, and how large its checkpoint was, each time that it was
// started over during this many changes. It's measured just before the change that did it.
fn Engine.checkpoints_during(edit self, changes: Int) -> List<(Int, Int)> {
  var found = List<(Int, Int)>()
  @start("ann", "a", "")
  for _ in 0..changes {
    (growth, checkpoint_size) = (Int(@pager.wal.growth), Int(@pager.wal.checkpoint_size))
    @set("ann", "a", "value")
    if @pager.wal.growth < growth { found.push((growth, checkpoint_size)) }
  }

  found
}

test "the log starts over at its limit, or at the size of its checkpoint if that's more" {
  db = new_tree()
  var engine = open_to_write(db, Sizing { checkpoint_bytes: 1000 })
  checkpoints = engine.checkpoints_during(1000)
  expect checkpoints.count(((_, size)) => size < 1000) >= 2
  expect checkpoints.count(((_, size)) => size > 2000) >= 2
  for (growth, size) in checkpoints {
    expect max(1000, size) - 50 < growth < max(1000, size)  // A change takes under 50 bytes.
  }

  engine.commit("ann")
  expect wal.read(db).records.size < 1000
}

test "the log may grow by twice the pages that it has had to copy, up to a limit" {
  (max_checkpoint_bytes, limit) = each((1 << 20, 2 * 5 * 256), (2000, 2000))
  db = new_tree()
  var engine = open_to_write(db, Sizing { checkpoint_bytes: 1000, max_checkpoint_bytes })
  engine.save("bob", "a b c d e f")
  expect engine.leaves() == "1:a 2:b 4:c 5:d 6:ef"
  engine.checkpoint()

  engine.save("bob", "b c d e")
  checkpoints = engine.checkpoints_during(150).map(((growth, _)) => growth)
  expect limit - 50 < checkpoints[0] < limit
}

// Drops the engine, with its cache and its unsynced log.
fn crash(take _engine: Engine) { Trace.lines = [] }

test "recovery keeps a commit and a split, and undoes the rest" {
  db = new_tree()
  var engine = open_to_write(db)
  engine.start("ann", "a c")
  engine.save("bob", "d")
  crash(engine)
  io.open_to_write("db/log").add("torn")

  engine = open_to_write(db)
  expect engine.leaves() == "1: 2:d"
  expect Trace.lines.join("\n") == """
    recovery: 8 records to redo after the checkpoint at record 3
    recovery: the log ends in an unfinished write of 4 bytes, so drop that
    redo 4: ann begins
    redo 5: whole copy of page 1, in case the page file's is torn
    redo 6: ann puts a on page 1
    redo 7: ann puts c on page 1
    redo 8: bob begins
    redo 9: split page 1: keys from c move to page 2 (finished action)
    redo 10: bob puts d on page 2
    redo 11: bob commits
    recovery: ann has no commit record, so roll it back
    roll back ann: 2 changes to undo
    undo ann c: original page 1 now covers [..c), so search from the root
    undo ann c: removed from page 2, found by search
    undo ann a: removed from its original page 1, where the key still belongs and the change fits
    recovery: done
    """

  crash(engine)
  _ = open_to_write(db)
  expect Trace.lines.is_empty()
}

test "a split survives a crash once its record is synced, and not before" {
  db = new_tree()
  var engine = open_to_write(db)
  engine.start("ann", "a b c")
  is_synced = each(false, true)
  if is_synced { engine.save("bob", "") }
  crash(engine)

  engine = open_to_write(db)
  expect engine.leaves() == if is_synced { "1: 2:" } else { "1:" }
}

test "compact starts no checkpoint, however much it logs" {
  db = new_tree()
  var engine = open_to_write(db, Sizing { checkpoint_bytes: 1, max_checkpoint_bytes: 1 })
  engine.start("ann", "a b c")
  engine.roll_back("ann")
  engine.checkpoint()
  engine.compact()
  expect engine.leaves() == "1:"
  expect engine.pager.wal.growth > engine.pager.wal.checkpoint_size
}

// Moves the two files, and leaves their folder where it is.
fn move_files(from: Path, to: Path) {
  io.make_folders(to)
  for name in ["log", "pages"] { io.rename("{from}/{name}", "{to}/{name}") }
}

test "once its files are moved out, an engine keeps its commits in them, and saves no new log" {
  create("backup", Layout { page_size: 256 })
  backup = (io.read("backup/log"), io.read("backup/pages"))
  db = new_tree()
  var engine = open_to_write(db)
  (has_saved_log, is_restored) = (each(false, true), each(false, true))
  if has_saved_log { engine.save("ann", "a") }

  move_files("db", "old")
  if is_restored { move_files("backup", "db") }
  if has_saved_log { engine.save("ann", "b") } else { engine.start("ann", "b") }
  expect engine.checkpoint() fails io.Error { reason: :changed, .. }

  if is_restored {
    expect (io.read("db/log"), io.read("db/pages")) == backup
  } else {
    expect io.list_names("db").is_empty()
  }

  moved = open_folder("old")
  var reopened = open_to_write(moved)
  expect reopened.leaves() == if has_saved_log { "1:ab" } else { "1:" }
}

test "a torn end is dropped even if nothing else is left to recover" {
  db = new_tree()
  io.open_to_write("db/log").add("torn")
  _ = open_to_write(db)
  expect Trace.lines.any(line => line.contains("unfinished write of 4 bytes"))
  expect wal.read(db).torn_size == 0
}

test "recovery undoes entries that a flush or a checkpoint has put in the page file" {
  db = new_tree()
  var engine = open_to_write(db)
  engine.start("ann", "a c")
  engine.save("bob", "d")
  if each(false, true) { engine.flush() } else { engine.checkpoint() }
  crash(engine)

  engine = open_to_write(db)
  expect engine.leaves() == "1: 2:d"
}

test "a recovery that crashed goes on from its last undo" {
  db = new_tree()
  var engine = open_to_write(db)
  engine.start("ann", "a c")
  engine.save("bob", "d")
  crash(engine)
  expect open_to_write(db, crash_after: 1) fails pager.Crashed {}

  engine = open_to_write(db)
  expect engine.leaves() == "1: 2:d"
  expect Trace.lines.has("roll back ann: 1 change to undo, after 1 undone before the crash")
  expect undo_lines().count(line => line.contains("removed")) == 2
}

test "recovery counts only the changes that weren't taken back" {
  db = new_tree()
  var engine = open_to_write(db)
  engine.start("ann", "a b c", "draft")
  if each(false, true) { engine.checkpoint() }
  _ = engine.take_back("ann")
  engine.save("bob", "c", "kept")
  crash(engine)
  expect open_to_write(db, crash_after: 1) fails pager.Crashed {}
  expect Trace.lines.any(line => line.ends_with(": ann takes back c on page 1"))
  expect Trace.lines.has("roll back ann: 2 changes to undo")

  engine = open_to_write(db)
  expect Trace.lines.has("roll back ann: 1 change to undo, after 1 undone before the crash")
  expect engine.leaves() == "1:c" and engine.active_workers().is_empty()
  expect engine.get("cy", "c") == "kept"
}
