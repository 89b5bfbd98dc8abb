// Readers share the tree's lock, and trade it for the exclusive one only to recover the tree.
part of engine

const recheck_interval = 50ms

// The committed entries, which stay as they are until this is dropped. It can't change them.
pub type Reader { engine: Engine }

// Waits until no Engine has the folder open, and recovers if the last one didn't finish.
pub fn open_to_read(folder: Path) -> Reader {
  claim if succeeds { read_if_clean returned some(_) }

  // It changes the files only by a recovery that it has found a need for, under the exclusive lock.
  claim never uses files except [files.read, io.lock, open_locked]
  claim before open_locked(_, _, _) { read_if_clean returned none and took_exclusive_lock() }

  // It never waits long for a lock that another reader could be keeping from it.
  claim before io.lock(_, wait, is_shared) { is_shared or wait < 1s }

  var waited = 0s
  loop {
    if read_if_clean(folder) is some(reader) { return reader }

    // This wait has to be short. Another command may recover the tree meanwhile, and its readers
    // then keep the shared lock for as long as they like.
    lock = io.lock("{folder}/", recheck_interval) catch io.Error { reason: :busy, .. } {
      waited += recheck_interval
      if waited == 10s { report_long_wait("{folder}/") }
      continue
    }

    // A run may come and crash as soon as this lock is dropped, so the log is looked at again.
    _engine = open_locked(folder, lock, Settings {})
  }
}

// Returns none if the tree needs recovery.
fn read_if_clean(folder: Path) -> Reader? {
  // The log has nothing to redo or undo, and the page file goes with it.
  claim if succeeds and result is not none {
    any wal.open(_, _) returned (_, found) {
      found.records.is_empty()
        and found.checkpoint.batches.open.is_empty()
        and any PageFile.check_against(_, history) returned _ { identical(history, found) }
    }
  }

  claim before io.lock(_, _, is_shared) { is_shared }
  claim before pager.open_if_clean(_, _) { io.lock returned _ }

  lock = io.lock("{folder}/", shared: true)
  pages = try pager.open_if_clean(folder, default_cache_pages)
  Reader { engine: Engine { pager: pages, batches: Batches.new(), lock } }
}

// Says what `io.lock` does after 10 s, which it leaves out if the wait has a limit.
fn report_long_wait(path: Path) {
  var line: LogLine = "waiting for the lock on {path}: end the run that has it."
  line.add(" If that's this run, it has to unlock first.")
  line.add(" On WASI, a crash may have left a file beside it that ends in .saving~, so remove that")
  Log.line(line)
}

pub fn Reader.lookup(edit self, key: Str) -> Text? { @engine.lookup(key) }

pub fn Reader.scan(edit self, range: KeyRange, visit: fn(Str, Str)) { @engine.scan(range, visit) }

pub fn Reader.survey(edit self, visit: fn(Position, Page)) -> Summary { @engine.survey(visit) }
