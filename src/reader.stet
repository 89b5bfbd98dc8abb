// Readers share the tree's lock, and trade it for the exclusive one only to recover the tree.
part of engine

const recheck_interval = 50ms

// The committed entries, which stay as they are until this is dropped. It can't change them.
pub type Reader { engine: Engine }

// Waits until no Engine has the folder open, and recovers if the last one didn't finish.
pub fn open_to_read(path: Path) -> Reader {
  // The log has nothing to redo or undo, and the page file goes with it.
  claim if succeeds {
    any lock_if_clean(_) returned some((_, _, found)) {
      any PageFile.check_against(_, history) returned _ { identical(history, found) }
    }
  }

  // It changes the files only by a recovery that it has found a need for, under the exclusive lock.
  claim never uses files except [files.read, open_folder, io.Folder.lock, open_locked]
  claim before open_locked(_, _, _, _) { lock_if_clean returned none and took_exclusive_lock() }

  // It never waits long for a lock that another reader could be keeping from it.
  claim before io.Folder.lock(_, wait, is_shared) { is_shared or wait < 1s }

  var folder = open_folder(path), waited = 0s
  loop {
    if take lock_if_clean(folder) is some((lock, log, history)) {
      pages = pager.open_to_read(folder, log, history, Sizing {})
      return Reader { engine: Engine { pager: pages, batches: Batches.new(), lock } }
    }

    // This wait has to be short. Another command may recover the tree meanwhile, and its readers
    // then keep the shared lock for as long as they like.
    lock = folder.lock(recheck_interval) catch io.Error { reason: :busy, .. } {
      waited += recheck_interval
      if waited == 10s { report_long_wait("{path}/") }
      continue
    }

    // A run may come and crash as soon as this lock is dropped, so the log is looked at again.
    folder = open_locked(folder, lock).into_folder()
  }
}

// Returns the shared lock and the log, or none if the tree needs recovery.
fn lock_if_clean(folder: io.Folder) -> (io.Lock, LogFile, History)? {
  claim if succeeds and result is some((_, _, history)) {
    history.records.is_empty()
      and history.checkpoint.batches.open.is_empty()
      and any wal.open(_) returned (_, found) { identical(history, found) }
  }

  claim before io.Folder.lock(_, _, is_shared) { is_shared }
  claim before wal.open_if_clean(_) { io.Folder.lock returned _ }

  lock = folder.lock(shared: true)
  (log, history) = try wal.open_if_clean(folder)
  (lock, log, history)
}

// Says what `io.lock` does after 10 s, which it leaves out if the wait has a limit.
fn report_long_wait(path: Path) {
  var line: LogLine = "waiting for the lock on {path}: end the run that has it."
  line.add(" If that's this run, it has to unlock first.")
  line.add(" On WASI, a crash may have left a file beside it that ends in .saving~, so remove that")
  Log.line(line)
}

pub fn Reader.lookup(edit self, key: Str) -> Text? { @engine.lookup(key) }

pub fn Reader.scan(edit self, range: KeyRange, visit: fn(Str, Str)) { @engine.scan(range, visit) }

pub fn Reader.survey(edit self, visit: fn(Position, Page)) -> Summary { @engine.survey(visit) }
