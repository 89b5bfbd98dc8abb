// Readers share the tree's lock, and trade it for the exclusive one only to recover the tree.
part of engine

const recheck_interval = 50ms

// The committed entries, which stay as they are until this is dropped. It can't change them.
pub type Reader { pages: CachedFile, lock: io.Lock }

type CachedFile { file: PageFile, cache: Lru<PageId, Page> }

CachedFile is PageSource {
  fn fetch(edit self, id: PageId) -> Page {
    if @cache.get(id) is some(cached) { return cached }
    page = @file.read(id)
    _ = @cache.put(id, page, weight: 0)
    page
  }
}

// The caller hands over the folder's shared lock, and a page file that needs no recovery.
pub fn Reader.new(take file: PageFile, take lock: io.Lock) -> Reader {
  Reader { pages: CachedFile { file, cache: Lru.new(default_cache_pages, max_weight: 0) }, lock }
}

// Waits until no Engine has the folder open, and recovers if the last one didn't finish.
pub fn open_to_read(path: Path) -> Reader {
  // The log has nothing to redo or undo, and the page file goes with it.
  claim if succeeds {
    any lock_if_clean(_) returned some((_, found)) {
      any PageFile.check_against(_, history) returned _ { identical(history, found) }
    }
  }

  // It changes the files only by a recovery that it has found a need for, under the exclusive lock.
  claim never uses files except [files.read, open_folder, io.Folder.lock, open_locked]
  claim before open_locked(_, _, _, _) { lock_if_clean returned none and took_exclusive_lock() }

  // It never waits long for a lock that another reader could be keeping from it.
  claim before io.Folder.lock(_, wait, is_shared) { is_shared or wait < 1s }

  var folder = open_folder(path), waited = 0s
  loop {
    if take lock_if_clean(folder) is some((lock, history)) {
      return Reader.new(page_file.open_read_only(folder, history), lock)
    }

    // This wait has to be short. Another command may recover the tree meanwhile, and its readers
    // then keep the shared lock for as long as they like.
    lock = folder.lock(recheck_interval) catch io.Error { reason: :busy, .. } {
      waited += recheck_interval
      if waited == 10s { report_long_wait("{path}/") }
      continue
    }

    // A run may come and crash as soon as this lock is dropped, so the log is looked at again.
    folder = open_locked(folder, lock).into_folder()
  }
}

// Returns the shared lock and the log, or none if the tree needs recovery.
fn lock_if_clean(folder: io.Folder) -> (io.Lock, History)? {
  claim if succeeds and result is some((_, history)) {
    history.records.is_empty()
      and history.checkpoint.batches.open.is_empty()
      and any wal.open(_) returned (_, found) { identical(history, found) }
  }

  claim before io.Folder.lock(_, _, is_shared) { is_shared }
  claim before wal.read_if_clean(_) { io.Folder.lock returned _ }

  lock = folder.lock(shared: true)
  (lock, try wal.read_if_clean(folder))
}

// Says what `io.lock` does after 10 s, which it leaves out if the wait has a limit.
fn report_long_wait(path: Path) {
  var line: LogLine = "waiting for the lock on {path}: end the run that has it."
  line.add(" If that's this run, it has to unlock first.")
  line.add(" On WASI, a crash may have left a file beside it that ends in .saving~, so remove that")
  Log.line(line)
}

pub fn Reader.lookup(edit self, key: Str) -> Text? { tree.get(edit @pages, key) }

pub fn Reader.scan(edit self, range: KeyRange, visit: fn(Str, Str)) {
  tree.scan(edit @pages, range, visit)
}

pub fn Reader.survey(edit self, visit: fn(Position, Page)) -> Summary {
  survey.walk(edit @pages, visit)
}
