// How each command opens its tree. A writer locks the folder for itself. Readers share the lock,
// and trade it for the exclusive one only to recover the tree.
import io
import ./engine { Engine }
import ./history { History }
import ./page { Layout }
import ./page_file { PageFile }
import ./pager { RecordCount }
import ./reader { Reader }
import ./sizing { Sizing }
import ./wal

// How long a reader waits for the exclusive lock before it looks at the log again.
const recheck_interval = 50ms

// A command looks its folder's name up just once, since the name may come to mean another tree.
// Whatever it opens there borrows the folder. The slash is for messages, which name it as "db/".
pub fn open_folder(path: Path) -> io.Folder { io.Folder.open_to_edit("{path}/") }

pub fn create(path: Path, layout: Layout) {
  io.make_folders(path)
  folder = open_folder(path)
  lock = folder.lock()
  if has_tree(folder) { fail io.error(path, :exists) }
  pager.create(folder, layout)
  _engine = start_engine(folder, lock)
}

// A log that has never been recovered doesn't count. A `create` that was cut short left it, and a
// power cut could still take it away.
fn has_tree(folder: io.Folder) -> Bool {
  page_file.exists(folder) or (wal.exists(folder) and wal.read(folder).checkpoint.page_count > 0)
}

// Waits until no other command has the tree open, and recovers if that's needed.
pub fn open_to_write(
  folder: io.Folder,
  sizing: Sizing = Sizing {},
  crash_after: RecordCount? = none,
) -> Engine {
  claim if succeeds { result.batches.open.is_empty() and start_engine returned _ }
  claim before start_engine(_, _, _, _) { took_exclusive_lock() }

  lock = folder.lock()
  start_engine(folder, lock, sizing, crash_after)
}

// Recovers if that's needed, and closes the tree again.
pub fn recover(path: Path, crash_after: RecordCount? = none) {
  folder = open_folder(path)
  _engine = open_to_write(folder, crash_after: crash_after)
}

// Waits until no writer has the tree open, and recovers if the last one didn't finish.
pub fn open_to_read(path: Path) -> Reader {
  claim if succeeds { reader_if_clean returned some(_) }

  // It changes the files only by a recovery that it has found a need for, under the exclusive lock.
  claim never uses files except [files.read, open_folder, io.Folder.lock, start_engine]
  claim before start_engine(_, _, _, _) { reader_if_clean returned none and took_exclusive_lock() }

  // It never waits long for a lock that another reader could be keeping from it.
  claim before io.Folder.lock(_, wait, is_shared) { is_shared or wait < 1s }

  folder = open_folder(path)
  var waited = 0s
  loop {
    if take reader_if_clean(folder) is some(reader) { return reader }

    // This wait has to be short. Another command may recover the tree meanwhile, and its readers
    // then keep the shared lock for as long as they like.
    lock = folder.lock(recheck_interval) catch io.Error { reason: :busy, .. } {
      waited += recheck_interval
      if waited == 10s { report_long_wait(folder) }
      continue
    }

    // A run may come and crash as soon as this is dropped, so the log is looked at again.
    _engine = start_engine(folder, lock)
  }
}

// Returns none, and gives the shared lock up again, if the tree needs recovery.
fn reader_if_clean(folder: io.Folder) -> Reader? {
  // The log has nothing to redo or undo, and the page file goes with it.
  claim if succeeds and result is not none {
    any wal.read_if_clean(_) returned some(found) {
      found.records.is_empty()
        and found.checkpoint.batches.open.is_empty()
        and any PageFile.check_against(_, history) returned _ { identical(history, found) }
    }
  }

  claim before io.Folder.lock(_, _, is_shared) { is_shared }
  claim before wal.read_if_clean(_) { io.Folder.lock returned _ }

  lock = folder.lock(shared: true)
  history = try wal.read_if_clean(folder)
  Reader.new(page_file.open_read_only(folder, history), lock)
}

// Shows the log as it is, without recovering. It keeps the shared lock until `show` returns.
pub fn show_log(path: Path, show: fn(History)) {
  folder = open_folder(path)
  _lock = folder.lock(shared: true)
  show(wal.read(folder))
}

// The caller hands over the folder's exclusive lock. Starting an Engine recovers the tree.
fn start_engine(
  folder: io.Folder,
  take lock: io.Lock,
  sizing: Sizing = Sizing {},
  crash_after: RecordCount? = none,
) -> Engine {
  claim if succeeds { result.batches.open.is_empty() }

  // The Engine is given the log that was read.
  claim if succeeds {
    any pager.open(_, _) returned (_, found) {
      any Engine.new(_, given, _) returned _ { identical(given, found) }
    }
  }

  var (pages, history) = pager.open(folder, sizing)
  if crash_after is some(count) { pages.crash_after(count) }
  Engine.new(pages, history, lock)
}

// Whether the latest lock that was asked for is an exclusive one, and was granted.
spec fn took_exclusive_lock() -> Bool {
  last io.Folder.lock(_, _, is_shared) returned _ and not is_shared
}

// Says what `io.lock` does after 10 s, which it leaves out if the wait has a limit.
fn report_long_wait(folder: io.Folder) {
  var line: LogLine = "waiting for the lock on {folder.name}: end the run that has it."
  line.add(" If that's this run, it has to unlock first.")
  line.add(" On WASI, a crash may have left a file beside it that ends in .saving~, so remove that")
  Log.line(line)
}
