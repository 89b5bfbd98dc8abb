// The write-ahead log. Each sync adds one frame, which is stamped with its first record's number.
// So a crash can tear only the last frame, and a bad frame with a good one after it is damage.
import bytes
import file_details
import io
import ./damage { Damage }
import ./frame { Frame }
import ./page { PageId }
import ./record { Checkpoint, Record }

// A log sequence number. Records are numbered from 1, and the count goes on from log to log.
pub type Lsn = Size

pub data Logged { lsn: Lsn, record: Record }

// What a log held when it was opened. `records` are those after the checkpoint, and `torn_size` is
// the number of bytes that an unfinished write left at the end.
pub data History {
  checkpoint: Checkpoint,
  checkpoint_lsn: Lsn,
  records: List<Logged>,
  torn_size: Size,
}

// Whether the page file alone holds exactly the committed entries.
pub fn History.is_clean(self) -> Bool {
  @records.is_empty() and @checkpoint.batches.open.is_empty() and @torn_size == 0
}

// The number of the first record that the log doesn't have.
pub fn History.next_lsn(self) -> Lsn { @checkpoint_lsn + 1 + @records.size }

// Returns the pages that the records hold in full.
pub fn History.imaged_pages(self) -> Set<PageId> {
  claim every id in result {
    any logged in @records {
      any image in logged.record.images() { image.id == id }
    }
  }

  var ids = Set<PageId>()
  for logged in @records {
    for image in logged.record.images() { ids.add(image.id) }
  }

  ids
}

// A run adds only to a file that it has saved itself. An earlier run's may have a torn end, or
// bytes that read back though their sync failed, so its whole frames are `unsaved` until copied.
// `replaces` is the file that the next sync may replace, or none for a new tree.
type Storage = unsaved(frames: List<u8>, replaces: io.File?) | saved(io.File)

const file_name = "log"

pub type Wal {
  folder: read io.Folder,
  storage: Storage = :unsaved([], none),
  buffer: List<u8> = [],  // the records of the next frame
  buffer_lsn: Lsn = 1,    // the number of the first of those
  pub readonly next_lsn: Lsn = 1,
  pub readonly synced_below: Lsn = 0,  // every record before this one is on the disk
  pub readonly growth: Size = 0,       // the bytes added since the checkpoint
  pub readonly checkpoint_size: Size = 0,
}

// Returns a log that has no file until its first sync.
pub fn Wal.new(folder: io.Folder, take checkpoint: Checkpoint) -> Wal {
  var wal = Wal { folder }
  wal.start_over(checkpoint)
  wal
}

pub fn exists(folder: io.Folder) -> Bool { folder.exists(file_name) }

// Returns none if there's something to recover. That's quick to ask, however many records there
// are.
pub fn read_if_clean(folder: io.Folder) -> History? {
  if not may_be_clean(folder.open(file_name)) { return none }
  history = read(folder)
  if history.is_clean() { history } else { none }
}

// A checkpoint with no batches takes far less than this.
const max_clean_size = 1024

// A longer log is clean only if all that follows its checkpoint is empty frames. Earlier releases
// kept any number of those.
fn may_be_clean(file: io.File) -> Bool {
  start = file.read_exact(0, max_clean_size) else return true
  first = frame.decode(start) else return false
  empty = Frame { stamp: first.stamp + 1, payload: [] }.encode()
  var rest = file.reader(at: first.size())
  while rest.fill(empty.size) > 0 {
    if not rest.buffered().starts_with(empty) { return false }
    rest.skip(empty.size)
  }

  true
}

pub fn read(folder: io.Folder) -> History { parse(folder.open(file_name).read_all()).0 }

// Reads the log, to go on with it.
pub fn open(folder: io.Folder) -> (Wal, History) {
  file = folder.open(file_name)
  var stored = file.read_all()
  (history, records_end) = parse(stored)

  // A run's first sync adds a frame even if it has no records, so empty ones would pile up.
  stored.truncate(records_end)
  next_lsn = history.next_lsn()
  (Wal { folder, storage: :unsaved(stored, file), buffer_lsn: next_lsn, next_lsn }, history)
}

// Adds a record in memory. A crash loses it unless it has been synced.
pub fn Wal.append(edit self, record: Record) -> Lsn {
  claim @next_lsn == old @next_lsn + 1 and @synced_below == old @synced_below

  start = @buffer.size
  bytes.encode_to(record, edit @buffer)
  @growth += @buffer.size - start
  @next_lsn += 1
  @next_lsn - 1
}

// Drops every record. The next sync replaces the file, all at once.
pub fn Wal.start_over(edit self, take checkpoint: Checkpoint) {
  @storage = match replace(edit @storage, :unsaved([], none)) {
    :unsaved(_, file) => :unsaved([], file)
    :saved(file) => :unsaved([], file)
  }

  @buffer = bytes.encode(Record.checkpoint(checkpoint))
  @buffer_lsn = @next_lsn
  @next_lsn += 1
  @growth = 0
  @checkpoint_size = @buffer.size
}

pub fn Wal.sync(edit self) {
  claim @next_lsn == old @next_lsn
  claim if succeeds { @synced_below == @next_lsn }
  claim if @synced_below != old @synced_below {
    io.File.sync returned _ or io.Folder.save returned _
  }

  // What's synced ends with a frame of the records that were waiting.
  claim before Frame.encode(unwritten) {
    unwritten.stamp == old @buffer_lsn and unwritten.payload == old @buffer
  }

  claim before io.File.sync(_) {
    any io.File.add(_, written) returned _ { ends_with_frame(written) }
  }

  claim before io.Folder.save(_, _, written, _, is_durable) {
    is_durable and ends_with_frame(written)
  }

  if @synced_below == @next_lsn { return }
  framed = Frame { stamp: @buffer_lsn, payload: @buffer }.encode()
  match @storage {
    :saved(file) => {
      file.add(framed)
      file.sync()
    }
    :unsaved(frames, replaces) => {
      if replaces is some(file) { check_in_place(@folder, file) }
      @folder.save(file_name, frames + framed)
      @storage = :saved(@folder.open_to_write(file_name, create: false))
    }
  }

  @buffer.clear()
  @buffer_lsn = @next_lsn
  @synced_below = @next_lsn
}

// Fails if the log has been moved out of its folder, where another tree's may have taken its place.
fn check_in_place(folder: io.Folder, log: io.File) {
  own = file_details.metadata_of(log)
  if file_details.metadata_in(folder, file_name) is some(found) and found.is_same_file(own) {
    return
  }

  fail folder.error(file_name, :changed)
}

spec fn ends_with_frame(written: [u8]) -> Bool {
  any Frame.encode(_) returned framed { written.ends_with(framed) }
}

// Also returns the end of the last frame that has records.
fn parse(stored: [u8]) -> (History, Size) {
  first = frame.decode(stored) else fail Damage.log(0)
  var records = List<Logged>(), end = 0, records_end = 0
  while frame.decode(stored[end..]) is some(next) and next.stamp == first.stamp + records.size {
    var at = 0
    while at < next.payload.size {
      record = bytes.try_decode_at<Record>(next.payload, edit at) else fail Damage.log(end)
      records.push(Logged { lsn: first.stamp + records.size, record })
    }

    end += next.size()
    if not next.payload.is_empty() { records_end = end }
  }

  if has_later_frame(stored[end..], first.stamp + records.size) { fail Damage.log(end) }
  if records.is_empty() { fail Damage.log(0) }
  :checkpoint(checkpoint) = records.remove(0).record else fail Damage.log(0)
  torn_size = stored.size - end
  (History { checkpoint, checkpoint_lsn: first.stamp, records, torn_size }, records_end)
}

// A frame with a lower stamp doesn't count, since a power cut can expose an old log's blocks.
fn has_later_frame(rest: [u8], next_lsn: Lsn) -> Bool {
  for at in 0..rest.size {
    stamp = frame.peek_stamp(rest[at..]) else continue
    is_plausible = next_lsn <= stamp <= next_lsn + at
    if is_plausible and frame.decode(rest[at..]) is not none { return true }
  }

  false
}
