// The write-ahead log. Each sync adds one frame of records, and history.stet reads them back.
import bytes
import file_details
import io
import ./frame { Frame }
import ./history { History, Lsn }
import ./record { Checkpoint, Record }

const file_name = "log"

// A run adds only to a file that it has saved itself. An earlier run's may have a torn end, or
// bytes that read back though their sync failed, so the first sync copies its frames to a new one.
pub type Wal {
  folder: read io.Folder,
  file: io.File? = none,      // the last one read or saved, and the only one that may be replaced
  to_copy: List<u8>? = none,  // if the next sync saves a new file, the frames that it starts with
  buffer: List<u8> = [],      // the records of the next frame
  buffer_lsn: Lsn = 1,        // the number of the first of those
  pub readonly next_lsn: Lsn = 1,
  pub readonly synced_below: Lsn = 0,  // every record before this one is on the disk
  pub readonly growth: Size = 0,       // the bytes added since the checkpoint
  pub readonly checkpoint_size: Size = 0,
}

// Returns a log that has no file until its first sync.
pub fn Wal.new(folder: io.Folder, take checkpoint: Checkpoint) -> Wal {
  var wal = Wal { folder }
  wal.start_over(checkpoint)
  wal
}

pub fn exists(folder: io.Folder) -> Bool { folder.exists(file_name) }

pub fn read(folder: io.Folder) -> History {
  history.read(folder.open(file_name), _ => {})
}

// Returns none if there's something to recover.
pub fn read_if_clean(folder: io.Folder) -> History? {
  history.read_if_clean(folder.open(file_name))
}

// Reads the log, to go on with it.
pub fn open(folder: io.Folder) -> (Wal, History) {
  file = folder.open(file_name)
  var frames = List<u8>()
  frames.reserve(file.size())
  found = history.read(file, framed => frames.extend(framed))
  next_lsn = found.next_lsn()
  (Wal { folder, file, to_copy: frames, buffer_lsn: next_lsn, next_lsn }, found)
}

// Adds a record in memory. A crash loses it unless it has been synced.
pub fn Wal.append(edit self, record: Record) -> Lsn {
  claim @next_lsn == old @next_lsn + 1 and @synced_below == old @synced_below

  start = @buffer.size
  bytes.encode_to(record, edit @buffer)
  @growth += @buffer.size - start
  @next_lsn += 1
  @next_lsn - 1
}

// Drops every record. The next sync replaces the file, all at once.
pub fn Wal.start_over(edit self, take checkpoint: Checkpoint) {
  @to_copy = some([])
  @buffer = bytes.encode(Record.checkpoint(checkpoint))
  @buffer_lsn = @next_lsn
  @next_lsn += 1
  @growth = 0
  @checkpoint_size = @buffer.size
}

pub fn Wal.sync(edit self) {
  claim @next_lsn == old @next_lsn
  claim if succeeds { @synced_below == @next_lsn }
  claim if @synced_below != old @synced_below {
    io.File.sync returned _ or io.Folder.save returned _
  }

  // What's synced ends with a frame of the records that were waiting.
  claim before Frame.encode(unwritten) {
    unwritten.stamp == old @buffer_lsn and unwritten.payload == old @buffer
  }

  claim before io.File.sync(_) {
    any io.File.add(_, written) returned _ { ends_with_frame(written) }
  }

  claim before io.Folder.save(_, _, written, _, is_durable) {
    is_durable and ends_with_frame(written)
  }

  if @synced_below == @next_lsn { return }
  framed = Frame { stamp: @buffer_lsn, payload: @buffer }.encode()
  if take @to_copy.take() is some(copied) {
    // The old file is given up first, so that nothing is added to it if the save fails.
    if @file.take() is some(replaced) { check_in_place(@folder, replaced) }
    @folder.save(file_name, copied + framed)
    @file = @folder.open_to_write(file_name, create: false)
  } else {
    file = @file else panic("a log isn't used again after its save has failed")
    file.add(framed)
    file.sync()
  }

  @buffer.clear()
  @buffer_lsn = @next_lsn
  @synced_below = @next_lsn
}

// Fails if the log has been moved out of its folder, where another tree's may have taken its place.
fn check_in_place(folder: io.Folder, log: io.File) {
  own = file_details.metadata_of(log)
  if file_details.metadata_in(folder, file_name) is some(found) and found.is_same_file(own) {
    return
  }

  fail folder.error(file_name, :changed)
}

spec fn ends_with_frame(written: [u8]) -> Bool {
  any Frame.encode(_) returned framed { written.ends_with(framed) }
}
