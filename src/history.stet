// Reads a log's file. Each sync added one frame, which is stamped with its first record's number.
// So a crash can tear only the last frame, and a bad frame with a good one after it is damage.
import bytes
import io
import system { no_limit }
import ./damage { Damage }
import ./frame
import ./page { PageId }
import ./record { Checkpoint, Record }

// A log sequence number. Records are numbered from 1, and the count goes on from log to log.
pub type Lsn = Size

pub data Logged { lsn: Lsn, record: Record }

// What a log held when it was opened. `records` are those after the checkpoint, and `torn_size` is
// the number of bytes that an unfinished write left at the end.
pub data History {
  checkpoint: Checkpoint,
  checkpoint_lsn: Lsn,
  records: List<Logged>,
  torn_size: Size,
}

// Whether the page file alone holds exactly the committed entries.
pub fn History.is_clean(self) -> Bool {
  @records.is_empty() and @checkpoint.batches.open.is_empty() and @torn_size == 0
}

// The number of the first record that the log doesn't have.
pub fn History.next_lsn(self) -> Lsn { @checkpoint_lsn + 1 + @records.size }

// Returns the pages that the records hold in full.
pub fn History.imaged_pages(self) -> Set<PageId> {
  claim every id in result {
    any logged in @records {
      any image in logged.record.images() { image.id == id }
    }
  }

  var ids = Set<PageId>()
  for logged in @records {
    for image in logged.record.images() { ids.add(image.id) }
  }

  ids
}

// Passes `keep` each frame that has records, as it's stored.
pub fn read(file: io.File, keep: fn([u8])) -> History {
  var log = LogReader.new(file)
  log.read_frames(no_limit, keep)
  log.finish()
}

// A clean log's only record is a checkpoint with no batches, whose frame takes far less than this.
pub const max_clean_frame_size = 1024

// Returns none if there's something to recover. That's quick to ask, however many records there
// are.
pub fn read_if_clean(file: io.File) -> History? {
  claim if succeeds and result is some(history) {
    history.is_clean() and any LogReader.finish(_) returned found { identical(history, found) }
  }

  var log = LogReader.new(file)
  log.read_frames(max_clean_frame_size, _ => {})
  if log.unread_size() > max_clean_frame_size { return none }
  log.read_frames(no_limit, _ => {})
  history = log.finish()
  if history.is_clean() { history } else { none }
}

type LogReader {
  input: io.Reader,
  file_size: Size,
  offset: Size = 0,        // where the next frame starts
  first_lsn: Lsn? = none,  // the first frame's stamp
  records: List<Logged> = [],
  records_size: Size = 0,  // the bytes of the frames that those came in
}

fn LogReader.new(file: io.File) -> LogReader {
  LogReader { input: file.reader(), file_size: file.size() }
}

fn LogReader.unread_size(self) -> Int { @file_size - @offset }

// Reads on until a frame isn't whole or doesn't follow, or would take `records_size` past the
// limit.
fn LogReader.read_frames(edit self, max_size: Size, keep: fn([u8])) {
  loop {
    _ = @input.fill(frame.header_size)
    size = frame.peek_size(@input.buffered()) else return
    if size > min(@unread_size(), max_size - @records_size) { return }
    _ = @input.fill(size)
    next = frame.decode(@input.buffered()) else return
    first_lsn = @first_lsn else next.stamp
    if next.stamp != first_lsn + @records.size { return }

    @first_lsn = first_lsn
    var at = 0
    while at < next.payload.size {
      record = bytes.try_decode_at<Record>(next.payload, edit at) else fail Damage.log(@offset)
      @records.push(Logged { lsn: first_lsn + @records.size, record })
    }

    // A run's first sync adds a frame even if it has no records. Earlier releases let any number of
    // those pile up. Leaving them out here keeps them out of the limit, and out of the next copy.
    if not next.payload.is_empty() {
      keep(@input.buffered()[..size])
      @records_size += size
    }

    @input.skip(size)
    @offset += size
  }
}

// Takes what follows the frames for a torn end, unless it shows that the log is damaged.
fn LogReader.finish(take self) -> History {
  checkpoint_lsn = @first_lsn else fail Damage.log(0)
  rest = (take @input).read_all()
  if has_later_frame(rest, checkpoint_lsn + @records.size) { fail Damage.log(@offset) }
  if @records.is_empty() { fail Damage.log(0) }
  :checkpoint(checkpoint) = @records.remove(0).record else fail Damage.log(0)
  History { checkpoint, checkpoint_lsn, records: take @records, torn_size: rest.size }
}

// A frame with a lower stamp doesn't count, since a power cut can expose an old log's blocks.
fn has_later_frame(rest: [u8], next_lsn: Lsn) -> Bool {
  for at in 0..rest.size {
    stamp = frame.peek_stamp(rest[at..]) else continue
    is_plausible = next_lsn <= stamp <= next_lsn + at
    if is_plausible and frame.decode(rest[at..]) is not none { return true }
  }

  false
}
