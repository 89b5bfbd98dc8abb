import system { FakeDisk }
import ./batches { Batches }
import ./damage { Damage }
import ./helpers { here }
import ./page { Layout }

with Fs, Disk, FileInfo, FileControl = FakeDisk.new()

fn empty_checkpoint() -> Checkpoint {
  Checkpoint { layout: Layout { page_size: 256 }, page_count: 0, batches: Batches.new() }
}

fn synced_log(folder: io.Folder, workers: [Str]) -> Wal {
  from folder

  var wal = Wal.new(folder, empty_checkpoint())
  wal.sync()
  for worker in workers { add_synced(edit wal, worker) }
  wal
}

fn add_synced(edit wal: Wal, worker: Str) {
  _ = wal.append(:begin(worker))
  wal.sync()
}

fn saved_records() -> List<(Int, Record)> {
  read(here()).records.map(logged => (Int(logged.lsn), logged.record))
}

test "only what was synced is in the log after a power cut" {
  folder = here()
  var wal = synced_log(folder, ["ann", "bob"])
  _ = wal.append(:begin("cy"))
  Disk.restart(each(0..10))
  expect saved_records() == [(2, :begin("ann")), (3, :begin("bob"))]
}

test "a torn end is dropped, and the log goes on from its last whole frame" {
  folder = here()
  _ = synced_log(folder, ["ann", "bob"])
  stored = io.read("log")
  io.save("log", stored[..stored.size - each(1..25)])

  var wal = open(folder).0
  add_synced(edit wal, "cy")
  expect saved_records() == [(2, :begin("ann")), (3, :begin("cy"))]
}

test "damage before the last frame is reported, and not taken for a torn end" {
  folder = here()
  var wal = synced_log(folder, ["ann"])
  last_frame = io.read("log").size
  add_synced(edit wal, "bob")

  var stored = io.read("log")
  stored[each(0..last_frame)] ^= 1
  io.save("log", stored)
  expect read(folder) fails Damage.log(_)
}

test "a checkpoint replaces the log, and an old log's frames aren't replayed after it" {
  folder = here()
  var wal = synced_log(folder, ["ann"])
  old_log = io.read("log")
  wal.start_over(empty_checkpoint())
  add_synced(edit wal, "bob")

  io.save("log", io.read("log") + old_log)
  expect saved_records() == [(4, :begin("bob"))]
}

// Earlier releases added one for each run that synced with nothing to log.
fn add_empty_frames(wal: Wal, count: Size) {
  empty = Frame { stamp: wal.next_lsn, payload: [] }.encode()
  io.open_to_write("log").add(List.filled(count, empty).flat_map(framed => framed))
}

test "empty frames aren't copied to the next log, wherever they are" {
  folder = here()
  var wal = synced_log(folder, [])
  checkpoint_frame = io.read("log")
  add_empty_frames(wal, each(0, 1, 60))
  add_synced(edit wal, "ann")
  add_empty_frames(wal, each(0, 1, 60))

  wal = open(folder).0
  add_synced(edit wal, "bob")
  added = [(2, "ann"), (3, "bob")].flat_map(((stamp, worker)) => {
    payload = bytes.encode(Record.begin(worker))
    Frame { stamp, payload }.encode()
  })

  expect io.read("log") == checkpoint_frame + added
}

test "a log counts as clean exactly when it has nothing to recover, whatever its size" {
  folder = here()

  // These numbers take the most space that they can.
  var checkpoint = Checkpoint {
    layout: Layout { page_size: 65_536 },
    page_count: 1 << 56,
    batches: Batches.new(),
    tree_id: u64.max_value(),
  }

  name = "a".repeat(each(1, 2 * history.max_clean_frame_size))
  (has_batch, has_record, is_torn) = (each(false, true), each(false, true), each(false, true))
  if has_batch { checkpoint.batches.begin(name) }
  var wal = Wal.new(folder, checkpoint)
  wal.sync()
  add_empty_frames(wal, each(0, 1, 60, 10_000))
  if has_record { add_synced(edit wal, name) }
  add_empty_frames(wal, each(0, 1, 60))
  if is_torn { io.open_to_write("log").add(name) }
  expect (read_if_clean(folder) is none) == (has_batch or has_record or is_torn)
}
