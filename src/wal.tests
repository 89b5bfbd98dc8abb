import system { FakeDisk }
import ./batches { Batches }
import ./page { Layout }

with Fs, Disk, FileInfo, FileControl = FakeDisk.new()

fn empty_checkpoint() -> Checkpoint {
  Checkpoint { layout: Layout { page_size: 256 }, page_count: 0, batches: Batches.new() }
}

fn synced_log(workers: [Str]) -> Wal {
  var wal = Wal.new("log", empty_checkpoint())
  wal.sync()
  for worker in workers { add_synced(edit wal, worker) }
  wal
}

fn add_synced(edit wal: Wal, worker: Str) {
  _ = wal.append(:begin(worker))
  wal.sync()
}

fn saved_records() -> List<(Int, Record)> {
  open("log").1.records.map(logged => (Int(logged.lsn), logged.record))
}

test "only what was synced is in the log after a power cut" {
  var wal = synced_log(["ann", "bob"])
  _ = wal.append(:begin("cy"))
  Disk.restart(each(0..10))
  expect saved_records() == [(2, :begin("ann")), (3, :begin("bob"))]
}

test "a torn end is dropped, and the log goes on from its last whole frame" {
  _ = synced_log(["ann", "bob"])
  stored = io.read("log")
  io.save("log", stored[..stored.size - each(1..25)])

  var wal = open("log").0
  add_synced(edit wal, "cy")
  expect saved_records() == [(2, :begin("ann")), (3, :begin("cy"))]
}

test "damage before the last frame is reported, and not taken for a torn end" {
  var wal = synced_log(["ann"])
  last_frame = io.read("log").size
  add_synced(edit wal, "bob")

  var stored = io.read("log")
  stored[each(0..last_frame)] ^= 1
  expect parse(stored) fails Damage.log(_)
}

test "a checkpoint replaces the log, and an old log's frames aren't replayed after it" {
  var wal = synced_log(["ann"])
  old_log = io.read("log")
  wal.start_over(empty_checkpoint())
  add_synced(edit wal, "bob")

  io.save("log", io.read("log") + old_log)
  expect saved_records() == [(4, :begin("bob"))]
}
