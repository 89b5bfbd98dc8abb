import bytes
import system { FakeDisk }
import ./batches { Change }
import ./frame { Frame }
import ./helpers { here }
import ./page { Leaf }
import ./sizing { CacheSize }

with Fs, Disk, FileInfo, FileControl = FakeDisk.new()

fn reopened(folder: io.Folder, cache: CacheSize = :fixed(8)) -> Pager {
  var (pager, history) = open(folder, Sizing { cache })
  for logged in history.records { pager.apply(logged.lsn, logged.record) }
  pager
}

fn Pager.leaf(edit self, id: PageId) -> Frozen<Leaf> {
  :leaf(leaf) = @page(id) else fail Damage.page(id)
  leaf
}

// Returns a pager that has changed a key since its checkpoint.
fn with_one_update(folder: io.Folder, cache: CacheSize = :fixed(8)) -> Pager {
  create(folder, Layout { page_size: 256 })
  var pager = reopened(folder, cache)
  pager.checkpoint(Batches.new())
  _ = pager.log(:update("ann", Change { key: "a", before: none, page: 1 }, "report"))
  pager
}

test "a page that's evicted has its log synced first" {
  folder = here()
  var pager = with_one_update(folder, :fixed(1))
  _ = pager.header()
  Disk.restart(each(0..10))
  after_restart = here()
  var recovered = reopened(after_restart)
  expect recovered.leaf(1).get("a") == "report"
}

// Returns a pager whose cache is full with one changed page, and may grow to two. It's fixed until
// then, or making the tree would already have grown it.
fn with_room_to_grow(folder: io.Folder) -> Pager {
  var pager = with_one_update(folder, :fixed(1))
  pager.sizing.cache = :growing(1, 2 * 256)
  pager
}

test "a cache grows to keep a changed page, but not past its limit" {
  folder = here()
  var pager = with_room_to_grow(folder)
  _ = pager.header()
  expect pager.cache.size() == 2 and not io.read("pages").contains("report")

  for id in 2..4 { _ = pager.log(:image(Image { id, page: :free(none) })) }
  expect pager.cache.size() == 2 and io.read("pages").contains("report")
}

test "a cache doesn't grow to keep a page that hasn't changed" {
  folder = here()
  var pager = with_room_to_grow(folder)
  pager.flush()
  _ = pager.header()
  expect pager.cache.size() == 1
}

test "redo repairs a torn page" {
  folder = here()
  var pager = with_one_update(folder)
  pager.flush()
  io.open_to_write("pages").write_at(256 + 30, "torn")
  pager = reopened(folder)
  expect pager.leaf(1).get("a") == "report"
}

test "a page that's damaged, misplaced or missing is reported" {
  folder = here()
  var pager = with_one_update(folder)
  pager.checkpoint(Batches.new())
  stored = io.read("pages")
  header = stored[..256]
  io.save("pages", header + each(List.filled(256, u8(1)), copy header))
  pager = reopened(folder)
  expect pager.page(1) fails Damage.page(1)

  io.save("pages", header)
  expect open(folder, Sizing {}) fails Damage.short_pages
}

test "pages that the log couldn't bring back aren't cut off" {
  folder = here()
  var pager = with_one_update(folder)
  pager.flush()
  io.open_to_write("pages").add("a page that the log knows nothing of")
  expect open(folder, Sizing {}) fails Damage.stale_log
  expect io.read("pages").ends_with("nothing of")
}

test "a log that has lost just the last record of a page is reported, even if the mark is torn" {
  folder = here()
  var pager = with_one_update(folder)
  pager.sync_log()
  older_log = io.read("log")
  _ = pager.log(:update("ann", Change { key: "b", before: none, page: 1 }, "report"))
  pager.flush()
  if each(false, true) {
    io.open_to_write("pages").write_at(page_file.mark_offset, "torn")
  }

  expect open(folder, Sizing {}) succeeds

  io.save("log", older_log)
  expect open(folder, Sizing {}) fails Damage.stale_log
}

test "a power cut can't keep an evicted page, and lose the mark that has it checked" {
  folder = here()
  var pager = with_one_update(folder, :fixed(1))
  older_log = io.read("log")
  _ = pager.header()
  Disk.restart(each(0..20))
  io.save("log", older_log)
  after_restart = here()
  if io.read("pages").contains("report") {
    expect open(after_restart, Sizing {}) fails Damage.stale_log
  }
}

test "a power cut that tears both the mark and a page is recovered from" {
  folder = here()
  var pager = with_one_update(folder)
  pager.flush()
  for at in [page_file.mark_offset, 256 + 30] { io.open_to_write("pages").write_at(at, "torn") }
  pager = reopened(folder)
  expect pager.leaf(1).get("a") == "report"
}

test "a page file with no mark and no records' numbers is still read" {
  folder = here()
  var pager = with_one_update(folder)
  pager.checkpoint(Batches.new())
  var pages = List<u8>()
  for id in 0..2 {
    pages += Frame { stamp: id, payload: bytes.encode(pager.page(id)) }.encode()
    pages.grow_to((id + 1) * 256, 0)
  }

  io.save("pages", pages)
  pager = reopened(folder)
  expect pager.leaf(1).get("a") == "report"
}

test "a flushed page outlives a power cut" {
  folder = here()
  var pager = with_one_update(folder)
  pager.flush()
  Disk.restart(each(0..10))
  expect io.read("pages").contains("report")
}

test "opening a tree that stopped cleanly reads none of its pages" {
  folder = here()
  var pager = with_one_update(folder)
  pager.checkpoint(Batches.new())
  ahead = Stored { page: pager.page(1), lsn: 1000 }
  io.open_to_write("pages").write_at(256, page_file.encode(1, ahead))
  expect open(folder, Sizing {}) succeeds
}
