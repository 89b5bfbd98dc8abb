import system { FakeDisk }
import ./helpers { Transcript }
import ./trace { Trace }

with Trace = Transcript {}, Fs, Disk, FileInfo, FileControl = FakeDisk.new()

test "a tree isn't created over another, even one that has lost a file" {
  create("db", Layout { page_size: 256 })
  if each(none, some("log"), some("pages")) is some(name) { io.remove("db/{name}") }
  expect create("db", Layout { page_size: 256 }) fails io.Error { reason: :exists, .. }
}

test "a creation that was cut short can be done again" {
  io.make_folders("db")
  pager.create(open_folder("db"), Layout { page_size: 256 })
  create("db", Layout { page_size: 512 })
  expect wal.read(open_folder("db")).checkpoint.layout.page_size == 512
}
