// How much a run writes, whatever the order of its keys.
import io
import random
import system { Disk, FakeDisk, no_limit }
import ./helpers { Transcript }
import ./opening
import ./page { Layout, PageSize }
import ./sizing { Sizing }
import ./trace { Trace }

with Trace = Transcript {}, Fs, Disk, FileInfo, FileControl = FakeDisk.new()

const report_count = 20_000

const reports: List<Text> = [
  "Broken lamp on the corner of Mill Lane",
  "Mended lamp on the corner of Mill Lane",
]

type Order = shuffled | descending | in_streams | ascending

fn Order.keys(self) -> List<Text> {
  var numbers = List.filled_by(report_count, number => number), rng = random.new(1)
  match self {
    :shuffled => rng.shuffle(edit numbers)
    :descending => numbers.reverse()
    :in_streams => numbers.sort_by(number => number % 10)
    :ascending => {}
  }

  numbers.map(number => "r{number.zero_pad(7)}")
}

fn bytes_so_far() -> Int { Disk.write_at.calls.sum(call => call.args.data.size) }

// Returns the bytes that it takes to put every report in a new tree, and then to change each one.
// The log's limit is scaled down, so that this small tree outgrows it.
fn bytes_written(order: Order, page_size: PageSize, batch_size: Int, limit: Int = no_limit) -> Int {
  io.remove_tree("db")
  opening.create("db", Layout { page_size })
  before = bytes_so_far()
  for value in reports {
    folder = opening.open_folder("db")
    var store = opening.open_to_write(folder, Sizing { checkpoint_bytes: 256 << 10 })
    for at, key in order.keys() {
      if at % batch_size == 0 { store.begin("ann") }
      store.set("ann", key, value)
      if (at + 1) % batch_size == 0 { store.commit("ann") }
      if at % 5000 == 0 { expect bytes_so_far() - before <= limit }  // It could take gigabytes.
    }

    store.checkpoint()
  }

  bytes_so_far() - before
}

test "reports in any order write at most three times what they do in key order" {
  set_time_limit(120s)
  (page_size, batch_size) = (each(65_536, 4096, 1024), each(100, report_count))
  limit = 3 * bytes_written(:ascending, page_size, batch_size)
  expect bytes_written(each(:shuffled, :descending, :in_streams), page_size, batch_size, limit)
    <= limit
}

test "by default, a changed page isn't written until a checkpoint, whatever else is read" {
  set_time_limit(120s)
  keys = each(Order.all).keys()
  opening.create("db", Layout { page_size: 256 })
  for value in reports {
    folder = opening.open_folder("db")
    var store = opening.open_to_write(folder)
    pages = io.read("db/pages")
    store.begin("ann")
    for at, key in keys {
      store.set("ann", key, value)
      _ = store.get("ann", keys[at * 7919 % keys.size])
    }

    store.commit("ann")
    expect io.read("db/pages") == pages
    store.checkpoint()
    expect io.read("db/pages").size > 2 * 4096 * 256  // A cache starts with 4,096 pages.
  }
}
