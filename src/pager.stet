// The page file, its cache and its log. Pages change only by logged records. A changed page may be
// written at any time, even with uncommitted entries on it, but never before those records are.
import clock
import io
import lru { Lru }
import ./batches { Batches }
import ./damage { Damage }
import ./history { History, Lsn }
import ./node { Node }
import ./page { Header, Layout, Page, PageId, header_id }
import ./page_file { PageFile, Stored }
import ./page_source { PageSource }
import ./record { Checkpoint, Image, Record, Write }
import ./sizing { Sizing }
import ./wal { Wal }

pub type RecordCount = Int where it >= 1

// The failure for a crash that the user asked for.
pub data Crashed {}

// `dirty_lsn` is the page's latest record, or none if the file has the page as it is here.
type Cached { page: Page, dirty_lsn: Lsn? }

pub type Pager {
  pub readonly layout: Layout,
  pub readonly wal: Wal,
  file: PageFile,
  cache: Lru<PageId, Cached>,
  sizing: Sizing,
  imaged: Set<PageId> = Set(),  // the pages that the log holds in full
  copied_pages: Size = 0,       // how many of those it had to copy for a change to a key
  records_until_crash: RecordCount? = none,
}
  claim lru.is_well_formed(@cache)

// Saves the log of an empty tree, in place of any log that's there. Its first recovery makes the
// page file.
pub fn create(folder: io.Folder, layout: Layout) {
  tree_id = u64(clock.random_id(Int.max_value()))
  checkpoint = Checkpoint { layout, page_count: 0, batches: Batches.new(), tree_id }
  var log = Wal.new(folder, checkpoint)
  header = Image { id: header_id, page: :header(Header { root: 1, page_count: 2 }) }
  _ = log.append(:action(:create, [header, Image { id: 1, page: :leaf(Frozen.of(Node.new())) }]))
  log.sync()
}

// The caller has to apply the history's records before it reads a page.
pub fn open(folder: io.Folder, sizing: Sizing) -> (Pager, History) {
  claim if succeeds {
    any page_file.open(_, history) returned _ { history == result.1 }
  }

  (log, history) = wal.open(folder)
  file = page_file.open(folder, history)
  cache = Lru.new<PageId, Cached>(sizing.cache.first_pages(), max_weight: 0)
  (Pager { layout: file.layout, wal: log, file, cache, sizing }, history)
}

pub Pager is PageSource {
  fn fetch(edit self, id: PageId) -> Page { @cached(id).page }
}

// Logs a record, and makes its change to the pages.
pub fn Pager.log(edit self, record: Record) -> Lsn {
  if record.write() is some(write) and not @imaged.has(write.page) {
    image = Image { id: write.page, page: @page(write.page) }
    _ = @append_and_apply(:image(image))
    @copied_pages += 1
  }

  @append_and_apply(record)
}

fn Pager.append_and_apply(edit self, record: Record) -> Lsn {
  lsn = @wal.append(record)
  @count_down_to_crash()
  @apply(lsn, record)
  lsn
}

// Arranges to fail with Crashed once this many more records are safely in the log.
pub fn Pager.crash_after(edit self, count: RecordCount) { @records_until_crash = count }

fn Pager.count_down_to_crash(edit self) {
  left = @records_until_crash else return
  if left == 1 {
    @wal.sync()
    fail Crashed {}
  }

  @records_until_crash = left - 1
}

// A page's first record in the log holds all of it. So redo can apply every record again, and
// never depends on what a crash left in the page file.
pub fn Pager.apply(edit self, lsn: Lsn, record: Record) {
  // A change to a key ends up on the page that the record names, which is then due to be written.
  claim if succeeds and record is :update(_, change, after) {
    @has_made(lsn, Write { page: change.page, key: change.key, value: after })
  }

  claim if succeeds and record is :undo(_, write) { @has_made(lsn, write) }
  claim if succeeds and record is :take_back(_, write) { @has_made(lsn, write) }

  for image in record.images() {
    @imaged.add(image.id)
    @keep(image.id, Cached { page: image.page, dirty_lsn: lsn })
  }

  write = record.write() else return
  edit cached = @cached(write.page)
  if edit cached.page is :leaf(leaf) {
    leaf.edit_value(node => node.set(write.key, write.value))
    cached.dirty_lsn = lsn
  } else {
    fail Damage.page(write.page)
  }
}

spec fn Pager.has_made(self, lsn: Lsn, write: Write) -> Bool {
  lru.value_of(@cache, write.page) is some(cached)
    and cached.dirty_lsn == lsn
    and cached.page is :leaf(leaf)
    and leaf.get(write.key) == write.value
}

pub fn Pager.sync_log(edit self) { @wal.sync() }

// Syncs the log, and then writes and syncs every changed page.
pub fn Pager.flush(edit self) {
  @write_changed_pages()
  @file.sync()
}

fn Pager.write_changed_pages(edit self) {
  claim if succeeds {
    every entry in @cache.entries { entry.value.dirty_lsn is none }
  }

  // Each page that had changed is written as it is in the cache.
  claim if succeeds {
    every entry in old @cache.entries {
      if entry.value.dirty_lsn is some(lsn) {
        any PageFile.write(_, id, stored) returned _ {
          id == entry.key and stored == Stored { page: entry.value.page, lsn }
        }
      }
    }
  }

  @wal.sync()
  for index in 0..@cache.size() {
    entry = @cache.entries[index]
    lsn = entry.value.dirty_lsn else continue
    @write_page(entry.key, Stored { page: entry.value.page, lsn })
    @cache.value(index).dirty_lsn = none
  }
}

pub fn Pager.is_checkpoint_due(self) -> Bool {
  copied_bytes = @copied_pages * @layout.page_size
  @wal.growth >= @sizing.checkpoint_interval(@wal.checkpoint_size, copied_bytes)
}

// Saves every page, and starts a new log with just what the open batches need.
pub fn Pager.checkpoint(edit self, batches: Batches) {
  // The old log is dropped only after the changed pages have been written, and then synced.
  claim before PageFile.settle(_, _) { Pager.write_changed_pages returned _ }
  claim before Pager.write_page(_, _, _) { not PageFile.settle called }
  claim before Wal.start_over(wal, checkpoint) {
    PageFile.settle(_, wal.next_lsn) returned _ and checkpoint.batches == batches
  }

  page_count = @header().page_count
  @write_changed_pages()
  @file.settle(@wal.next_lsn)
  @wal.start_over(Checkpoint { layout: @layout, page_count, batches, tree_id: @file.tree_id })
  @wal.sync()
  @imaged = Set()
  @copied_pages = 0
}

fn Pager.cached(edit self, id: PageId) -> edit Cached fails Damage | io.Error {
  if @cache.peek_index(id) is none { @keep(id, Cached { page: @file.read(id), dirty_lsn: none }) }
  @cache.lookup(id) else panic("the page has just been cached")
}

fn Pager.keep(edit self, id: PageId, take cached: Cached) {
  if @cache.peek_index(id) is none and @cache.size() == @cache.max_entries { @evict_or_grow() }
  _ = @cache.put(id, cached, weight: 0)
}

// Drops the oldest page, unless it has changed and the cache can grow to keep it.
fn Pager.evict_or_grow(edit self) {
  (id, cached) = @cache.pop_oldest() else panic("a full cache has a page")
  lsn = cached.dirty_lsn else return
  if @sizing.cache.can_grow(@cache.max_entries, @layout) {
    @cache.raise_max_entries(@cache.max_entries + 1)
    _ = @cache.put(id, cached, weight: 0)
    return
  }

  if lsn >= @wal.synced_below { @wal.sync() }
  @write_page(id, Stored { page: cached.page, lsn })
}

fn Pager.write_page(edit self, id: PageId, stored: Stored) {
  require stored.lsn < @wal.synced_below

  @file.write(id, stored)
}
