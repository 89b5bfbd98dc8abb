// How pages lie in their file, and the check that the file goes with its log. Each page has a frame
// that's stamped with its id, and holds the number of the last record that changed it.
import bytes
import io
import ./damage { Damage }
import ./frame { Frame }
import ./history { History, Lsn }
import ./page { Layout, Page, PageId, header_id }
import ./record { TreeId }

const file_name = "pages"

// The header has the start of its page, and the mark follows it.
pub const mark_offset = 128
const mark_space = 64

// Ties the file to a tree and a checkpoint. While it's settled, no page has been written since that
// checkpoint, so opening the file needn't look at the pages.
data Mark { tree_id: TreeId?, checkpoint_lsn: Lsn, is_settled: Bool }

pub data Stored { page: Page, lsn: Lsn }

pub type PageFile {
  file: io.File,
  pub readonly layout: Layout,
  pub readonly tree_id: TreeId?,
  checkpoint_lsn: Lsn,
  // Each run unsettles the file itself, since a mark that reads back may have failed to sync.
  is_unsettled: Bool = false,
}

pub fn exists(folder: io.Folder) -> Bool { folder.exists(file_name) }

// The caller has to apply the history's records before it reads a page.
pub fn open(folder: io.Folder, history: History) -> PageFile {
  // Nothing is changed or read for the caller until the file has passed the check.
  claim before PageFile.cut_new_pages(_, _) { PageFile.check_against(_, history) returned _ }
  claim if succeeds { PageFile.check_against(_, history) returned _ }

  // Only a tree that has never been recovered has no page file yet.
  file = folder.open_to_write(file_name, create: history.checkpoint.page_count == 0)
  pages = checked(file, history)
  pages.cut_new_pages(history)
  pages
}

// Opens the file so that it can't be written, which is all that a clean log calls for.
pub fn open_read_only(folder: io.Folder, history: History) -> PageFile {
  require history.is_clean()

  pages = checked(folder.open(file_name), history)
  if pages.page_count() > history.checkpoint.page_count { fail Damage.stale_log }
  pages
}

fn checked(take file: io.File, history: History) -> PageFile {
  pages = PageFile {
    file,
    layout: history.checkpoint.layout,
    tree_id: history.checkpoint.tree_id,
    checkpoint_lsn: history.checkpoint_lsn,
  }

  pages.check_against(history)
  pages
}

// Fails if the pages lack changes that redo wouldn't repeat, or have some that the log has lost.
// It can't wait until a page is read, since new records would by then have the lost ones' numbers.
fn PageFile.check_against(self, history: History) {
  // The mark is read, and if there is one, it's from this tree and this log.
  claim if succeeds { PageFile.read_mark returned _ }
  claim if succeeds {
    every PageFile.read_mark(_) returned found {
      if found is some(mark) {
        mark.tree_id == history.checkpoint.tree_id
          and history.checkpoint_lsn <= mark.checkpoint_lsn <= last_lsn(history) + 1
      }
    }
  }

  // Unless the file is settled, every page is looked at, and none that's whole is ahead of the log.
  claim if succeeds {
    (last PageFile.read_mark(_) returned some(mark) and mark.is_settled)
      or (last PageFile.page_count(_) returned count
        and every id in 0..count { is_within_log(id, history) })
  }

  // The file is long enough for the checkpoint's pages. With no mark to vouch for it, each of them
  // is whole, or else is in the log.
  claim if succeeds {
    any io.File.size(_) returned size { size >= history.checkpoint.page_count * @layout.page_size }
  }

  claim if succeeds {
    (last PageFile.read_mark(_) returned some(_))
      or every id in 0..history.checkpoint.page_count { is_recoverable(id, history) }
  }

  stored_mark = @read_mark()
  if stored_mark is some(mark) {
    if mark.tree_id != history.checkpoint.tree_id { fail Damage.other_tree }
    if mark.checkpoint_lsn < history.checkpoint_lsn { fail Damage.stale_pages }
    if mark.checkpoint_lsn > history.next_lsn() { fail Damage.stale_log }
  }

  if @file.size() < history.checkpoint.page_count * @layout.page_size { fail Damage.short_pages }
  match stored_mark {
    some(mark) => if mark.is_settled { return }
    none => @check_recoverable(history)
  }

  for id in 0..@page_count() {
    invariant every earlier in 0..id { is_within_log(earlier, history) }

    // A page that isn't whole is repaired by redo, or else reported when it's read.
    stored = @try_read(id) else continue
    if stored.lsn >= history.next_lsn() { fail Damage.stale_log }
  }
}

// Fails unless each of the checkpoint's pages is whole, or will be replaced by redo.
fn PageFile.check_recoverable(self, history: History) {
  claim if succeeds {
    every id in 0..history.checkpoint.page_count { is_recoverable(id, history) }
  }

  imaged = history.imaged_pages()
  for id in 0..history.checkpoint.page_count {
    if not imaged.has(id) and @try_read(id) is none { fail Damage.page(id) }
  }
}

spec fn last_lsn(history: History) -> Int { history.checkpoint_lsn + history.records.size }

spec fn is_within_log(id: Int, history: History) -> Bool {
  any PageFile.try_read(_, asked) returned found {
    asked == id and if found is some(stored) { stored.lsn <= last_lsn(history) }
  }
}

spec fn is_recoverable(id: Int, history: History) -> Bool {
  (any PageFile.try_read(_, asked) returned some(_) { asked == id })
    or any logged in history.records {
      any image in logged.record.images() { image.id == id }
    }
}

// Removes the pages that were added since the checkpoint, which redo brings back. Writing over them
// wouldn't do, because a new block whose first sync failed may never reach the disk.
fn PageFile.cut_new_pages(self, history: History) {
  last = @page_count() - 1
  if last < history.checkpoint.page_count { return }
  if not history.imaged_pages().has(last) { fail Damage.stale_log }
  @file.resize(history.checkpoint.page_count * @layout.page_size)
}

fn PageFile.page_count(self) -> Size { @file.size().ceil_div(@layout.page_size) }

pub fn PageFile.read(self, id: PageId) -> Page { (@try_read(id) else fail Damage.page(id)).page }

fn PageFile.try_read(self, id: PageId) -> Stored? {
  decode(id, try @file.read_exact(id * @layout.page_size, @space(id)))
}

pub fn PageFile.write(edit self, id: PageId, stored: Stored) {
  // The mark is unsettled and synced first, so no power cut leaves a page that escapes the check.
  claim before encode(_, _) {
    old @is_unsettled or any PageFile.save_mark(_, mark) returned _ { not mark.is_settled }
  }

  if not @is_unsettled {
    @save_mark(Mark { tree_id: @tree_id, checkpoint_lsn: @checkpoint_lsn, is_settled: false })
  }

  var framed = encode(id, stored)
  if framed.size > @space(id) { panic("a page holds no more than its capacity") }
  framed.grow_to(@space(id), 0)
  @file.write_at(id * @layout.page_size, framed)
}

fn PageFile.space(self, id: PageId) -> Int {
  if id == header_id { mark_offset } else { @layout.page_size }
}

pub fn PageFile.sync(self) { @file.sync() }

// Syncs the file for the checkpoint that's about to be logged under this number.
pub fn PageFile.settle(edit self, checkpoint_lsn: Lsn) {
  claim if succeeds { io.File.sync returned _ and not @is_unsettled }

  @save_mark(Mark { tree_id: @tree_id, checkpoint_lsn, is_settled: true })
}

fn PageFile.save_mark(edit self, mark: Mark) {
  claim if succeeds { io.File.sync returned _ }
  claim before io.File.sync(_) { io.File.write_at returned _ }

  var payload: List<u8> = [if mark.is_settled { 1 } else { 0 }]
  if mark.tree_id is some(id) { payload.put_le64(id) }
  @file.write_at(mark_offset, Frame { stamp: mark.checkpoint_lsn, payload }.encode())
  @file.sync()
  @checkpoint_lsn = mark.checkpoint_lsn
  @is_unsettled = not mark.is_settled
}

// Returns none if the mark is torn, or has never been written.
fn PageFile.read_mark(self) -> Mark? {
  stored = try @file.read_exact(mark_offset, mark_space)
  framed = try frame.decode(stored)
  Mark {
    tree_id: framed.payload.le64(1),
    checkpoint_lsn: framed.stamp,
    is_settled: framed.payload.first() == 1,
  }
}

pub fn encode(id: PageId, stored: Stored) -> List<u8> {
  var payload = bytes.encode(stored.page)
  payload.put_le64(u64(stored.lsn))
  Frame { stamp: id, payload }.encode()
}

fn decode(id: PageId, stored: [u8]) -> Stored? {
  framed = try frame.decode(stored)
  if framed.stamp != id { return none }
  var end = 0
  page = try bytes.try_decode_at<Page>(framed.payload, edit end)

  // The first release wrote no number after the page.
  Stored { page, lsn: try Size.of(framed.payload.le64(end) else 0) }
}
