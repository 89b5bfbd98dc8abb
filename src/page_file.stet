// How pages lie in their file. Each has a frame that's stamped with its id.
import bytes
import io
import ./damage { Damage }
import ./frame { Frame }
import ./page { Layout, Page, PageId }
import ./wal { History }

pub type PageFile { file: io.File, layout: Layout }

// The caller has to apply the history's records before it reads a page.
pub fn open(path: Path, history: History) -> PageFile {
  pages = PageFile { file: io.open_to_write(path), layout: history.checkpoint.layout }
  pages.cut_new_pages(history)
  pages
}

// Removes the pages that were added since the checkpoint, which redo brings back. Writing over them
// wouldn't do, because a new block whose first sync failed may never reach the disk.
fn PageFile.cut_new_pages(self, history: History) {
  last = @page_count() - 1
  if last < history.checkpoint.page_count { return }
  is_logged = history.records.any(logged => logged.record.images().any(image => image.id == last))
  if not is_logged { fail Damage.stale_log }
  @file.resize(history.checkpoint.page_count * @layout.page_size)
}

fn PageFile.page_count(self) -> Size { @file.size().ceil_div(@layout.page_size) }

pub fn PageFile.read(self, id: PageId) -> Page {
  stored = @file.read_exact(id * @layout.page_size, @layout.page_size) else fail Damage.page(id)
  decode(id, stored) else fail Damage.page(id)
}

pub fn PageFile.write(self, id: PageId, page: Page) {
  var stored = encode(id, page)
  if stored.size > @layout.page_size { panic("a page holds no more than its capacity") }
  stored.grow_to(@layout.page_size, 0)
  @file.write_at(id * @layout.page_size, stored)
}

pub fn PageFile.sync(self) { @file.sync() }

pub fn encode(id: PageId, page: Page) -> List<u8> {
  Frame { stamp: id, payload: bytes.encode(page) }.encode()
}

fn decode(id: PageId, stored: [u8]) -> Page? {
  framed = try frame.decode(stored)
  if framed.stamp != id { return none }
  bytes.try_decode<Page>(framed.payload)
}
