// Where the code that only reads the tree gets its pages: a Pager, or a Reader's cache.
import io
import ./damage { Damage }
import ./page { Branch, Header, Page, PageId, header_id }

pub trait PageSource { fetch(edit self, id: PageId) -> Page fails Damage | io.Error }

// Call this and not `fetch`, since claims can't ask about the calls of a trait's member.
pub fn PageSource.page(edit self, id: PageId) -> Page { @fetch(id) }

pub fn PageSource.header(edit self) -> Header {
  :header(header) = @page(header_id) else fail Damage.page(header_id)
  header
}

pub fn PageSource.branch(edit self, id: PageId) -> Frozen<Branch> {
  :branch(branch) = @page(id) else fail Damage.page(id)
  branch
}
