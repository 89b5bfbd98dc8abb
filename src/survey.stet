// Reads every page, and checks that together they make one sound tree.
import ./damage { Damage }
import ./node { KeyRange }
import ./page { Branch, Page, PageId, header_id }
import ./page_source { PageSource }

pub data Summary {
  entries: Int = 0,
  leaves: Int = 0,
  branches: Int = 0,
  free_pages: Int = 0,
  height: Int = 0,
}

// A page's place in the tree. The root's depth is 1.
pub data Position { id: PageId, depth: Int, range: KeyRange }

// Visits each page of the tree, before its children. It fails unless each page has the range that
// its parent gives it, all leaves are equally deep, and every page is in the tree or free, once.
pub fn walk(edit pages: any PageSource, visit: fn(Position, Page)) -> Summary {
  header = pages.header()
  var summary = Summary {}, seen = Set<PageId>()
  var stack: List<Position> = [Position { id: header.root, depth: 1, range: KeyRange {} }]
  while stack.pop() is some(position) {
    id = position.id
    page = pages.page(id)
    if not seen.add(id) { fail Damage.page(id) }
    match page {
      :leaf(leaf) => {
        if summary.leaves == 0 { summary.height = position.depth }
        if leaf.range != position.range or position.depth != summary.height { fail Damage.page(id) }
        summary.leaves += 1
        summary.entries += leaf.entries.size
      }
      :branch(branch) => {
        if branch.range != position.range { fail Damage.page(id) }
        if branch.get(branch.range.low) is none { fail Damage.page(id) }
        summary.branches += 1
        stack += children(branch, position.depth + 1).reversed()
      }
      :header(_) | :free(_) => fail Damage.page(id)
    }

    visit(position, page)
  }

  summary.free_pages = count_free_pages(edit pages, edit seen)
  if seen.size != header.page_count - 1 { fail Damage.page(header_id) }
  summary
}

fn children(branch: Branch, depth: Int) -> List<Position> {
  List.filled_by(branch.entries.size, at => {
    entry = branch.entries[at]
    high = branch.entries.get(at + 1)?.key else branch.range.high
    Position { id: entry.value, depth, range: KeyRange { low: entry.key, high } }
  })
}

fn count_free_pages(edit pages: any PageSource, edit seen: Set<PageId>) -> Int {
  var count = 0, next = pages.header().first_free
  while next is some(id) {
    if not seen.add(id) { fail Damage.page(id) }
    :free(following) = pages.page(id) else fail Damage.page(id)
    next = following
    count += 1
  }

  count
}
