// The B+ tree. Each change to its shape is logged as one action, which leaves a whole, valid tree.
import ./damage { Damage }
import ./links { after_merge, after_split, child_for, is_merged, is_split, links_both, root_above }
import ./node { KeyRange }
import ./page { Branch, Header, Leaf, Page, PageId, header_id }
import ./page_source { PageSource }
import ./pager { Pager }
import ./record { Action, Image, Siblings }
import ./trace { Trace }

// The pages from the root down to a leaf, and what that leaf holds.
type Route { path: List<PageId>, leaf: Frozen<Leaf> }

fn search(edit pages: any PageSource, key: Str) -> Route {
  // It ends at a leaf that covers the key.
  claim if succeeds {
    result.leaf.range.covers(key)
      and last PageSource.page(_, id) returned :leaf(leaf)
      and result.path.last() == id
      and leaf == result.leaf
  }

  // It starts at the root, and leaves each branch by the child for the key.
  claim if succeeds {
    any PageSource.header(_) returned header { result.path.first() == header.root }
  }

  claim if succeeds {
    every depth in 1..result.path.size { leads(result.path[depth - 1], key, result.path[depth]) }
  }

  var path = List<PageId>(), id = pages.header().root
  loop {
    page = pages.page(id)
    if path.has(id) or not page.covers(key) { fail Damage.page(id) }
    path.push(id)
    match page {
      :leaf(leaf) => return Route { path, leaf }
      :branch(branch) => id = child_for(branch, key) else fail Damage.page(id)
      :header(_) | :free(_) => fail Damage.page(id)
    }
  }
}

// Whether this page was read as a branch whose child for the key is that one.
spec fn leads(parent: PageId, key: Str, child: PageId) -> Bool {
  any PageSource.page(_, id) returned page {
    id == parent and page is :branch(branch) and child_for(branch, key) == child
  }
}

pub fn get(edit pages: any PageSource, key: Str) -> Text? {
  claim if succeeds {
    last search(_, sought) returned route and sought == key and result == route.leaf.get(key)
  }

  route = search(edit pages, key)
  route.leaf.get(key)
}

// Visits each key in the range, in order, with its value.
pub fn scan(edit pages: any PageSource, range: KeyRange, visit: fn(Str, Str)) {
  var next = range.low
  while range.covers(next) {
    leaf = search(edit pages, next).leaf
    for entry in leaf.entries {
      if range.covers(entry.key) { visit(entry.key, entry.value) }
    }

    next = leaf.range.high else return
  }
}

// Returns the key's leaf, after any splits that it takes for the value to fit there.
pub fn make_room(edit pager: Pager, key: Str, value: Str?) -> PageId {
  claim if succeeds {
    last PageSource.page(_, id) returned :leaf(leaf)
      and id == result
      and leaf.range.covers(key)
      and pager.layout.fits(leaf, key, value)
  }

  claim before split(_, upper) {
    last search(_, _) returned route and upper.is_prefix_of(route.path)
  }

  loop {
    Route { path, leaf } = search(edit pager, key)
    if pager.layout.fits(leaf, key, value) { return path[path.size - 1] }
    split(edit pager, path[..splittable_depth(edit pager, path) + 1])
  }
}

// A page can split only if its parent has room for another child, so full ancestors go first.
fn splittable_depth(edit pager: Pager, path: [PageId]) -> Size {
  for depth in reverse 1..path.size {
    parent = pager.branch(path[depth - 1])
    if pager.layout.has_room_for_child(parent) { return depth }
  }

  0
}

// Moves the upper half of the path's last page to a new page.
fn split(edit pager: Pager, path: [PageId]) {
  // One record has both halves, the parent that links to them, and the header.
  claim if succeeds { Pager.log.calls.size == 1 and Pager.log returned _ }
  claim before Pager.log(_, record) {
    record is :action(:split(siblings), [left, right, parent, head])
      and (left.id, right.id, head.id) == (siblings.left, siblings.right, header_id)
      and path.last() == left.id
      and allocate returned right.id
      and (any PageSource.page(_, id) returned whole {
        id == left.id and whole.divides_into(left.page, siblings.separator, right.page)
      })
      and parent.page is :branch(linked)
      and head.page is :header(header)
      and any PageSource.header(_) returned earlier {
        if path.size > 1 {
          parent.id == path[path.size - 2]
            and header.root == earlier.root
            and any PageSource.branch(_, id) returned branch {
              id == parent.id and is_split(branch, linked, siblings)
            }
        } else {
          header.root == parent.id
            and allocate returned parent.id
            and linked.range == KeyRange {}
            and if left.id == earlier.root { links_both(linked, siblings, KeyRange {}) }
        }
      }
  }

  var header = pager.header()
  left = path[path.size - 1]
  right = allocate(edit pager, edit header)
  (left_page, separator, right_page) = pager.page(left).split() else fail Damage.page(left)

  siblings = Siblings { left, right, separator }
  (parent_id, parent) = parent_for_split(edit pager, edit header, path)
  log_action(edit pager, :split(siblings), [
    Image { id: left, page: left_page },
    Image { id: right, page: right_page },
    Image { id: parent_id, page: :branch(Frozen.of(after_split(parent, siblings))) },
    Image { id: header_id, page: :header(header) },
  ])
}

// Returns the parent of the path's last page. If that page is the root, the tree grows a level.
fn parent_for_split(edit pager: Pager, edit header: Header, path: [PageId]) -> (PageId, Branch) {
  if path.get(path.size - 2) is some(id) { return (id, pager.branch(id).value) }
  root = root_above(header.root)
  header.root = allocate(edit pager, edit header)
  (header.root, root)
}

// Merges the sparse pages on the way to the key with their neighbors, for as long as any fit.
pub fn merge_sparse(edit pager: Pager, key: Str) {
  claim before merge(_, plan) { last find_merge(_, _) returned found and found == plan }

  while find_merge(edit pager, key) is some(plan) { merge(edit pager, plan) }
}

// Merges sparse pages throughout the tree.
pub fn compact(edit pager: Pager) {
  var key = ""
  loop {
    merge_sparse(edit pager, key)
    key = search(edit pager, key).leaf.range.high else return
  }
}

type MergePlan { parent: PageId, siblings: Siblings, merged: Page }

fn find_merge(edit pager: Pager, key: Str) -> MergePlan? {
  // The plan joins two pages that are next to each other in their parent.
  claim if succeeds and result is some(plan) {
    (any PageSource.branch(_, id) returned parent {
      id == plan.parent and are_neighbors(parent, plan.siblings)
    })
      and any PageSource.page(_, left_id) returned left {
        any PageSource.page(_, right_id) returned right {
          (left_id, right_id) == (plan.siblings.left, plan.siblings.right)
            and right.range() is some(range)
            and plan.merged.divides_into(left, range.low, right)
        }
      }
  }

  path = search(edit pager, key).path
  for depth in reverse 1..path.size {
    (parent, id) = (path[depth - 1], path[depth])
    page = pager.page(id)
    if not pager.layout.is_sparse(page) { continue }
    for siblings in pairs_with(pager.branch(parent), id) {
      (left, right) = (pager.page(siblings.left), pager.page(siblings.right))
      merged = pager.layout.merged(left, right) else continue
      return MergePlan { parent, siblings, merged }
    }
  }

  none
}

spec fn are_neighbors(parent: Branch, siblings: Siblings) -> Bool {
  any range: KeyRange { links_both(parent, siblings, range) }
}

// Pairs a child with the neighbor on its left, and then with the one on its right.
fn pairs_with(parent: Branch, child: PageId) -> List<Siblings> {
  claim every pair in result { are_neighbors(parent, pair) }

  var pairs = List<Siblings>()
  for at in 1..parent.entries.size {
    (left, right) = (parent.entries[at - 1].value, parent.entries[at].value)
    spec high = parent.entries.get(at + 1)?.key else parent.range.high
    prove links_both(
      parent,
      Siblings { left, right, separator: parent.entries[at].key },
      KeyRange { low: parent.entries[at - 1].key, high },
    )
    if child == left or child == right {
      pairs.push(Siblings { left, right, separator: parent.entries[at].key })
    }
  }

  pairs
}

// Frees the page on the right. If that leaves the root with one child, the tree loses a level.
fn merge(edit pager: Pager, plan: MergePlan) {
  // One record has the joined page, the freed one, the parent and the header. The parent is freed
  // only if it's the root, and the two were its only children.
  claim if succeeds { Pager.log.calls.size == 1 and Pager.log returned _ }
  claim before Pager.log(_, record) {
    record is :action(:merge(siblings), [left, right, parent, head])
      and siblings == plan.siblings
      and left == Image { id: siblings.left, page: plan.merged }
      and (right.id, parent.id, head.id) == (siblings.right, plan.parent, header_id)
      and right.page is :free(_)
      and head.page is :header(header)
      and any PageSource.header(_) returned earlier {
        any PageSource.branch(_, id) returned branch {
          id == parent.id
            and if parent.page is :branch(linked) {
              header.root == earlier.root and is_merged(branch, linked, siblings)
            } else {
              parent.page is :free(_)
                and (earlier.root, header.root) == (parent.id, left.id)
                and branch.entries.size <= 2
            }
        }
      }
  }

  var header = pager.header()
  parent = after_merge(pager.branch(plan.parent).value, plan.siblings)
  right_image = release(edit header, plan.siblings.right)
  parent_image = if plan.parent == header.root and parent.entries.size == 1 {
    header.root = plan.siblings.left
    release(edit header, plan.parent)
  } else {
    Image { id: plan.parent, page: :branch(Frozen.of(parent)) }
  }

  log_action(edit pager, :merge(plan.siblings), [
    Image { id: plan.siblings.left, page: plan.merged },
    right_image,
    parent_image,
    Image { id: header_id, page: :header(header) },
  ])
}

fn release(edit header: Header, id: PageId) -> Image {
  Image { id, page: :free(replace(edit header.first_free, id)) }
}

fn allocate(edit pager: Pager, edit header: Header) -> PageId {
  // The page is past the end of the file, or else was free, and it won't be given out next.
  claim if succeeds {
    if old header.first_free is some(first) {
      result == first
        and header.page_count == old header.page_count
        and any PageSource.page(_, id) returned page {
          id == first and page == :free(header.first_free)
        }
    } else {
      result == old header.page_count and header.page_count == result + 1
    }
  }

  if header.first_free is some(id) {
    :free(next) = pager.page(id) else fail Damage.page(id)
    header.first_free = next
    return id
  }

  header.page_count += 1
  header.page_count - 1
}

fn log_action(edit pager: Pager, action: Action, take images: List<Image>) {
  lsn = pager.log(:action(action, images))
  Trace.note(:action(lsn, action))
}
