// What a page can hold, and how much of it.
import bytes { Bytes }
import ./node { KeyRange, Node }

pub type PageId = Size
pub type Leaf = Node<Text>

// Each entry has a child, and the low key of that child's range.
pub type Branch = Node<PageId>

pub const header_id = 0

pub data Header { root: PageId, page_count: Size, first_free: PageId? = none }

// The nodes are frozen so that the cache can hand a page out without copying it.
pub type Page = header(Header) | leaf(Frozen<Leaf>) | branch(Frozen<Branch>) | free(next: PageId?)

pub Page is Bytes { is_saved = true }

pub fn Page.covers(self, key: Str) -> Bool {
  match self {
    :leaf(leaf) => leaf.range.covers(key)
    :branch(branch) => branch.range.covers(key)
    :header(_) | :free(_) => false
  }
}

pub spec fn Page.range(self) -> KeyRange? {
  match self {
    :leaf(leaf) => leaf.range
    :branch(branch) => branch.range
    :header(_) | :free(_) => none
  }
}

// Whether the two pages have exactly this one's entries and range between them, and meet at the
// separator. Neither one's range is empty.
pub spec fn Page.divides_into(self, left: Page, separator: Str, right: Page) -> Bool {
  has_same_entries = match (self, left, right) {
    (:leaf(whole), :leaf(low), :leaf(high)) => whole.entries == low.entries + high.entries
    (:branch(whole), :branch(low), :branch(high)) => whole.entries == low.entries + high.entries
    else => false
  }

  has_same_entries
    and @range() is some(range)
    and range.low < separator
    and range.covers(separator)
    and left.range() == KeyRange { ..range, high: separator }
    and right.range() == KeyRange { ..range, low: separator }
}

// Returns the two halves and the key between them, or none if the page hasn't two entries.
pub fn Page.split(self) -> (Page, Text, Page)? {
  claim if result is some((left, separator, right)) { @divides_into(left, separator, right) }

  match self {
    :leaf(leaf) if leaf.entries.size >= 2 => {
      (left, right) = leaf.split()
      (Page.leaf(Frozen.of(left)), right.range.low, Page.leaf(Frozen.of(right)))
    }
    :branch(branch) if branch.entries.size >= 2 => {
      (left, right) = branch.split()
      (Page.branch(Frozen.of(left)), right.range.low, Page.branch(Frozen.of(right)))
    }
    else => none
  }
}

pub type PageSize = Int
  where 256 <= it <= 65_536 and (it & (it - 1)) == 0, "must be a power of two from 256 to 65536"

// These are upper bounds on the bytes that framing and encoding add to the keys and the values.
const page_overhead = 64
const entry_overhead = 6
const child_overhead = 12

pub data Layout { page_size: PageSize }

pub fn Layout.max_key_size(self) -> Int { @page_size / 16 }

// The room for entries. Space is set aside for the two ends of the page's range, so that a split or
// a merge can change those freely.
pub fn Layout.capacity(self) -> Int { @page_size - page_overhead - 2 * @max_key_size() }

// The limit for a key and its value together. Any two entries fit on a page, so splitting always
// makes room in the end.
pub fn Layout.max_entry_size(self) -> Int { @capacity() / 2 - entry_overhead }

// The bytes that the key takes on a leaf. A key without a value takes none.
pub fn entry_space(key: Str, value: Str?) -> Int {
  if value is some(text) { key.size + text.size + entry_overhead } else { 0 }
}

pub fn leaf_space(leaf: Leaf) -> Int {
  leaf.entries.sum(entry => entry_space(entry.key, entry.value))
}

// Whether the leaf would still fit on its page if the key had this value.
pub fn Layout.fits(self, leaf: Leaf, key: Str, value: Str?) -> Bool {
  leaf_space(leaf) - entry_space(key, leaf.get(key)) + entry_space(key, value) <= @capacity()
}

// `fits` predicts exactly whether the leaf overflows.
pub proof fn fits_is_exact(layout: Layout, leaf: Leaf, key: Text, value: Text?) {
  require leaf.range.covers(key)
  claim if after_set(leaf, key, value) returns changed {
    layout.fits(leaf, key, value) == (space_of(changed) <= layout.capacity())
  }
}

spec fn space_of(leaf: Leaf) -> Int {
  leaf.entries.sum(entry => entry.key.size + entry.value.size + entry_overhead)
}

fn after_set(take leaf: Leaf, key: Str, value: Text?) -> Leaf {
  leaf.set(key, value)
  leaf
}

fn branch_space(branch: Branch) -> Int {
  branch.entries.sum(entry => entry.key.size + child_overhead)
}

pub fn Layout.has_room_for_child(self, branch: Branch) -> Bool {
  branch_space(branch) + @max_key_size() + child_overhead <= @capacity()
}

// Whether the page is less than a quarter full, and so is worth merging.
pub fn Layout.is_sparse(self, page: Page) -> Bool {
  match page {
    :leaf(leaf) => leaf_space(leaf) < @capacity() / 4
    :branch(branch) => branch_space(branch) < @capacity() / 4
    :header(_) | :free(_) => false
  }
}

// Returns one page with the entries of both, or none unless they're neighbors that fit together.
pub fn Layout.merged(self, left: Page, right: Page) -> Page? {
  claim if result is some(whole) {
    right.range() is some(range) and whole.divides_into(left, range.low, right)
  }

  match (left, right) {
    (:leaf(low), :leaf(high)) if low.range.high == high.range.low => {
      if leaf_space(low) + leaf_space(high) > @capacity() { return none }
      Page.leaf(Frozen.of(low.merge(high)))
    }
    (:branch(low), :branch(high)) if low.range.high == high.range.low => {
      if branch_space(low) + branch_space(high) > @capacity() { return none }
      Page.branch(Frozen.of(low.merge(high)))
    }
    else => none
  }
}
