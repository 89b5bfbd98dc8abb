import ./page_file { Stored }

// Returns an empty node whose range has the longest keys at both ends, and covers "b" and more.
fn with_longest_range<V: Copy + Equal>(layout: Layout, value: V) -> Node<V> {
  low = "a".repeat(layout.max_key_size())
  var node = Node.new<V>()
  for key in ["A", low, "c".repeat(layout.max_key_size())] { node.set(key, value) }
  var middle = node.split().1.split().0
  middle.set(low, none)
  middle
}

fn stored_size(page: Page) -> Int { page_file.encode(1, Stored { page, lsn: 1 << 56 }).size }

fn full_leaf(layout: Layout, key_size: Int, value: Str) -> Leaf {
  var leaf = with_longest_range<Text>(layout, "")
  loop {
    key = "b{leaf.entries.size.zero_pad(4)}".pad_end(key_size, 'x')
    if not layout.fits(leaf, key, value) { return leaf }
    leaf.set(key, value)
  }
}

test "a full leaf can be stored in a page" {
  layout = Layout { page_size: each(256, 4096, 65_536) }
  key_size = each(5, layout.max_key_size())
  value = "v".repeat(each(0, 24, layout.max_entry_size() - key_size))
  leaf = full_leaf(layout, key_size, value)
  expect leaf.entries.size >= 2
  expect stored_size(:leaf(Frozen.of(leaf))) <= layout.page_size
}

// A size of 128 or more takes a second byte to store, and one of 16,384 or more takes a third.
test "a leaf that's full to its last byte can be stored, whatever its entries' sizes" {
  layout = Layout { page_size: each(256, 512, 2048, 65_536) }
  key_size = min(each(5, 128), layout.max_key_size())
  value = "v".repeat(min(each(0, 128, 16_384), layout.max_entry_size() - key_size))
  var leaf = full_leaf(layout, key_size, value)
  first = leaf.entries[0].key
  leaf.set(first, value + "v".repeat(layout.capacity() - leaf_space(leaf)))

  expect leaf_space(leaf) == layout.capacity()
  expect stored_size(:leaf(Frozen.of(leaf))) <= layout.page_size
}

test "a full branch can be stored in a page" {
  layout = Layout { page_size: each(256, 4096, 65_536) }
  key_size = each(5, layout.max_key_size())
  var branch = with_longest_range<PageId>(layout, 0)
  while layout.has_room_for_child(branch) {
    branch.set("b{branch.entries.size.zero_pad(4)}".pad_end(key_size, 'x'), 1 << 56)
  }

  expect branch.entries.size >= 4
  expect stored_size(:branch(Frozen.of(branch))) <= layout.page_size
}

test "a value may grow into the last free byte, and no further" {
  layout = Layout { page_size: 256 }
  var leaf = Node.new<Text>()
  leaf.set("a", "v".repeat(73))
  leaf.set("b", "short")
  expect layout.fits(leaf, "b", "v".repeat(73))
  expect not layout.fits(leaf, "b", "v".repeat(74))
}
