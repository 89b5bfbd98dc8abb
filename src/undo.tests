import ./node { Node }

const layout = Layout { page_size: 256 }

// Returns a leaf that covers the keys below "m", and has 20 bytes free.
fn nearly_full() -> Page {
  var leaf = Node.new<Text>()
  for key in ["a", "c", "m", "z"] { leaf.set(key, "v".repeat(63)) }
  :leaf(Frozen.of(leaf.split().0))
}

fn obstacle_on(page: Page, key: Str, before: Str?) -> Obstacle? {
  obstacle(layout, page, Change { key, before, page: 1 })
}

test "the original page is used up to its last byte" {
  expect obstacle_on(nearly_full(), "a", none) is none
  expect obstacle_on(nearly_full(), "b", "v".repeat(13)) is none
  expect obstacle_on(nearly_full(), "b", "v".repeat(14)) == :no_room
}

test "a key past the last entry belongs, but the separator has moved" {
  expect obstacle_on(nearly_full(), "l", "v") is none
  expect obstacle_on(nearly_full(), "m", none) == :key_moved(KeyRange { high: "m" })
}

test "a page that's no longer a leaf is never used" {
  expect obstacle_on(:free(none), "a", none) == :freed
  expect obstacle_on(:branch(Frozen.of(Node.new())), "a", none) == :not_a_leaf
}
