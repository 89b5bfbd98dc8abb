// The rule for where a change is undone.
import ./batches { Change }
import ./node { KeyRange }
import ./page { Layout, Page }

// Why a change can't be undone on its original page.
pub type Obstacle = freed | not_a_leaf | key_moved(now_covers: KeyRange) | no_room

// Decides from the original page alone, as it is now. The leaves' ranges never overlap, so a leaf
// that covers the key is the right one, even if the page has been freed and used again meanwhile.
pub fn obstacle(layout: Layout, original: Page, change: Change) -> Obstacle? {
  claim (result is none)
    == (original is :leaf(leaf)
      and leaf.range.low <= change.key
      and (if leaf.range.high is some(high) { change.key < high })
      and layout.fits(leaf, change.key, change.before))

  match original {
    :free(_) => :freed
    :header(_) | :branch(_) => :not_a_leaf
    :leaf(leaf) if not leaf.range.covers(change.key) => :key_moved(leaf.range)
    :leaf(leaf) if not layout.fits(leaf, change.key, change.before) => :no_room
    :leaf(_) => none
  }
}
