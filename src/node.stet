// The sorted entries of one page, and the range of keys that the page is responsible for. Leaves
// and branches differ only in what their entries hold.
import bytes { Bytes }

// The keys from `low` up to, but not including, `high`. The default is every key.
pub data KeyRange { low: Text = "", high: Text? = none }

pub fn KeyRange.covers(self, key: Str) -> Bool {
  if @high is some(high) { @low <= key < high } else { @low <= key }
}

pub KeyRange is Bytes

pub KeyRange is Shown {
  fn text(self) -> Text { "[{@low}..{@high else ""})" }
}

pub data Entry<V> { key: Text, value: V }

pub type Node<V> { pub readonly range: KeyRange, pub readonly entries: List<Entry<V>> }
  // The keys are in order, with none twice, and they all belong here. The range is never empty.
  claim every i in 1..@entries.size { @entries[i - 1].key < @entries[i].key }
  claim every entry in @entries { @range.covers(entry.key) }
  claim @range.covers(@range.low)

pub Node<V: Bytes<For>> is Bytes

pub fn Node.new<V>() -> Node<V> { Node { range: KeyRange {}, entries: [] } }

// Returns the index that the key has, or would have if it were added.
fn Node.position(self, key: Str) -> Size {
  claim result <= @entries.size
  claim every i in 0..@entries.size { (i < result) == (@entries[i].key < key) }

  @entries.partition_point(entry => entry.key < key)
}

pub fn Node.get(self, key: Str) -> read V? {
  from self
  claim (result is none) == @entries.all(entry => entry.key != key)
  claim every entry in @entries {
    if entry.key == key { result is some(value) and identical(value, entry.value) }
  }

  entry = try @entries.get(@position(key))
  if entry.key == key { entry.value } else { none }
}

// Returns the value of the last entry whose key isn't above this one.
pub fn Node.value_at_or_before(self, key: Str) -> read V? {
  from self
  claim (result is none) == @entries.all(entry => entry.key > key)
  claim every entry in @entries {
    if entry.key <= key and @entries.all(other => other.key <= entry.key or other.key > key) {
      result is some(value) and identical(value, entry.value)
    }
  }

  entry = try @entries.get(@entries.partition_point(each => each.key <= key) - 1)
  entry.value
}

// Gives the key this value, or removes the key if the value is none.
// allow(slow-guard): the `require` only compares the key with the two ends of the range.
pub fn Node.set<V: Equal>(edit self, key: Str, take value: V?) {
  require @range.covers(key)
  claim @range == old @range
  claim if old value is some(wanted) {
    any entry in @entries { entry.key == key and identical(entry.value, wanted) }
  } else {
    every entry in @entries { entry.key != key }
  }

  // No other key is lost, added or changed.
  claim every entry in old @entries { entry.key == key or @entries.has(entry) }
  claim every entry in @entries { entry.key == key or (old @entries).has(entry) }

  at = @position(key)
  if at < @entries.size and @entries[at].key == key { _ = @entries.remove(at) }
  if take value is some(wanted) { @entries.insert(at, Entry { key, value: wanted }) }
}

// Divides the entries, and the range, at the middle entry.
pub fn Node.split<V: Copy>(self) -> (Node<V>, Node<V>) {
  require @entries.size >= 2
  claim identical(result.0.entries + result.1.entries, @entries)
  claim not result.0.entries.is_empty() and not result.1.entries.is_empty()

  // Each key that belonged here belongs to exactly one half, and no other key does.
  claim every key: Text {
    @range.covers(key) == (result.0.range.covers(key) or result.1.range.covers(key))
      and not (result.0.range.covers(key) and result.1.range.covers(key))
  }

  middle = @entries.size / 2
  separator = @entries[middle].key
  (
    Node { range: KeyRange { ..@range, high: separator }, entries: copy @entries[..middle] },
    Node { range: KeyRange { ..@range, low: separator }, entries: copy @entries[middle..] },
  )
}

// Joins this node with its neighbor on the right.
pub fn Node.merge<V: Copy>(self, right: Node<V>) -> Node<V> {
  require @range.high == right.range.low
  claim identical(result.entries, @entries + right.entries)
  claim every key: Text {
    result.range.covers(key) == (@range.covers(key) or right.range.covers(key))
  }

  Node { range: KeyRange { ..@range, high: right.range.high }, entries: @entries + right.entries }
}
