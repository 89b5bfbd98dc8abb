type Letter = a | b | c | d | e

fn node_of(keys: [Str]) -> Node<Int> {
  var node = Node.new<Int>()
  for at, key in keys { node.set(key, at) }
  node
}

test "a range includes its low key and not its high one" {
  range = KeyRange { low: "b", high: "d" }
  expect ["a", "b", "c", "d"].filter(key => range.covers(key)) == ["b", "c"]
  expect "{range} {KeyRange {}}" == "[b..d) [..)"
}

test "a node agrees with a plain map" (changes: List<(Letter, Int?)>) {
  var node = Node.new<Int>(), model = Map<Text, Int>()
  for (letter, value) in changes {
    node.set(letter.name, value)
    if value is some(number) {
      model[letter.name] = number
    } else {
      _ = model.swap_remove(letter.name)
    }

    expect node.entries.map(entry => entry.key) == model.keys().sorted()
    expect Letter.all.all(other => node.get(other.name) == model.get(other.name))
  }
}

test "a split divides the range at the middle key, and a merge joins it again" {
  node = node_of(["c", "a", "b"])
  (left, right) = node.split()
  expect "{left.range} {right.range}" == "[..b) [b..)"
  expect right.entries.map(entry => entry.key) == ["b", "c"]
  expect left.merge(right) == node
}
