fn two_batches() -> Batches {
  var batches = Batches.new()
  batches.begin("ann")
  batches.begin("bob")
  batches.add_change("ann", Change { key: "a", before: none, page: 1 })
  batches.add_change("bob", Change { key: "b", before: none, page: 1 })
  batches.add_change("ann", Change { key: "a", before: "draft", page: 2 })
  batches
}

test "a key is held until its batch ends" {
  var batches = two_batches()
  expect batches.rival("bob", "a") == "ann"
  expect batches.rival("ann", "a") is none
  batches.finish("ann")
  expect batches.rival("bob", "a") is none
  expect batches.rival("ann", "b") == "bob"
}

test "changes are undone newest first, and a saved rollback resumes where it was" {
  var batches = two_batches()
  expect batches.next_to_undo("ann") == Change { key: "a", before: "draft", page: 2 }
  batches.mark_undone("ann")

  var restored = try bytes.try_decode<Batches>(bytes.encode(batches))
  expect restored.next_to_undo("ann") == Change { key: "a", before: none, page: 1 }
  restored.mark_undone("ann")
  expect restored.next_to_undo("ann") is none
}
