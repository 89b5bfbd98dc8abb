// Prints the tree's pages and the log's records for people to read.
import ./history { History }
import ./page { Page }
import ./reader { Reader }
import ./survey { Summary }

pub fn print_tree(edit reader: Reader) {
  summary = reader.survey((position, page) => {
    indent = "  ".repeat(position.depth - 1)
    Console.print("{indent}page {position.id} {position.range} {contents(page)}")
  })

  print_summary(summary)
}

fn contents(page: Page) -> Text {
  :leaf(leaf) = page else return "branch"
  if leaf.entries.is_empty() { return "empty leaf" }
  "leaf: {leaf.entries.map(entry => entry.key).join(" ")}"
}

pub fn print_summary(summary: Summary) {
  counts = [
    summary.entries.with_noun("entry", "entries"),
    summary.leaves.with_noun("leaf", "leaves"),
    summary.branches.with_noun("branch", "branches"),
    summary.free_pages.with_noun("free page", "free pages"),
  ]
  Console.print("{counts.join(", ")}, height {summary.height}")
}

pub fn print_log(history: History) {
  Console.print("{history.checkpoint_lsn}: checkpoint")
  for worker, batch in history.checkpoint.batches.open {
    Console.print("  {worker} is open, with {batch.left_to_undo().with_noun("change", "changes")}")
  }

  for logged in history.records { Console.print("{logged.lsn}: {logged.record.description()}") }
  if history.torn_size > 0 {
    Console.print("an unfinished write of {history.torn_size.with_noun("byte", "bytes")}")
  }
}
