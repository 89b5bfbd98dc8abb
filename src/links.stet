// What it means for a branch to link to a child. The claims in tree.stet are in these terms.
import ./node { KeyRange }
import ./page { Branch, PageId }

// Whether the branch gives the child exactly this range, which runs from the child's entry to the
// next one, or else to the branch's own end.
pub spec fn links(branch: Branch, child: PageId, range: KeyRange) -> Bool {
  (any entry in branch.entries { entry.key == range.low and entry.value == child })
    and (every entry in branch.entries { entry.key == range.low or not range.covers(entry.key) })
    and (range.high == branch.range.high or any entry in branch.entries { range.high == entry.key })
    and range.covers(range.low)
}

// Returns the child whose range has the key.
pub fn child_for(branch: Branch, key: Str) -> PageId? {
  claim every child: PageId {
    every range: KeyRange {
      if links(branch, child, range) and range.covers(key) { result == child }
    }
  }

  branch.value_at_or_before(key)
}
