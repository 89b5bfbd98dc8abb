// A branch's links to its children: which one a key follows, and how a split or a merge moves them.
import ./node { KeyRange, Node }
import ./page { Branch, PageId }
import ./record { Siblings }

// Whether the branch gives the child exactly this range, which runs from the child's entry to the
// next one, or else to the branch's own end.
pub spec fn links(branch: Branch, child: PageId, range: KeyRange) -> Bool {
  (any entry in branch.entries { entry.key == range.low and entry.value == child })
    and (every entry in branch.entries { entry.key == range.low or not range.covers(entry.key) })
    and (range.high == branch.range.high or any entry in branch.entries { range.high == entry.key })
    and range.covers(range.low)
}

// Returns the child whose range has the key.
pub fn child_for(branch: Branch, key: Str) -> PageId? {
  claim every child: PageId {
    every range: KeyRange {
      if links(branch, child, range) and range.covers(key) { result == child }
    }
  }

  branch.value_at_or_before(key)
}

// Whether the branch divides this range between the siblings, at their separator.
pub spec fn links_both(branch: Branch, siblings: Siblings, range: KeyRange) -> Bool {
  links(branch, siblings.left, KeyRange { ..range, high: siblings.separator })
    and links(branch, siblings.right, KeyRange { ..range, low: siblings.separator })
}

// Whether the two branches have the same range, and the same links outside this part of it.
pub spec fn agree_outside(one: Branch, other: Branch, part: KeyRange) -> Bool {
  one.range == other.range and every child: PageId {
    every range: KeyRange {
      part.covers(range.low) or links(one, child, range) == links(other, child, range)
    }
  }
}

// Whether the range that the left sibling had is now divided between the two, and no other link
// has changed.
pub spec fn is_split(before: Branch, after: Branch, siblings: Siblings) -> Bool {
  every range: KeyRange {
    if links(before, siblings.left, range)
        and range.low < siblings.separator
        and range.covers(siblings.separator) {
      links_both(after, siblings, range) and agree_outside(before, after, range)
    }
  }
}

// Whether the left sibling now has the range of both, and no other link has changed.
pub spec fn is_merged(before: Branch, after: Branch, siblings: Siblings) -> Bool {
  every range: KeyRange {
    if links_both(before, siblings, range) {
      links(after, siblings.left, range) and agree_outside(before, after, range)
    }
  }
}

pub fn after_split(take parent: Branch, siblings: Siblings) -> Branch {
  claim is_split(old parent, result, siblings)

  parent.set(siblings.separator, siblings.right)
  parent
}

pub fn after_merge(take parent: Branch, siblings: Siblings) -> Branch {
  claim is_merged(old parent, result, siblings)

  parent.set(siblings.separator, none)
  parent
}

// Returns a root whose only child has every key.
pub fn root_above(child: PageId) -> Branch {
  claim result.range == KeyRange {} and links(result, child, KeyRange {})

  var root = Node.new<PageId>()
  root.set("", child)
  root
}
