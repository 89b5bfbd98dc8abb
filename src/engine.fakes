// Lets tests look at an open Engine's tree, as a Reader would at a closed one's.
import ./node { KeyRange }
import ./page { Page }
import ./survey { Position, Summary }

// With no batch open, all that this sees is committed.
pub fn scan_entries(edit engine: Engine, range: KeyRange, visit: fn(Str, Str)) {
  require engine.batches.open.is_empty()

  tree.scan(edit engine.pager, range, visit)
}

pub fn survey_pages(edit engine: Engine, visit: fn(Position, Page)) -> Summary {
  survey.walk(edit engine.pager, visit)
}
