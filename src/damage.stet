// The failure for files that don't hold what the engine wrote.
import ./page { PageId }

pub type Damage = log(offset: Size) | page(PageId)

pub Damage is Shown {
  fn text(self) -> LogLine {
    match self {
      :log(offset) => "the log is damaged at byte {offset}"
      :page(id) => "page {id} is damaged"
    }
  }
}
