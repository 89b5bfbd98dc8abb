// The failure for files that don't hold what the engine wrote.
import ./page { PageId }

pub type Damage =
  | log(offset: Size)
  | stale_log
  | stale_pages
  | short_pages
  | other_tree
  | page(PageId)

pub Damage is Shown {
  fn text(self) -> LogLine {
    match self {
      :log(offset) => "the log is damaged at byte {offset}"
      :stale_log => "the log is older than the page file"
      :stale_pages => "the page file is older than the log"
      :short_pages => "the page file is cut short"
      :other_tree => "the page file and the log are from different trees"
      :page(id) => "page {id} is damaged"
    }
  }
}
