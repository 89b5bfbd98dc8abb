// What the log holds. Every change to a page or to a batch is one of these records.
import bytes { Bytes }
import ./batches { Batches, Change }
import ./page { Layout, Page, PageId }

// A random number that a tree's two files share. Trees from earlier releases have none.
pub type TreeId = u64

// Starts each log. The first `page_count` pages were safely in the page file at that time.
pub data Checkpoint { layout: Layout, page_count: Size, batches: Batches, tree_id: TreeId? = none }

pub data Image { id: PageId, page: Page }

// The two sides of a split or a merge. The keys from `separator` on move between them.
pub data Siblings { left: PageId, right: PageId, separator: Text }

pub type Action = create | split(Siblings) | merge(Siblings)

pub fn Action.description(self) -> Text {
  match self {
    :create => "create an empty tree"
    :split(pages) =>
      "split page {pages.left}: keys from {pages.separator} move to page {pages.right}"
    :merge(pages) =>
      "merge page {pages.right}: keys from {pages.separator} move to page {pages.left}"
  }
}

// Gives a key on a leaf a value, or removes it.
pub data Write { page: PageId, key: Text, value: Text? }

pub type Record =
  | checkpoint(Checkpoint)
  // A leaf as it was before its first change since the checkpoint, in case its next write is torn.
  | image(Image)
  // A change to the tree's shape, with every page that it touches. Being one record, it's never
  // half done, and since it names no worker, no rollback can reach it.
  | action(Action, List<Image>)
  | begin(worker: Text)
  | update(worker: Text, Change, after: Text?)
  // Rolls back the batch's newest remaining update. It's redone after a crash, but never undone.
  | undo(worker: Text, Write)
  // The same for an `undo` step, after which the batch goes on as if it had never had that update.
  | take_back(worker: Text, Write)
  | commit(worker: Text)
  | rolled_back(worker: Text)

pub Record is Bytes { is_saved = true }

pub fn Record.description(self) -> Text {
  match self {
    :checkpoint(_) => "checkpoint"
    :image(image) => "whole copy of page {image.id}, in case the page file's is torn"
    :action(action, _) => "{action.description()} (finished action)"
    :begin(worker) => "{worker} begins"
    :update(worker, change, some(_)) => "{worker} puts {change.key} on page {change.page}"
    :update(worker, change, none) => "{worker} deletes {change.key} from page {change.page}"
    :undo(worker, write) => "{worker} undoes {write.key} on page {write.page}"
    :take_back(worker, write) => "{worker} takes back {write.key} on page {write.page}"
    :commit(worker) => "{worker} commits"
    :rolled_back(worker) => "{worker} is rolled back"
  }
}

// Returns the pages that the record replaces.
pub fn Record.images(self) -> List<Image> {
  match self {
    :image(image) => [image]
    :action(_, images) => images
    :update(_, _, _) | :undo(_, _) | :take_back(_, _) => []
    :checkpoint(_) | :begin(_) | :commit(_) | :rolled_back(_) => []
  }
}

// Returns the record's change to a single key, if it makes one.
pub fn Record.write(self) -> Write? {
  match self {
    :update(_, change, after) => Write { page: change.page, key: change.key, value: after }
    :undo(_, write) | :take_back(_, write) => write
    :checkpoint(_) | :image(_) | :action(_, _) | :begin(_) | :commit(_) | :rolled_back(_) => none
  }
}
