import io
import random
import system { FakeDisk }
import ./batches { Change }
import ./helpers { Transcript, here }
import ./page { Layout }
import ./sizing { Sizing }
import ./survey { Summary }

with Trace = Transcript {}, Fs, Disk, FileInfo, FileControl = FakeDisk.new()

fn empty_tree(folder: io.Folder) -> Pager {
  pager.create(folder, Layout { page_size: 256 })
  var (pages, history) = pager.open(folder, Sizing { cache: :fixed(1000) })
  for logged in history.records { pages.apply(logged.lsn, logged.record) }
  pages
}

fn set(edit pages: Pager, key: Str, value: Str?) {
  page = make_room(edit pages, key, value)
  _ = pages.log(:update("ann", Change { key, before: none, page }, value))
}

fn keys_in(edit pages: Pager, range: KeyRange) -> List<Text> {
  var keys = List<Text>()
  scan(edit pages, range, (key, _) => keys.push(key))
  keys
}

fn summary(edit pages: Pager) -> Summary {
  survey.walk(edit pages, (_, _) => {})
}

fn shuffled_keys(seed: Int) -> List<Text> {
  var keys = List.filled_by(120, number => number.zero_pad(16)), rng = random.new(seed)
  rng.shuffle(edit keys)
  keys
}

test "a full leaf splits, and the tree grows a root" {
  folder = here()
  var pages = empty_tree(folder)
  for key in ["a", "b", "c"] { set(edit pages, key, "v".repeat(73)) }
  expect Trace.lines == ["split page 1: keys from b move to page 2 (finished action, record 5)"]
  expect summary(edit pages) == Summary { entries: 3, leaves: 2, branches: 1, height: 2 }
  expect keys_in(edit pages, KeyRange { low: "aa", high: "c" }) == ["b"]
  expect keys_in(edit pages, KeyRange { low: "c", high: "a" }).is_empty()
}

test "every key is found, in order, after branches have split" (seed: Int) {
  folder = here()
  var pages = empty_tree(folder)
  keys = shuffled_keys(seed)
  for at, key in keys { set(edit pages, key, "v".repeat(at % 59)) }
  expect summary(edit pages).height >= 3
  expect keys_in(edit pages, KeyRange {}) == keys.sorted()
  for at, key in keys { expect get(edit pages, key) == "v".repeat(at % 59) }
}

test "a page that doesn't suit its place in the tree is reported" {
  folder = here()
  var pages = empty_tree(folder)
  for key in ["a", "b", "c"] { set(edit pages, key, "v".repeat(73)) }
  misplaced = pages.page(each(0, 1, 3))
  _ = pages.log(:image(Image { id: 2, page: misplaced }))
  expect summary(edit pages) fails Damage.page(2)
  expect get(edit pages, "c") fails Damage.page(2)
}

// The other tests take the survey's word that a tree is sound.
test "the survey reports a page that's lost, or is both in the tree and free" {
  folder = here()
  var pages = empty_tree(folder)
  for key in ["a", "b", "c"] { set(edit pages, key, "v".repeat(73)) }
  sound = pages.header()
  (header, damaged) =
    each((Header { ..sound, page_count: 5 }, 0), (Header { ..sound, first_free: 2 }, 2))
  _ = pages.log(:image(Image { id: header_id, page: :header(header) }))
  expect summary(edit pages) fails Damage.page(damaged)
}

test "the survey reports leaves of different depths" {
  folder = here()
  var pages = empty_tree(folder)
  for key in ["a", "b", "c"] { set(edit pages, key, "v".repeat(73)) }

  // Page 2 becomes a branch with the same range, whose only child is the leaf that it was.
  var (_, inserted) = pages.branch(3).split()
  inserted.set("b", 4)
  images = [
    Image { id: 4, page: pages.page(2) },
    Image { id: 2, page: :branch(Frozen.of(inserted)) },
    Image { id: header_id, page: :header(Header { root: 3, page_count: 5 }) },
  ]
  for image in images { _ = pages.log(:image(image)) }
  expect get(edit pages, "c") == "v".repeat(73)
  expect summary(edit pages) fails Damage.page(4)
}

test "an emptied leaf merges, the root goes, and their pages are used again" {
  folder = here()
  var pages = empty_tree(folder)
  for key in ["a", "b", "c"] { set(edit pages, key, "v".repeat(73)) }
  set(edit pages, "a", none)
  merge_sparse(edit pages, "a")
  expect Trace.lines[1] == "merge page 2: keys from b move to page 1 (finished action, record 8)"
  expect summary(edit pages) == Summary { entries: 2, leaves: 1, free_pages: 2, height: 1 }

  set(edit pages, "d", "v")
  expect summary(edit pages) == Summary { entries: 3, leaves: 2, branches: 1, height: 2 }
}

test "a sparse leaf stays if its neighbor is too full" {
  folder = here()
  var pages = empty_tree(folder)
  for key in ["a", "b", "c"] { set(edit pages, key, "v".repeat(73)) }
  set(edit pages, "a", "")
  merge_sparse(edit pages, "a")
  expect summary(edit pages).leaves == 2
}

test "merges lose no key, and shrink an emptied tree to one leaf" (seed: Int, is_eager: Bool) {
  folder = here()
  var pages = empty_tree(folder), keys = shuffled_keys(seed)
  for at, key in keys.sorted() { set(edit pages, key, "v".repeat(at % 59)) }
  while keys.pop() is some(key) {
    set(edit pages, key, none)
    if is_eager { merge_sparse(edit pages, key) }
    if keys.size % 40 != 0 { continue }
    if not is_eager { compact(edit pages) }
    expect summary(edit pages).entries == keys.size
    expect keys_in(edit pages, KeyRange {}) == keys.sorted()
  }

  expect summary(edit pages).height == 1
}
