// Reads a tree that has nothing to recover, from its page file alone.
import io
import lru { Lru }
import ./node { KeyRange }
import ./page { Page, PageId }
import ./page_file { PageFile }
import ./page_source { PageSource }
import ./sizing { default_cache_pages }
import ./survey { Position, Summary }
import ./tree

// The committed entries, which stay as they are until this is dropped. It can't change them.
pub type Reader { pages: CachedFile, lock: io.Lock }

type CachedFile { file: PageFile, cache: Lru<PageId, Page> }

CachedFile is PageSource {
  fn fetch(edit self, id: PageId) -> Page {
    if @cache.get(id) is some(cached) { return cached }
    page = @file.read(id)
    _ = @cache.put(id, page, weight: 0)
    page
  }
}

// The caller hands over the folder's shared lock, and a page file that needs no recovery.
pub fn Reader.new(take file: PageFile, take lock: io.Lock) -> Reader {
  Reader { pages: CachedFile { file, cache: Lru.new(default_cache_pages, max_weight: 0) }, lock }
}

pub fn Reader.lookup(edit self, key: Str) -> Text? { tree.get(edit @pages, key) }

pub fn Reader.scan(edit self, range: KeyRange, visit: fn(Str, Str)) {
  tree.scan(edit @pages, range, visit)
}

pub fn Reader.survey(edit self, visit: fn(Position, Page)) -> Summary {
  survey.walk(edit @pages, visit)
}
