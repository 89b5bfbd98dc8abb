// How large the cache and the log may grow.
import ./page { Layout }

pub type CachePages = Int where it >= 1

// A growing cache takes on another page rather than write a changed one. Otherwise scattered
// changes to a tree that's larger than the cache would each write a page.
pub type CacheSize = fixed(pages: CachePages) | growing(first_pages: CachePages, max_bytes: Size)

pub const default_cache_pages = 4096

pub data Sizing {
  cache: CacheSize = :growing(default_cache_pages, 1 << 30),
  checkpoint_bytes: Size = 32 << 20,     // the log's growth before it's started over
  max_checkpoint_bytes: Size = 1 << 30,  // the same, when changes are spread over many pages
}

pub fn CacheSize.first_pages(self) -> CachePages {
  match self {
    :fixed(pages) | :growing(pages, _) => pages
  }
}

// Whether a cache that has this many pages may take on another.
pub fn CacheSize.can_grow(self, pages: Int, layout: Layout) -> Bool {
  match self {
    :fixed(_) => false
    :growing(_, max_bytes) => pages < max_bytes / layout.page_size
  }
}

// Returns how far the log may grow after a checkpoint. That's about what the next one will cost, or
// checkpoints would take most of a run's time. It copies the open batches, as the last one did. It
// also writes each page that has changed, which the next change then copies to the log again.
pub fn Sizing.checkpoint_interval(self, last_checkpoint_bytes: Size, copied_bytes: Int) -> Int {
  for_pages = min(2 * copied_bytes, @max_checkpoint_bytes)
  max(@checkpoint_bytes, max(for_pages, last_checkpoint_bytes))
}
