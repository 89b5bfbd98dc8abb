test "by default, the cache starts with 4,096 pages and may grow to 1 GiB" {
  cache = Sizing {}.cache
  (page_size, max_pages) = each((256, 4_194_304), (65_536, 16_384))
  expect cache.first_pages() == 4096
  expect cache.can_grow(max_pages - 1, Layout { page_size })
  expect not cache.can_grow(max_pages, Layout { page_size })
}

test "by default, the log grows by 32 MiB to 1 GiB, or by its checkpoint's size if that's more" {
  expect Sizing {}.checkpoint_interval(100, copied_bytes: 0) == 32 << 20
  expect Sizing {}.checkpoint_interval(100, copied_bytes: 50 << 20) == 100 << 20
  expect Sizing {}.checkpoint_interval(100, copied_bytes: 1 << 30) == 1 << 30
  expect Sizing {}.checkpoint_interval(2 << 30, copied_bytes: 1 << 30) == 2 << 30
}
