test "a frame reads back, whatever follows it" (stamp: Size, payload: List<u8>, rest: List<u8>) {
  frame = Frame { stamp, payload }
  stored = frame.encode() + rest
  expect decode(stored) == frame
  expect peek_size(stored) == stored.size - rest.size
}

test "a frame that's cut short, or has any bit flipped, is refused" {
  var stored = Frame { stamp: 7, payload: "report" }.encode()
  at = each(0..stored.size)
  expect decode(stored[..at]) is none
  stored[at] ^= 1 << each(0..8)
  expect decode(stored) is none
}

test "a hole in a file isn't a frame" { expect decode([0; 64]) is none }
