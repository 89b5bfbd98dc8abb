// A frame wraps bytes on the disk, so that a torn, damaged or misplaced write is noticed. It has a
// checksum of all that follows it, a stamp that says where it belongs, a size and the payload.
import crc

pub const header_size = 20

pub data Frame { stamp: Size, payload: [u8] }

pub fn Frame.encode(self) -> List<u8> {
  checked = concat([u64(@stamp).le_bytes(), u64(@payload.size).le_bytes(), @payload])
  concat([crc.crc32(0, checked).le_bytes(), checked])
}

// Returns the stamp that a frame here would have, without the cost of checking that there is one.
pub fn peek_stamp(stored: [u8]) -> Size? { Size.of(try stored.le64(4)) }

// The same for its size, with the header.
pub fn peek_size(stored: [u8]) -> Int? { header_size + try Size.of(try stored.le64(12)) }

// Reads the frame at the start of `stored`, or returns none if it isn't whole.
pub fn decode(stored: [u8]) -> Frame? {
  checksum = try stored.le32(0)
  stamp = try peek_stamp(stored)
  end = try peek_size(stored)
  if crc.crc32(0, try stored.slice(4, end)) != checksum { return none }
  Frame { stamp, payload: stored[header_size..end] }
}
