// Saved bytes end with a CRC-32 of the rest, so that damage is noticed when they're loaded.

import crc

pub fn added_to(take body: List<u8>) -> List<u8> {
  body.put_le32(crc.crc32(0, body))
  body
}

// Returns the bytes before the checksum, if that's right.
pub fn body_of(saved: [u8]) -> [u8]? {
  checksum = try saved.le32(saved.size - 4)
  body = saved[..saved.size - 4]
  if crc.crc32(0, body) == checksum { body } else { none }
}
