// Writes what a receiver would send, for the other tests.

pub fn sentence(body: Str) -> List<u8> {
  var checksum: u8 = 0
  for byte in body.bytes { checksum ^= byte }
  concat(["${body}*{Int(checksum).hex(2).upper_ascii()}\r\n"])
}

pub fn block(payload: [u8], class: u8 = 0x04, id: u8 = 0x02) -> List<u8> {
  var bytes: List<u8> = [0xB5, 0x62, class, id]
  bytes.put_le16(u16(payload.size))
  bytes.extend(payload)

  var first = 0, second = 0
  for byte in bytes[2..] {
    first += byte
    second += first
  }

  bytes + [u8(first % 256), u8(second % 256)]
}

// The size of the block that the bytes begin with, whether it was sent as one or arose by chance.
pub fn size_of_block(bytes: [u8], max_payload: Int) -> Int? {
  [0xB5, 0x62, class, id, ..] = bytes else return none
  whole = block(try bytes.slice(6, 6 + Int(try bytes.le16(4))), class, id)
  if bytes.starts_with(whole) and whole.size - 8 <= max_payload { whole.size } else { none }
}
