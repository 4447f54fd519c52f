// Says, for the claims, what README.md means by a sound sentence and a sound block. It shares no
// constant with the code that it judges. Nothing here is built.

// Whether the first `size` bytes are `$`, a body, `*`, and the body's checksum in hex.
pub spec fn has_sentence(bytes: [u8], size: Int) -> Bool {
  if not (4 <= size <= bytes.size and size - 4 <= 250) { return false }
  star = size - 3
  bytes[0] == '$'
    and (every at in 1..star { is_body_byte(bytes[at]) })
    and bytes[star] == '*'
    and bytes[star + 1..size].parse_digits(16) == Int(xor_of(bytes[1..star]))
}

pub spec fn is_body_byte(byte: u8) -> Bool { 0x20 <= byte <= 0x7E and byte != '$' and byte != '*' }

pub spec fn xor_of(bytes: [u8]) -> u8 {
  last = bytes.last() else return 0
  xor_of(bytes[..bytes.size - 1]) ^ last
}

// Whether the first `size` bytes are a UBX header, the payload that it asks for, and their
// checksum.
pub spec fn has_block(bytes: [u8], size: Int) -> Bool {
  8 <= size <= bytes.size
    and size - 8 <= 8192
    and bytes[0] == 0xB5
    and bytes[1] == 0x62
    and bytes[4] + 256 * bytes[5] == size - 8
    and bytes[size - 2] == bytes[2..size - 2].sum() % 256
    and bytes[size - 1] == sum_of_sums(bytes[2..size - 2]) % 256
}

pub spec fn sum_of_sums(bytes: [u8]) -> Int {
  claim result >= 0

  if bytes.size == 0 { 0 } else { sum_of_sums(bytes[..bytes.size - 1]) + bytes.sum() }
}
