// Says, for the claims, what README.md means by a sound sentence and a sound block. It shares no
// constant with the code that it judges. Nothing here is built.

// The bytes that are still to come, which may be more than a list in the code could hold.
pub spec data Later { bytes: List<u8> }

// Whether the first `size` bytes are `$`, a body, `*`, and the body's checksum in hex.
pub spec fn has_sentence(bytes: [u8], size: Int) -> Bool {
  if not (4 <= size <= bytes.size and size - 4 <= 250) { return false }
  star = size - 3
  bytes[0] == '$'
    and (every at in 1..star { is_body_byte(bytes[at]) })
    and bytes[star] == '*'
    and bytes[star + 1..size].parse_digits(16) == Int(xor_of(bytes[1..star]))
}

pub spec fn is_body_byte(byte: u8) -> Bool { 0x20 <= byte <= 0x7E and byte != '$' and byte != '*' }

pub spec fn xor_of(bytes: [u8]) -> u8 {
  last = bytes.last() else return 0
  xor_of(bytes[..bytes.size - 1]) ^ last
}

// Whether the first `size` bytes are a UBX header, the payload that it asks for, and their
// checksum. A block with more than the largest payload doesn't count.
pub spec fn has_block(bytes: [u8], size: Int, max_payload: Int) -> Bool {
  8 <= size <= bytes.size
    and size - 8 <= max_payload
    and bytes[0] == 0xB5
    and bytes[1] == 0x62
    and bytes[4] + 256 * bytes[5] == size - 8
    and bytes[size - 2] == bytes[2..size - 2].sum() % 256
    and bytes[size - 1] == sum_of_sums(bytes[2..size - 2]) % 256
}

pub spec fn sum_of_sums(bytes: [u8]) -> Int {
  claim result >= 0

  if bytes.size == 0 { 0 } else { sum_of_sums(bytes[..bytes.size - 1]) + bytes.sum() }
}

// The size of the longest sentence or block, whichever is longer. A sentence has `$`, `*` and two
// digits around its body, and a block has a header of six bytes and a checksum of two.
pub spec fn longest_frame(max_payload: Int) -> Int { max(250 + 4, max_payload + 8) }

// Whether the bytes begin with a header that's within the largest payload, and end before its
// block.
pub spec fn awaits_block(bytes: [u8], max_payload: Int) -> Bool {
  if bytes.size < 6 { return false }
  stated = bytes[4] + 256 * bytes[5]
  bytes[0] == 0xB5 and bytes[1] == 0x62 and stated <= max_payload and bytes.size < stated + 8
}

// Whether holding these bytes back keeps no sound sentence waiting, unless it may be in a block.
pub spec fn may_wait(bytes: [u8], max_payload: Int) -> Bool {
  awaits_block(bytes, max_payload) or every start in 0..bytes.size {
    every size in 1..=bytes.size - start { not has_sentence(bytes[start..], size) }
  }
}

// The bodies of a whole stream's sound sentences, in order, leaving out any inside a sound block.
pub spec fn bodies_of(stream: [u8], max_payload: Int) -> [[u8]] {
  if stream.size == 0 { return [] }

  if sentence_size(stream) is some(size) {
    return [stream[1..size - 3]] + bodies_of(stream[size..], max_payload)
  }

  bodies_of(stream[(block_size(stream, max_payload) else 1)..], max_payload)
}

pub spec fn sentence_size(stream: [u8]) -> Int? {
  claim if result is some(size) {
    has_sentence(stream, size)
  } else {
    every size in 1..=stream.size { not has_sentence(stream, size) }
  }

  range_list(0, stream.size + 1).find_where(size => has_sentence(stream, size))
}

pub spec fn block_size(stream: [u8], max_payload: Int) -> Int? {
  claim if result is some(size) {
    has_block(stream, size, max_payload)
  } else {
    every size in 1..=stream.size { not has_block(stream, size, max_payload) }
  }

  range_list(0, stream.size + 1).find_where(size => has_block(stream, size, max_payload))
}
