// Finds the sound text sentences in a stream that also holds binary blocks and noise.

must not panic

import ./format { has_block, has_sentence, is_body_byte, xor_of }

// NMEA 0183 allows 82 bytes in all, but receivers exceed that to print more decimal places.
const max_body_size = 250

// The largest UBX message, raw measurements of 255 signals, is just under this. Sentences wait
// behind a block's header until its checksum can be tested, so a false header mustn't ask for more.
const max_payload_size = 8192

const block_sync: [u8; 2] = [0xB5, 0x62]
const block_header_size = 6  // The sync bytes, a class, an id and the payload's size.

// What some bytes begin with. The numbers are sizes in bytes.
type Frame = sentence(Size) | block(Size) | noise | undecided

// Holds the bytes at the end of the stream that may be the start of a sentence or a block.
pub type Framer { undecided: List<u8> = [] }

pub spec fn Framer.is_empty(self) -> Bool { @undecided.size == 0 }

pub fn Framer.new() -> Framer { Framer {} }

// Calls `visit` with each sound sentence's body, which is what lies between its `$` and its `*`.
pub fn Framer.push(edit self, bytes: [u8], visit: fn([u8])) {
  @undecided.extend(bytes)
  used = read_frames(@undecided, false, visit)
  @undecided.remove_range(0, used)
}

// Ends the stream, and visits the sentences that were waiting behind a block that never ended.
pub fn Framer.finish(edit self, visit: fn([u8])) {
  _ = read_frames(@undecided, true, visit)
  @undecided.clear()
}

// Returns how many of the bytes it has dealt with.
fn read_frames(bytes: [u8], is_at_end: Bool, visit: fn([u8])) -> Size {
  claim result <= bytes.size

  var at = 0
  while at < bytes.size {
    decreases bytes.size - at

    match first_frame(bytes[at..]) {
      :sentence(size) => {
        visit(bytes[at + 1..at + size - 3])
        at += size
      }

      :block(size) => at += size
      :undecided if not is_at_end => break

      // Only one byte is dropped, since a real frame may begin inside a broken one.
      :noise | :undecided => at += 1
    }
  }

  at
}

fn first_frame(bytes: [u8]) -> Frame {
  require bytes.size > 0
  claim if result is :sentence(size) { 4 <= size <= bytes.size }
  claim if result is :block(size) { 1 <= size <= bytes.size }

  // **Only sound sentences count.** Whatever is taken for a sentence or a block is a sound one.
  claim if result is :sentence(size) { has_sentence(bytes, size) }
  claim if result is :block(size) { has_block(bytes, size) }

  // A sound one is never missed. If it hasn't all come yet, it's waited for.
  claim every stream: [u8] {
    every size in 0..=stream.size {
      if bytes.is_prefix_of(stream) {
        is_cut = size > bytes.size
        (if has_sentence(stream, size) {
          result == if is_cut { :undecided } else { :sentence(size) }
        })
          and (if has_block(stream, size) {
            result == if is_cut { :undecided } else { :block(size) }
          })
      }
    }
  }

  // No wait is longer than the largest block.
  claim if result is :undecided { bytes.size < 8200 }

  if bytes[0] == '$' { return first_sentence(bytes) }
  if bytes[0] == block_sync[0] { first_block(bytes) } else { :noise }
}

// A sentence is `$`, a body, `*`, and two hex digits that give the XOR of the body's bytes. Its
// line ending isn't needed, and is dropped as noise.
fn first_sentence(bytes: [u8]) -> Frame {
  proved require bytes.size > 0
  claim if result is :sentence(size) { 4 <= size <= bytes.size }
  claim result is not :block(_)

  var checksum: u8 = 0
  for at in 1..bytes.size {
    invariant checksum == xor_of(bytes[1..at]) and at <= max_body_size + 1
    invariant every earlier in 1..at { is_body_byte(bytes[earlier]) }

    byte = bytes[at]
    if byte == '*' {
      digits = bytes.slice(at + 1, at + 3) else return :undecided
      return if digits.parse_digits(16) == Int(checksum) { :sentence(at + 3) } else { :noise }
    }

    if byte == '$' or byte is not ' '..='~' or at > max_body_size { return :noise }
    checksum ^= byte
  }

  :undecided
}

// A UBX block is a header, a payload, and a checksum of all that follows the sync bytes.
fn first_block(bytes: [u8]) -> Frame {
  claim if result is :block(size) { 1 <= size <= bytes.size }
  claim result is not :sentence(_)

  if bytes.size >= 2 and bytes[1] != block_sync[1] { return :noise }
  payload_size = bytes.le16(4) else return :undecided
  if payload_size > max_payload_size { return :noise }

  end = block_header_size + Int(payload_size)
  if bytes.size < end + 2 { return :undecided }
  if fletcher(bytes[2..end]) == (bytes[end], bytes[end + 1]) { :block(end + 2) } else { :noise }
}

fn fletcher(bytes: [u8]) -> (u8, u8) {
  claim result.0 == bytes.sum() % 256 and result.1 == format.sum_of_sums(bytes) % 256

  var sum: u8 = 0, sum_of_sums: u8 = 0
  for at, byte in bytes {
    invariant sum == bytes[..at].sum() % 256
    invariant sum_of_sums == format.sum_of_sums(bytes[..at]) % 256

    sum = sum +% byte
    sum_of_sums = sum_of_sums +% sum
  }

  (sum, sum_of_sums)
}
