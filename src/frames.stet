// Finds the sound text sentences in a stream that also holds binary blocks and noise.

must not panic

import ./format { Later, bodies_of, has_block, has_sentence, longest_frame, may_wait, xor_of }

// NMEA 0183 allows 82 bytes in all, but receivers exceed that to print more decimal places.
const max_body_size = 250

// The size of a block's payload in bytes. The largest UBX message, raw measurements of 255 signals,
// is just under the limit.
pub type PayloadSize = Int where 0 <= it <= 8192

const block_sync: [u8; 2] = [0xB5, 0x62]
const block_header_size = 6  // The sync bytes, a class, an id and the payload's size.

// What some bytes begin with. The numbers are sizes in bytes.
type Frame = sentence(Size) | block(Size) | noise | undecided

// Holds the bytes at the end of the stream that may be the start of a sentence or a block.
pub type Framer {
  // Sentences wait behind a block's header until its checksum can be tested, so a header that asks
  // for more than this is taken for noise.
  pub readonly max_payload: PayloadSize,
  undecided: List<u8> = [],

  // The bodies that have been visited so far.
  visited: Bodies = proof_only([]),
}
  claim @undecided.size < longest_frame(@max_payload)

  // **Only sound sentences count,** and none is delayed unless it may be inside a block.
  claim may_wait(@undecided, @max_payload)

type Bodies = ProofOnly<List<List<u8>>>

pub spec fn Framer.is_empty(self) -> Bool { @undecided.size == 0 }

pub fn Framer.new(max_payload: PayloadSize) -> Framer { Framer { max_payload } }

// How many bytes are being held back.
pub fn Framer.held_size(self) -> Size { @undecided.size }

// Calls `visit` with each sound sentence's body, which is what lies between its `$` and its `*`,
// and with the offset of that `$`. Offsets count from the first byte that was being held back.
// Returns the offset of the first that's held back now.
pub fn Framer.push(edit self, bytes: [u8], visit: fn([u8], Size)) -> Size {
  claim result + @held_size() == (old self).held_size() + bytes.size

  // **Only sound sentences count,** and all of them do, however the stream is split. Whatever comes
  // later, those visited and those in what's left are the ones that an unsplit stream has.
  claim every later: Later {
    old @visited + bodies_of(old @undecided + bytes + later.bytes, @max_payload)
      == @visited + bodies_of(@undecided + later.bytes, @max_payload)
  }

  @undecided.extend(bytes)
  used = read_frames(@undecided, @max_payload, false, visit, edit @visited)
  @undecided.remove_range(0, used)
  used
}

// Ends the stream, and visits the sentences that were waiting behind a block that never ended.
pub fn Framer.finish(edit self, visit: fn([u8], Size)) {
  claim @visited == old @visited + bodies_of(old @undecided, @max_payload) and @is_empty()

  _ = read_frames(@undecided, @max_payload, true, visit, edit @visited)
  @undecided.clear()
}

// Returns how many of the bytes it has dealt with.
fn read_frames(
  bytes: [u8],
  max_payload: PayloadSize,
  is_at_end: Bool,
  visit: fn([u8], Size),
  edit visited: Bodies,
) -> Size {
  claim result <= bytes.size
  claim every later: Later {
    if later.bytes.size == 0 or not is_at_end {
      old visited + bodies_of(bytes + later.bytes, max_payload)
        == visited + bodies_of(bytes[result..] + later.bytes, max_payload)
    }
  }

  claim if is_at_end {
    result == bytes.size
  } else {
    bytes.size - result < longest_frame(max_payload)
  }

  claim may_wait(bytes[result..], max_payload)

  var at = 0
  while at < bytes.size {
    decreases bytes.size - at

    // Each step moves a sentence from what's left to what's been visited, or moves none.
    invariant at <= bytes.size
    invariant every later: Later {
      if later.bytes.size == 0 or not is_at_end {
        old visited + bodies_of(bytes + later.bytes, max_payload)
          == visited + bodies_of(bytes[at..] + later.bytes, max_payload)
      }
    }

    frame = first_frame(bytes[at..], max_payload)
    match frame {
      :sentence(size) => {
        hand_over(bytes[at + 1..at + size - 3], at, visit, edit visited)
        at += size
      }

      :block(size) => at += size
      :undecided if not is_at_end => break

      // Only one byte is dropped, since a real frame may begin inside a broken one.
      :noise | :undecided => at += 1
    }
  }

  at
}

// Claims can't see a closure's calls, so each one goes through here and is noted.
fn hand_over(body: [u8], at: Size, visit: fn([u8], Size), edit visited: Bodies) {
  visit(body, at)
  visited = proof_only(visited + [body])
}

spec fn Frame.begins(self, stream: [u8], max_payload: Int) -> Bool {
  match self {
    :sentence(size) => has_sentence(stream, size)
    :block(size) => has_block(stream, size, max_payload)
    :noise | :undecided => every size in 1..=stream.size {
      not has_sentence(stream, size) and not has_block(stream, size, max_payload)
    }
  }
}

fn first_frame(bytes: [u8], max_payload: PayloadSize) -> Frame {
  require bytes.size > 0
  claim if result is :sentence(size) { 4 <= size <= bytes.size }
  claim if result is :block(size) { 1 <= size <= bytes.size }

  // Whatever is taken for a sentence or a block is a sound one. Bytes are only called noise if
  // nothing that comes later could make them the start of one.
  claim every later: Later {
    if later.bytes.size == 0 or result is not :undecided {
      result.begins(bytes + later.bytes, max_payload)
    }
  }

  // No wait is longer than the largest block or sentence.
  claim if result is :undecided { bytes.size < longest_frame(max_payload) }
  claim if result is :undecided { may_wait(bytes, max_payload) }

  if bytes[0] == '$' { return first_sentence(bytes) }
  if bytes[0] == block_sync[0] { first_block(bytes, max_payload) } else { :noise }
}

// A sentence is `$`, a body, `*`, and two hex digits that give the XOR of the body's bytes. Its
// line ending isn't needed, and is dropped as noise.
fn first_sentence(bytes: [u8]) -> Frame {
  proved require bytes.size > 0
  claim if result is :sentence(size) { 4 <= size <= bytes.size }
  claim result is not :block(_)

  var checksum: u8 = 0
  for at in 1..bytes.size {
    invariant checksum == xor_of(bytes[1..at]) and at <= max_body_size + 1

    byte = bytes[at]
    if byte == '*' {
      digits = bytes.slice(at + 1, at + 3) else return :undecided
      return if digits.parse_digits(16) == Int(checksum) { :sentence(at + 3) } else { :noise }
    }

    if byte == '$' or byte is not ' '..='~' or at > max_body_size { return :noise }
    checksum ^= byte
  }

  :undecided
}

// A UBX block is a header, a payload, and a checksum of all that follows the sync bytes.
fn first_block(bytes: [u8], max_payload: PayloadSize) -> Frame {
  claim if result is :block(size) { 1 <= size <= bytes.size }
  claim result is not :sentence(_)

  if bytes.size >= 2 and bytes[1] != block_sync[1] { return :noise }
  payload_size = bytes.le16(4) else return :undecided
  if Int(payload_size) > max_payload { return :noise }

  end = block_header_size + Int(payload_size)
  if bytes.size < end + 2 { return :undecided }
  if fletcher(bytes[2..end]) == (bytes[end], bytes[end + 1]) { :block(end + 2) } else { :noise }
}

fn fletcher(bytes: [u8]) -> (u8, u8) {
  claim result.0 == bytes.sum() % 256 and result.1 == format.sum_of_sums(bytes) % 256

  var sum: u8 = 0, sum_of_sums: u8 = 0
  for byte in bytes {
    sum = sum +% byte
    sum_of_sums = sum_of_sums +% sum
  }

  (sum, sum_of_sums)
}
