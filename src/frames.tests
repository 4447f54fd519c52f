import ./wire { block, sentence, size_of_block }

// Pushes the bytes in chunks, and returns the bodies that were found without ending the stream.
fn push_all(edit framer: Framer, bytes: [u8], chunk_size: Int) -> List<Text> {
  // A sentence has 4 bytes around its body, and a block has 8 around its payload.
  longest_frame_size = max(250 + 4, framer.max_payload + 8)
  var bodies = List<Text>()
  for chunk in bytes.chunks(chunk_size) {
    _ = framer.push(chunk, (body, _) => bodies.push(body.utf8_lossy()))
    expect framer.undecided.size < longest_frame_size
  }

  bodies
}

fn bodies_in(bytes: [u8], chunk_size: Int = 1, max_payload: PayloadSize = 8192) -> List<Text> {
  var framer = Framer.new(max_payload)
  var bodies = push_all(edit framer, bytes, chunk_size)
  framer.finish((body, _) => bodies.push(body.utf8_lossy()))
  expect framer.undecided.is_empty()
  bodies
}

test "a sentence needs its checksum, in either case, but no line ending" {
  body = "GPGSA,A,3,04,05,,09,12,,,24,,,,,2.5,1.3,2.1"
  expect bodies_in("${body}*39\r\n") == [body]
  expect bodies_in("$J*4A$J*4a") == ["J", "J"]
  expect bodies_in(each("$J*4B", "$J*4", "$J\r\n", "J*4A", "$AB*+3", "$J\n*40")).is_empty()
}

test "no flipped bit gets a different sentence through" {
  var bytes = sentence("GNGST,120000.00,9,,,,0.010,0.010,0.014")
  at = each(0..bytes.size - 4)
  bytes[at] ^= u8(1) << each(0..8)
  expect bodies_in(bytes).is_empty()
}

test "a sentence that's cut off doesn't cost the next one" {
  first = sentence("FIRST")
  expect bodies_in(concat([first[..each(0..9)], sentence("NEXT")])) == ["NEXT"]
}

test "a body may have any printable byte but `$` and `*`" {
  for byte in 0..256 {
    stream = concat([['$', u8(byte)], "*{byte.hex(2)}"])
    is_allowed = 0x20 <= byte <= 0x7E and byte != 0x24 and byte != 0x2A
    expect bodies_in(stream).has("{Char(u8(byte))}") == is_allowed
  }
}

test "a block that's too large, or has one wrong sync byte, hides nothing" {
  var payload = sentence("INSIDE"), unsynced = block(sentence("INSIDE"))
  payload.grow_to(8193, 0)
  unsynced[each(0, 1)] += 1
  expect bodies_in(block(payload)) == ["INSIDE"] and bodies_in(unsynced) == ["INSIDE"]
}

test "a body may have 250 bytes" {
  expect bodies_in(sentence("A".repeat(250))).size == 1
  expect bodies_in(sentence("A".repeat(251))).is_empty()
}

test "a block from u-blox's manual is recognized" {
  expect first_frame([0xB5, 0x62, 0x0A, 0x04, 0x00, 0x00, 0x0E, 0x34], 8192) == :block(8)
  expect first_frame([0xB5, 0x62, 0x0A, 0x04, 0x00, 0x00, 0x0E, 0x35], 8192) == :noise
}

test "a sentence inside a block isn't read, even in the largest block" {
  var payload = sentence("INSIDE")
  payload.grow_to(each(30, 8192) - sentence("LAST").size, 0)
  payload.extend(sentence("LAST"))
  expect bodies_in(concat([block(payload), sentence("AFTER")])) == ["AFTER"]
}

test "sentences behind a false header come out once its checksum has failed" {
  var framer = Framer.new(8192)
  header = block(List.filled(40, u8(0)))[..6].list()
  expect push_all(edit framer, concat([header, sentence("A"), sentence("B")]), 1).is_empty()
  expect push_all(edit framer, List.filled(40, u8(0)), 1) == ["A", "B"]
}

test "a header that's cut off by a sentence holds nothing up" {
  var framer = Framer.new(8192)
  header = block([])[..each(1..6)].list()
  expect push_all(edit framer, concat([header, sentence("GNGGA")]), 1) == ["GNGGA"]
}

test "a block is skipped whole just when its payload is within the largest" (largest: PayloadSize) {
  size = largest + each(0, 1)
  var payload = sentence("IN")[..min(size, 6)].list()
  payload.grow_to(size, 0)
  stream = concat([sentence("A"), block(payload), sentence("B")])
  expect bodies_in(stream, 61, largest)
    == if size > largest and size >= 6 { ["A", "IN", "B"] } else { ["A", "B"] }
}

test "a header that's over the largest payload holds nothing up" (
  largest: PayloadSize,
  excess: u16,
) {
  var framer = Framer.new(largest), header: List<u8> = [0xB5, 0x62, 0x01, 0x07]
  header.put_le16(u16(min(largest + 1 + Int(excess), 0xFFFF)))
  expect push_all(edit framer, concat([header, "$J*4A"]), each(1, 99)) == ["J"]
}

type Piece = sound(u8) | cut_sentence(u8) | binary(List<u8>) | false_header(u8) | noise(List<u8>)

// Returns the stream that the pieces make, and the bodies of its sentences that no block hides.
fn stream_of(pieces: [Piece], max_payload: Int = 8192) -> (List<u8>, List<Text>) {
  var stream = List<u8>(), sent_at = Map<Int, Text>()
  for piece in pieces {
    stream.append(match piece {
      :sound(number) => {
        sent_at[stream.size] = "GNTXT,{number}"
        sentence("GNTXT,{number}")
      }

      :cut_sentence(size) => concat([sentence("GNTXT,cut")[..size % 13], "\n"])
      :binary(payload) => {
        sent_at[stream.size + 6 + payload.size] = "INSIDE"
        block(concat([payload, sentence("INSIDE")]))
      }

      :false_header(size) => [0xB5, 0x62, 0x01, 0x07, size, 0]

      // Noise that happens to spell a sentence is one, so this kind has no `*`.
      :noise(bytes) => bytes.filter(byte => byte != '*')
    })
  }

  var bodies = List<Text>(), at = 0
  while at < stream.size {
    if sent_at.get(at) is some(body) { bodies.push(body) }
    at += size_of_block(stream[at..], max_payload) else 1
  }

  (stream, bodies)
}

test "every sound sentence is found, however the stream is split" (pieces: List<Piece>, split: u8) {
  (stream, bodies) = stream_of(pieces)
  expect bodies_in(stream, Int(split) + 1) == bodies
}

test "every sound sentence is found with a small largest payload" (
  pieces: List<Piece>,
  split: u8,
  largest: u8,
) {
  (stream, bodies) = stream_of(pieces, largest)
  expect bodies_in(stream, Int(split) + 1, largest) == bodies
}

test "a false header is a block just when the noise behind it happens to be its checksum" {
  hidden = sentence("GNTXT,86")
  is_match = each(true, false)
  var checksum = block(hidden, 0x01, 0x07).last_items(2).list()
  if not is_match { checksum[1] ^= 1 }

  (stream, bodies) = stream_of([:false_header(u8(hidden.size)), :sound(86), :noise(checksum)])
  expect bodies_in(stream) == bodies and bodies.is_empty() == is_match
}

test "any bytes give the same sentences whole as one by one" (bytes: List<u8>) {
  stream = concat([bytes, sentence("A"), bytes])
  expect bodies_in(stream, stream.size) == bodies_in(stream, 1)
}

// The position in the whole stream of each sentence that's found.
fn starts_in(stream: [u8], chunk_size: Int) -> List<Int> {
  var framer = Framer.new(8192), starts = List<Int>(), passed = 0, pushed = 0
  for chunk in stream.chunks(chunk_size) {
    used = framer.push(chunk, (_, at) => starts.push(passed + at))
    passed += used
    pushed += chunk.size
    expect passed + framer.held_size() == pushed
  }

  framer.finish((_, at) => starts.push(passed + at))
  starts
}

test "a sentence's offset is that of its own `$`, however long it was held back" {
  stream = concat(["$J*4A..$J", [0xB5, 0x62, 0x01, 0x07, each(9, 99), 0], "$J*4A$$J*4A..."])
  expect starts_in(stream, each(1..=stream.size)) == [0, 15, 21]
}

test "a sentence's offset is that of its own `$` in any stream" (pieces: List<Piece>, split: u8) {
  (stream, bodies) = stream_of(pieces)
  starts = starts_in(stream, Int(split) + 1)
  expect starts.size == bodies.size and starts == starts_in(stream, stream.size + 1)
  for number, start in starts { expect stream[start..].starts_with("${bodies[number]}*") }
}
