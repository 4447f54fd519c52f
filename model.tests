// Compares the whole library, from bytes to points, with a plain model of the spec.

import ./src/limits { Limits }
import ./src/wire { block, sentence, size_of_block }
import ./survey { Assembler, Event, Settings }

// What can happen in one second. Calm is listed most, so that runs often reach their end.
type Second = calm(i8) | calm_with_junk(i8, u8) | calm_for_a_while(i8) | trouble(Trouble)

type Trouble = raised | float | vague | silent | lost_gga | lost_gsa | lost_gst
type Seconds = List<Second> where it.size <= 30

const hold_seconds = 3

data Sent { second: Int, altitude_mm: Int, trouble: Trouble?, junk: List<u8> = [] }
data Expected { fix_count: Int, start_ms: Int, end_ms: Int, altitude_sum: Int }

// The first second is a few before midnight. The pole wobbles by up to 18 mm each way.
fn script(seconds: [Second], lead: Int) -> List<Sent> {
  var sent = List<Sent>(), base = 1000
  for happening in seconds {
    if happening is :trouble(:raised) { base += 100 }
    for _ in 0..(if happening is :calm_for_a_while(_) { 3 } else { 1 }) {
      second = (86_400 - lead + sent.size) % 86_400
      calm = Sent { second, altitude_mm: base, trouble: none }
      sent.push(match happening {
        :calm(wobble) | :calm_for_a_while(wobble) => Sent {
          ..calm,
          altitude_mm: base + wobble % 19,
        }
        :calm_with_junk(wobble, byte) => Sent {
          ..calm,
          altitude_mm: base + wobble % 19,
          junk: junk(byte),
        }
        :trouble(trouble) => Sent { ..calm, trouble }
      })
    }
  }

  sent
}

const spot = "3944.35000,N,10459.41000,W"
const clockless = "GNGGA,,,,,,0,00,,,,,,,"

fn junk(byte: u8) -> List<u8> {
  concat([block(sentence(clockless)), [0xB5, 0x62, 1, 1, byte, 0, byte], "$GN"])
}

// The second's three reports, each with the trouble that loses it.
fn reports_of(sent: Sent) -> List<(Trouble, Text)> {
  clock = [sent.second / 3600, sent.second / 60 % 60, sent.second % 60]
  time = clock.map(part => part.zero_pad(2)).join("")
  altitude = "{sent.altitude_mm / 1000}.{(sent.altitude_mm % 1000).zero_pad(3)}"
  quality = if sent.trouble == :float { 5 } else { 4 }
  error = if sent.trouble == :vague { "0.031" } else { "0.030" }
  [
    (Trouble.lost_gga, "GNGGA,{time},{spot},{quality},12,0.6,{altitude},M,,M,,"),
    (Trouble.lost_gsa, "GNGSA,A,3,02,05,12,15,18,,,,,,,,1.1,0.6,0.9"),
    (Trouble.lost_gst, "GNGST,{time},9,,,,0.008,0.008,{error}"),
  ]
}

fn bytes_of(sent: Sent) -> List<u8> {
  if sent.trouble == :silent { return [] }

  var bytes = List<u8>()
  for (loss, body) in reports_of(sent) {
    line = sentence(body)
    bytes.extend(if sent.trouble == loss { line[..20] } else { line[..] })
    bytes.extend(concat(["\n", sent.junk]))
  }

  bytes
}

// Blanks every block in the stream, including a false header whose checksum matches by chance.
fn without_blocks(take stream: List<u8>) -> List<u8> {
  for start in 0..stream.size {
    size = size_of_block(stream[start..], 8192) else continue
    for at in start..start + size { stream[at] = 0 }
  }

  stream
}

// Such a block may hide a report, or hide a real block's header and so bare the sentence in it.
fn as_heard(all_sent: [Sent]) -> List<Sent> {
  stream = without_blocks(all_sent.flat_map(bytes_of))
  var heard = List<Sent>(), start = 0
  for sent in all_sent {
    end = start + bytes_of(sent).size
    (unbroken, rest) = stream[start..end].cut_bytes(sentence(clockless).trim_end())
    is_whole = reports_of(sent).all(((_, body)) => unbroken.contains(sentence(body).trim_end()))
    lost = Sent { ..sent, trouble: :silent }
    heard.push(if is_whole { sent } else { lost })
    if rest is not none { heard.push(lost) }
    start = end
  }

  heard
}

fn expected_points(all_sent: [Sent]) -> List<Expected> {
  var points = List<Expected>(), run = List<Sent>()
  for sent in all_sent {
    if sent.trouble is some(trouble) and trouble != :raised {
      run.clear()
      continue
    }

    if run.size > 0 and (sent.altitude_mm - run[0].altitude_mm).abs() > 30 { run.clear() }
    run.push(sent)
    if run.size == hold_seconds + 1 {
      points.push(Expected {
        fix_count: run.size,
        start_ms: run[0].second * 1000,
        end_ms: sent.second * 1000,
        altitude_sum: run.sum(member => member.altitude_mm),
      })
    }
  }

  points
}

test "the fixes and points agree with a plain model" (seconds: Seconds, lead: u8, split: u8) {
  expect_agreement(script(seconds, Int(lead) % 16), Int(split) + 1)
}

test "they do when the junk's false header is a block by chance, and hides the last GGA" {
  sent = script(
    [:calm_with_junk(0, 0), :calm_with_junk(0, 109), :trouble(:silent), :trouble(:raised)],
    2753,
  )
  expect as_heard(sent)[3].trouble == :silent
  expect_agreement(sent, 1)
}

fn expect_agreement(sent: [Sent], chunk_size: Int) {
  var assembler = Assembler.new(Settings { limits: Limits { hold_ms: hold_seconds * 1000 } })
  var events = List<Event>()
  for chunk in sent.flat_map(bytes_of).chunks(chunk_size) { events.append(assembler.push(chunk)) }

  events.append(assembler.finish())

  fixes = events.filter_map(event => if event is :fix(fix) { some(fix) } else { none })
  heard = as_heard(sent)
  complete = heard.filter(one => one.trouble is none | some(:raised | :float | :vague))
  expect fixes.map(fix => (Int(fix.time_ms), Int(fix.position.place.altitude_mm)))
    == complete.map(one => (one.second * 1000, one.altitude_mm))

  points = events.filter_map(event => if event is :point(point) { some(point) } else { none })
  expected = expected_points(heard)
  expect points.map(point => (point.fix_count, Int(point.start_ms), Int(point.end_ms)))
    == expected.map(point => (point.fix_count, point.start_ms, point.end_ms))

  for at, point in points {
    expect (point.place.altitude_mm * point.fix_count - expected[at].altitude_sum).abs() <= 2
  }
}
