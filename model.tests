// Compares the whole library, from bytes to points, with a plain model of the spec.

import ./src/crew { events_of, fixes_in, points_in }
import ./src/fake_receiver { Burst, noon_ms, thousandths }
import ./src/limits { Limits }
import ./src/wire { block, sentence, size_of_block }
import ./survey { Settings }

// What can happen in one second. Calm is listed most, so that runs often reach their end.
type Second = calm(i8) | calm_with_junk(i8, u8) | calm_for_a_while(i8) | trouble(Trouble)

type Trouble = raised | float | vague | silent | lost_gga | lost_gsa | lost_gst
type Seconds = List<Second> where it.size <= 30

const hold_seconds = 3

data Sent { second: Int, altitude_mm: Int, trouble: Trouble?, junk: List<u8> = [] }
data Expected { fix_count: Int, start_ms: Int, end_ms: Int, altitude_sum: Int }

// The first second is a few before midnight. The pole wobbles by up to 18 mm each way.
fn script(seconds: [Second], lead: Int) -> List<Sent> {
  var sent = List<Sent>(), base = 1000
  for happening in seconds {
    if happening is :trouble(:raised) { base += 100 }
    for _ in 0..(if happening is :calm_for_a_while(_) { 3 } else { 1 }) {
      second = (86_400 - lead + sent.size) % 86_400
      calm = Sent { second, altitude_mm: base, trouble: none }
      sent.push(match happening {
        :calm(wobble) | :calm_for_a_while(wobble) => Sent {
          ..calm,
          altitude_mm: base + wobble % 19,
        }
        :calm_with_junk(wobble, byte) => Sent {
          ..calm,
          altitude_mm: base + wobble % 19,
          junk: junk(byte),
        }
        :trouble(trouble) => Sent { ..calm, trouble }
      })
    }
  }

  sent
}

const clockless = Burst { names: "clockless_GGA" }.bytes()

fn junk(byte: u8) -> List<u8> {
  concat([block(clockless), [0xB5, 0x62, 1, 1, byte, 0, byte], "$GN"])
}

// The second's three reports, each with the trouble that loses it.
fn reports_of(sent: Sent) -> List<(Trouble, Text)> {
  burst = Burst {
    ms: sent.second * 1000 - noon_ms,
    quality: if sent.trouble == :float { 5 } else { 4 },
    altitude: thousandths(sent.altitude_mm),
    errors: if sent.trouble == :vague { "0.008,0.008,0.031" } else { "0.008,0.008,0.030" },
  }

  [
    (Trouble.lost_gga, burst.body("GGA")),
    (Trouble.lost_gsa, burst.body("GSA")),
    (Trouble.lost_gst, burst.body("GST")),
  ]
}

fn Sent.bytes(self) -> List<u8> {
  if @trouble == :silent { return [] }

  var bytes = List<u8>()
  for (loss, body) in reports_of(self) {
    line = sentence(body)
    bytes.extend(if @trouble == loss { line[..20] } else { line[..] })
    bytes.extend(concat(["\n", @junk]))
  }

  bytes
}

// Blanks every block in the stream, including a false header whose checksum matches by chance.
fn without_blocks(take stream: List<u8>) -> List<u8> {
  for start in 0..stream.size {
    size = size_of_block(stream[start..], 8192) else continue
    for at in start..start + size { stream[at] = 0 }
  }

  stream
}

// Such a block may hide a report, or hide a real block's header and so bare the sentence in it.
fn as_heard(all_sent: [Sent]) -> List<Sent> {
  stream = without_blocks(all_sent.flat_map(sent => sent.bytes()))
  var heard = List<Sent>(), start = 0
  for sent in all_sent {
    end = start + sent.bytes().size
    (unbroken, rest) = stream[start..end].cut_bytes(clockless.trim_end())
    is_whole = reports_of(sent).all(((_, body)) => unbroken.contains(sentence(body).trim_end()))
    lost = Sent { ..sent, trouble: :silent }
    heard.push(if is_whole { sent } else { lost })
    if rest is not none { heard.push(lost) }
    start = end
  }

  heard
}

fn expected_points(all_sent: [Sent]) -> List<Expected> {
  var points = List<Expected>(), run = List<Sent>()
  for sent in all_sent {
    if sent.trouble is some(trouble) and trouble != :raised {
      run.clear()
      continue
    }

    if run.size > 0 and (sent.altitude_mm - run[0].altitude_mm).abs() > 30 { run.clear() }
    run.push(sent)
    if run.size == hold_seconds + 1 {
      points.push(Expected {
        fix_count: run.size,
        start_ms: run[0].second * 1000,
        end_ms: sent.second * 1000,
        altitude_sum: run.sum(member => member.altitude_mm),
      })
    }
  }

  points
}

test "the fixes and points agree with a plain model" (seconds: Seconds, lead: u8, split: u8) {
  expect_agreement(script(seconds, Int(lead) % 16), Int(split) + 1)
}

test "the plain model agrees when a false header is a block by chance, and hides the last GGA" {
  sent = script(
    [:calm_with_junk(0, 0), :calm_with_junk(0, 99), :trouble(:silent), :trouble(:raised)],
    247,
  )
  expect as_heard(sent)[3].trouble == :silent
  expect_agreement(sent, 1)
}

fn expect_agreement(sent: [Sent], chunk_size: Int) {
  settings = Settings { limits: Limits { hold_ms: hold_seconds * 1000 } }
  events = events_of(sent.flat_map(one => one.bytes()), settings, chunk_size: chunk_size)
  heard = as_heard(sent)
  complete = heard.filter(one => one.trouble is none | some(:raised | :float | :vague))
  expect fixes_in(events).map(fix => (Int(fix.time_ms), Int(fix.position.place.altitude_mm)))
    == complete.map(one => (one.second * 1000, one.altitude_mm))

  points = points_in(events)
  expected = expected_points(heard)
  expect points.map(point => (point.fix_count, Int(point.start_ms), Int(point.end_ms)))
    == expected.map(point => (point.fix_count, point.start_ms, point.end_ms))

  for at, point in points {
    expect (point.place.altitude_mm * point.fix_count - expected[at].altitude_sum).abs() <= 2
  }
}
