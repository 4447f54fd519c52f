import ./src/crew { Crew, early_point, events_of, fixes_in, story }
import ./src/fake_receiver { Burst, Gsa, altitude_at, bytes_of, second, seconds }
import ./src/wire { block, sentence }

const float = Burst { quality: 5 }
const lone_gga = Burst { names: "GGA" }
const gsa_last = Burst { names: "GGA GST GSA" }
const one_second_hold = Settings { limits: Limits { hold_ms: 1000 } }

fn with_opener(opener: Timed, interval_ms: Interval = 1000) -> Settings {
  Settings { receiver: Receiver { interval_ms, opener } }
}

test "an instant's fix comes when the next instant begins, or the stream ends" {
  var assembler = Assembler.new(default_settings())
  expect assembler.push(second(1)).is_empty()
  expect story(assembler.push(second(2, lone_gga))) == "1"
  expect story(assembler.finish()) == "no_accuracy incomplete"
  expect assembler.finish().is_empty()
}

test "blocks and noise between sentences change nothing" {
  hidden = second(1, Burst { names: "GGA", quality: 5 })
  junk = concat([block(hidden), [0xB5, 0x62, 1, 1, 0, 9, 0xFF], "$GNGGA,1200"])
  first = ["GGA", "GSA", "GST"].flat_map(name => junk + second(1, Burst { names: name }))
  expect story(events_of(first + junk + second(2), chunk_size: each(1, 7))) == "1 2"
}

test "a damaged GGA isn't replaced by the one before it" {
  expect story(events_of(concat([second(1), second(2, float)[1..]]))) == "1 no_position incomplete"
}

test "a receiver that loses its clock restarts the run, and the GSA before that isn't placed" {
  stream = second(1, Burst { names: "GGA GST GSA clockless_GGA" }) + second(2)
  expect story(events_of(stream, with_opener(:gga)))
    == "no_satellites incomplete no_time incomplete 2"
}

test "the opener setting places a GSA that ends its instant" {
  stream = second(1, gsa_last) + second(2, lone_gga)
  expect story(events_of(stream, with_opener(:gga))) == "1 no_accuracy incomplete"
  expect story(events_of(stream)) == "no_satellites incomplete no_accuracy incomplete"
}

test "only the opener vouches for a GSA, since one before another sentence may be that one's" {
  (opener, next) = (each(Timed.all), each(Timed.all))
  stream = second(1, gsa_last) + second(2, Burst { names: next.name.upper_ascii() })
  expect story(events_of(stream, with_opener(opener))[..1])
    == if next == opener { "1" } else { "no_satellites" }
}

test "a drop to float restarts the run, and so does the end of the stream" {
  var assembler = Assembler.new(Settings {})
  _ = assembler.push(seconds(1, 2) + second(3, float))
  expect assembler.held_ms() == 1000
  expect story(assembler.push(second(4))) == "3(rtk_float) low_quality"
  expect assembler.held_ms() == 0

  _ = assembler.push(seconds(5, 6))
  expect assembler.held_ms() == 1000
  _ = assembler.finish()
  expect assembler.held_ms() == 0
}

test "a GSA that has lost its height restarts the run, even with no VDOP and beside a good one" {
  flat = Gsa { mode: 2, vdop: "" }.bytes()
  stream = concat([
    second(1),
    second(2, Burst { names: "GGA GSA" }),
    flat,
    second(2, Burst { names: "GST" }),
  ])
  expect story(events_of(stream, one_second_hold)) == "1 no_satellites incomplete"
}

test "an instant that's sent twice counts once, and doesn't restart the run" {
  expect story(events_of(second(1) + seconds(1, 2), one_second_hold)) == "1 2 [2 from 1 to 2]"
}

test "wherever a stream is cut by `finish`, the rest is read as a new assembler would read it" {
  stream = second(1) + block("binary") + seconds(2, 3)
  for cut in 0..stream.size {
    var crew = Crew.new(one_second_hold)
    crew.push(stream[..cut])
    _ = crew.finish()
    crew.push(stream[cut..])
    expect crew.finish() == events_of(stream[cut..], one_second_hold)
  }
}

test "a false header whose checksum matches by chance hides an instant, which restarts the run" {
  expect story(events_of(second(1) + block(second(2)) + second(3))) == "1 3 gap"
}

test "the defaults are those in the README" {
  expect default_settings() == Settings {
    receiver: Receiver {
      interval_ms: 1000,
      opener: none,
      max_payload_bytes: 8192,
      gst_interval_ms: none,
    },
    limits: Limits {
      hold_ms: 5000,
      min_quality: :rtk_fixed,
      min_satellites: 5,
      max_pdop: 400,
      max_horizontal_error_mm: 20,
      max_vertical_error_mm: 30,
      max_horizontal_move_mm: 20,
      max_vertical_move_mm: 30,
    },
  }
}

// What becomes of the instant at noon, if its GSA comes last and the next GGA is this much later.
fn last_gsa_before_gga_at(ms: Int, interval_ms: Interval) -> Text {
  stream = bytes_of([gsa_last, Burst { ..lone_gga, ms }])
  story(events_of(stream, with_opener(:gga, interval_ms))[..1])
}

test last_gsa_before_gga_at {
  200, 200     => "0"
  400, 200     => "no_satellites"
  5000, 5000   => "0"
  10_000, 5000 => "no_satellites"
  750, 1000    => "no_satellites"
  751, 1000    => "0"
  1500, 1000   => "0"
  1501, 1000   => "no_satellites"
  20, 25       => "0"  // At 40 Hz, with times in hundredths.
}

test "a receiver that's faster than `interval_ms` says doesn't get a later instant's GSA" {
  // It reports five times a second. All from the first GSA to the second was lost.
  stream = bytes_of([gsa_last, Burst { ..lone_gga, ms: 400 }])
  expect story(events_of(stream, with_opener(:gga))[..1]) == "no_satellites"
}

// The story of a fix at noon and one that's this much later.
fn second_fix_at(ms: Int, interval_ms: Interval) -> Text {
  story(events_of(bytes_of([Burst {}, Burst { ms }]), Settings {
    receiver: Receiver { interval_ms },
  }))
}

test second_fix_at {
  200, 200     => "0 0.2"
  400, 200     => "0 0.4 gap"
  5000, 5000   => "0 5 [2 from 0 to 5]"
  10_000, 5000 => "0 10 gap"
}

// The second fix is 18.5 mm north of the first and 25 mm above it, and completes a one-second hold.
fn last_event_under(limits: Limits) -> Text {
  stream = second(0) + second(1, Burst { latitude: "3942.0000100", altitude: altitude_at(25) })
  story(events_of(stream, Settings { limits: Limits { ..limits, hold_ms: 1000 } }).last_items(1))
}

test last_event_under {
  Limits { min_satellites: 12 }          => "[2 from 0 to 1]"
  Limits { min_satellites: 13 }          => "few_satellites"
  Limits { max_pdop: 115 }               => "[2 from 0 to 1]"
  Limits { max_pdop: 114 }               => "poor_geometry"
  Limits { max_horizontal_error_mm: 12 } => "[2 from 0 to 1]"
  Limits { max_horizontal_error_mm: 11 } => "large_error"
  Limits { max_vertical_error_mm: 12 }   => "[2 from 0 to 1]"
  Limits { max_vertical_error_mm: 11 }   => "large_error"
  Limits { max_horizontal_move_mm: 19 }  => "[2 from 0 to 1]"
  Limits { max_horizontal_move_mm: 18 }  => "moved"
  Limits { max_vertical_move_mm: 25 }    => "[2 from 0 to 1]"
  Limits { max_vertical_move_mm: 24 }    => "moved"
}

test "a caller who accepts RTK float gets a point from it, after `finish` too" {
  var crew = Crew.new(Settings { limits: Limits { hold_ms: 1000, min_quality: :rtk_float } })
  for _ in 0..2 {
    crew.push(seconds(1, 2, float))
    expect story(crew.finish()) == "1(rtk_float) 2(rtk_float) [2 from 1 to 2]"
  }
}

// Whether second 1 completes a one-second hold, if it has these reports.
fn gives_a_point(reports: [Text]) -> Bool {
  fence = second(1, Burst { names: "RMC" })
  stream = concat([second(0), fence, reports.flat_map(body => sentence(body)), fence])
  events_of(stream, one_second_hold).any(event => event is :point(_))
}

test "a report that would restart the run isn't covered up by a good copy of it" {
  good_reports = ["GGA", "GSA", "GST"].map(name => Burst { ms: 1000 }.body(name))
  expect gives_a_point(good_reports + good_reports)

  for at, good in good_reports {
    for field in 2..good.split(',').count() {
      for value in ["", "0", "1", "2", "99.9", "99999", "-1", "x", "1,1,1"] {
        var fields: List<Str> = good.split(',').list(), reports = good_reports
        fields[field] = value
        reports[at] = fields.join(",")
        if gives_a_point(reports) { continue }
        expect not gives_a_point(reports + [good]) and not gives_a_point([good] + reports)
      }
    }
  }
}

// Good seconds, each sent as GGA, GSA, GST, GSA.
fn with_last_gsas(first: Int, last: Int) -> List<u8> {
  seconds(first, last, Burst { names: "GGA GSA GST GSA" })
}

// Its figures are unlike a good GSA's, so they would show in a fix.
const bad_gsa = Gsa { mode: 2, pdop: "9.90", hdop: "9.80", vdop: "1.00" }

test "a bad GSA that can't be placed restarts the run on both sides, and gets into no fix" {
  bad = each(bad_gsa, Gsa { ..bad_gsa, vdop: "" }).bytes()
  events = events_of(with_last_gsas(0, 1) + second(2) + bad + with_last_gsas(3, 10))
  expect story(events)
    == "0 1 2 doubtful_satellites 3 doubtful_satellites 4 5 6 7 8 9 [6 from 4 to 9] 10"

  expect fixes_in(events) == fixes_in(events_of(with_last_gsas(0, 10)))
}

test "one that the opener places costs only its own instant" {
  stream = with_last_gsas(0, 1) + second(2) + bad_gsa.bytes() + with_last_gsas(3, 10)
  expect story(events_of(stream, Settings { receiver: Receiver { opener: :gga } }))
    == "0 1 2 few_satellites 3 4 5 6 7 8 [6 from 3 to 8] 9 10"
}

test "a last GSA that's over the PDOP limit costs the point, and nothing after `finish`" {
  (pdop, ending) = each(("4.00", "[6 from 0 to 5]"), ("4.01", "doubtful_satellites"))
  var crew = Crew.new()
  crew.push(with_last_gsas(0, 4) + second(5) + Gsa { pdop }.bytes())
  expect story(crew.finish()) == "0 1 2 3 4 5 {ending}"

  crew.push(with_last_gsas(6, 11))
  expect story(crew.finish()) == "6 7 8 9 10 11 [6 from 6 to 11]"
}

test "an instant's own fault goes before a doubt, and a doubt before a gap" {
  stream = with_last_gsas(0, 1) + second(2, float) + bad_gsa.bytes() + with_last_gsas(4, 10)
  expect story(events_of(stream))
    == "0 1 2(rtk_float) low_quality 4 doubtful_satellites 5 6 7 8 9 10 [6 from 5 to 10]"
}

// Seconds 0 to 5 from a receiver that writes no zero before a point. Second 5 has this up error.
fn without_zeros(last_up: Str) -> List<Event> {
  gsa = Gsa { hdop: ".7", vdop: ".97" }
  like = Burst { hdop: ".7", altitude: "-.50", gsa, errors: ".008,.008,.012" }
  events_of(seconds(0, 4, like) + second(5, Burst { ..like, errors: ".008,.008,{last_up}" }))
}

test "numbers with no zero before the point give fixes, and a point" {
  events = without_zeros(".012")
  expect story(events) == early_point
  for fix in fixes_in(events) {
    expect (fix.position.place.altitude_mm, fix.satellites.hdop) == (-500, 70)
    expect (fix.accuracy.north_mm, fix.accuracy.east_mm, fix.accuracy.up_mm) == (8, 8, 12)
  }
}

test "such an error is still rounded up, and still needs a digit that isn't zero" {
  events = without_zeros(".0301")
  expect story(events) == "0 1 2 3 4 5 large_error" and fixes_in(events)[5].accuracy.up_mm == 31
  expect story(without_zeros(each(".", ".000"))) == "0 1 2 3 4 no_accuracy incomplete"
}

fn with_largest_payload(max_payload_bytes: PayloadSize) -> Settings {
  Settings { receiver: Receiver { max_payload_bytes } }
}

// What each push returns, and then `finish`, when a damaged header comes before second 1.
fn behind_a_damaged_header(settings: Settings) -> List<List<Event>> {
  var assembler = Assembler.new(settings), returned = List<List<Event>>()
  for number in 0..=6 {
    header: List<u8> = if number == 1 { [0xB5, 0x62, 0x01, 0x07, 0x00, 0x20] } else { [] }
    returned.push(assembler.push(header + second(number)))
  }

  returned + [assembler.finish()]
}

test "a damaged header delays the point only if it's within the largest payload" {
  prompt = behind_a_damaged_header(with_largest_payload(each(0, 100, 8191)))
  expect prompt.map(events => story(events))
    == ["", "0", "1", "2", "3", "4", "5 [6 from 0 to 5]", "6"]

  stalled = behind_a_damaged_header(Settings {})
  expect stalled[..7].all(events => events.is_empty())
  expect stalled[7] == prompt.flat_map(events => events)
}

// The story of six seconds, with a block of this size after second 2 that holds an RMC with no
// time.
fn with_block_of(size: Int) -> Text {
  var payload = Burst { names: "clockless_RMC" }.bytes()
  payload.grow_to(size, 0)
  story(events_of(seconds(0, 2) + block(payload) + seconds(3, 5), with_largest_payload(100)))
}

test with_block_of {
  100 => "0 1 2 3 4 5 [6 from 0 to 5]"
  101 => "0 1 2 no_time incomplete 3 4 5"
}
