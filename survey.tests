import ./src/wire { block, sentence }

fn gga(time: Str, quality: Int = 4) -> List<u8> {
  sentence(
    "GNGGA,{time},3944.352100,N,10459.418700,W,{quality},12,0.62,1609.340,M,-21.5,M,1.0,0000"
  )
}

fn gsa() -> List<u8> {
  sentence("GNGSA,A,3,02,05,12,15,18,25,29,,,,,,1.15,0.62,0.97,1")
}

fn gst(time: Str) -> List<u8> { sentence("GNGST,{time},9.1,,,,0.008,0.008,0.012") }
fn burst(time: Str, quality: Int = 4) -> List<u8> { gga(time, quality) + gsa() + gst(time) }

fn describe(events: [Event]) -> Text { events.map(describe_one).join(", ") }

fn describe_one(event: Event) -> Text {
  match event {
    :fix(fix) => "{fix.position.quality.name} at {fix.time_ms}"
    :incomplete(lack) => "no {lack.name}"
    :restart(reason) => reason.name
    :point(point) => "point of {point.fix_count}"
    :guide(_) | :stake(_) => panic("no target was set")
  }
}

fn events_of(stream: [u8], settings: Settings = Settings {}, chunk_size: Int = 7) -> List<Event> {
  var assembler = Assembler.new(settings), events = List<Event>()
  for chunk in stream.chunks(chunk_size) { events.append(assembler.push(chunk)) }
  events + assembler.finish()
}

test "an instant's fix comes when the next instant begins, or the stream ends" {
  var assembler = Assembler.new(default_settings())
  expect assembler.push(burst("000001")).is_empty()
  expect describe(assembler.push(gga("000002"))) == "rtk_fixed at 1000"
  expect describe(assembler.finish()) == "no accuracy, incomplete"
  expect assembler.finish().is_empty()
}

test "blocks and noise between sentences change nothing" {
  junk = concat([block(gga("000001", 5)), [0xB5, 0x62, 1, 1, 0, 9, 0xFF], "$GNGGA,0000"])
  stream = concat([junk, gga("000001"), junk, gsa(), junk, gst("000001"), junk, burst("000002")])
  expect describe(events_of(stream, chunk_size: each(1, 7, 9999)))
    == "rtk_fixed at 1000, rtk_fixed at 2000"
}

test "a damaged GGA isn't replaced by the one before it" {
  stream = concat([burst("000001"), burst("000002", 5)[1..]])
  expect describe(events_of(stream)) == "rtk_fixed at 1000, no position, incomplete"
}

test "a receiver that loses its clock restarts the run, and the GSA before that isn't placed" {
  clockless = sentence("GNGGA,,,,,,0,00,99.99,,,,,,")
  stream = concat([gga("000001"), gst("000001"), gsa(), clockless, burst("000002")])
  expect describe(events_of(stream, Settings { receiver: Receiver { opener: :gga } }))
    == "no satellites, incomplete, no time, incomplete, rtk_fixed at 2000"
}

test "the opener setting places a GSA that ends its instant" {
  stream = concat([gga("000001"), gst("000001"), gsa(), gga("000002")])
  settings = Settings { receiver: Receiver { opener: :gga } }
  expect describe(events_of(stream, settings)) == "rtk_fixed at 1000, no accuracy, incomplete"
  expect describe(events_of(stream)) == "no satellites, incomplete, no accuracy, incomplete"
}

fn timed(kind: Timed, time: Str) -> List<u8> {
  match kind {
    :gga => gga(time)
    :gst => gst(time)
    :rmc => sentence("GNRMC,{time},A,3944.3521,N,10459.4187,W,0.0,,090127,,,R")
    :gll => sentence("GNGLL,3944.3521,N,10459.4187,W,{time},A,R")
    :gns => sentence("GNGNS,{time},3944.3521,N,10459.4187,W,RR,12,0.62,1609.340,-21.5,,")
  }
}

test "only the opener vouches for a GSA, since one before another sentence may be that one's" {
  (opener, next) = (each(Timed.all), each(Timed.all))
  stream = concat([gga("000001"), gst("000001"), gsa(), timed(next, "000002")])
  expect describe_one(events_of(stream, Settings { receiver: Receiver { opener } })[0])
    == if next == opener { "rtk_fixed at 1000" } else { "no satellites" }
}

test "a drop to float restarts the run, and so does the end of the stream" {
  var assembler = Assembler.new(Settings {})
  _ = assembler.push(burst("000001") + burst("000002") + burst("000003", 5))
  expect assembler.held_ms() == 1000
  expect describe(assembler.push(burst("000004"))) == "rtk_float at 3000, low_quality"
  expect assembler.held_ms() == 0

  _ = assembler.push(burst("000005") + burst("000006"))
  expect assembler.held_ms() == 1000
  _ = assembler.finish()
  expect assembler.held_ms() == 0
}

test "a GSA that has lost its height restarts the run, even with no VDOP and beside a good one" {
  flat = sentence("GNGSA,A,2,65,66,72,,,,,,,,,,9.9,9.9,,2")
  stream = concat([burst("000001"), gga("000002"), gsa(), flat, gst("000002")])
  expect describe(events_of(stream, Settings { limits: Limits { hold_ms: 1000 } }))
    == "rtk_fixed at 1000, no satellites, incomplete"
}

test "an instant that's sent twice counts once, and doesn't restart the run" {
  stream = concat([burst("000001"), burst("000001"), burst("000002")])
  expect describe(events_of(stream, Settings { limits: Limits { hold_ms: 1000 } }))
    == "rtk_fixed at 1000, rtk_fixed at 2000, point of 2"
}

test "wherever a stream is cut by `finish`, the rest is read as a new assembler would read it" {
  stream = concat([burst("000001"), block("binary"), burst("000002"), burst("000003")])
  settings = Settings { limits: Limits { hold_ms: 1000 } }
  for cut in 0..stream.size {
    var assembler = Assembler.new(settings)
    _ = assembler.push(stream[..cut])
    _ = assembler.finish()
    events = assembler.push(stream[cut..])
    expect events + assembler.finish() == events_of(stream[cut..], settings)
  }
}

test "a false header whose checksum matches by chance hides an instant, which restarts the run" {
  stream = concat([burst("000001"), block(burst("000002")), burst("000003")])
  expect describe(events_of(stream)) == "rtk_fixed at 1000, rtk_fixed at 3000, gap"
}

test "the defaults are those in the README" {
  expect default_settings() == Settings {
    receiver: Receiver {
      interval_ms: 1000,
      opener: none,
      max_payload_bytes: 8192,
      gst_interval_ms: none,
    },
    limits: Limits {
      hold_ms: 5000,
      min_quality: :rtk_fixed,
      min_satellites: 5,
      max_pdop: 400,
      max_horizontal_error_mm: 20,
      max_vertical_error_mm: 30,
      max_horizontal_move_mm: 20,
      max_vertical_move_mm: 30,
    },
  }
}

// Describes what became of an instant at midnight whose GSA comes last, just before this GGA.
fn gsa_before(time: Str, interval_ms: Interval) -> Text {
  stream = concat([gga("000000"), gst("000000"), gsa(), gga(time)])
  describe_one(events_of(stream, Settings { receiver: Receiver { interval_ms, opener: :gga } })[0])
}

test gsa_before {
  "000000.2", 200    => "rtk_fixed at 0"
  "000000.4", 200    => "no satellites"
  "000005", 5000     => "rtk_fixed at 0"
  "000010", 5000     => "no satellites"
  "000000.75", 1000  => "no satellites"
  "000000.751", 1000 => "rtk_fixed at 0"
  "000001.5", 1000   => "rtk_fixed at 0"
  "000001.501", 1000 => "no satellites"
  "000000.02", 25    => "rtk_fixed at 0"  // At 40 Hz, with times in hundredths.
}

test "a receiver that's faster than `interval_ms` says doesn't get a later instant's GSA" {
  // It reports five times a second. All from the first GSA to the second was lost.
  stream = concat([gga("000000.0"), gst("000000.0"), gsa(), gga("000000.4")])
  events = events_of(stream, Settings { receiver: Receiver { opener: :gga } })
  expect describe_one(events[0]) == "no satellites"
}

// Describes the last event of a fix at midnight and one at this time.
fn second_fix_at(time: Str, interval_ms: Interval) -> Text {
  events = events_of(burst("000000") + burst(time), Settings { receiver: Receiver { interval_ms } })
  describe(events.last_items(1))
}

test second_fix_at {
  "000000.2", 200 => "rtk_fixed at 200"
  "000000.4", 200 => "gap"
  "000005", 5000  => "point of 2"
  "000010", 5000  => "gap"
}

// The second fix is 18.5 mm north of the first and 25 mm above it, and completes a one-second hold.
fn verdict_under(limits: Limits) -> Text {
  shifted =
    sentence("GNGGA,000001,3944.352110,N,10459.418700,W,4,12,0.62,1609.365,M,-21.5,M,1.0,0000")
  stream = concat([burst("000000"), shifted, gsa(), gst("000001")])
  describe(events_of(stream, Settings { limits: Limits { ..limits, hold_ms: 1000 } }).last_items(1))
}

test verdict_under {
  Limits { min_satellites: 12 }          => "point of 2"
  Limits { min_satellites: 13 }          => "few_satellites"
  Limits { max_pdop: 115 }               => "point of 2"
  Limits { max_pdop: 114 }               => "poor_geometry"
  Limits { max_horizontal_error_mm: 12 } => "point of 2"
  Limits { max_horizontal_error_mm: 11 } => "large_error"
  Limits { max_vertical_error_mm: 12 }   => "point of 2"
  Limits { max_vertical_error_mm: 11 }   => "large_error"
  Limits { max_horizontal_move_mm: 19 }  => "point of 2"
  Limits { max_horizontal_move_mm: 18 }  => "moved"
  Limits { max_vertical_move_mm: 25 }    => "point of 2"
  Limits { max_vertical_move_mm: 24 }    => "moved"
}

test "a caller who accepts RTK float gets a point from it, after `finish` too" {
  limits = Limits { hold_ms: 1000, min_quality: :rtk_float }
  var assembler = Assembler.new(Settings { limits })
  for _ in 0..2 {
    events = assembler.push(burst("000001", 5) + burst("000002", 5))
    expect describe(events + assembler.finish())
      == "rtk_float at 1000, rtk_float at 2000, point of 2"
  }
}

const good_reports: List<Text> = [
  "GNGGA,000001,3944.35210,N,10459.41870,W,4,12,0.62,1609.340,M,-21.5,M,1.0,0000",
  "GNGSA,A,3,02,05,12,15,18,25,29,,,,,,1.15,0.62,0.97,1",
  "GNGST,000001,9.1,,,,0.008,0.008,0.012",
]

// Whether an instant with these reports completes a one-second hold.
fn gives_a_point(reports: [Text]) -> Bool {
  fence = timed(:rmc, "000001")
  stream = concat([burst("000000"), fence, reports.flat_map(body => sentence(body)), fence])
  events = events_of(stream, Settings { limits: Limits { hold_ms: 1000 } })
  events.any(event => event is :point(_))
}

test "a report that would restart the run isn't covered up by a good copy of it" {
  expect gives_a_point(good_reports + good_reports)

  for at, good in good_reports {
    for field in 2..good.split(',').count() {
      for value in ["", "0", "1", "2", "99.9", "99999", "-1", "x", "1,1,1"] {
        var fields: List<Str> = good.split(',').list(), reports = good_reports
        fields[field] = value
        reports[at] = fields.join(",")
        if gives_a_point(reports) { continue }
        expect not gives_a_point(reports + [good]) and not gives_a_point([good] + reports)
      }
    }
  }
}

const noon_ms = 12 * 3_600_000

fn noon_plus(second: Int) -> Text { "1200{second.zero_pad(2)}.00" }

// Tells events briefly, with each fix as its second after noon.
fn story(events: [Event]) -> Text {
  events
    .map(event => match event {
      :fix(fix) => "{(fix.time_ms - noon_ms) / 1000}"
      :incomplete(_) | :restart(_) | :guide(_) | :stake(_) => describe_one(event)
      :point(point) => {
        (start, end) = ((point.start_ms - noon_ms) / 1000, (point.end_ms - noon_ms) / 1000)
        "[{point.fix_count} from {start} to {end}]"
      }
    })
    .join(" ")
}

fn fixes_among(events: [Event]) -> List<Fix> {
  events.filter_map(event => if event is :fix(fix) { some(fix) } else { none })
}

// Good seconds, each sent as GGA, GSA, GST, GSA.
fn with_last_gsas(first: Int, last: Int) -> List<u8> {
  var stream = List<u8>()
  for second in first..=last { stream.append(burst(noon_plus(second)) + gsa()) }
  stream
}

fn flat_gsa(vdop: Str = "1.00") -> List<u8> {
  sentence("GNGSA,A,2,65,66,67,,,,,,,,,,9.90,9.80,{vdop},2")
}

test "a bad GSA that can't be placed restarts the run on both sides, and gets into no fix" {
  bad = flat_gsa(each("1.00", ""))
  events = events_of(with_last_gsas(0, 1) + burst(noon_plus(2)) + bad + with_last_gsas(3, 10))
  expect story(events)
    == "0 1 2 doubtful_satellites 3 doubtful_satellites 4 5 6 7 8 9 [6 from 4 to 9] 10"

  expect fixes_among(events) == fixes_among(events_of(with_last_gsas(0, 10)))
}

test "one that the opener places costs only its own instant" {
  stream = with_last_gsas(0, 1) + burst(noon_plus(2)) + flat_gsa() + with_last_gsas(3, 10)
  expect story(events_of(stream, Settings { receiver: Receiver { opener: :gga } }))
    == "0 1 2 few_satellites 3 4 5 6 7 8 [6 from 3 to 8] 9 10"
}

test "a last GSA that's over the PDOP limit costs the point, and nothing after `finish`" {
  (pdop, ending) = each(("4.00", "[6 from 0 to 5]"), ("4.01", "doubtful_satellites"))
  last = sentence("GNGSA,A,3,65,66,67,,,,,,,,,,{pdop},0.62,0.97,2")
  var assembler = Assembler.new(Settings {})
  events = assembler.push(with_last_gsas(0, 4) + burst(noon_plus(5)) + last)
  expect story(events + assembler.finish()) == "0 1 2 3 4 5 {ending}"

  later = assembler.push(with_last_gsas(6, 11))
  expect story(later + assembler.finish()) == "6 7 8 9 10 11 [6 from 6 to 11]"
}

test "an instant's own fault goes before a doubt, and a doubt before a gap" {
  stream = with_last_gsas(0, 1) + burst(noon_plus(2), 5) + flat_gsa() + with_last_gsas(4, 10)
  expect story(events_of(stream))
    == "0 1 2 low_quality 4 doubtful_satellites 5 6 7 8 9 10 [6 from 5 to 10]"
}

// Seconds 0 to 5 from a receiver that writes no zero before a point. Second 5 has this up error.
fn without_zeros(last_up: Str) -> List<Event> {
  var stream = List<u8>()
  for second in 0..=5 {
    (time, up) = (noon_plus(second), if second == 5 { last_up } else { ".012" })
    stream.append(
      sentence("GNGGA,{time},3944.35210,N,10459.41870,W,4,12,.7,-.50,M,-21.5,M,1.0,0000")
    )
    stream.append(sentence("GNGSA,A,3,02,05,12,15,18,25,29,,,,,,1.15,.7,.97,1"))
    stream.append(sentence("GNGST,{time},9.1,,,,.008,.008,{up}"))
  }

  events_of(stream)
}

test "numbers with no zero before the point give fixes, and a point" {
  events = without_zeros(".012")
  expect story(events) == "0 1 2 3 4 5 [6 from 0 to 5]"
  for fix in fixes_among(events) {
    expect (fix.position.place.altitude_mm, fix.satellites.hdop) == (-500, 70)
    expect (fix.accuracy.north_mm, fix.accuracy.east_mm, fix.accuracy.up_mm) == (8, 8, 12)
  }
}

test "such an error is still rounded up, and still needs a digit that isn't zero" {
  events = without_zeros(".0301")
  expect story(events) == "0 1 2 3 4 5 large_error" and fixes_among(events)[5].accuracy.up_mm == 31
  expect story(without_zeros(each(".", ".000"))) == "0 1 2 3 4 no accuracy incomplete"
}

fn with_largest_payload(max_payload_bytes: PayloadSize) -> Settings {
  Settings { receiver: Receiver { max_payload_bytes } }
}

// What each push returns, and then `finish`, when a damaged header comes before second 1.
fn behind_a_damaged_header(settings: Settings) -> List<List<Event>> {
  var assembler = Assembler.new(settings), returned = List<List<Event>>()
  for second in 0..=6 {
    header: List<u8> = if second == 1 { [0xB5, 0x62, 0x01, 0x07, 0x00, 0x20] } else { [] }
    returned.push(assembler.push(header + burst(noon_plus(second))))
  }

  returned + [assembler.finish()]
}

test "a damaged header delays the point only if it's within the largest payload" {
  prompt = behind_a_damaged_header(with_largest_payload(each(0, 100, 8191)))
  expect prompt.map(events => story(events))
    == ["", "0", "1", "2", "3", "4", "5 [6 from 0 to 5]", "6"]

  stalled = behind_a_damaged_header(Settings {})
  expect stalled[..7].all(events => events.is_empty())
  expect stalled[7] == prompt.flat_map(events => events)
}

// The story of six seconds, with a block of this size after second 2 that holds an RMC with no
// time.
fn with_block_of(size: Int) -> Text {
  var payload = sentence("GNRMC,,V,,,,,,,,,,N"), stream = List<u8>()
  payload.grow_to(size, 0)
  for second in 0..=5 {
    stream.append(burst(noon_plus(second)))
    if second == 2 { stream.append(block(payload)) }
  }

  story(events_of(stream, with_largest_payload(100)))
}

test with_block_of {
  100 => "0 1 2 3 4 5 [6 from 0 to 5]"
  101 => "0 1 2 no time incomplete 3 4 5"
}
