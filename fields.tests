// Takes a receiver whose sentences are sound, but have fields that can't be taken at face value.

import ./src/limits { Limits }
import ./src/samples { target_7 }
import ./src/staking { Target }
import ./src/wire { sentence }
import ./survey { Assembler, Event, Receiver, Settings }

const good_gsa = "GNGSA,A,3,02,05,12,15,18,25,29,,,,,,1.15,0.62,0.97"

// What the receiver sends for the instant that's `ms` after noon.
data Instant {
  ms: Int = 0,
  names: Text = "GGA GSA GST",
  latitude: Text = "3942.0000000",
  longitude: Text = "10500.0000000",
  quality: Int = 4,
  hdop: Text = "0.62",
  altitude: Text = "1602.000",
  gsa: Text = good_gsa,
  up_error: Text = "0.012",
}

fn Instant.bytes(self) -> List<u8> {
  time = "1200{(@ms / 1000).zero_pad(2)}.{(@ms % 1000).zero_pad(3)}"
  @names.words().list().flat_map(name => sentence(match name {
    "GGA" => "GNGGA,{time},{@latitude},N,{@longitude},W,{@quality},12,{@hdop},{@altitude},M,,M,,"
    "GSA" => @gsa
    "flat_GSA" => "GNGSA,A,2,02,05,12,15,18,25,29,,,,,,1.15,0.62,0.97"
    "GST" => "GNGST,{time},9.1,,,,0.008,0.008,{@up_error}"
    else => panic("no such sentence")
  }))
}

// Seconds 0 to 5, which are all like this one.
fn all_like(instant: Instant) -> List<Instant> {
  List.filled_by(6, second => Instant { ..instant, ms: second * 1000 })
}

// Seconds 0 to 9, of which only 2 is like this one.
fn third_like(odd: Instant) -> List<Instant> {
  List.filled_by(10, second => Instant {
    ..if second == 2 { odd } else { Instant {} },
    ms: second * 1000,
  })
}

const target = Target {
  ..target_7,
  latitude_ndeg: 39_700_000_000,
  longitude_ndeg: -105_000_000_000,
  elevation_mm: 1_600_000,
}

fn events_of(
  sent: [Instant],
  settings: Settings = Settings {},
  aim: Target? = none,
) -> List<Event> {
  var assembler = Assembler.new(settings)
  if aim is some(set) { assembler.set_target(set) }
  events = assembler.push(sent.flat_map(instant => instant.bytes()))
  events + assembler.finish()
}

// Tells events briefly, with each fix as its second.
fn story(events: [Event]) -> Text {
  events
    .map(event => match event {
      :fix(fix) => "{fix.time_ms / 1000 % 60}"
      :incomplete(lack) => "no {lack.name}"
      :restart(reason) => reason.name
      :point(point) =>
        "[{point.fix_count} from {point.start_ms / 1000 % 60} to {point.end_ms / 1000 % 60}]"
      :guide(guide) => if guide.is_usable { "usable" } else { "unusable" }
      :stake(stake) => "{stake.verdict.name} by {stake.figures?.cut_mm else panic("it has a cut")}"
    })
    .join(" ")
}

// The story of seconds 0 to 5, if each fix is followed by these words.
fn six_with(words: Str) -> Text { List.filled_by(6, second => "{second} {words}").join(" ") }

// The story of seconds 0 to 9, if 2 gives these words and restarts the run.
fn late_after(words: Str) -> Text { "0 1 {words} 3 4 5 6 7 8 [6 from 3 to 8] 9" }

const early = "0 1 2 3 4 5 [6 from 0 to 5]"

// The restarts and points of 0.0 to 9.0, with a GGA alone every 0.2 between the whole seconds. Only
// the one at 2.4 is like this one.
fn with_lone_gga(odd: Instant) -> Text {
  sent = List.filled_by(46, step => Instant {
    ..if step == 12 { odd } else { Instant {} },
    ms: step * 200,
    names: if step % 5 == 0 { "GGA GSA GST" } else { "GGA" },
  })

  settings = Settings { receiver: Receiver { interval_ms: 200, gst_interval_ms: 1000 } }
  story(events_of(sent, settings).filter(event => event is :restart(_) | :point(_)))
}

const coarse = Instant { altitude: "1602.0" }

test "an altitude in tenths of a meter gives no stake, and one in hundredths gives a true one" {
  expect story(events_of(all_like(coarse), aim: target)) == six_with("unusable coarse_position")
  expect story(events_of(all_like(Instant { altitude: "1602.04" }), aim: target))
    == "{six_with("usable")} [6 from 0 to 5] off_grade by 40"
}

test "an altitude's last place may be as large as the limit on vertical error" {
  (limit_mm, expected) = each<(Int, Text)>((100, early), (99, six_with("coarse_position")))
  limits = Limits { max_vertical_error_mm: limit_mm }
  expect story(events_of(all_like(coarse), Settings { limits })) == expected
}

fn with_horizontal_limit(instant: Instant, max_horizontal_error_mm: Int) -> Text {
  story(events_of(all_like(instant), Settings { limits: Limits { max_horizontal_error_mm } }))
}

test "so may an angle's be as large as the limit on horizontal error" {
  four = each(Instant { latitude: "3942.0000" }, Instant { longitude: "10500.0000" })
  expect with_horizontal_limit(four, each(20, 185)) == six_with("coarse_position")
  expect with_horizontal_limit(four, 186) == early

  five = Instant { latitude: "3942.00000", longitude: "10500.00000" }
  expect with_horizontal_limit(five, each(20, 19)) == early
  expect with_horizontal_limit(five, 18) == six_with("coarse_position")
}

test "one coarse instant restarts the run, whether it's a fix or position-only" {
  expect story(events_of(third_like(coarse))) == late_after("2 coarse_position")
  expect with_lone_gga(coarse) == "coarse_position [6 from 3 to 8]"
}

test "too few decimals go after every other loss of precision, and before a doubt" {
  expect story(events_of(third_like(Instant { ..coarse, quality: 5 })))
    == late_after("2 low_quality")
  expect story(events_of(third_like(Instant { ..coarse, up_error: "0.031" })))
    == late_after("2 large_error")

  expect story(events_of(third_like(Instant { ..coarse, names: "GGA GSA GST flat_GSA" })))
    .starts_with("0 1 2 coarse_position 3 doubtful_satellites 4")
}

type Places = Int where 0 <= it <= 11
type ErrorLimit = Int where 12 <= it <= 2_000_000

// How many decimals the receiver prints.
data Style { latitude: Places, longitude: Places, altitude: Places }

// A number of billionths below one, as a receiver that cuts it off at this many places prints it.
fn decimals(billionths: Int, places: Places) -> Text {
  if places == 0 { "" } else { ".{"{billionths.zero_pad(9)}00"[..places]}" }
}

// The antenna is this many nanodegrees north and west of the target, and millimeters over 1602 m.
fn Style.print(self, north: Int = 0, west: Int = 0, up: Int = 0) -> Instant {
  Instant {
    latitude: "3942{decimals(north * 60, @latitude)}",
    longitude: "10500{decimals(west * 60, @longitude)}",
    altitude: "1602{decimals(up * 1_000_000, @altitude)}",
  }
}

// This goes by where the pole really is, and knows nothing of the rule. A nanodegree is at most
// 1852 * 60 / 1,000,000 mm.
test "printing never hides more of a stake's error than the limits allow" (
  style: Style,
  across_mm: ErrorLimit,
  up_mm: ErrorLimit,
  truth: (u16, u16, u8),
) {
  (north, west, up) = (Int(truth.0), Int(truth.1), Int(truth.2))
  limits = Limits { max_horizontal_error_mm: across_mm, max_vertical_error_mm: up_mm }
  for event in events_of(all_like(style.print(north, west, up)), Settings { limits }, target) {
    :stake(stake) = event else continue
    expect (stake.tip.elevation_mm - (1_600_000 + up)).abs() <= up_mm
    for hidden_ndeg in [
      stake.tip.latitude_ndeg - (target.latitude_ndeg + north),
      stake.tip.longitude_ndeg - (target.longitude_ndeg - west),
    ] {
      expect (hidden_ndeg.abs() - 1) * 1852 * 60 <= across_mm * 1_000_000
    }
  }
}

test "an instant is coarse exactly when a last place is over its limit" (
  style: Style,
  across_mm: ErrorLimit,
  up_mm: ErrorLimit,
) {
  is_coarse = 1_852_000 > across_mm * 10.pow(min(style.latitude, style.longitude))
    or 1000 > up_mm * 10.pow(style.altitude)

  // A copy of its GGA that has plenty of decimals doesn't make up for it.
  var sent = third_like(style.print())
  if each(none, some(2), some(3)) is some(at) {
    sent.insert(at, Instant { ms: 2000, names: "GGA" })
  }

  limits = Limits { max_horizontal_error_mm: across_mm, max_vertical_error_mm: up_mm }
  expect story(events_of(sent, Settings { limits }))
    == if is_coarse { late_after("2 coarse_position") } else { "{early} 6 7 8 9" }
}

test "a lone GGA restarts the run if its HDOP is over the PDOP limit" {
  expect with_lone_gga(Instant { hdop: "4.01" }) == "poor_geometry [6 from 3 to 8]"
  expect with_lone_gga(Instant { hdop: each<Text>("4.00", "0.0", "") }) == "[6 from 0 to 5]"
}

test "so does a fix's GGA, though the fix keeps its GSA's figures" {
  events = events_of(third_like(Instant { hdop: "25.0" }))
  expect story(events) == late_after("2 poor_geometry")
  expect events[2] == events_of(third_like(Instant {}))[2]
}

test "such a fix's guide isn't usable" {
  expect story(events_of(all_like(Instant { hdop: "25.0" }), aim: target))
    == six_with("unusable poor_geometry")
}

test "an HDOP that can't be read leaves its instant with no position" {
  expect story(events_of(third_like(Instant { hdop: "x" }))) == late_after("no position incomplete")
}

test "a high HDOP goes after too few satellites, and before a large error or too few decimals" {
  poor = Instant { ..coarse, hdop: "25.0", up_error: "0.031" }
  expect story(events_of(third_like(poor))) == late_after("2 poor_geometry")
  expect story(events_of(third_like(Instant { ..poor, names: "GGA flat_GSA GST" })))
    == late_after("2 few_satellites")
}

// An HDOP in thousandths, which is a few more or less than a limit in hundredths.
type Excess = Int where -20 <= it <= 20
type PdopLimit = Int where 115 <= it <= 9999

test "a run goes on exactly when no GGA's HDOP is over the PDOP limit" (
  max_pdop: PdopLimit,
  excess: Excess,
) {
  thousandths = max_pdop * 10 + excess
  var sent = third_like(Instant { hdop: "{thousandths / 1000}.{(thousandths % 1000).zero_pad(3)}" })

  // A copy of its GGA with a low HDOP, or none, doesn't make up for it.
  if each(none, some(2), some(3)) is some(at) {
    sent.insert(at, Instant { ms: 2000, names: "GGA", hdop: each<Text>("0.62", "0", "") })
  }

  expect story(events_of(sent, Settings { limits: Limits { max_pdop } }))
    == if excess > 0 { late_after("2 poor_geometry") } else { "{early} 6 7 8 9" }
}

test "a GSA with 13 satellites can't be read" {
  gsa = "GNGSA,A,3,01,02,05,12,15,18,25,29,30,31,32,04,03,9.9,9.0,4.0"
  expect story(events_of(third_like(Instant { gsa }))) == late_after("no satellites incomplete")
}

test "one with twelve places may end with a blank, or its constellation" {
  gsa = good_gsa + each("", ",", ",F", ",01")
  expect story(events_of(third_like(Instant { gsa }))) == "{early} 6 7 8 9"
}

test "an angle that's short of digits, or has too many, leaves its instant with no position" {
  odd = each(
    Instant { longitude: "105.0000000" },
    Instant { longitude: "010500.0000000" },
    Instant { latitude: "942.0000000" },
    Instant { latitude: "03942.0000000" },
  )

  expect story(events_of(third_like(odd))) == late_after("no position incomplete")
}

test "a small angle keeps its leading zeros" {
  events = events_of(all_like(Instant { latitude: "0942.0000000", longitude: "00105.0000000" }))
  expect story(events) == early
  expect events.last() is some(:point(point))
    and (point.place.latitude_ndeg, point.place.longitude_ndeg) == (9_700_000_000, -1_083_333_333)
}
