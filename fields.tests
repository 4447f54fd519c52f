// Takes a receiver whose sentences are sound, but have fields that can't be taken at face value.

import ./src/crew { early_point, events_of, figures_in, fixes_in, late_point_after }
import ./src/crew { one_second_hold, six_with, sparse_receiver, story, upshot }
import ./src/fake_receiver { Burst, Gsa, second, seconds, sparse_with, third_like, thousandths }
import ./src/limits { Limits }
import ./src/samples { target_7 }
import ./src/staking { Target }
import ./src/wire { sentence }
import ./survey { Event, Settings }

// This is right under the pole.
const target = Target {
  ..target_7,
  latitude_ndeg: 39_700_000_000,
  longitude_ndeg: -105_000_000_000,
  elevation_mm: 1_600_000,
}

// The restarts and points when the GGA at 2.4 comes alone, and is like this one.
fn with_lone_gga(odd: Burst) -> Text {
  stream = sparse_with(Burst { ..odd, names: "GGA" })
  upshot(events_of(stream, Settings { receiver: sparse_receiver }))
}

// Seconds 0 to 9, of which only 2 is odd. Its GGA is tried alone, after this copy and before it.
fn third_with_copy(odd: Burst, better: Burst) -> List<u8> {
  (own, other) = (second(2, odd), second(2, Burst { ..better, names: "GGA" }))
  seconds(0, 1) + each(own, other + own, own + other) + seconds(3, 9)
}

// ---- How many decimals a GGA has ----

const coarse = Burst { altitude: "1602.0" }

test "an altitude in tenths of a meter gives no stake, and one in hundredths gives a true one" {
  expect story(events_of(seconds(0, 5, coarse), target: target)) == six_with("#7? coarse_position")

  events = events_of(seconds(0, 5, Burst { altitude: "1602.04" }), target: target)
  expect story(events) == "{six_with("#7")} [6 from 0 to 5] [#7 off_grade]"
  expect figures_in(events).all(figures => figures?.cut_mm == 40)
}

test "an altitude's last place may be as large as the limit on vertical error" {
  (limit_mm, expected) = each<(Int, Text)>((100, early_point), (99, six_with("coarse_position")))
  limits = Limits { max_vertical_error_mm: limit_mm }
  expect story(events_of(seconds(0, 5, coarse), Settings { limits })) == expected
}

fn with_horizontal_limit(like: Burst, max_horizontal_error_mm: Int) -> Text {
  story(events_of(seconds(0, 5, like), Settings { limits: Limits { max_horizontal_error_mm } }))
}

test "an angle's last place may be as large as the limit on horizontal error" {
  four = each(Burst { latitude: "3942.0000" }, Burst { longitude: "10500.0000" })
  expect with_horizontal_limit(four, each(20, 185)) == six_with("coarse_position")
  expect with_horizontal_limit(four, 186) == early_point

  five = Burst { latitude: "3942.00000", longitude: "10500.00000" }
  expect with_horizontal_limit(five, each(20, 19)) == early_point
  expect with_horizontal_limit(five, 18) == six_with("coarse_position")
}

test "one coarse instant restarts the run, whether it's a fix or position-only" {
  expect story(events_of(third_like(coarse))) == late_point_after("2 coarse_position")
  expect with_lone_gga(coarse) == "coarse_position [6 from 3 to 8]"
}

type Places = Int where 0 <= it <= 11
type ErrorLimit = Int where 12 <= it <= 2_000_000

// How many decimals the receiver prints.
data Style { latitude: Places, longitude: Places, altitude: Places }

// A number of billionths below one, as a receiver that cuts it off at this many places prints it.
fn decimals(billionths: Int, places: Places) -> Text {
  if places == 0 { "" } else { ".{"{billionths.zero_pad(9)}00"[..places]}" }
}

// The antenna is this many nanodegrees north and west of the target, and millimeters over 1602 m.
fn Style.print(self, north: Int = 0, west: Int = 0, up: Int = 0) -> Burst {
  Burst {
    latitude: "3942{decimals(north * 60, @latitude)}",
    longitude: "10500{decimals(west * 60, @longitude)}",
    altitude: "1602{decimals(up * 1_000_000, @altitude)}",
  }
}

// This goes by where the pole really is, and knows nothing of the rule. A nanodegree is at most
// 1852 * 60 / 1,000,000 mm.
test "printing never hides more of a stake's error than the limits allow" (
  style: Style,
  across_mm: ErrorLimit,
  up_mm: ErrorLimit,
  truth: (u16, u16, u8),
) {
  (north, west, up) = (Int(truth.0), Int(truth.1), Int(truth.2))
  limits = Limits { max_horizontal_error_mm: across_mm, max_vertical_error_mm: up_mm }
  for event in events_of(seconds(0, 5, style.print(north, west, up)), Settings { limits }, target) {
    :stake(stake) = event else continue
    expect (stake.tip.elevation_mm - (1_600_000 + up)).abs() <= up_mm
    for hidden_ndeg in [
      stake.tip.latitude_ndeg - (target.latitude_ndeg + north),
      stake.tip.longitude_ndeg - (target.longitude_ndeg - west),
    ] {
      expect (hidden_ndeg.abs() - 1) * 1852 * 60 <= across_mm * 1_000_000
    }
  }
}

test "an instant is coarse exactly when a last place is over its limit" (
  style: Style,
  across_mm: ErrorLimit,
  up_mm: ErrorLimit,
) {
  is_coarse = 1_852_000 > across_mm * 10.pow(min(style.latitude, style.longitude))
    or 1000 > up_mm * 10.pow(style.altitude)

  // A copy of its GGA that has plenty of decimals doesn't make up for it.
  stream = third_with_copy(style.print(), Burst {})
  limits = Limits { max_horizontal_error_mm: across_mm, max_vertical_error_mm: up_mm }
  expect story(events_of(stream, Settings { limits }))
    == if is_coarse { late_point_after("2 coarse_position") } else { "{early_point} 6 7 8 9" }
}

// ---- A GGA's own HDOP ----

test "a lone GGA restarts the run if its HDOP is over the PDOP limit" {
  expect with_lone_gga(Burst { hdop: "4.01" }) == "poor_geometry [6 from 3 to 8]"
  expect with_lone_gga(Burst { hdop: each<Text>("4.00", "0.0", "") }) == "[6 from 0 to 5]"
}

test "a fix whose GGA has a high HDOP restarts the run, but keeps its GSA's figures" {
  events = events_of(third_like(Burst { hdop: "25.0" }))
  expect story(events) == late_point_after("2 poor_geometry")
  expect events[2] == events_of(third_like(Burst {}))[2]
}

test "a guide isn't usable if its fix's GGA has a high HDOP" {
  expect story(events_of(seconds(0, 5, Burst { hdop: "25.0" }), target: target))
    == six_with("#7? poor_geometry")
}

test "an HDOP that can't be read leaves its instant with no position" {
  expect story(events_of(third_like(Burst { hdop: "x" })))
    == late_point_after("no_position incomplete")
}

// An HDOP in thousandths, which is a few more or less than a limit in hundredths.
type Excess = Int where -20 <= it <= 20
type PdopLimit = Int where 115 <= it <= 9999

test "a run goes on exactly when no GGA's HDOP is over the PDOP limit" (
  max_pdop: PdopLimit,
  excess: Excess,
) {
  // A copy of its GGA with a low HDOP, or none, doesn't make up for it.
  better = Burst { hdop: each<Text>("0.62", "0", "") }
  stream = third_with_copy(Burst { hdop: thousandths(max_pdop * 10 + excess) }, better)
  expect story(events_of(stream, Settings { limits: Limits { max_pdop } }))
    == if excess > 0 { late_point_after("2 poor_geometry") } else { "{early_point} 6 7 8 9" }
}

// ---- Fields of the wrong number or width ----

test "a GSA with 13 satellites can't be read" {
  satellites = "01,02,05,12,15,18,25,29,30,31,32,04,03"
  gsa = Gsa { satellites, pdop: "9.9", hdop: "9.0", vdop: "4.0", ending: "" }
  expect story(events_of(third_like(Burst { gsa }))) == late_point_after("no_satellites incomplete")
}

test "a GSA with twelve places may end with a blank, or its constellation" {
  gsa = Gsa { ending: each<Text>("", ",", ",F", ",01") }
  expect story(events_of(third_like(Burst { gsa }))) == "{early_point} 6 7 8 9"
}

test "an angle that's short of digits, or has too many, leaves its instant with no position" {
  odd = each(
    Burst { longitude: "105.0000000" },
    Burst { longitude: "010500.0000000" },
    Burst { latitude: "942.0000000" },
    Burst { latitude: "03942.0000000" },
  )

  expect story(events_of(third_like(odd))) == late_point_after("no_position incomplete")
}

test "a small angle keeps its leading zeros" {
  events = events_of(seconds(0, 5, Burst { latitude: "0942.0000000", longitude: "00105.0000000" }))
  expect story(events) == early_point
  expect events.last() is some(:point(point))
    and (point.place.latitude_ndeg, point.place.longitude_ndeg) == (9_700_000_000, -1_083_333_333)
}

// ---- Other ways to write the same thing ----

// Seconds 0 to 5 from a receiver that writes no zero before a point. Second 5 has this up error.
fn without_zeros(last_up: Str) -> List<Event> {
  gsa = Gsa { hdop: ".7", vdop: ".97" }
  like = Burst { hdop: ".7", altitude: "-.50", gsa, errors: ".008,.008,.012" }
  events_of(seconds(0, 4, like) + second(5, Burst { ..like, errors: ".008,.008,{last_up}" }))
}

test "numbers with no zero before the point give fixes, and a point" {
  events = without_zeros(".012")
  expect story(events) == early_point
  for fix in fixes_in(events) {
    expect (fix.position.place.altitude_mm, fix.satellites.hdop) == (-500, 70)
    expect (fix.accuracy.north_mm, fix.accuracy.east_mm, fix.accuracy.up_mm) == (8, 8, 12)
  }
}

test "an error with no zero before the point is rounded up, and needs a digit that isn't zero" {
  events = without_zeros(".0301")
  expect story(events) == "0 1 2 3 4 5 large_error" and fixes_in(events)[5].accuracy.up_mm == 31
  expect story(without_zeros(each(".", ".000"))) == "0 1 2 3 4 no_accuracy incomplete"
}

test "a GST's errors are taken as printed, however few decimals they have" {
  events = events_of(seconds(0, 5, Burst { errors: "0.01,0.01,0.03" }))
  expect story(events) == early_point
  for fix in fixes_in(events) {
    expect (fix.accuracy.north_mm, fix.accuracy.east_mm, fix.accuracy.up_mm) == (10, 10, 30)
  }

  expect story(events_of(seconds(0, 5, Burst { errors: "0.01,0.01,0.04" })))
    == six_with("large_error")
}

test "a receiver may print fewer decimals of time, and leave out what isn't needed" {
  (usual, other) = each(
    ("01.000,", "01,"),
    ("01.000,", "01.0,"),
    ("01.000,", "01.00,"),
    (",M,-21.5,M,1.0,0000", ",M,,M,,"),
    (",9.1,", ",9,"),
    (",A,3942.00000000,N,10500.0000000,W,0.0,,090127,,,R", ",A"),
  )

  bodies = ["RMC", "GGA", "GSA", "GST"].map(name => Burst { ms: 1000 }.body(name))
  expect bodies.any(body => body.contains(usual))

  respelled = bodies.flat_map(body => sentence(body.replace(usual, other)))
  expect events_of(second(0) + respelled + seconds(2, 5)) == events_of(seconds(0, 5))
}

// ---- A bad report beside a good one ----

test "a GSA that has lost its height restarts the run, even with no VDOP and beside a good one" {
  flat = Gsa { mode: 2, vdop: "" }.bytes()
  stream = concat([
    second(1),
    second(2, Burst { names: "GGA GSA" }),
    flat,
    second(2, Burst { names: "GST" }),
  ])
  expect story(events_of(stream, one_second_hold)) == "1 no_satellites incomplete"
}

// Whether second 1 completes a one-second hold, if it has these reports.
fn gives_a_point(reports: [Text]) -> Bool {
  fence = second(1, Burst { names: "RMC" })
  stream = concat([second(0), fence, reports.flat_map(body => sentence(body)), fence])
  events_of(stream, one_second_hold).any(event => event is :point(_))
}

test "a report that would restart the run isn't covered up by a good copy of it" {
  good_reports = ["GGA", "GSA", "GST"].map(name => Burst { ms: 1000 }.body(name))
  expect gives_a_point(good_reports + good_reports)

  for at, good in good_reports {
    for field in 2..good.split(',').count() {
      for value in ["", "0", "1", "2", "99.9", "99999", "-1", "x", "1,1,1"] {
        var fields: List<Str> = good.split(',').list(), reports = good_reports
        fields[field] = value
        reports[at] = fields.join(",")
        if gives_a_point(reports) { continue }
        expect not gives_a_point(reports + [good]) and not gives_a_point([good] + reports)
      }
    }
  }
}
