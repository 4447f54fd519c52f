const gga = "GNGGA,123519.20,4807.0381234,N,01131.0000006,W,4,12,0.9,545.412,M,46.9,M,1.0,0000"
const gst = "GNGST,123519.20,12,0.02,0.01,44.1,0.011,0.0121,1.5"
const gsa = "GNGSA,A,3,04,05,,09,12,,,24,,,,,2.5,1.3,2.1"

fn with_field(body: Str, index: Int, value: Str) -> Text {
  var fields: List<Str> = body.split(',').list()
  fields[index] = value
  fields.join(",")
}

fn content_of(body: Str) -> Content? {
  if read(body) is some(:stamped(stamped)) { stamped.content } else { none }
}

test "GGA gives a time and a position" {
  place = Place {
    latitude_ndeg: 48_117_302_057,
    longitude_ndeg: -11_516_666_677,
    altitude_mm: 545_412,
  }

  position = Position { place, quality: :rtk_fixed, satellites_used: 12 }
  resolution = PrintedResolution { horizontal_mm: 1, vertical_mm: 1 }
  report = Gga { position, resolution, hdop: 90 }
  expect read(gga) == :stamped(Stamped { kind: :gga, time: 45_319_200, content: :position(report) })
}

test "a blank or impossible field leaves GGA with its time, but no position" {
  (index, value) = each(
    (2, ""),
    (2, "9000.0001"),
    (2, "4860.0"),
    (2, "-4807.0"),
    (2, "4807.0.1"),
    (3, "E"),
    (3, ""),
    (4, "18000.0001"),
    (5, "N"),
    (6, "0"),
    (6, ""),
    (6, "10"),
    (7, ""),
    (7, "256"),
    (8, "x"),
    (8, "."),
    (8, "-0.9"),
    (8, "1000000"),
    (9, ""),
    (9, "nan"),
    (9, "1e3"),
    (9, "100000.001"),
    (10, "F"),
    (14, "0000,"),
  )

  expect content_of(with_field(gga, index, value)) == :position(none)
}

fn hdop_of(field: Str) -> Int? {
  :position(report) = try content_of(with_field(gga, 8, field)) else return none
  try report?.hdop
}

test hdop_of {
  ""                => some(0)
  "0"               => some(0)
  "00.000"          => some(0)
  ".7"              => some(70)
  "4.00"            => some(400)
  "4.0000000000001" => some(401)
  "999999"          => some(99_999_900)
}

test "an angle that loses or gains digits before its point gives no position" (
  latitude: Latitude,
  longitude: Longitude,
) {
  (index, angle, width) = each((2, Int(latitude), 4), (4, Int(longitude), 5))
  whole = (angle.abs() / degree * 100 + angle.abs() % degree * 60 / degree).zero_pad(width)
  fraction = each("", ".", ".0000000")
  expect content_of(with_field(gga, index, whole + fraction)) is some(:position(some(_)))

  for start in 0..width {
    for end in start + 1..=width {
      for damaged in [whole[..start] + whole[end..], whole[..end] + whole[start..]] {
        expect content_of(with_field(gga, index, damaged + fraction)) == :position(none)
      }
    }
  }
}

test "GST gives a time, and errors that are rounded up" {
  accuracy = Accuracy { north_mm: 11, east_mm: 13, up_mm: 1500 }
  expect read(gst)
    == :stamped(Stamped { kind: :gst, time: 45_319_200, content: :accuracy(accuracy) })
}

test "a blank, zero or impossible error isn't taken for a small one" {
  value = each("", "0.000", "-0.01", "99999999999999999999", "0.01,0.01")
  expect content_of(with_field(gst, each(6..9), value)) == :accuracy(none)
}

test "an error or a dilution that's over a whole unit at any decimal place is rounded up" {
  zeros = "0".repeat(each(0..14))
  expect read_error("0.020{zeros}") == 20 and read_dilution("4.00{zeros}") == 400
  expect read_error("0.020{zeros}1") == 21 and read_dilution("4.00{zeros}1") == 401
  expect read_error("0.020{zeros}10") == 21 and read_dilution("4.00{zeros}10") == 401
  expect read_error("0.020{zeros}x") is none and read_dilution("4.00{zeros}x") is none
}

test "GSA is read with or without its constellation" {
  satellites = Satellites { is_3d: true, pdop: 250, hdop: 130, vdop: 210 }
  expect read(gsa + each("", ",1")) == :satellites(satellites)
  expect read(with_field(gsa, 2, "2")) == :satellites(Satellites { ..satellites, is_3d: false })
}

test "a GSA with no satellites is passed over, however short it is" {
  expect read("GNGSA,A,1,,,,,,,,,,,,,99.99,99.99,99.99,4") is none
  expect read("GNGSA,A,1,,,,,,,,,,,,,,,"[..each(5..=24)]) is none
}

test "a GSA that lists satellites but lacks a figure, or a pair of commas, is unreadable" {
  expect read(with_field(gsa, each(15..18), "")) == :satellites(none)
  expect read(gsa.replace(",,,,,", ",,,")) == :satellites(none)
}

test "a GSA counts wherever it lists its one satellite" {
  body = with_field("GNGSA,A,3,,,,,,,,,,,,,2.5,1.3,2.1", each(3..15), "07")
  expect read(body) == read(gsa)
}

test "only mode 3 is a 3D fix" {
  mode = each("", "1", "2", "4", "33")
  expect read(with_field(gsa, 2, mode)) is some(:satellites(some(report))) and not report.is_3d
}

test "a report with too few fields or too many is never read" {
  expect content_of(each(gga.replace(",0000", ""), gga + ",")) == :position(none)
  expect content_of(each(gst.replace(",12,", ","), gst + ",")) == :accuracy(none)
  expect read(each(gsa.replace(",2.1", ""), gsa + ",1,1")) == :satellites(none)
}

type SatellitePlaces = Int where 1 <= it <= 20
type Tenths = Int where 1 <= it <= 999

test "a GSA gives its own figures if it has twelve places, and none otherwise" (
  places: SatellitePlaces,
  figures: [Tenths; 3],
) {
  ending = each("", ",", ",1", ",0F")

  // This one passes for a standard GSA whose VDOP is 1, as README.md says under Limits.
  if places == 11 and ending == ",1" { return }

  listed = List.filled_by(places, at => (at + 1).zero_pad(2)).join(",")
  dilutions = figures.map(tenths => "{tenths / 10}.{tenths % 10}").join(",")
  [pdop, hdop, vdop] = figures
  own = Satellites { is_3d: true, pdop: pdop * 10, hdop: hdop * 10, vdop: vdop * 10 }
  expect read("GNGSA,A,3,{listed},{dilutions}{ending}")
    == :satellites(if places == 12 { own } else { none })
}

test "a field after the VDOP is blank, or one or two hexadecimal digits" {
  var last = ""
  for _ in 0..each(0..=3) {
    last.add(each("0", "9", "A", "F", "a", "f", "G", "x", ".", "+", "-", " "))
  }

  is_allowed = last.size <= 2 and last.bytes.all(byte => "0123456789ABCDEFabcdef".has(byte))
  expect read("{gsa},{last}") == if is_allowed { read(gsa) } else { some(:satellites(none)) }
}

test "RMC, GLL and GNS give only their time" {
  (kind, body) = each(
    (Timed.rmc, "GPRMC,000001,A,4807.038,N,01131.000,E,022.4,084.4,230394,003.1,W"),
    (Timed.gll, "GPGLL,4916.45,N,12311.12,W,000001,A"),
    (Timed.gns, "GNGNS,000001.00,4332.69262,S,17235.48549,E,RR,13,0.9,25.63,11.24,,"),
  )

  expect read(body) == :stamped(Stamped { kind, time: 1000, content: :time_only })
}

test "a sentence's name has to be just five letters" {
  expect read(each("GNGGAX", "XGNGGA", "NGGA", "GGA") + gga[5..]) is none
}

test "a timed sentence with no time is clockless" {
  expect read(each("GNGGA,,,,,,0,00,99.99,,,,,,", "GNGST", "GNRMC,250000,V")) == :clockless
}

test "a sentence that says nothing about a fix is passed over" {
  expect read(each("", "PGRMC,123519", "GNZDA,123519.45,08,01,2027,,", "GPGSV,1,1,00")) is none
}

test read_time {
  "000000"      => some(0)
  "235959.9999" => some(86_399_999)
  "235960.5"    => some(86_400_500)
  "235961"      => none
  "120060"      => none
  "125960"      => none
  "235860"      => none
  "126000"      => none
  "240000"      => none
  "12000.00"    => none
  "1200000"     => none
}

test read_angle {
  "9000.0", 2, "S", "N", "S"           => some(-90_000_000_000)
  "18000", 3, "E", "E", "W"            => some(180_000_000_000)
  "0030.0", 2, "S", "N", "S"           => some(-500_000_000)
  "0059.99999999999", 2, "N", "N", "S" => some(1_000_000_000)
  "0000.000000029", 2, "N", "N", "S"   => some(0)
  "0000.000000030", 2, "N", "N", "S"   => some(1)
  "30.0", 2, "N", "N", "S"             => none
}

test read_altitude {
  "-0.25"   => some(-250)
  "+12"     => some(12_000)
  "1.00049" => some(1000)
  "-1.0005" => some(-1001)
  "--1"     => none
}

test step_mm {
  "1602", meter_mm                           => 1000
  "1602.", meter_mm                          => 1000
  "-.5", meter_mm                            => 100
  "1602.00", meter_mm                        => 10
  "1602.0000", meter_mm                      => 1
  "3942", minute_mm                          => 1_852_000
  "3942.000", minute_mm                      => 1852
  "3942.0000", minute_mm                     => 186
  "3942.00000", minute_mm                    => 19
  "3942.000000", minute_mm                   => 2
  "3942.000000000000000000000000", minute_mm => 1
}

test read_billionths {
  "1.234567891"  => some(1_234_567_891)
  "1.2345678919" => some(1_234_567_891)
  "999999."      => some(999_999_000_000_000)
  "1000000"      => none
}

test quality_of {
  0 => none
  1 => some(:autonomous)
  2 => some(:differential)
  3 => some(:autonomous)
  4 => some(:rtk_fixed)
  5 => some(:rtk_float)
  6 => some(:unmeasured)
  7 => some(:unmeasured)
  8 => some(:unmeasured)
  9 => some(:differential)
}

test "any latitude that's written to eight places reads back" (latitude: Latitude) {
  minutes = latitude.abs() % degree * 6
  degrees = (latitude.abs() / degree).zero_pad(2)
  field = "{degrees}{(minutes / 100_000_000).zero_pad(2)}.{(minutes % 100_000_000).zero_pad(8)}"
  expect read_angle(field, 2, if latitude < 0 { "S" } else { "N" }, "N", "S") == latitude
}

// Each way of writing a number of ten-thousandths, with more or fewer zeros at either end.
fn spellings_of(ten_thousandths: Int) -> List<Text> {
  digits = "00{ten_thousandths / 10_000}.{(ten_thousandths % 10_000).zero_pad(4)}00"
  var spellings = List<Text>()
  for start in 0..digits.size {
    for end in start + 1..=digits.size {
      kept = digits[start..end]
      dropped = digits[..start] + digits[end..]
      keeps_its_size = kept.has('.') or digits[end..].starts_with(".")
      if keeps_its_size and kept != "." and dropped.bytes.all(byte => byte is '0' | '.') {
        spellings.push(kept)
      }
    }
  }

  spellings
}

expect spellings_of(5000).has(".5") and spellings_of(20_000).has("2")

test "an error, a dilution or an altitude has its value however it's written" (number: u16) {
  value = Int(number)
  for field in spellings_of(value) {
    expect read_error(field) == if value == 0 { none } else { some(value.ceil_div(10)) }
    expect read_dilution(field) == if value == 0 { none } else { some(value.ceil_div(100)) }
    for (sign, factor) in [("", 1), ("+", 1), ("-", -1)] {
      expect read_altitude(sign + field) == factor * ((value + 5) / 10)
    }
  }
}

test "a number needs a digit, and has at most one point" {
  field = each("", ".", "..", "..5", ".5.", "-", "+", "-.", "+.", ".-5", ". 5")
  expect read_error(field) is none and read_dilution(field) is none and read_altitude(field) is none
}

test "a time or an angle needs all of its digits before the point" {
  expect read_time("000000.5"[each(1..=6)..]) is none
  expect read_angle("0000.5"[each(1..=4)..], 2, "N", "N", "S") is none
}
