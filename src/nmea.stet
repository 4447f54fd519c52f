// Reads the fields of NMEA 0183 sentences.

must not panic

import ./daytime { TimeOfDay }
import ./reports { Accuracy, Altitude, Dilution, Latitude, Longitude, Millimeters }
import ./reports { Place, Position, PrintedResolution, Quality, Satellites, degree }

// The sentences that carry the time of a fix. ZDA isn't one, since some receivers put the time of
// sending in it.
pub type Timed = gga | gst | rmc | gll | gns

// What's read from a GGA, apart from its time. Two GGAs agree if their positions do, however they
// differ in the rest.
pub data Gga {
  position: Position,
  resolution: PrintedResolution = PrintedResolution {},
  hdop: Size = 0,  // In hundredths, rounded up. It's 0 if the GGA doesn't say.
}

// What a timed sentence adds to its instant. It's none if the receiver left it blank, or wrote
// something impossible.
pub type Content = position(Gga?) | accuracy(Accuracy?) | time_only

pub data Stamped { kind: Timed, time: TimeOfDay, content: Content }

// A sentence that's `clockless` should have had a time, but has none that can be read. A
// satellite report is none if it lists satellites, but its figures are blank or impossible.
pub type Sentence = stamped(Stamped) | satellites(Satellites?) | clockless

// Whether the body begins with a talker's two letters, and then this name.
spec fn is_named(body: [u8], name: [u8]) -> Bool { body.size >= 5 and body[2..5] == name }

spec fn name_of(kind: Timed) -> [u8] {
  match kind {
    :gga => "GGA"
    :gst => "GST"
    :rmc => "RMC"
    :gll => "GLL"
    :gns => "GNS"
  }
}

// Whether a sentence is a timed one or a GSA that lists a satellite, whatever else is in it. A
// GSA's twelve places for satellites are its fields 3 to 14.
spec fn bears_on_a_fix(fields: [[u8]]) -> Bool {
  address = fields.first() else return false
  if address.size != 5 or address[0] == 'P' { return false }
  (any kind: Timed { is_named(address, name_of(kind)) })
    or (is_named(address, "GSA") and any at in 3..min(15, fields.size) { fields[at].size > 0 })
}

// Whether the field has just this many digits before its point, or before its end if it has none.
spec fn has_width(field: [u8], width: Int) -> Bool {
  0 <= width <= field.size
    and (every at in 0..width { '0' <= field[at] <= '9' })
    and (field.size == width or field[width] == '.')
}

spec fn has_whole_angles(gga: [[u8]]) -> Bool {
  gga is [_, _, latitude, _, longitude, ..] and has_width(latitude, 4) and has_width(longitude, 5)
}

// The time comes right after the address, except in a GLL, which puts its place first.
const time_field = 1
const gll_time_field = 5

// Returns none for a sentence that says nothing about a fix.
pub fn read(body: [u8]) -> Sentence? {
  // A report that can't be read may be bad news, so it's never passed over.
  claim (result is not none) == bears_on_a_fix(body.split(',').list())

  // A sentence never passes for another kind, which might be the opener and vouch for a GSA.
  claim if result is some(:satellites(_)) { is_named(body, "GSA") }
  claim if result is some(:stamped(stamped)) {
    is_named(body, name_of(stamped.kind))
      and (stamped.content is :position(_)) == (stamped.kind is :gga)
      and (stamped.content is :accuracy(_)) == (stamped.kind is :gst)
  }

  // **Whole angles.** One that has lost whole digits is another place, and may pass the checksum.
  claim if result is some(:stamped(stamped)) and stamped.content is :position(some(_)) {
    has_whole_angles(body.split(',').list())
  }

  fields = body.split(',').list()
  address = try fields.first()

  // A maker's own sentences begin with P, so Garmin's PGRMC isn't an RMC.
  if address.size != 5 or address[0] == 'P' { return none }

  match try address[2..].utf8() {
    "GGA" => stamp(:gga, fields.get(time_field), :position(read_gga(fields)))
    "GST" => stamp(:gst, fields.get(time_field), :accuracy(read_gst(fields)))
    "RMC" => stamp(:rmc, fields.get(time_field), :time_only)
    "GLL" => stamp(:gll, fields.get(gll_time_field), :time_only)
    "GNS" => stamp(:gns, fields.get(time_field), :time_only)
    "GSA" if lists_a_satellite(fields) => :satellites(read_gsa(fields))
    else => none
  }
}

fn stamp(kind: Timed, field: [u8]?, content: Content) -> Sentence {
  time = read_time(field else "") else return :clockless
  :stamped(Stamped { kind, time, content })
}

// Reads hhmmss, with any decimal places.
fn read_time(field: [u8]) -> TimeOfDay? {
  if field.find_or_end('.') != 6 { return none }
  hours = try field[..2].parse_digits_max(10, 23)
  minutes = try field[2..4].parse_digits_max(10, 59)
  ms = (try read_billionths(field[4..])) / thousandth
  minute_ms = if hours == 23 and minutes == 59 { 61_000 } else { 60_000 }
  if ms >= minute_ms { return none }
  (hours * 60 + minutes) * 60_000 + ms
}

// The XOR checksum misses one error in 256, and the loss of a pair of commas. So this and the other
// reports have to have just the right number of fields.
fn read_gga(fields: [[u8]]) -> Gga? {
  claim if result is not none { has_whole_angles(fields) }

  [
    _address,
    _time,
    latitude,
    north_south,
    longitude,
    east_west,
    quality,
    used,
    hdop,
    altitude,
    altitude_unit,
    _geoid,
    _geoid_unit,
    _corrections_age,
    _base_station,
  ] = fields else return none

  if altitude_unit != "M" { return none }

  place = Place {
    latitude_ndeg: try Latitude.of(try read_angle(latitude, 2, north_south, "N", "S")),
    longitude_ndeg: try Longitude.of(try read_angle(longitude, 3, east_west, "E", "W")),
    altitude_mm: try read_altitude(altitude),
  }

  Gga {
    position: Position {
      place,
      quality: try quality_of(try quality.parse_digits(10)),
      satellites_used: try u8.of(try used.parse_digits(10)),
    },
    resolution: PrintedResolution {
      horizontal_mm: max(step_mm(latitude, minute_mm), step_mm(longitude, minute_mm)),
      vertical_mm: step_mm(altitude, meter_mm),
    },
    hdop: if hdop.is_empty() { 0 } else { try read_rounded_up(hdop, hundredth) },
  }
}

// A minute of longitude is shorter away from the equator, but counts as this too.
const minute_mm = 1_852_000
const meter_mm = 1000

// One unit in a number's last printed place, if a whole one is `whole_mm`. It's rounded up, so it's
// over a limit in millimeters just when the exact length is.
fn step_mm(field: [u8], whole_mm: Size) -> Size {
  var step = whole_mm
  for _ in field.find_or_end('.') + 1..field.size { step = step.ceil_div(10) }
  step
}

// Code 0 says that there's no position. The codes aren't in order of quality.
table quality_of(code: Int) -> Quality? {
  1 or 3 => :autonomous
  2 or 9 => :differential
  4      => :rtk_fixed
  5      => :rtk_float
  6..=8  => :unmeasured
  else   => none
}

// Reads this many digits of degrees and then two of whole minutes, as in 4807.038, to the nearest
// nanodegree.
fn read_angle(
  field: [u8],
  degree_digits: Size,
  hemisphere: [u8],
  positive: [u8],
  negative: [u8],
) -> Int? {
  claim if result is not none { has_width(field, degree_digits + 2) }

  if field.find_or_end('.') != degree_digits + 2 { return none }
  degrees = try field[..degree_digits].parse_digits_max(10, 180)
  nanominutes = try read_billionths(field[degree_digits..])
  if nanominutes >= 60 * billion { return none }

  angle = degrees * degree + (nanominutes + 30) / 60
  if hemisphere == positive { angle } else if hemisphere == negative { -angle } else { none }
}

fn read_altitude(field: [u8]) -> Altitude? {
  is_negative = field.starts_with("-")
  digits = if is_negative or field.starts_with("+") { field[1..] } else { field }
  millimeters = ((try read_billionths(digits)) + thousandth / 2) / thousandth
  Altitude.of(if is_negative { -millimeters } else { millimeters })
}

fn read_gst(fields: [[u8]]) -> Accuracy? {
  [_address, _time, _rms, _major, _minor, _bearing, north, east, up] = fields else return none

  Accuracy {
    north_mm: try read_error(north),
    east_mm: try read_error(east),
    up_mm: try read_error(up),
  }
}

// No measurement is perfect, so a zero means that the receiver has no estimate.
fn read_error(field: [u8]) -> Millimeters? {
  Millimeters.of(try read_rounded_up(field, thousandth))
}

// A GSA has its address, two modes, twelve places for satellites, and then its dilutions.
const gsa_mode_field = 2
const gsa_satellites_start = 3
const gsa_satellites_end = gsa_satellites_start + 12

// Some receivers send an empty report, with filler figures, for a constellation that's unused.
fn lists_a_satellite(fields: [[u8]]) -> Bool {
  end = min(gsa_satellites_end, fields.size)
  end > gsa_satellites_start
    and fields[gsa_satellites_start..end].any(satellite => not satellite.is_empty())
}

fn read_gsa(fields: [[u8]]) -> Satellites? {
  figures = try fields.slice(gsa_satellites_end, fields.size)
  [pdop, hdop, vdop, ..] = figures else return none

  // NMEA 4.10 adds a last field, which names the constellation. Anything else there is likely the
  // VDOP of a report with 13 satellites, whose last would pass for the PDOP.
  match figures {
    [_, _, _] => {}
    [_, _, _, last] if is_constellation(last) => {}
    else => return none
  }

  Satellites {
    is_3d: fields[gsa_mode_field] == "3",
    pdop: try read_dilution(pdop),
    hdop: try read_dilution(hdop),
    vdop: try read_dilution(vdop),
  }
}

fn is_constellation(field: [u8]) -> Bool {
  field.size <= 2 and field.all(byte => byte.to_digit(16) is not none)
}

fn read_dilution(field: [u8]) -> Dilution? { Dilution.of(try read_rounded_up(field, hundredth)) }

const billion = 1_000_000_000
const hundredth = billion / 100
const thousandth = billion / 1000

const place_values: [Int; 9] = [
  100_000_000, 10_000_000, 1_000_000, 100_000, 10_000, 1000, 100, 10, 1,
]

// Reads a number in units of `unit` billionths. Any excess, however small, counts as a whole unit.
fn read_rounded_up(field: [u8], unit: Int) -> Int? {
  require unit >= 1

  billionths = try read_billionths(field)
  dropped = field[min(field.find_or_end('.') + 1 + place_values.size, field.size)..]
  excess = if dropped.all(digit => digit == '0') { 0 } else { 1 }
  (billionths + excess).ceil_div(unit)
}

// Reads an unsigned decimal number below a million, which needs a digit on at least one side of its
// point. Places after the ninth are dropped.
fn read_billionths(field: [u8]) -> Size? {
  (whole, after_point) = field.cut('.')
  fraction = after_point else ""
  if whole.is_empty() and fraction.is_empty() { return none }

  var billionths = if whole.is_empty() {
    0
  } else {
    (try whole.parse_digits_max(10, 999_999)) * billion
  }

  for place, byte in fraction {
    digit = try byte.to_digit(10)
    if place < place_values.size { billionths += digit * place_values[place] }
  }

  billionths
}
