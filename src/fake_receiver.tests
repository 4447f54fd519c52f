// The receiver that the top-level tests listen to. Unless a test says otherwise, its antenna is
// still at 39.7, -105 and 1602 m, and its reports are well within the default limits.

import ./wire { sentence }

pub const noon_ms = 12 * 3_600_000

// The fields of a GSA, as they're printed.
pub data Gsa {
  mode: Int = 3,
  satellites: Text = "02,05,12,15,18,25,29,,,,,",
  pdop: Text = "1.15",
  hdop: Text = "0.62",
  vdop: Text = "0.97",
  ending: Text = ",1",
}

pub const flat_gsa = Gsa { mode: 2 }

pub fn Gsa.body(self) -> Text {
  "GNGSA,A,{@mode},{@satellites},{@pdop},{@hdop},{@vdop}{@ending}"
}

pub fn Gsa.bytes(self) -> List<u8> { sentence(@body()) }

// What the receiver sends for the instant that's `ms` after noon.
pub data Burst {
  ms: Int = 0,
  is_leap_day: Bool = false,

  // The sentences, in order. `Burst.body` has their names.
  names: Text = "GGA GSA GST",

  // The GGA's fields.
  latitude: Text = latitude_at(0),
  longitude: Text = "10500.0000000",
  quality: Int = 4,
  used: Int = 12,
  hdop: Text = "0.62",
  altitude: Text = altitude_at(0),
  gsa: Gsa = Gsa {},

  // The GST's errors: north, east and up.
  errors: Text = "0.008,0.008,0.012",
}

// The latitude of an antenna that has moved this far north.
pub fn latitude_at(north_ndeg: Int) -> Text { "3942.{(north_ndeg * 6).zero_pad(8)}" }

// The altitude of an antenna that has moved this far up.
pub fn altitude_at(up_mm: Int) -> Text { thousandths(1_602_000 + up_mm) }

pub fn thousandths(count: Int) -> Text { "{count / 1000}.{(count % 1000).zero_pad(3)}" }

// The hour, minute and second, which is 60 in a leap second.
pub fn clock_of(time_ms: Int) -> List<Text> {
  minute = min(time_ms / 60_000, 24 * 60 - 1)
  [minute / 60, minute % 60, time_ms / 1000 - minute * 60].map(part => part.zero_pad(2))
}

pub fn Burst.body(self, name: Str) -> Text {
  time_ms = (noon_ms + @ms) % (if @is_leap_day { 86_401_000 } else { 86_400_000 })
  time = "{clock_of(time_ms).join("")}.{(time_ms % 1000).zero_pad(3)}"
  spot = "{@latitude},N,{@longitude},W"
  match name {
    "GGA" => "GNGGA,{time},{spot},{@quality},{@used},{@hdop},{@altitude},M,-21.5,M,1.0,0000"
    "GSA" => @gsa.body()
    "GST" => "GNGST,{time},9.1,,,,{@errors}"
    "RMC" => "GNRMC,{time},A,{spot},0.0,,090127,,,R"
    "GLL" => "GNGLL,{spot},{time},A,R"
    "GNS" => "GNGNS,{time},{spot},RR,{@used},{@hdop},{@altitude},-21.5,,"

    // These can come beside a good sentence of the same kind.
    "flat_GSA" => flat_gsa.body()
    "blank_GST" => "GNGST,{time},9.1,,,,,,"
    "clockless_GGA" => "GNGGA,,,,,,0,00,99.99,,,,,,"
    "clockless_GST" => "GNGST,,9.1,,,,{@errors}"
    "clockless_RMC" => "GNRMC,,V"
    else => panic("no such sentence")
  }
}

pub fn Burst.bytes(self) -> List<u8> {
  @names.words().list().flat_map(name => sentence(@body(name)))
}

pub fn bytes_of(bursts: [Burst]) -> List<u8> { bursts.flat_map(burst => burst.bytes()) }

// One whole second after noon.
pub fn second(number: Int, like: Burst = Burst {}) -> List<u8> {
  Burst { ..like, ms: number * 1000 }.bytes()
}

pub fn seconds(first: Int, last: Int, like: Burst = Burst {}) -> List<u8> {
  var stream = List<u8>()
  for number in first..=last { stream.append(second(number, like)) }
  stream
}

// Seconds 0 to 9, of which only 2 is like this one.
pub fn third_like(odd: Burst) -> List<u8> { seconds(0, 1) + second(2, odd) + seconds(3, 9) }

// An instant every 200 ms. Those that aren't full are a GGA alone.
pub fn five_a_second(
  first_ms: Int,
  last_ms: Int,
  is_full: fn(Int) -> Bool,
  full: Str = "GGA GSA GST",
) -> List<Burst> {
  var bursts = List<Burst>()
  for ms in first_ms..=last_ms by 200 {
    bursts.push(Burst { ms, names: if is_full(ms) { full } else { "GGA" } })
  }

  bursts
}

pub fn is_whole_second(ms: Int) -> Bool { ms % 1000 == 0 }

// 0.0 to 9.0 with a GST once a second, of which only 2.4 is like this one.
pub fn sparse_with(odd: Burst) -> List<u8> {
  var bursts = five_a_second(0, 9000, is_whole_second)
  bursts[12] = Burst { ..odd, ms: 2400 }
  bytes_of(bursts)
}
