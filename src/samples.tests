// Sample values for the other tests.

import ./reports { Accuracy, Fix, Place, Position, Satellites }
import ./staking { Target }

// A place that's this far from where the equator meets the prime meridian. Near there,
// 9 nanodegrees are about 1 mm.
pub fn place(north_ndeg: Int = 0, east_ndeg: Int = 0, altitude_mm: Int = 0) -> Place {
  Place { latitude_ndeg: north_ndeg, longitude_ndeg: east_ndeg, altitude_mm }
}

// A fix that's well within the default limits.
pub fn good_fix(time_ms: Int, at: Place = place()) -> Fix {
  Fix {
    time_ms,
    position: Position { place: at, quality: :rtk_fixed, satellites_used: 12 },
    accuracy: Accuracy { north_mm: 8, east_mm: 8, up_mm: 12 },
    satellites: Satellites { is_3d: true, pdop: 150, hdop: 90, vdop: 120 },
  }
}

// A target that's 10 mm north and 15 mm west of 39.7, -105.
pub const target_7 = Target {
  number: 7,
  latitude_ndeg: 39_700_000_090,
  longitude_ndeg: -105_000_000_175,
  elevation_mm: 1_599_975,
  pole_mm: 2000,
  horizontal_tolerance_mm: 20,
  vertical_tolerance_mm: 30,
}
