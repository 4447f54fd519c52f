import ./samples { place }

// The published lengths of a degree in meters are also those of a thousandth of one in millimeters.
test "a degree has its published length" {
  (latitude, north, east) =
    each((0, 110_574.0, 111_319.5), (45, 111_132.0, 78_847.0), (-75, 111_618.0, 28_902.0))
  moved = offset(place(latitude * degree, 0), place(latitude * degree + 1_000_000, -1_000_000, 7))
  expect moved.north_mm.is_near(north, 1.0) and moved.east_mm.is_near(-east, 1.0)
  expect moved.up_mm == 7.0
}

test "the 180th meridian is no further across than any other" {
  (west_side, east_side) = (place(0, 180 * degree - 50), place(0, -180 * degree + 40))
  expect offset(west_side, east_side).east_mm.is_near(10.02, 0.01)
  expect offset(east_side, west_side).east_mm.is_near(-10.02, 0.01)
}

// Coordinates from the center of the Earth, which involve no flat ground.
fn cartesian(at: Place) -> (F64, F64, F64) {
  latitude = (F64(at.latitude_ndeg) * 1e-9).to_radians()
  longitude = (F64(at.longitude_ndeg) * 1e-9).to_radians()
  (major, minor, height) = (6_378_137_000.0, 6_356_752_314.245, F64(at.altitude_mm))
  normal = major * major / (major * latitude.cos()).hypot(minor * latitude.sin())
  from_axis = (normal + height) * latitude.cos()
  above_equator = (normal * (minor / major).powi(2) + height) * latitude.sin()
  (from_axis * longitude.cos(), from_axis * longitude.sin(), above_equator)
}

test "an offset is as long as the straight line" (north: i16, east: i16, altitude_m: u8) {
  from = place(each(-89, -40, 0, 61, 85) * degree, 100 * degree, Int(altitude_m) * 20_000)
  to = place(from.latitude_ndeg + north, from.longitude_ndeg + east, from.altitude_mm)
  (a, b) = (cartesian(from), cartesian(to))
  moved = offset(from, to)
  expect moved.north_mm.hypot(moved.east_mm)
    .is_near((a.0 - b.0).hypot(a.1 - b.1).hypot(a.2 - b.2), 0.05)
}

fn ndeg(degrees: F64) -> Int { (degrees * 1e9).round().to_int() else panic("it's an angle") }

// The north and east parts were worked out apart from this library, to 50 digits.
test "a line has the right parts at any height, and over the 180th meridian or a pole" {
  (from, to, parts) = each(
    ((39.7, -105.0, 1_600_000), (39.70000009, -105.000000175), (9.99511, -15.01288)),
    ((39.7, -105.0, 1_600_000), (39.7, -104.9), (4_782.07251, 8_578_782.30585)),
    ((-33.75, 151.25, -100_010_000), (-33.8, 151.2), (-5_459_745.34936, -4_557_511.94596)),
    ((65.0, 179.95, 100_000_000), (65.05, -179.95), (5_665_697.46923, 4_782_353.60881)),
    ((89.99, 10.0, 0), (89.98, -160.0), (3_316_881.58336, -387_909.11210)),
    ((-90.0, 0.0, 2_835_000), (-89.95, 30.0), (4_838_633.11135, 2_793_586.12935)),
  )

  tip = Tip { latitude_ndeg: ndeg(from.0), longitude_ndeg: ndeg(from.1), elevation_mm: from.2 }
  way = line(tip, ndeg(to.0), ndeg(to.1))
  expect way.north_mm.is_near(parts.0, 2e-5) and way.east_mm.is_near(parts.1, 2e-5)
}

fn tip_at(at: Place) -> Tip {
  Tip {
    latitude_ndeg: at.latitude_ndeg,
    longitude_ndeg: at.longitude_ndeg,
    elevation_mm: at.altitude_mm,
  }
}

test "a line between any two places is as long as the straight one" (from: Place, to: Place) {
  (a, b) = (cartesian(from), cartesian(Place { ..to, altitude_mm: from.altitude_mm }))
  way = line(tip_at(from), to.latitude_ndeg, to.longitude_ndeg)
  expect way.north_mm
    .hypot(way.east_mm)
    .hypot(way.up_mm)
    .is_near((a.0 - b.0).hypot(a.1 - b.1).hypot(a.2 - b.2), 0.001)
}

test "a place is no distance from itself, whatever longitude it's given by" (at: Place) {
  (from, longitude) = each(
    (at, Int(at.longitude_ndeg)),
    (Place { ..at, longitude_ndeg: 180 * degree }, -180 * degree),
    (Place { ..at, latitude_ndeg: 90 * degree }, 17 * degree),
    (Place { ..at, latitude_ndeg: -90 * degree }, -123 * degree),
  )

  way = line(tip_at(from), from.latitude_ndeg, longitude)
  expect way.north_mm == 0.0 and way.east_mm == 0.0 and way.up_mm == 0.0
}
