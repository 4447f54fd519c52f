fn place(latitude_ndeg: Int, longitude_ndeg: Int, altitude_mm: Int = 0) -> Place {
  Place { latitude_ndeg, longitude_ndeg, altitude_mm }
}

// The published lengths of a degree in meters are also those of a thousandth of one in millimeters.
test "a degree has its published length" {
  (latitude, north, east) =
    each((0, 110_574.0, 111_319.5), (45, 111_132.0, 78_847.0), (-75, 111_618.0, 28_902.0))
  moved = offset(place(latitude * degree, 0), place(latitude * degree + 1_000_000, -1_000_000, 7))
  expect moved.north_mm.is_near(north, 1.0) and moved.east_mm.is_near(-east, 1.0)
  expect moved.up_mm == 7.0
}

test "the 180th meridian is no further across than any other" {
  (west_side, east_side) = (place(0, 180 * degree - 50), place(0, -180 * degree + 40))
  expect offset(west_side, east_side).east_mm.is_near(10.02, 0.01)
  expect offset(east_side, west_side).east_mm.is_near(-10.02, 0.01)
}

// Coordinates from the center of the Earth, which involve no flat ground.
fn cartesian(at: Place) -> (F64, F64, F64) {
  latitude = (F64(at.latitude_ndeg) * 1e-9).to_radians()
  longitude = (F64(at.longitude_ndeg) * 1e-9).to_radians()
  (major, minor, height) = (6_378_137_000.0, 6_356_752_314.245, F64(at.altitude_mm))
  normal = major * major / (major * latitude.cos()).hypot(minor * latitude.sin())
  from_axis = (normal + height) * latitude.cos()
  above_equator = (normal * (minor / major).powi(2) + height) * latitude.sin()
  (from_axis * longitude.cos(), from_axis * longitude.sin(), above_equator)
}

test "an offset is as long as the straight line" (north: i16, east: i16, altitude_m: u8) {
  from = place(each(-89, -40, 0, 61, 85) * degree, 100 * degree, Int(altitude_m) * 20_000)
  to = place(from.latitude_ndeg + north, from.longitude_ndeg + east, from.altitude_mm)
  (a, b) = (cartesian(from), cartesian(to))
  moved = offset(from, to)
  expect moved.north_mm.hypot(moved.east_mm)
    .is_near((a.0 - b.0).hypot(a.1 - b.1).hypot(a.2 - b.2), 0.05)
}
