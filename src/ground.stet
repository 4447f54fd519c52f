// Turns differences of latitude and longitude into lengths, on the WGS 84 ellipsoid.

must not panic

import ./reports { Latitude, Longitude, Place, Tip, degree }

const equator_radius_mm = 6_378_137_000.0
const eccentricity_squared = 0.00669437999014

pub data Offset { north_mm: F64, east_mm: F64, up_mm: F64 }

// Treats the ground around `from` as flat, which is right to well under a millimeter over the few
// meters that matter here.
pub fn offset(from: Place, to: Place) -> Offset {
  latitude = radians(from.latitude_ndeg)
  curvature = 1.0 - eccentricity_squared * latitude.sin() * latitude.sin()
  east_radius = equator_radius_mm / curvature.sqrt()
  north_radius = east_radius * (1.0 - eccentricity_squared) / curvature
  height = F64(from.altitude_mm)

  Offset {
    north_mm: radians(to.latitude_ndeg - from.latitude_ndeg) * (north_radius + height),
    east_mm: radians(eastward(from.longitude_ndeg, to.longitude_ndeg)) * (east_radius + height)
      * latitude.cos(),
    up_mm: F64(to.altitude_mm - from.altitude_mm),
  }
}

// Returns the straight line from the tip to a latitude and longitude at the tip's own elevation, in
// parts along the tip's north, east and up. Unlike `offset`, it's right at any distance.
pub fn line(from: Tip, latitude: Latitude, longitude: Longitude) -> Offset {
  start = cross_section(from.latitude_ndeg, from.elevation_mm)
  end = cross_section(latitude, from.elevation_mm)
  turn = radians(eastward(from.longitude_ndeg, longitude))

  // These two are in the plane of the tip's meridian.
  outward = end.from_axis_mm * turn.cos() - start.from_axis_mm
  along_axis = end.above_equator_mm - start.above_equator_mm

  Offset {
    north_mm: along_axis * start.cosine - outward * start.sine,
    east_mm: end.from_axis_mm * turn.sin(),
    up_mm: along_axis * start.sine + outward * start.cosine,
  }
}

// A latitude's sine and cosine, and where it is in a cut through the poles.
data CrossSection { sine: F64, cosine: F64, from_axis_mm: F64, above_equator_mm: F64 }

fn cross_section(latitude: Latitude, height_mm: Int) -> CrossSection {
  // This cosine is exactly 0 at a pole, or one place would be a rounded-up millimeter from itself.
  (sine, cosine) = (radians(latitude).sin(), radians(90 * degree - latitude.abs()).sin())
  radius = equator_radius_mm / (1.0 - eccentricity_squared * sine * sine).sqrt()

  CrossSection {
    sine,
    cosine,
    from_axis_mm: (radius + F64(height_mm)) * cosine,
    above_equator_mm: (radius * (1.0 - eccentricity_squared) + F64(height_mm)) * sine,
  }
}

// Returns how far east `to` is of `from`, the short way round.
pub fn eastward(from: Longitude, to: Longitude) -> Longitude {
  claim (from + result - to) % (360 * degree) == 0

  wrap_longitude(to - from)
}

pub fn wrap_longitude(angle: Int) -> Longitude {
  require -360 * degree <= angle <= 360 * degree
  claim (result - angle) % (360 * degree) == 0

  if angle > 180 * degree { return angle - 360 * degree }
  if angle < -180 * degree { angle + 360 * degree } else { angle }
}

fn radians(nanodegrees: Int) -> F64 { (F64(nanodegrees) / F64(degree)).to_radians() }
