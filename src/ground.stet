// Turns differences of latitude and longitude into lengths, on the WGS 84 ellipsoid.

must not panic

import ./reports { Longitude, Place, degree }

const equator_radius_mm = 6_378_137_000.0
const eccentricity_squared = 0.00669437999014

pub data Offset { north_mm: F64, east_mm: F64, up_mm: F64 }

// Treats the ground around `from` as flat, which is right to well under a millimeter over the few
// meters that matter here.
pub fn offset(from: Place, to: Place) -> Offset {
  latitude = radians(from.latitude_ndeg)
  curvature = 1.0 - eccentricity_squared * latitude.sin() * latitude.sin()
  east_radius = equator_radius_mm / curvature.sqrt()
  north_radius = east_radius * (1.0 - eccentricity_squared) / curvature
  height = F64(from.altitude_mm)

  Offset {
    north_mm: radians(to.latitude_ndeg - from.latitude_ndeg) * (north_radius + height),
    east_mm: radians(eastward(from.longitude_ndeg, to.longitude_ndeg)) * (east_radius + height)
      * latitude.cos(),
    up_mm: F64(to.altitude_mm - from.altitude_mm),
  }
}

// Returns how far east `to` is of `from`, the short way round.
pub fn eastward(from: Longitude, to: Longitude) -> Longitude {
  claim (from + result - to) % (360 * degree) == 0

  wrap_longitude(to - from)
}

pub fn wrap_longitude(angle: Int) -> Longitude {
  require -360 * degree <= angle <= 360 * degree
  claim (result - angle) % (360 * degree) == 0

  if angle > 180 * degree { return angle - 360 * degree }
  if angle < -180 * degree { angle + 360 * degree } else { angle }
}

fn radians(nanodegrees: Int) -> F64 { (F64(nanodegrees) / F64(degree)).to_radians() }
