// What a receiver reports about one instant. Angles and lengths are whole numbers, so that sums of
// them are exact.

import ./daytime { TimeOfDay }

// Nanodegrees in one degree. A nanodegree of latitude is about 0.11 mm.
pub const degree = 1_000_000_000

// Nanodegrees north of the equator.
pub type Latitude = Int where -90 * degree <= it <= 90 * degree

// Nanodegrees east of Greenwich.
pub type Longitude = Int where -180 * degree <= it <= 180 * degree

// Millimeters above mean sea level, by the receiver's own geoid.
pub type Altitude = Int where -100_000_000 <= it <= 100_000_000

// A length of up to 1,000 km.
pub type Millimeters = Int where 1 <= it <= 1_000_000_000

// A dilution of precision in hundredths, so 150 means 1.5. Lower is better.
pub type Dilution = Int where 1 <= it <= 1_000_000

// Where the antenna is.
pub data Place { latitude_ndeg: Latitude, longitude_ndeg: Longitude, altitude_mm: Altitude }

// Where the foot of the pole is. It may be lower than any Altitude.
pub data Tip { latitude_ndeg: Latitude, longitude_ndeg: Longitude, elevation_mm: Int }

// The receiver's quality rating, from worst to best. A position that's `unmeasured` was
// dead-reckoned, entered by hand or simulated.
pub type Quality = unmeasured | autonomous | differential | rtk_float | rtk_fixed

// What a GGA sentence reports.
pub data Position { place: Place, quality: Quality, satellites_used: u8 }

// How finely a GGA's decimals give its place: one unit in the last printed place of its coarser
// angle, and of its altitude, rounded up.
pub data PrintedResolution { horizontal_mm: Size = 0, vertical_mm: Size = 0 }

// What a GST sentence reports: the standard deviation of the position's error in each direction.
pub data Accuracy { north_mm: Millimeters, east_mm: Millimeters, up_mm: Millimeters }

// What a GSA sentence reports: whether the satellites in use gave a height, and how well they are
// spread over the sky.
pub data Satellites { is_3d: Bool, pdop: Dilution, hdop: Dilution, vdop: Dilution }

// All three reports about one instant.
pub data Fix { time_ms: TimeOfDay, position: Position, accuracy: Accuracy, satellites: Satellites }
