// The design point that a crew is marking out, and how the tip of the pole stands to it.

must not panic

import ./ground
import ./reports { Altitude, Latitude, Longitude, Place, Tip }

// A design point. Its fields are plain numbers, so that C can have one refused and carry on.
pub data Target {
  number: Int,  // From 0 to 999,999,999.

  // These have a Place's units and ranges. With no design elevation, there's no cut or fill.
  latitude_ndeg: Int,
  longitude_ndeg: Int,
  elevation_mm: Int?,
  pole_mm: Int,  // From the tip up to the antenna, from 0 to 10,000.

  // Each is from 1 to 10,000. A tip that's exactly at a tolerance is within it.
  horizontal_tolerance_mm: Int,
  vertical_tolerance_mm: Int,
}

// The first of a target's values that's out of range.
pub type Refusal =
  | number
  | latitude
  | longitude
  | elevation
  | pole
  | horizontal_tolerance
  | vertical_tolerance

pub type Accepted = Target where it.refusal() is none

pub fn Target.refusal(self) -> Refusal? {
  if @number is not 0..=999_999_999 { return :number }
  if Latitude.of(@latitude_ndeg) is none { return :latitude }
  if Longitude.of(@longitude_ndeg) is none { return :longitude }
  if @elevation_mm is some(elevation) and Altitude.of(elevation) is none { return :elevation }
  if @pole_mm is not 0..=10_000 { return :pole }
  if @horizontal_tolerance_mm is not 1..=10_000 { return :horizontal_tolerance }
  if @vertical_tolerance_mm is not 1..=10_000 { :vertical_tolerance } else { none }
}

// How to get from the tip to the target.
pub data Figures {
  // How far to move, to the nearest millimeter.
  north_mm: Int,
  east_mm: Int,
  distance_mm: Int,  // Those two combined before rounding, and then rounded up.

  // The tip's elevation less the design elevation, if there is one. A fill is negative.
  cut_mm: Int?,
}

// Where one fix is from the target.
pub data Guide {
  target_number: Int,
  is_usable: Bool,    // Whether the fix is within the limits of precision, and not in doubt.
  figures: Figures?,  // There are none if the target is too far, which is over 10 km.
}

// A stake gets the first of these that applies.
pub type StakeVerdict =
  | off_position  // It's too far, or the distance is over the horizontal tolerance.
  | off_grade     // The cut or fill is over the vertical tolerance.
  | on_target

// Where a point is from the target.
pub data Stake {
  target_number: Int,
  tip: Tip,
  figures: Figures?,  // There are none if the target is too far, which is over 10 km.
  verdict: StakeVerdict,
}

const max_line_mm = 10_000_000.0

pub fn guide(target: Accepted, antenna: Place, is_usable: Bool) -> Guide {
  Guide {
    target_number: target.number,
    is_usable,
    figures: figures_from(tip_below(antenna, target), target),
  }
}

pub fn stake(target: Accepted, antenna: Place) -> Stake {
  tip = tip_below(antenna, target)
  figures = figures_from(tip, target)
  Stake { target_number: target.number, tip, figures, verdict: verdict_on(figures, target) }
}

fn tip_below(antenna: Place, target: Accepted) -> Tip {
  Tip {
    latitude_ndeg: antenna.latitude_ndeg,
    longitude_ndeg: antenna.longitude_ndeg,
    elevation_mm: antenna.altitude_mm - target.pole_mm,
  }
}

fn figures_from(tip: Tip, target: Accepted) -> Figures? {
  line = ground.line(tip, target.latitude_ndeg, target.longitude_ndeg)
  distance = line.north_mm.hypot(line.east_mm)

  // The far side of the Earth is straight down, so it's the whole line that counts here.
  if distance.hypot(line.up_mm) > max_line_mm { return none }

  Figures {
    north_mm: try line.north_mm.round().to_int(),
    east_mm: try line.east_mm.round().to_int(),
    distance_mm: try distance.ceil().to_int(),
    cut_mm: target.elevation_mm.map(design => tip.elevation_mm - design),
  }
}

fn verdict_on(figures: Figures?, target: Accepted) -> StakeVerdict {
  near = figures else return :off_position
  if near.distance_mm > target.horizontal_tolerance_mm { return :off_position }
  cut = near.cut_mm else return :on_target
  if cut.abs() > target.vertical_tolerance_mm { :off_grade } else { :on_target }
}
