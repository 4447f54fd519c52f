// The design point that a crew is marking out, and how the tip of the pole stands to it.

must not panic

import ./ground { Offset }
import ./reports { Altitude, Latitude, Longitude, Place, Tip }

// A design point. Its fields are plain numbers, so that C can have one refused and carry on.
pub data Target {
  number: Int,  // From 0 to 999,999,999.

  // These have a Place's units and ranges. With no design elevation, there's no cut or fill.
  latitude_ndeg: Int,
  longitude_ndeg: Int,
  elevation_mm: Int?,
  pole_mm: Int,  // From the tip up to the antenna, from 0 to 10,000.

  // Each is from 1 to 10,000. A tip that's exactly at a tolerance is within it.
  horizontal_tolerance_mm: Int,
  vertical_tolerance_mm: Int,
}

// The first of a target's values that's out of range.
pub type Refusal =
  | number
  | latitude
  | longitude
  | elevation
  | pole
  | horizontal_tolerance
  | vertical_tolerance

pub type Accepted = Target where it.refusal() is none

pub spec fn is_in_range(target: Target) -> Bool {
  0 <= target.number <= 999_999_999
    and target.latitude_ndeg.abs() <= 90_000_000_000
    and target.longitude_ndeg.abs() <= 180_000_000_000
    and (if target.elevation_mm is some(elevation) { elevation.abs() <= 100_000_000 })
    and 0 <= target.pole_mm <= 10_000
    and 1 <= target.horizontal_tolerance_mm <= 10_000
    and 1 <= target.vertical_tolerance_mm <= 10_000
}

pub fn Target.refusal(self) -> Refusal? {
  claim (result is none) == is_in_range(self)

  if @number is not 0..=999_999_999 { return :number }
  if Latitude.of(@latitude_ndeg) is none { return :latitude }
  if Longitude.of(@longitude_ndeg) is none { return :longitude }
  if @elevation_mm is some(elevation) and Altitude.of(elevation) is none { return :elevation }
  if @pole_mm is not 0..=10_000 { return :pole }
  if @horizontal_tolerance_mm is not 1..=10_000 { return :horizontal_tolerance }
  if @vertical_tolerance_mm is not 1..=10_000 { :vertical_tolerance } else { none }
}

// How to get from the tip to the target.
pub data Figures {
  // How far to move, to the nearest millimeter.
  north_mm: Int,
  east_mm: Int,
  distance_mm: Int,  // Those two combined before rounding, and then rounded up.

  // The tip's elevation less the design elevation, if there is one. A fill is negative.
  cut_mm: Int?,
}

// Where one fix is from the target.
pub data Guide {
  target_number: Int,
  is_usable: Bool,    // Whether the fix is within the limits of precision, and not in doubt.
  figures: Figures?,  // There are none if the target is too far, which is over 10 km.
}

// A stake gets the first of these that applies.
pub type StakeVerdict =
  | off_position  // It's too far, or the distance is over the horizontal tolerance.
  | off_grade     // The cut or fill is over the vertical tolerance.
  | on_target

// Where a point is from the target.
pub data Stake {
  target_number: Int,
  tip: Tip,
  figures: Figures?,  // There are none if the target is too far, which is over 10 km.
  verdict: StakeVerdict,
}

spec fn is_tip_of(tip: Tip, antenna: Place, target: Accepted) -> Bool {
  tip.latitude_ndeg == antenna.latitude_ndeg
    and tip.longitude_ndeg == antenna.longitude_ndeg
    and tip.elevation_mm + target.pole_mm == antenna.altitude_mm
}

// This takes `ground.line` on trust, since the prover can't follow its sines. Tests check it.
spec fn are_figures_of(figures: Figures?, tip: Tip, target: Accepted) -> Bool {
  measures(figures, ground.line(tip, target.latitude_ndeg, target.longitude_ndeg))
    and if figures is some(near) {
      match target.elevation_mm {
        some(design) => near.cut_mm is some(cut) and cut == tip.elevation_mm - design
        none => near.cut_mm is none
      }
    }
}

// Whether the figures are this line's, or are absent because it's over 10 km.
spec fn measures(figures: Figures?, line: Offset) -> Bool {
  level_squared = line.north_mm * line.north_mm + line.east_mm * line.east_mm
  if not (level_squared + line.up_mm * line.up_mm <= 1e14) { return figures is none }
  figures is some(near)
    and F64(near.north_mm) == line.north_mm.round()
    and F64(near.east_mm) == line.east_mm.round()
    and F64(near.distance_mm) == level_squared.sqrt().ceil()
}

pub spec fn is_guide_of(guide: Guide, antenna: Place, target: Accepted) -> Bool {
  tip = Tip {
    latitude_ndeg: antenna.latitude_ndeg,
    longitude_ndeg: antenna.longitude_ndeg,
    elevation_mm: antenna.altitude_mm - target.pole_mm,
  }

  guide.target_number == target.number and are_figures_of(guide.figures, tip, target)
}

pub spec fn is_stake_of(stake: Stake, antenna: Place, target: Accepted) -> Bool {
  // **True verdict.** Tolerances are whole, so a distance is within one just when its ceiling is.
  is_in_position =
    stake.figures is some(near) and near.distance_mm <= target.horizontal_tolerance_mm
  is_on_grade = if target.elevation_mm is some(design) {
    (stake.tip.elevation_mm - design).abs() <= target.vertical_tolerance_mm
  } else {
    true
  }

  stake.target_number == target.number
    and is_tip_of(stake.tip, antenna, target)
    and are_figures_of(stake.figures, stake.tip, target)
    and (stake.verdict is :on_target) == (is_in_position and is_on_grade)
    and (stake.verdict is :off_position) == not is_in_position
}

const max_line_mm = 10_000_000.0

pub fn guide(target: Accepted, antenna: Place, is_usable: Bool) -> Guide {
  claim is_guide_of(result, antenna, target) and result.is_usable == is_usable

  Guide {
    target_number: target.number,
    is_usable,
    figures: figures_from(tip_below(antenna, target), target),
  }
}

pub fn stake(target: Accepted, antenna: Place) -> Stake {
  claim is_stake_of(result, antenna, target)

  tip = tip_below(antenna, target)
  figures = figures_from(tip, target)
  Stake { target_number: target.number, tip, figures, verdict: verdict_on(figures, target) }
}

fn tip_below(antenna: Place, target: Accepted) -> Tip {
  Tip {
    latitude_ndeg: antenna.latitude_ndeg,
    longitude_ndeg: antenna.longitude_ndeg,
    elevation_mm: antenna.altitude_mm - target.pole_mm,
  }
}

fn figures_from(tip: Tip, target: Accepted) -> Figures? {
  proved require -100_010_000 <= tip.elevation_mm <= 100_000_000
  claim are_figures_of(result, tip, target)

  cut_mm: Int? = if target.elevation_mm is some(design) { tip.elevation_mm - design } else { none }
  figures_along(ground.line(tip, target.latitude_ndeg, target.longitude_ndeg), cut_mm)
}

fn figures_along(line: Offset, cut_mm: Int?) -> Figures? {
  claim measures(result, line)
  claim if result is some(figures) { figures.cut_mm == cut_mm }

  // The far side of the Earth is straight down, so it's the whole line that counts here.
  level_squared = line.north_mm * line.north_mm + line.east_mm * line.east_mm
  is_near = level_squared + line.up_mm * line.up_mm <= max_line_mm * max_line_mm
  if not is_near { return none }

  Figures {
    north_mm: rounded(line.north_mm),
    east_mm: rounded(line.east_mm),
    distance_mm: rounded_up(level_squared.sqrt()),
    cut_mm,
  }
}

fn rounded(length_mm: F64) -> Int {
  proved require length_mm.abs() <= 2.0 * max_line_mm
  claim F64(result) == length_mm.round()

  length_mm.round().to_int() else never
}

fn rounded_up(length_mm: F64) -> Int {
  proved require 0.0 <= length_mm <= 2.0 * max_line_mm
  claim F64(result) == length_mm.ceil()

  length_mm.ceil().to_int() else never
}

fn verdict_on(figures: Figures?, target: Accepted) -> StakeVerdict {
  near = figures else return :off_position
  if near.distance_mm > target.horizontal_tolerance_mm { return :off_position }
  cut = near.cut_mm else return :on_target
  tolerance = target.vertical_tolerance_mm
  if -tolerance <= cut <= tolerance { :on_target } else { :off_grade }
}
