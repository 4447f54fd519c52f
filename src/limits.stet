// The caller's limits on a steady run, and the rules that judge one fix by them.

must not panic

import ./ground
import ./reports {
  Accuracy, Blur, Dilution, Fix, Millimeters, Place, Position, Quality, Satellites,
}

// Fixes carry no date, so a run has to be well under a day long for its times to be clear.
pub const max_hold_ms = 12 * 3_600_000
pub type Hold = Int where 1 <= it <= max_hold_ms

// What it takes to record a point. A fix that's exactly at a limit is within it.
pub data Limits {
  // The time from a run's first fix until it gives its point. It can be up to 12 hours.
  hold_ms: Hold = 5000,

  // A fix that's `unmeasured` is never good enough, even if it's named here.
  min_quality: Quality = :rtk_fixed,
  min_satellites: u8 = 5,

  // This also limits a GGA's own HDOP, since PDOP is never less than that.
  max_pdop: Dilution = 400,

  // Limits on the receiver's own estimates. The horizontal one is for north and east combined.
  // They also limit one unit in the last printed place of a GGA's angles, and of its altitude.
  max_horizontal_error_mm: Millimeters = 20,
  max_vertical_error_mm: Millimeters = 30,

  // Limits on the distance from the run's first fix.
  max_horizontal_move_mm: Millimeters = 20,
  max_vertical_move_mm: Millimeters = 30,
}

// Why a steady run has to start again. C numbers these in order, so a new one goes last.
pub type Reason =
  | incomplete  // An instant lacked a report, so its precision is unknown.
  | low_quality
  | few_satellites  // They're under the limit, or too few to give a height.
  | poor_geometry   // The PDOP, or the GGA's HDOP, is over the limit.
  | large_error
  | gap  // An instant went missing, or the time went back.
  | moved
  | doubtful_satellites  // A bad GSA came next to the instant, and may have been its own.
  | new_target           // The target was set or cleared.
  | coarse_position      // The GGA has too few decimals for the limits on error.

pub spec fn is_precise(fix: Fix, limits: Limits) -> Bool {
  is_strong(fix.position, fix.satellites, limits) and is_accurate(fix.accuracy, limits)
}

spec fn is_accurate(accuracy: Accuracy, limits: Limits) -> Bool {
  (north, east) = (accuracy.north_mm, accuracy.east_mm)
  radius = limits.max_horizontal_error_mm
  north * north + east * east <= radius * radius and accuracy.up_mm <= limits.max_vertical_error_mm
}

// Whether a GGA has enough decimals, and states no HDOP that's over the PDOP limit.
pub spec fn is_sharp(blur: Blur, limits: Limits) -> Bool {
  blur.horizontal_step_mm <= limits.max_horizontal_error_mm
    and blur.vertical_step_mm <= limits.max_vertical_error_mm
    and blur.hdop <= limits.max_pdop
}

// Whether a position, and its satellites if they're known, are within the limits of precision.
pub spec fn is_strong(position: Position, satellites: Satellites?, limits: Limits) -> Bool {
  is_rated_enough = match position.quality {
    :rtk_fixed => true
    :rtk_float => limits.min_quality is not :rtk_fixed
    :differential => limits.min_quality is not :rtk_fixed | :rtk_float
    :autonomous => limits.min_quality is :autonomous | :unmeasured
    :unmeasured => false
  }

  is_rated_enough
    and position.satellites_used >= limits.min_satellites
    and if satellites is some(sky) { sky.is_3d and sky.pdop <= limits.max_pdop }
}

// Returns the first way in which the fix isn't precise enough, if there is one.
pub fn Limits.imprecision(self, fix: Fix, blur: Blur) -> Reason? {
  claim (result is none) == (is_precise(fix, self) and is_sharp(blur, self))

  @weakness(fix.position, blur, fix.satellites, fix.accuracy)
}

// The same, for an instant whose satellites or accuracy may not be known.
pub fn Limits.weakness(
  self,
  position: Position,
  blur: Blur,
  satellites: Satellites? = none,
  accuracy: Accuracy? = none,
) -> Reason? {
  claim (result is none)
    == (is_strong(position, satellites, self)
      and is_sharp(blur, self)
      and if accuracy is some(errors) { is_accurate(errors, self) })

  if position.quality is :unmeasured or Int(position.quality) < Int(@min_quality) {
    return :low_quality
  }

  if position.satellites_used < @min_satellites { return :few_satellites }

  if satellites is some(sky) {
    if not sky.is_3d { return :few_satellites }
    if sky.pdop > @max_pdop { return :poor_geometry }
  }

  if blur.hdop > @max_pdop { return :poor_geometry }

  if accuracy is some(errors) {
    if errors.up_mm > @max_vertical_error_mm { return :large_error }

    horizontal_squared = errors.north_mm * errors.north_mm + errors.east_mm * errors.east_mm
    if horizontal_squared > @max_horizontal_error_mm * @max_horizontal_error_mm {
      return :large_error
    }
  }

  is_coarse = blur.horizontal_step_mm > @max_horizontal_error_mm
    or blur.vertical_step_mm > @max_vertical_error_mm
  if is_coarse { :coarse_position } else { none }
}

// This takes `ground.offset` on trust, since the prover can't follow its sines. Tests check it.
pub spec fn is_near(from: Place, to: Place, limits: Limits) -> Bool {
  (across, up) = (ground.offset(from, to), to.altitude_mm - from.altitude_mm)
  across.north_mm.hypot(across.east_mm) <= F64(limits.max_horizontal_move_mm)
    and -limits.max_vertical_move_mm <= up <= limits.max_vertical_move_mm
}

pub fn Limits.allows_move(self, from: Place, to: Place) -> Bool {
  claim result == is_near(from, to, self)

  moved = ground.offset(from, to)
  (to.altitude_mm - from.altitude_mm).abs() <= @max_vertical_move_mm
    and moved.north_mm.hypot(moved.east_mm) <= F64(@max_horizontal_move_mm)
}
