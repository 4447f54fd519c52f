// The caller's limits on a steady run, and the rules that judge one instant by them.

must not panic

import ./ground
import ./instants { Ended, Slot }
import ./reports { Accuracy, Dilution, Millimeters, Place, Position, Quality, Satellites }

// Fixes carry no date, so a run has to be well under a day long for its times to be clear.
pub const max_hold_ms = 12 * 3_600_000
pub type Hold = Int where 1 <= it <= max_hold_ms

// What it takes to record a point. A fix that's exactly at a limit is within it.
pub data Limits {
  // The time from a run's first fix until it gives its point. It can be up to 12 hours.
  hold_ms: Hold = 5000,

  // A fix that's `unmeasured` is never good enough, even if it's named here.
  min_quality: Quality = :rtk_fixed,
  min_satellites: u8 = 5,

  // This also limits a GGA's own HDOP, since PDOP is never less than that.
  max_pdop: Dilution = 400,

  // Limits on the receiver's own estimates. The horizontal one is for north and east combined.
  // They also limit one unit in the last printed place of a GGA's angles, and of its altitude.
  max_horizontal_error_mm: Millimeters = 20,
  max_vertical_error_mm: Millimeters = 30,

  // Limits on the distance from the run's first fix.
  max_horizontal_move_mm: Millimeters = 20,
  max_vertical_move_mm: Millimeters = 30,
}

// Why a steady run has to start again. C numbers these in order, so a new one goes last.
pub type Reason =
  | incomplete  // An instant lacked a report, so its precision is unknown.
  | low_quality
  | few_satellites  // They're under the limit, or too few to give a height.
  | poor_geometry   // The PDOP, or the GGA's HDOP, is over the limit.
  | large_error
  | gap  // An instant went missing, or the time went back.
  | moved
  | doubtful_satellites  // A bad GSA came next to the instant, and may have been its own.
  | new_target           // The target was set or cleared.
  | coarse_position      // The GGA has too few decimals for the limits on error.

// Whether an instant is within all of the limits of precision. A position-only one is judged by the
// reports that it has, and any other that lacks a report is outside them.
pub spec fn is_precise(instant: Ended, limits: Limits) -> Bool {
  match instant.outcome {
    :fix(fix) => is_good_gga(fix.position, instant, limits)
      and is_good_gsa(fix.satellites, limits)
      and is_good_gst(fix.accuracy, limits)
    :position_only(only) => is_good_gga(only.position, instant, limits)
      and only.satellites is not :spoiled
      and if only.satellites is :filled(satellites) { is_good_gsa(satellites, limits) }
    :incomplete(_) => false
  }
}

spec fn is_good_gga(position: Position, instant: Ended, limits: Limits) -> Bool {
  is_rated_enough = match position.quality {
    :rtk_fixed => true
    :rtk_float => limits.min_quality is not :rtk_fixed
    :differential => limits.min_quality is not :rtk_fixed | :rtk_float
    :autonomous => limits.min_quality is :autonomous | :unmeasured
    :unmeasured => false
  }

  is_rated_enough
    and position.satellites_used >= limits.min_satellites
    and instant.resolution.horizontal_mm <= limits.max_horizontal_error_mm
    and instant.resolution.vertical_mm <= limits.max_vertical_error_mm
    and instant.gga_hdop <= limits.max_pdop
}

spec fn is_good_gsa(satellites: Satellites, limits: Limits) -> Bool {
  satellites.is_3d and satellites.pdop <= limits.max_pdop
}

spec fn is_good_gst(accuracy: Accuracy, limits: Limits) -> Bool {
  (north, east) = (accuracy.north_mm, accuracy.east_mm)
  radius = limits.max_horizontal_error_mm
  north * north + east * east <= radius * radius and accuracy.up_mm <= limits.max_vertical_error_mm
}

// Returns the first way in which the instant is outside the limits of precision, if there is one.
pub fn Limits.imprecision(self, instant: Ended) -> Reason? {
  claim (result is none) == is_precise(instant, self)

  (position, satellites) = match instant.outcome {
    :fix(fix) => (fix.position, Slot.filled(fix.satellites))
    :position_only(only) => (only.position, only.satellites)
    :incomplete(_) => return :incomplete
  }

  if satellites is :spoiled { return :incomplete }

  if position.quality is :unmeasured or Int(position.quality) < Int(@min_quality) {
    return :low_quality
  }

  if position.satellites_used < @min_satellites { return :few_satellites }

  if satellites is :filled(sky) {
    if not sky.is_3d { return :few_satellites }
    if sky.pdop > @max_pdop { return :poor_geometry }
  }

  if instant.gga_hdop > @max_pdop { return :poor_geometry }

  if instant.outcome is :fix(fix) {
    errors = fix.accuracy
    if errors.up_mm > @max_vertical_error_mm { return :large_error }

    horizontal_squared = errors.north_mm * errors.north_mm + errors.east_mm * errors.east_mm
    if horizontal_squared > @max_horizontal_error_mm * @max_horizontal_error_mm {
      return :large_error
    }
  }

  is_coarse = instant.resolution.horizontal_mm > @max_horizontal_error_mm
    or instant.resolution.vertical_mm > @max_vertical_error_mm
  if is_coarse { :coarse_position } else { none }
}

// This takes `ground.offset` on trust, since the prover can't follow its sines. Tests check it.
pub spec fn is_near(from: Place, to: Place, limits: Limits) -> Bool {
  (across, up) = (ground.offset(from, to), to.altitude_mm - from.altitude_mm)
  across.north_mm.hypot(across.east_mm) <= F64(limits.max_horizontal_move_mm)
    and -limits.max_vertical_move_mm <= up <= limits.max_vertical_move_mm
}

pub fn Limits.allows_move(self, from: Place, to: Place) -> Bool {
  claim result == is_near(from, to, self)

  moved = ground.offset(from, to)
  (to.altitude_mm - from.altitude_mm).abs() <= @max_vertical_move_mm
    and moved.north_mm.hypot(moved.east_mm) <= F64(@max_horizontal_move_mm)
}
