import ./reports { degree }
import ./samples { place, target_7 }

const antenna = place(39_700_000_000, -105 * degree, 1_602_000)

test "each of a target's values is accepted at both ends of its range, and refused beyond" {
  (refusal, low, high) = each(
    (Refusal.number, 0, 999_999_999),
    (Refusal.latitude, -90 * degree, 90 * degree),
    (Refusal.longitude, -180 * degree, 180 * degree),
    (Refusal.elevation, -100_000_000, 100_000_000),
    (Refusal.pole, 0, 10_000),
    (Refusal.horizontal_tolerance, 1, 10_000),
    (Refusal.vertical_tolerance, 1, 10_000),
  )

  value = each(Int.min_value(), low - 1, low, high, high + 1, Int.max_value())
  target = match refusal {
    :number => Target { ..target_7, number: value }
    :latitude => Target { ..target_7, latitude_ndeg: value }
    :longitude => Target { ..target_7, longitude_ndeg: value }
    :elevation => Target { ..target_7, elevation_mm: value }
    :pole => Target { ..target_7, pole_mm: value }
    :horizontal_tolerance => Target { ..target_7, horizontal_tolerance_mm: value }
    :vertical_tolerance => Target { ..target_7, vertical_tolerance_mm: value }
  }

  expect target.refusal() == if value == low or value == high { none } else { some(refusal) }
}

test "north and east are rounded to the nearest, and the distance is rounded up" {
  figures = Figures { north_mm: 10, east_mm: -15, distance_mm: 19, cut_mm: 25 }
  expect guide(target_7, antenna, true) == Guide { target_number: 7, is_usable: true, figures }

  // One nanodegree is about 0.11 mm.
  expect guide(target_7, place(39_700_000_091, -105_000_000_175, 1_601_975), true).figures
    == Figures { north_mm: 0, east_mm: 0, distance_mm: 1, cut_mm: 0 }
}

// The tip is 18.04 mm from the target, and at 1600 m.
fn verdict_under(horizontal: Int, vertical: Int, elevation_mm: Int?) -> StakeVerdict {
  target = Target {
    ..target_7,
    elevation_mm,
    horizontal_tolerance_mm: horizontal,
    vertical_tolerance_mm: vertical,
  }

  stake(target, antenna).verdict
}

test verdict_under {
  19, 25, 1_599_975 => :on_target
  19, 24, 1_599_975 => :off_grade
  18, 24, 1_599_975 => :off_position
  18, 25, 1_599_975 => :off_position
  20, 30, 1_600_030 => :on_target
  20, 30, 1_600_031 => :off_grade
  20, 1, none       => :on_target
  18, 1, none       => :off_position
}

// On the equator at sea level, 10 km is 89,831,537.6 nanodegrees in a straight line.
test "the line to a target may be up to 10 km long, though its level part is 3 mm shorter" {
  target = Target { ..target_7, latitude_ndeg: 0, longitude_ndeg: 0, pole_mm: 0 }
  expect stake(target, place(0, 89_831_537)).figures?.distance_mm == 9_999_997
  expect stake(target, place(0, 89_831_538)).figures is none
}

test "the far side of the Earth is too far, though it's neither north nor east" {
  target = Target { ..target_7, latitude_ndeg: 0, longitude_ndeg: 180 * degree, elevation_mm: none }
  expect stake(target, place()) is Stake { figures: none, verdict: :off_position, .. }
}

test "a tip may be lower than any altitude" {
  target = Target { ..target_7, elevation_mm: 100_000_000, pole_mm: 10_000 }
  lowest = stake(target, Place { ..antenna, altitude_mm: -100_000_000 })
  expect lowest.tip.elevation_mm == -100_010_000 and lowest.figures?.cut_mm == -200_010_000
}

test "a tip that's right at its target is on it, anywhere" (at: Place) {
  target = Target {
    ..target_7,
    latitude_ndeg: at.latitude_ndeg,
    longitude_ndeg: at.longitude_ndeg,
    elevation_mm: at.altitude_mm,
    pole_mm: 0,
  }

  expect stake(target, at).figures == Figures { north_mm: 0, east_mm: 0, distance_mm: 0, cut_mm: 0 }
  expect stake(target, at).verdict == :on_target
}
