import ./instants { PositionOnly }
import ./reports { Fix, PrintedResolution }
import ./samples { good_fix, place }

fn fix_at_the_limits() -> Fix {
  var fix = good_fix(0)
  fix.position.satellites_used = 5
  fix.satellites.pdop = 400
  fix.accuracy = Accuracy { north_mm: 12, east_mm: 16, up_mm: 30 }
  fix
}

const at_the_limits = Ended {
  outcome: :fix(fix_at_the_limits()),
  resolution: PrintedResolution { horizontal_mm: 20, vertical_mm: 30 },
  gga_hdop: 400,
}

expect Limits {}.imprecision(at_the_limits) is none

test "a fix that's just past any one limit is imprecise" {
  var fix = fix_at_the_limits(), instant = at_the_limits
  reason: Reason = match each(0..10) {
    0 => {
      fix.position.quality = :rtk_float
      :low_quality
    }
    1 => {
      fix.position.satellites_used -= 1
      :few_satellites
    }
    2 => {
      fix.satellites.is_3d = false
      :few_satellites
    }
    3 => {
      fix.satellites.pdop += 1
      :poor_geometry
    }
    4 => {
      fix.accuracy.north_mm += 1
      :large_error
    }
    5 => {
      fix.accuracy.east_mm += 1
      :large_error
    }
    6 => {
      fix.accuracy.up_mm += 1
      :large_error
    }
    7 => {
      instant.resolution.horizontal_mm += 1
      :coarse_position
    }
    8 => {
      instant.gga_hdop += 1
      :poor_geometry
    }
    else => {
      instant.resolution.vertical_mm += 1
      :coarse_position
    }
  }

  expect Limits {}.imprecision(Ended { ..instant, outcome: :fix(fix) }) == reason
}

fn lone(position: Position) -> Ended {
  Ended { outcome: :position_only(PositionOnly { time_ms: 0, position, satellites: :empty }) }
}

test "a position with no satellite report is judged by its own figures" {
  position = fix_at_the_limits().position
  expect Limits { max_pdop: 1 }.imprecision(lone(position)) is none
  expect Limits {}.imprecision(lone(Position { ..position, quality: :rtk_float })) == :low_quality
  expect Limits { min_satellites: 6 }.imprecision(lone(position)) == :few_satellites
}

fn accepted_qualities(min_quality: Quality) -> List<Quality> {
  Quality.all.filter(quality => {
    var fix = good_fix(0)
    fix.position.quality = quality
    Limits { min_quality }.imprecision(Ended { outcome: :fix(fix) }) is none
  })
}

test accepted_qualities {
  :rtk_fixed    => [:rtk_fixed]
  :rtk_float    => [:rtk_float, :rtk_fixed]
  :differential => [:differential, :rtk_float, :rtk_fixed]
  :unmeasured   => [:autonomous, :differential, :rtk_float, :rtk_fixed]
}

test "movement is limited to a circle, and to a height" {
  sign = each(1, -1)
  for to in [place(sign * 180), place(0, sign * 179), place(127, sign * 127, sign * 30)] {
    expect Limits {}.allows_move(place(), to)
  }

  for to in [
    place(sign * 181),
    place(0, sign * 180),
    place(128, sign * 128),
    place(0, 0, sign * 31),
  ] {
    expect not Limits {}.allows_move(place(), to)
  }
}

// At 60 degrees north and sea level, a nanodegree is 0.111412 mm north or 0.055800 mm east. The
// lengths here come from published tables, and not from `ground`.
test "a move is judged by the movement limits alone" (others: Limits, across: u8, up: u8) {
  (across_mm, up_mm) = (Int(across) + 1, Int(up) + 1)
  limits = Limits { ..others, max_horizontal_move_mm: across_mm, max_vertical_move_mm: up_mm }
  (north, east) = (across_mm * 1_000_000 / 111_412, across_mm * 1_000_000 / 55_800)
  (latitude, sign) = (60_000_000_000, each(1, -1))
  from = place(latitude)

  expect limits.allows_move(from, place(latitude + sign * (north - 1), 0, sign * up_mm))
  expect limits.allows_move(from, place(latitude, sign * (east - 1), sign * up_mm))
  expect not limits.allows_move(from, place(latitude + sign * (north + 2)))
  expect not limits.allows_move(from, place(latitude, sign * (east + 2)))
  expect not limits.allows_move(from, place(latitude, 0, sign * (up_mm + 1)))
}

test "a jump to the far side of a pole or of the Earth is a move" {
  (north, east) = (each(-89_999_999_000, 0, 89_999_999_000), each(-1, 1) * 180_000_000_000)
  expect not Limits {}.allows_move(place(north), place(north, east))
}
