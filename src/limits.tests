import ./reports { Accuracy }
import ./samples { good_fix, place }

fn fix_at_the_limits() -> Fix {
  var fix = good_fix(0)
  fix.position.satellites_used = 5
  fix.satellites.pdop = 400
  fix.accuracy = Accuracy { north_mm: 12, east_mm: 16, up_mm: 30 }
  fix
}

expect Limits {}.imprecision(fix_at_the_limits()) is none

test "a fix that's just past any one limit is imprecise" {
  var fix = fix_at_the_limits()
  reason: Reason = match each(0..7) {
    0 => {
      fix.position.quality = :rtk_float
      :low_quality
    }
    1 => {
      fix.position.satellites_used -= 1
      :few_satellites
    }
    2 => {
      fix.satellites.is_3d = false
      :few_satellites
    }
    3 => {
      fix.satellites.pdop += 1
      :poor_geometry
    }
    4 => {
      fix.accuracy.north_mm += 1
      :large_error
    }
    5 => {
      fix.accuracy.east_mm += 1
      :large_error
    }
    else => {
      fix.accuracy.up_mm += 1
      :large_error
    }
  }

  expect Limits {}.imprecision(fix) == reason
}

fn accepted_qualities(min_quality: Quality) -> List<Quality> {
  Quality.all.filter(quality => {
    var fix = good_fix(0)
    fix.position.quality = quality
    Limits { min_quality }.imprecision(fix) is none
  })
}

test accepted_qualities {
  :rtk_fixed    => [:rtk_fixed]
  :rtk_float    => [:rtk_float, :rtk_fixed]
  :differential => [:differential, :rtk_float, :rtk_fixed]
  :unmeasured   => [:autonomous, :differential, :rtk_float, :rtk_fixed]
}

test "movement is limited to a circle, and to a height" {
  sign = each(1, -1)
  for to in [place(sign * 180), place(0, sign * 179), place(127, sign * 127, sign * 30)] {
    expect Limits {}.allows_move(place(), to)
  }

  for to in [
    place(sign * 181),
    place(0, sign * 180),
    place(128, sign * 128),
    place(0, 0, sign * 31),
  ] {
    expect not Limits {}.allows_move(place(), to)
  }
}
