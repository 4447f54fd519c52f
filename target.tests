// Sets one target before the stream begins, and checks its guides and stakes. retarget.tests
// changes the target along the way.

import ./src/crew { Crew, events_of, figures_in, six_with, story }
import ./src/fake_receiver { Burst, altitude_at, flat_gsa, latitude_at, second, seconds }
import ./src/reports { Tip, degree }
import ./src/samples { target_7 }
import ./src/staking { Figures, Target }
import ./survey { Event }

fn events_under(target: Target, stream: [u8] = seconds(0, 5)) -> List<Event> {
  events_of(stream, target: target)
}

fn figures(north_mm: Int, east_mm: Int, distance_mm: Int, cut_mm: Int?) -> Figures? {
  Figures { north_mm, east_mm, distance_mm, cut_mm }
}

const six_under_7 = "{six_with("#7")} [6 from 0 to 5]"

test "each fix has a guide, and the point has a stake that gives its tip" {
  events = events_under(target_7)
  expect story(events) == "{six_under_7} [#7 on_target]"
  expect figures_in(events) == List.filled(7, figures(10, -15, 19, 25))
  expect events[12] is :point(point) and point.place.altitude_mm == 1_602_000
  expect events[13] is :stake(stake)
    and stake.tip == Tip {
      latitude_ndeg: 39_700_000_000,
      longitude_ndeg: -105 * degree,
      elevation_mm: 1_600_000,
    }
}

test "a fill is negative, and with no design elevation there's no cut" {
  (target, cut_mm, verdict) = each<(Target, Int?, Str)>(
    (Target { ..target_7, elevation_mm: 1_600_031 }, -31, "off_grade"),
    (Target { ..target_7, elevation_mm: none, vertical_tolerance_mm: 1 }, none, "on_target"),
  )

  events = events_under(target)
  expect story(events) == "{six_under_7} [#7 {verdict}]"
  expect figures_in(events) == List.filled(7, figures(10, -15, 19, cut_mm))
}

test "a float fix's guide isn't usable, and a stake goes by the average and not the last fix" {
  var stream = second(0, Burst { quality: 5 })
  for step in 0..=5 {
    drifted = Burst { latitude: latitude_at(30 * step), altitude: altitude_at(2 * step) }
    stream.append(second(1 + step, drifted))
  }

  events = events_under(target_7, stream)
  expect story(events)
    == "0(rtk_float) #7? low_quality 1 #7 2 #7 3 #7 4 #7 5 #7 6 #7 [6 from 1 to 6] [#7 on_target]"

  all = figures_in(events)
  expect all[0] == figures(10, -15, 19, 25)
  expect all[6..] == [figures(-7, -15, 17, 35), figures(2, -15, 16, 30)]
  expect events.last() is some(:stake(stake))
    and stake.tip == Tip {
      latitude_ndeg: 39_700_000_075,
      longitude_ndeg: -105 * degree,
      elevation_mm: 1_600_005,
    }
}

test "a guide isn't usable if its fix is in doubt, but is after a gap or a move" {
  moved = second(5, Burst { altitude: altitude_at(99) })
  stream = concat([second(0), flat_gsa.bytes(), seconds(1, 2), second(4), moved])
  expect story(events_under(target_7, stream))
    == "0 #7? doubtful_satellites 1 #7? doubtful_satellites 2 #7 4 #7 gap 5 #7 moved"
}

test "a distant target has figures up to 10 km, and none beyond" {
  (latitude_ndeg, longitude_ndeg, expected) = each(
    (39_700_000_000, -104_900_000_000, figures(4782, 8_578_782, 8_578_784, 25)),
    (39_700_000_000, -104_880_000_000, none),
    (-39_700_000_000, 75 * degree, none),
  )

  events = events_under(Target { ..target_7, latitude_ndeg, longitude_ndeg })
  expect story(events) == "{six_under_7} [#7 off_position]"
  expect figures_in(events) == List.filled(7, expected)
}

test "a target is refused for the first of its values that's out of range" {
  var crew = Crew.new()
  var target = Target {
    number: -1,
    latitude_ndeg: 91 * degree,
    longitude_ndeg: 181 * degree,
    elevation_mm: 100_000_001,
    pole_mm: -1,
    horizontal_tolerance_mm: 0,
    vertical_tolerance_mm: 0,
  }

  expect crew.set(target) fails :number
  target.number = 7
  expect crew.set(target) fails :latitude
  target.latitude_ndeg = 39 * degree
  expect crew.set(target) fails :longitude
  target.longitude_ndeg = -105 * degree
  expect crew.set(target) fails :elevation
  target.elevation_mm = 1_600_000
  expect crew.set(target) fails :pole
  target.pole_mm = 2000
  expect crew.set(target) fails :horizontal_tolerance
  target.horizontal_tolerance_mm = 20
  expect crew.set(target) fails :vertical_tolerance
}
