// Sets, replaces and clears a target while the receiver's bytes are being pushed.

import ./src/crew { Crew, events_of, figures_in, six_with, story }
import ./src/fake_receiver { Burst, altitude_at, flat_gsa, latitude_at, second, seconds }
import ./src/reports { Tip, degree }
import ./src/samples { target_7 }
import ./src/staking { Figures, Target }
import ./survey { Event }

const target_8 = Target {
  ..target_7,
  number: 8,
  latitude_ndeg: 39_700_000_000,
  longitude_ndeg: -105 * degree,
}

test "clearing the target restarts the run once, even if there was none" {
  var crew = Crew.new()
  crew.push(seconds(0, 2))
  for _ in 0..each(1, 3) { crew.clear() }
  crew.push(seconds(3, 8))
  expect story(crew.finish()) == "0 1 2 3 new_target 4 5 6 7 8 [6 from 3 to 8]"
}

test "with no run, there's no restart" {
  var crew = Crew.new()
  crew.clear()
  crew.push(second(0) + second(1, Burst { quality: 5 }))
  crew.clear()
  crew.push(seconds(2, 3))
  expect story(crew.finish()) == "0 1(rtk_float) low_quality 2 3"
}

// What happens when the target is cleared between second 0 and these bytes.
fn after_clearing(bytes: [u8]) -> Text {
  var crew = Crew.new()
  crew.push(second(0))
  crew.clear()
  crew.push(bytes)
  story(crew.finish())
}

test "a new target goes before a gap or a move, and after every other reason" {
  expect after_clearing(seconds(2, 3)) == "0 2 new_target 3"
  expect after_clearing(second(1, Burst { altitude: altitude_at(99) })) == "0 1 new_target"
  expect after_clearing(second(1, Burst { quality: 5 }) + second(2))
    == "0 1(rtk_float) low_quality 2"

  expect after_clearing(second(1) + flat_gsa.bytes()) == "0 1 doubtful_satellites"
  expect after_clearing(Burst { names: "clockless_RMC" }.bytes() + seconds(1, 2))
    == "0 no_time incomplete 1 2"
}

test "an instant that's sent twice belongs to the setting of its first copy" {
  expect after_clearing(seconds(0, 1)) == "0 1 new_target"
}

test "the time held goes by the events given so far" {
  var crew = Crew.new()
  crew.push(seconds(0, 2))
  crew.set(target_8)
  expect crew.assembler.held_ms() == 1000

  crew.push(second(3))
  expect crew.assembler.held_ms() == 2000

  crew.push(second(4))
  expect crew.assembler.held_ms() == 0
}

fn events_under(target: Target, stream: [u8] = seconds(0, 5)) -> List<Event> {
  events_of(stream, target: target)
}

fn figures(north_mm: Int, east_mm: Int, distance_mm: Int, cut_mm: Int?) -> Figures? {
  Figures { north_mm, east_mm, distance_mm, cut_mm }
}

const six_under_7 = "{six_with("#7")} [6 from 0 to 5]"

test "each fix has a guide, and the point has a stake that gives its tip" {
  events = events_under(target_7)
  expect story(events) == "{six_under_7} [#7 on_target]"
  expect figures_in(events) == List.filled(7, figures(10, -15, 19, 25))
  expect events[12] is :point(point) and point.place.altitude_mm == 1_602_000
  expect events[13] is :stake(stake)
    and stake.tip == Tip {
      latitude_ndeg: 39_700_000_000,
      longitude_ndeg: -105 * degree,
      elevation_mm: 1_600_000,
    }
}

test "a fill is negative, and with no design elevation there's no cut" {
  (target, cut_mm, verdict) = each<(Target, Int?, Str)>(
    (Target { ..target_7, elevation_mm: 1_600_031 }, -31, "off_grade"),
    (Target { ..target_7, elevation_mm: none, vertical_tolerance_mm: 1 }, none, "on_target"),
  )

  events = events_under(target)
  expect story(events) == "{six_under_7} [#7 {verdict}]"
  expect figures_in(events) == List.filled(7, figures(10, -15, 19, cut_mm))
}

test "a float fix's guide isn't usable, and a stake goes by the average and not the last fix" {
  var stream = second(0, Burst { quality: 5 })
  for step in 0..=5 {
    drifted = Burst { latitude: latitude_at(30 * step), altitude: altitude_at(2 * step) }
    stream.append(second(1 + step, drifted))
  }

  events = events_under(target_7, stream)
  expect story(events)
    == "0(rtk_float) #7? low_quality 1 #7 2 #7 3 #7 4 #7 5 #7 6 #7 [6 from 1 to 6] [#7 on_target]"

  all = figures_in(events)
  expect all[0] == figures(10, -15, 19, 25)
  expect all[6..] == [figures(-7, -15, 17, 35), figures(2, -15, 16, 30)]
  expect events.last() is some(:stake(stake))
    and stake.tip == Tip {
      latitude_ndeg: 39_700_000_075,
      longitude_ndeg: -105 * degree,
      elevation_mm: 1_600_005,
    }
}

test "a guide isn't usable if its fix is in doubt, but is after a gap or a move" {
  moved = second(5, Burst { altitude: altitude_at(99) })
  stream = concat([second(0), flat_gsa.bytes(), seconds(1, 2), second(4), moved])
  expect story(events_under(target_7, stream))
    == "0 #7? doubtful_satellites 1 #7? doubtful_satellites 2 #7 4 #7 gap 5 #7 moved"
}

test "a distant target has figures up to 10 km, and none beyond" {
  (latitude_ndeg, longitude_ndeg, expected) = each(
    (39_700_000_000, -104_900_000_000, figures(4782, 8_578_782, 8_578_784, 25)),
    (39_700_000_000, -104_880_000_000, none),
    (-39_700_000_000, 75 * degree, none),
  )

  events = events_under(Target { ..target_7, latitude_ndeg, longitude_ndeg })
  expect story(events) == "{six_under_7} [#7 off_position]"
  expect figures_in(events) == List.filled(7, expected)
}

test "a crew can replace the target, shoot it again without moving, and clear it" {
  var crew = Crew.new()
  crew.set(target_7)
  crew.push(seconds(0, 2))
  crew.set(target_8)
  crew.push(seconds(3, 8))
  crew.set(target_8)
  crew.push(seconds(9, 14))
  crew.clear()
  crew.push(seconds(15, 20))

  events = crew.finish()
  expect story(events)
    == [
      "0 #7 1 #7 2 #7",
      "3 #8 new_target 4 #8 5 #8 6 #8 7 #8 8 #8 [6 from 3 to 8] [#8 on_target]",
      "9 #8 new_target 10 #8 11 #8 12 #8 13 #8 14 #8 [6 from 9 to 14] [#8 on_target]",
      "15 new_target 16 17 18 19 20 [6 from 15 to 20]",
    ].join(" ")

  expect figures_in(events)[3..] == List.filled(14, figures(0, 0, 0, 25))
}

// Twelve seconds that are held back to the end. Target 8 is set this many bytes into second 5.
fn set_into_second_5(count: Int) -> List<Event> {
  var crew = Crew.new()
  crew.set(target_7)
  crew.push(concat([second(0), [0xB5, 0x62, 0x01, 0x07, 0x00, 0x20], seconds(1, 4)]))
  crew.push(seconds(5, 11)[..count])
  crew.set(target_8)
  crew.push(seconds(5, 11)[count..])
  expect crew.events.is_empty()
  crew.finish()
}

test "an instant belongs to the target of its first byte, however long it's held back" {
  events = set_into_second_5(1)
  expect events[..14] == events_under(target_7)
  expect story(events[14..])
    == "6 #8 new_target 7 #8 8 #8 9 #8 10 #8 11 #8 [6 from 6 to 11] [#8 on_target]"
  expect story(set_into_second_5(0))
    == [
      "0 #7 1 #7 2 #7 3 #7 4 #7",
      "5 #8 new_target 6 #8 7 #8 8 #8 9 #8 10 #8 [6 from 5 to 10] [#8 on_target] 11 #8",
    ].join(" ")
}

test "an incomplete instant takes the restart, and the target outlasts the stream" {
  var crew = Crew.new()
  crew.set(target_7)
  crew.push(seconds(0, 2))
  crew.clear()
  crew.set(target_8)
  crew.push(second(3, Burst { names: "GGA GSA" }) + seconds(4, 9))
  expect story(crew.finish())
    == [
      "0 #7 1 #7 2 #7 no_accuracy incomplete",
      "4 #8 5 #8 6 #8 7 #8 8 #8 9 #8 [6 from 4 to 9] [#8 on_target]",
    ].join(" ")

  crew.push(seconds(10, 15))
  expect story(crew.finish())
    == "10 #8 11 #8 12 #8 13 #8 14 #8 15 #8 [6 from 10 to 15] [#8 on_target]"
}

test "so does one that's set behind bytes that are still held back" {
  var crew = Crew.new()
  crew.set(target_7)
  crew.push(concat([[0xB5, 0x62, 0x01, 0x07, 0x00, 0x20], second(0)]))
  crew.set(target_8)
  expect story(crew.finish()) == "0 #7"

  crew.push(seconds(1, 3))
  expect story(crew.finish()) == "1 #8 2 #8 3 #8"
}

test "a target that's refused changes nothing" {
  var crew = Crew.new()
  crew.set(target_7)
  crew.push(seconds(0, 2))
  expect crew.set(Target { ..target_8, pole_mm: 10_001 }) fails :pole
  expect crew.set(Target { ..target_8, horizontal_tolerance_mm: 0 }) fails :horizontal_tolerance
  expect crew.set(Target { ..target_8, latitude_ndeg: 90 * degree + 1 }) fails :latitude
  crew.push(seconds(3, 5))
  expect crew.finish() == events_under(target_7)
}
