// Gives an instant several faults at once, and checks which is the reason for its restart.

import ./src/crew { Crew, events_of, late_point_after, sparse_receiver, story, upshot }
import ./src/fake_receiver { Burst, Gsa, altitude_at, flat_gsa, second, seconds }
import ./src/fake_receiver { sparse_with, third_like }
import ./survey { Settings }

const coarse = Burst { altitude: "1602.0" }

test "a restart's reason is the first of quality, satellites, geometry, error and decimals" {
  vague = Burst { ..coarse, errors: "0.008,0.008,0.031" }
  poor = Burst { ..vague, gsa: Gsa { pdop: "4.01" } }
  few = Burst { ..poor, used: 4 }
  (odd, words) = each(
    (Burst { ..few, quality: 5 }, "2(rtk_float) low_quality"),
    (few, "2 few_satellites"),
    (poor, "2 poor_geometry"),
    (vague, "2 large_error"),
    (coarse, "2 coarse_position"),
  )

  expect story(events_of(third_like(odd))) == late_point_after(words)
}

test "a position-only instant's unreadable GSA goes before its low quality" {
  (pdop, reason) = each(("1.15", "low_quality"), ("", "incomplete"))
  stream = sparse_with(Burst { names: "RMC GSA GGA", quality: 5, gsa: Gsa { pdop } })
  expect upshot(events_of(stream, Settings { receiver: sparse_receiver }))
    == "{reason} [6 from 3 to 8]"
}

test "a high HDOP goes after too few satellites, and before a large error or too few decimals" {
  poor = Burst { ..coarse, hdop: "25.0", errors: "0.008,0.008,0.031" }
  expect story(events_of(third_like(poor))) == late_point_after("2 poor_geometry")
  expect story(events_of(third_like(Burst { ..poor, names: "GGA flat_GSA GST" })))
    == late_point_after("2 few_satellites")
}

test "too few decimals go after every other loss of precision, and before a doubt" {
  expect story(events_of(third_like(Burst { ..coarse, quality: 5 })))
    == late_point_after("2(rtk_float) low_quality")
  expect story(events_of(third_like(Burst { ..coarse, errors: "0.008,0.008,0.031" })))
    == late_point_after("2 large_error")

  expect story(events_of(third_like(Burst { ..coarse, names: "GGA GSA GST flat_GSA" })))
    .starts_with("0 1 2 coarse_position 3 doubtful_satellites 4")
}

test "an instant's own fault goes before a doubt, and a doubt before a gap" {
  like = Burst { names: "GGA GSA GST GSA" }
  float = Burst { names: "GGA GSA GST flat_GSA", quality: 5 }
  expect story(events_of(seconds(0, 1, like) + second(2, float) + seconds(4, 10, like)))
    == "0 1 2(rtk_float) low_quality 4 doubtful_satellites 5 6 7 8 9 10 [6 from 5 to 10]"
}

// What happens when the target is cleared between second 0 and these bytes.
fn after_clearing(bytes: [u8]) -> Text {
  var crew = Crew.new()
  crew.push(second(0))
  crew.clear()
  crew.push(bytes)
  story(crew.finish())
}

test "a new target goes before a gap or a move, and after every other reason" {
  expect after_clearing(seconds(2, 3)) == "0 2 new_target 3"
  expect after_clearing(second(1, Burst { altitude: altitude_at(99) })) == "0 1 new_target"
  expect after_clearing(second(1, Burst { quality: 5 }) + second(2))
    == "0 1(rtk_float) low_quality 2"

  expect after_clearing(second(1) + flat_gsa.bytes()) == "0 1 doubtful_satellites"
  expect after_clearing(Burst { names: "clockless_RMC" }.bytes() + seconds(1, 2))
    == "0 no_time incomplete 1 2"
}
