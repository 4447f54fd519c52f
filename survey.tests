// Tries the calls themselves, and checks that each setting takes effect.

import ./src/crew { Crew, events_of, one_second_hold, story }
import ./src/fake_receiver { Burst, altitude_at, bytes_of, second, seconds }
import ./src/wire { block }

const float = Burst { quality: 5 }

// ---- `push`, `finish` and `held_ms` ----

test "an instant's fix comes when the next instant begins, or the stream ends" {
  var assembler = Assembler.new(default_settings())
  expect assembler.push(second(1)).is_empty()
  expect story(assembler.push(second(2, Burst { names: "GGA" }))) == "1"
  expect story(assembler.finish()) == "no_accuracy incomplete"
  expect assembler.finish().is_empty()
}

test "an instant that's sent twice counts once, and doesn't restart the run" {
  expect story(events_of(second(1) + seconds(1, 2), one_second_hold)) == "1 2 [2 from 1 to 2]"
}

test "a drop to float restarts the run, and so does the end of the stream" {
  var assembler = Assembler.new(Settings {})
  _ = assembler.push(seconds(1, 2) + second(3, float))
  expect assembler.held_ms() == 1000
  expect story(assembler.push(second(4))) == "3(rtk_float) low_quality"
  expect assembler.held_ms() == 0

  _ = assembler.push(seconds(5, 6))
  expect assembler.held_ms() == 1000
  _ = assembler.finish()
  expect assembler.held_ms() == 0
}

test "wherever a stream is cut by `finish`, the rest is read as a new assembler would read it" {
  stream = second(1) + block("binary") + seconds(2, 3)
  for cut in 0..stream.size {
    var crew = Crew.new(one_second_hold)
    crew.push(stream[..cut])
    _ = crew.finish()
    crew.push(stream[cut..])
    expect crew.finish() == events_of(stream[cut..], one_second_hold)
  }
}

// ---- The settings ----

test "the defaults are those in the README" {
  expect default_settings() == Settings {
    receiver: Receiver {
      interval_ms: 1000,
      opener: none,
      max_payload_bytes: 8192,
      gst_interval_ms: none,
    },
    limits: Limits {
      hold_ms: 5000,
      min_quality: :rtk_fixed,
      min_satellites: 5,
      max_pdop: 400,
      max_horizontal_error_mm: 20,
      max_vertical_error_mm: 30,
      max_horizontal_move_mm: 20,
      max_vertical_move_mm: 30,
    },
  }
}

// The story of a fix at noon and one that's this much later.
fn second_fix_at(ms: Int, interval_ms: Interval) -> Text {
  story(events_of(bytes_of([Burst {}, Burst { ms }]), Settings {
    receiver: Receiver { interval_ms },
  }))
}

test second_fix_at {
  200, 200     => "0 0.2"
  400, 200     => "0 0.4 gap"
  5000, 5000   => "0 5 [2 from 0 to 5]"
  10_000, 5000 => "0 10 gap"
}

// The second fix is 18.5 mm north of the first and 25 mm above it, and completes a one-second hold.
fn last_event_under(limits: Limits) -> Text {
  stream = second(0) + second(1, Burst { latitude: "3942.0000100", altitude: altitude_at(25) })
  story(events_of(stream, Settings { limits: Limits { ..limits, hold_ms: 1000 } }).last_items(1))
}

test last_event_under {
  Limits { min_satellites: 12 }          => "[2 from 0 to 1]"
  Limits { min_satellites: 13 }          => "few_satellites"
  Limits { max_pdop: 115 }               => "[2 from 0 to 1]"
  Limits { max_pdop: 114 }               => "poor_geometry"
  Limits { max_horizontal_error_mm: 12 } => "[2 from 0 to 1]"
  Limits { max_horizontal_error_mm: 11 } => "large_error"
  Limits { max_vertical_error_mm: 12 }   => "[2 from 0 to 1]"
  Limits { max_vertical_error_mm: 11 }   => "large_error"
  Limits { max_horizontal_move_mm: 19 }  => "[2 from 0 to 1]"
  Limits { max_horizontal_move_mm: 18 }  => "moved"
  Limits { max_vertical_move_mm: 25 }    => "[2 from 0 to 1]"
  Limits { max_vertical_move_mm: 24 }    => "moved"
}

test "a caller who accepts RTK float gets a point from it, after `finish` too" {
  var crew = Crew.new(Settings { limits: Limits { hold_ms: 1000, min_quality: :rtk_float } })
  for _ in 0..2 {
    crew.push(seconds(1, 2, float))
    expect story(crew.finish()) == "1(rtk_float) 2(rtk_float) [2 from 1 to 2]"
  }
}
