// Takes a receiver whose GSA ends its instant, so that only the next instant's opener can place it.

import ./src/crew { events_of, story }
import ./src/daytime { Interval }
import ./src/fake_receiver { Burst, bytes_of, second }
import ./src/nmea { Timed }
import ./survey { Receiver, Settings }

const gsa_last = Burst { names: "GGA GST GSA" }
const lone_gga = Burst { names: "GGA" }

fn with_opener(opener: Timed, interval_ms: Interval = 1000) -> Settings {
  Settings { receiver: Receiver { interval_ms, opener } }
}

test "the opener setting places a GSA that ends its instant" {
  stream = second(1, gsa_last) + second(2, lone_gga)
  expect story(events_of(stream, with_opener(:gga))) == "1 no_accuracy incomplete"
  expect story(events_of(stream)) == "no_satellites incomplete no_accuracy incomplete"
}

test "only the opener vouches for a GSA, since one before another sentence may be that one's" {
  (opener, next) = (each(Timed.all), each(Timed.all))
  stream = second(1, gsa_last) + second(2, Burst { names: next.name.upper_ascii() })
  expect story(events_of(stream, with_opener(opener))[..1])
    == if next == opener { "1" } else { "no_satellites" }
}

// What becomes of the instant at noon, if its GSA comes last and the next GGA is this much later.
fn last_gsa_before_gga_at(ms: Int, interval_ms: Interval) -> Text {
  stream = bytes_of([gsa_last, Burst { ..lone_gga, ms }])
  story(events_of(stream, with_opener(:gga, interval_ms))[..1])
}

test last_gsa_before_gga_at {
  200, 200     => "0"
  400, 200     => "no_satellites"
  5000, 5000   => "0"
  10_000, 5000 => "no_satellites"
  750, 1000    => "no_satellites"
  751, 1000    => "0"
  1500, 1000   => "0"
  1501, 1000   => "no_satellites"
  20, 25       => "0"  // At 40 Hz, with times in hundredths.
}

test "a receiver that's faster than `interval_ms` says doesn't get a later instant's GSA" {
  // It reports five times a second. All from the first GSA to the second was lost.
  stream = bytes_of([gsa_last, Burst { ..lone_gga, ms: 400 }])
  expect story(events_of(stream, with_opener(:gga))[..1]) == "no_satellites"
}

test "a receiver that loses its clock restarts the run, and the GSA before that isn't placed" {
  stream = second(1, Burst { names: "GGA GST GSA clockless_GGA" }) + second(2)
  expect story(events_of(stream, with_opener(:gga)))
    == "no_satellites incomplete no_time incomplete 2"
}
