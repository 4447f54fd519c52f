// Takes a receiver that sends GGA five times a second, but GST less often. The plain cases come
// first, and then a model.

import ./src/crew { Crew, events_of, points_in, sparse_receiver, story, upshot }
import ./src/fake_receiver { Burst, Gsa, altitude_at, bytes_of, five_a_second, is_whole_second }
import ./src/fake_receiver { latitude_at, noon_ms }
import ./src/limits { Limits }
import ./src/nmea { Timed }
import ./src/samples { target_7 }
import ./src/staking { Figures }
import ./survey { Assembler, Event, Receiver, Settings }

fn until(last_ms: Int) -> List<Burst> { five_a_second(0, last_ms, is_whole_second) }

fn settings(gst_interval_ms: Int? = 1000, opener: Timed? = none) -> Settings {
  Settings { receiver: Receiver { ..sparse_receiver, gst_interval_ms, opener } }
}

fn sparse_events(sent: [Burst], chosen: Settings = settings()) -> List<Event> {
  events_of(bytes_of(sent), chosen)
}

// The story of this many GGAs that come alone.
fn lone(count: Int) -> Text { List.filled(count, "no_accuracy").join(" ") }

// The story of full instants that have four lone GGAs between each and the next.
fn spaced(full: [Str]) -> Text { full.join(" {lone(4)} ") }

const six_fixes = spaced(["0", "1", "2", "3", "4", "5 [6 from 0 to 5]"])

test "a run carries on through position-only instants, but only if the GST interval is set" {
  expect story(sparse_events(until(5000))) == six_fixes
  expect story(sparse_events(until(5000), settings(none)))
    == ["0", "1", "2", "3", "4", "5"].join(" {"no_accuracy incomplete ".repeat(4)}")
}

test "the opener of a position-only instant places the GSA before it" {
  sent = five_a_second(0, 5200, is_whole_second, "GGA GST GSA")
  events = sparse_events(sent, settings(opener: :gga))
  expect story(events) == "{six_fixes} {lone(1)}"
  expect points_in(events) == points_in(sparse_events(until(5000)))
}

test "with lone GGAs the opener is GGA, even if an RMC begins the instants that have a GST" {
  sent = five_a_second(0, 5200, is_whole_second, "RMC GGA GST GSA")
  expect story(sparse_events(sent, settings(opener: :gga))) == "{six_fixes} {lone(1)}"
  expect story(sparse_events(sent, settings(opener: :rmc)))
    == "{spaced(List.filled(6, "no_satellites incomplete"))} {lone(1)}"
}

test "position-only instants aren't averaged or counted, across midnight too" {
  var sent = five_a_second(noon_ms - 2000, noon_ms + 3000, is_whole_second)
  for edit burst in sent {
    if burst.names == "GGA" { burst.altitude = altitude_at(10) }
  }

  events = sparse_events(sent)
  expect upshot(events) == "[6 from 23:59:58 to 00:00:03]"

  point = points_in(events)[0]
  expect (point.duration_ms, point.place.altitude_mm, point.spread.up_mm) == (5000, 1_602_000, 0.0)
}

test "a fix may be half a GST interval late, and no more" {
  late = sparse_events(five_a_second(0, 5400, ms => ms % 1000 == if ms < 2000 { 0 } else { 400 }))
  expect upshot(late) == "[6 from 0 to 5.4]" and points_in(late)[0].duration_ms == 5400

  later = sparse_events(five_a_second(0, 7600, ms => ms % 1000 == if ms < 2000 { 0 } else { 600 }))
  expect story(later)
    == spaced(["0", "1 {lone(7)} 2.6 gap", "3.6", "4.6", "5.6", "6.6", "7.6 [6 from 2.6 to 7.6]"])

  expect story(sparse_events([0, 1500, 3001].map(ms => Burst { ms }))) == "0 1.5 3.001 gap"
}

test "a GST that can't be read restarts the run" {
  var sent = until(9000)
  sent[15].names = "GGA GSA blank_GST"
  events = sparse_events(sent)
  expect upshot(events) == "incomplete [6 from 4 to 9]"
  expect story(events).starts_with(spaced(["0", "1", "2", "no_accuracy incomplete", "4"]))
}

test "only fixes have guides, and the point has its stake" {
  events = events_of(bytes_of(until(5000)), settings(), target_7)
  expect story(events)
    == spaced(["0 #7", "1 #7", "2 #7", "3 #7", "4 #7", "5 #7 [6 from 0 to 5] [#7 on_target]"])

  expect events.last() is some(:stake(stake))
    and stake.figures == Figures { north_mm: 10, east_mm: -15, distance_mm: 19, cut_mm: 25 }
}

test "the time held only grows when a fix comes" {
  var assembler = Assembler.new(settings())
  for burst in five_a_second(-400, 2400, is_whole_second) {
    _ = assembler.push(burst.bytes())
    expect assembler.held_ms() == max(0, burst.ms - 200) / 1000 * 1000
  }
}

test "position-only instants that are lost cost nothing, but a lost GST is a gap" {
  expect upshot(sparse_events(until(5000).filter(one => one.ms % 1000 == 0 or one.ms % 600 == 0)))
    == "[6 from 0 to 5]"

  expect upshot(sparse_events(five_a_second(0, 8000, ms => is_whole_second(ms) and ms != 2000)))
    == "gap [6 from 3 to 8]"
}

test "a last GSA isn't placed if the lone GGA after it is lost, since it may be that one's" {
  var sent = five_a_second(0, 1200, is_whole_second, "GGA GST GSA")
  _ = sent.remove(1)
  expect story(sparse_events(sent, settings(opener: :gga)))
    == "no_satellites incomplete {lone(3)} 1 {lone(1)}"
}

// From 23:59:57 to 00:00:05 on a day with a leap second, which begins 3,000 ms after the start.
fn across_a_leap_second(is_full: fn(Int) -> Bool) -> List<Burst> {
  start_ms = noon_ms - 3000
  five_a_second(start_ms, start_ms + 9000, ms => is_full(ms - start_ms))
    .map(burst => Burst { ..burst, is_leap_day: true })
}

test "a leap second counts toward the hold, whether or not a fix falls in it" {
  every_ms = each(1000, 2000, 5000)
  sent = across_a_leap_second(ms => ms % every_ms == 0)
  point = points_in(sparse_events(sent, settings(every_ms)))[0]
  expect point.duration_ms == 5000.round_up(every_ms)
  expect point.fix_count == point.duration_ms / every_ms + 1
}

test "a GST that's lost in a leap second is a gap" {
  expect upshot(sparse_events(across_a_leap_second(ms => is_whole_second(ms) and ms != 3000)))
    == "gap [6 from 00:00:00 to 00:00:05]"
}

const plain = Burst { ms: 400, names: "GGA" }
const with_gsa = Burst { ..plain, names: "RMC GSA GGA" }

const at_the_limits = Burst {
  ..plain,
  used: 5,
  latitude: latitude_at(180),
  altitude: altitude_at(30),
}

// What becomes of seven seconds if the instant at 0.4 is this one.
fn upshot_with_odd_instant(odd: Burst) -> Text {
  var sent = until(6000)
  sent[2] = odd
  upshot(sparse_events(sent))
}

test upshot_with_odd_instant {
  at_the_limits                                   => "[6 from 0 to 5]"
  Burst { ..plain, names: "RMC GSA GGA GSA" }     => "[6 from 0 to 5]"
  Burst { ..plain, ms: -9000 }                    => "[6 from 0 to 5]"

  // It's position-only, but shows a loss of precision or a move.
  Burst { ..plain, quality: 5 }                   => "low_quality [6 from 1 to 6]"
  Burst { ..plain, quality: 6 }                   => "low_quality [6 from 1 to 6]"
  Burst { ..plain, used: 4 }                      => "few_satellites [6 from 1 to 6]"
  Burst { ..with_gsa, gsa: Gsa { mode: 2 } }      => "few_satellites [6 from 1 to 6]"
  Burst { ..with_gsa, gsa: Gsa { pdop: "4.01" } } => "poor_geometry [6 from 1 to 6]"
  Burst { ..with_gsa, gsa: Gsa { pdop: "" } }     => "incomplete [6 from 1 to 6]"
  Burst { ..plain, names: "GGA flat_GSA" }        => "doubtful_satellites [6 from 1 to 6]"
  Burst { ..plain, latitude: latitude_at(181) }   => "moved [6 from 1 to 6]"
  Burst { ..plain, altitude: altitude_at(31) }    => "moved [6 from 1 to 6]"

  // It's incomplete in some other way.
  Burst { ..plain, quality: 0 }                   => "incomplete [6 from 1 to 6]"
  Burst { ..plain, names: "RMC" }                 => "incomplete [6 from 1 to 6]"
  Burst { ..plain, names: "GGA GST" }             => "incomplete [6 from 1 to 6]"
  Burst { ..plain, names: "GGA clockless_GST" }   => "incomplete [6 from 1 to 6]"
}

test "with no run, a position-only instant restarts nothing and begins nothing" {
  float = Burst { ..plain, ms: -400, quality: 5 }
  lifted = Burst { ..plain, ms: -200, altitude: altitude_at(99) }
  expect story(sparse_events([float, lifted].list() + until(5000))) == "{lone(2)} {six_fixes}"
}

test "a move between two fixes ends a run that has given its point, so the next gives another" {
  var sent = until(11_000)
  sent[27].altitude = altitude_at(99)
  expect upshot(sparse_events(sent)) == "[6 from 0 to 5] moved [6 from 6 to 11]"
}

test "a target that's set between two fixes restarts the run once, at the next instant" {
  var crew = Crew.new(settings())
  crew.push(bytes_of(until(200)))
  crew.set(target_7)
  crew.push(bytes_of(until(6000)[2..]))
  events = crew.finish()
  expect story(events).starts_with("0 {lone(2)} new_target {lone(2)} 1 #7 {lone(4)}")
  expect upshot(events) == "new_target [6 from 1 to 6]"
}

fn in_seconds(ms: Int) -> F64 { F64(ms) / 1000.0 }

test "a still pole gives its point at the first fix that spans the hold" (rate: u8, hold: u16) {
  (every_ms, hold_ms) = (200 * (Int(rate) % 10 + 1), Int(hold) % 6000 + 1)
  sent = five_a_second(0, 8000, ms => ms % every_ms == 0)
  events = sparse_events(sent, Settings { ..settings(every_ms), limits: Limits { hold_ms } })
  end_ms = hold_ms.round_up(every_ms)
  expect upshot(events) == "[{end_ms / every_ms + 1} from 0 to {in_seconds(end_ms)}]"
}

// ---- The model, which puts odd instants among the fixes and between them ----

// What can be odd about an instant, whether or not it was due a GST.
type Oddity =
  | silent
  | lost_gst
  | lost_gga
  | extra_gst
  | blank_gst
  | float
  | coarse
  | high_hdop
  | flat_gsa
  | stray_gsa
  | nudged
  | lifted
  | new_target

// Each oddity has the number of its instant.
type Oddities = List<(u8, Oddity)> where it.size <= 8

data Sent { burst: Burst, up_mm: Int, odd: Set<Oddity> }

// Forty instants from noon, of which one in `ratio` is due a GST. Each has an RMC at both ends, so
// that only a GSA after those is a stray.
fn script(oddities: Oddities, ratio: Int) -> List<Sent> {
  List.filled_by(40, number => {
    odd = Set.of(oddities.filter(one => Int(one.0) % 40 == number).map(one => one.1))
    has_gst = (number % ratio == 0 or odd.has(:extra_gst)) and not odd.has(:lost_gst)
    names = [
      (true, "RMC"),
      (not odd.has(:lost_gga), "GGA"),
      (has_gst, "GSA"),
      (odd.has(:flat_gsa), "flat_GSA"),
      (has_gst, "GST"),
      (odd.has(:blank_gst), "blank_GST"),
      (true, "RMC"),
      (odd.has(:stray_gsa), "flat_GSA"),
    ]
      .filter(name => name.0 and not odd.has(:silent))
      .map(name => name.1)
      .join(" ")

    up_mm = if odd.has(:lifted) { 31 } else if odd.has(:nudged) { 30 } else { 0 }
    burst = Burst {
      ms: number * 200,
      names,
      longitude: if odd.has(:coarse) { "10500.0000" } else { "10500.00000" },
      quality: if odd.has(:float) { 5 } else { 4 },
      hdop: if odd.has(:high_hdop) { "4.01" } else { "4.00" },
      altitude: altitude_at(up_mm),
    }

    Sent { burst, up_mm, odd }
  })
}

fn Sent.has(self, name: Str) -> Bool { @burst.names.words().has(name) }

const short_hold_ms = 2000

fn play(all: [Sent], gst_interval_ms: Int?) -> List<Event> {
  var crew =
    Crew.new(Settings { ..settings(gst_interval_ms), limits: Limits { hold_ms: short_hold_ms } })
  for sent in all {
    if sent.odd.has(:new_target) { crew.set(target_7) }
    crew.push(sent.burst.bytes())
  }

  crew.finish()
}

// This goes by what the receiver sent, and knows nothing of runs or position-only instants.
test "no point spans a bad GGA, a bad GSA, a lifted pole or a new target" (oddities: Oddities) {
  ratio = each(1, 2, 5)
  all = script(oddities, ratio)
  for point in points_in(play(all, ratio * 200)) {
    spanned = all.filter(sent => point.start_ms <= noon_ms + sent.burst.ms <= point.end_ms)
    expect not spanned[1..].any(sent => sent.odd.has(:new_target))
    for sent in spanned.filter(sent => sent.has("RMC")) {
      expect not sent.odd.has(:float) and not sent.has("flat_GSA")
      expect not sent.odd.has(:coarse) and not sent.odd.has(:high_hdop)
      expect (sent.up_mm - spanned[0].up_mm).abs() <= 30
    }

    expect point.fix_count == spanned.count(sent => sent.has("GST"))
  }
}

// The story that's due, without its guides and stakes.
fn expected_story(all: [Sent], gst_interval_ms: Int?) -> Text {
  var told = List<Text>(), run = List<Sent>(), is_new = false, follows_stray = false
  for sent in all {
    is_new = is_new or sent.odd.has(:new_target)
    if not sent.has("RMC") { continue }

    ms = sent.burst.ms
    is_readable = sent.has("GGA") and not sent.has("blank_GST")
    is_fix = is_readable and sent.has("GST")
    is_position_only = is_readable and not is_fix and gst_interval_ms is not none
    rating = if sent.odd.has(:float) { "(rtk_float)" } else { "" }
    lack = if sent.has("GGA") { "accuracy" } else { "position" }
    told.push(if is_fix { "{in_seconds(ms)}{rating}" } else { "no_{lack}" })

    // The first six bar a fix from beginning the next run.
    step_ms = ms - (run.last()?.burst.ms else ms)
    faults = [
      (not is_fix and not is_position_only, "incomplete"),
      (sent.odd.has(:float), "low_quality"),
      (sent.odd.has(:flat_gsa), "few_satellites"),
      (sent.odd.has(:high_hdop), "poor_geometry"),
      (sent.odd.has(:coarse), "coarse_position"),
      (follows_stray or sent.odd.has(:stray_gsa), "doubtful_satellites"),
      (run.size > 0 and is_new, "new_target"),
      (is_fix and 2 * step_ms > 3 * (gst_interval_ms else 200), "gap"),
      (run.size > 0 and (sent.up_mm - run[0].up_mm).abs() > 30, "moved"),
    ]

    is_new = false
    follows_stray = sent.odd.has(:stray_gsa)
    if faults.first_where(fault => fault.0) is some((_, reason)) {
      if run.size > 0 or not is_position_only { told.push(reason) }
      run.clear()
    }

    if not is_fix or faults[..6].any(fault => fault.0) { continue }
    run.push(sent)
    first_ms = run[0].burst.ms
    if run.first_where(fix => fix.burst.ms - first_ms >= short_hold_ms)?.burst.ms == ms {
      told.push("[{run.size} from {in_seconds(first_ms)} to {in_seconds(ms)}]")
    }
  }

  told.join(" ")
}

test "odd instants agree with a plain model, with or without a GST interval" (oddities: Oddities) {
  ratio = each(1, 2, 5)
  (all, gst_interval_ms) = (script(oddities, ratio), each(none, some(ratio * 200)))
  events = play(all, gst_interval_ms).filter(event => event is not :guide(_) | :stake(_))
  expect story(events) == expected_story(all, gst_interval_ms)
}
