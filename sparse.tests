// Takes a receiver that sends GGA five times a second, but GST less often.

import ./src/limits { Limits }
import ./src/nmea { Timed }
import ./src/samples { target_7 }
import ./src/staking { Figures }
import ./src/steady { Point }
import ./src/wire { sentence }
import ./survey { Assembler, Event, Receiver, Settings }

const noon_ms = 12 * 3_600_000

// What the receiver sends for the instant that's `ms` after noon. Its antenna is at 39.7, -105 and
// 1602 m, unless it has been moved.
data Instant {
  ms: Int,
  names: Text,
  quality: Int = 4,
  used: Int = 12,
  hdop: Text = "0.6",
  north_ndeg: Int = 0,
  up_mm: Int = 0,
  is_coarse: Bool = false,
  is_leap_day: Bool = false,
}

fn Instant.time(self) -> Text {
  ms = (noon_ms + @ms) % (if @is_leap_day { 86_401_000 } else { 86_400_000 })
  minute = min(ms / 60_000, 24 * 60 - 1)
  clock = [minute / 60, minute % 60, ms / 1000 - minute * 60]
  "{clock.map(part => part.zero_pad(2)).join("")}.{(ms % 1000).zero_pad(3)}"
}

fn Instant.bytes(self) -> List<u8> {
  (latitude, altitude) = ("3942.{(@north_ndeg * 60).zero_pad(9)}", "1602.{@up_mm.zero_pad(3)}")
  longitude = if @is_coarse { "10500.0000" } else { "10500.00000" }
  @names.words().list().flat_map(name => sentence(match name {
    "GGA" =>
      "GNGGA,{@time()},{latitude},N,{longitude},W,{@quality},{@used},{@hdop},{altitude},M,,M,,"
    "RMC" => "GNRMC,{@time()},A"
    "GST" => "GNGST,{@time()},9,,,,0.008,0.008,0.012"
    "blank_GST" => "GNGST,{@time()},9,,,,,,"
    "clockless_GST" => "GNGST,,9,,,,0.008,0.008,0.012"
    "GSA" => "GNGSA,A,3,02,05,12,15,18,,,,,,,,1.1,0.6,0.9"
    "flat_GSA" => "GNGSA,A,2,02,05,12,15,18,,,,,,,,1.1,0.6,0.9"
    "poor_GSA" => "GNGSA,A,3,02,05,12,15,18,,,,,,,,4.01,0.6,0.9"
    "blank_GSA" => "GNGSA,A,3,02,05,12,15,18,,,,,,,,,,"
    else => panic("no such sentence")
  }))
}

// An instant every 200 ms. Those that aren't full are a GGA alone.
fn instants(
  first_ms: Int,
  last_ms: Int,
  is_full: fn(Int) -> Bool,
  full: Str = "GGA GSA GST",
) -> List<Instant> {
  var all = List<Instant>()
  for ms in first_ms..=last_ms by 200 {
    all.push(Instant { ms, names: if is_full(ms) { full } else { "GGA" } })
  }

  all
}

fn is_whole_second(ms: Int) -> Bool { ms % 1000 == 0 }
fn until(last_ms: Int) -> List<Instant> { instants(0, last_ms, is_whole_second) }
fn bytes_of(sent: [Instant]) -> List<u8> { sent.flat_map(instant => instant.bytes()) }

fn new_assembler(gst_interval_ms: Int? = 1000, opener: Timed? = none) -> Assembler {
  Assembler.new(Settings { receiver: Receiver { interval_ms: 200, gst_interval_ms, opener } })
}

fn events_of(sent: [Instant], take assembler: Assembler = new_assembler()) -> List<Event> {
  events = assembler.push(bytes_of(sent))
  events + assembler.finish()
}

fn seconds(time_ms: Int) -> Text { (F64(time_ms % 60_000) / 1000.0).to_fixed(1) }

// Tells events briefly, with each fix as its time, and a dot for each lack of accuracy.
fn story(events: [Event]) -> Text {
  events
    .map(event => match event {
      :fix(fix) => " {seconds(fix.time_ms)} "
      :incomplete(:accuracy) => "."
      :incomplete(lack) => " no {lack.name} "
      :restart(reason) => " {reason.name} "
      :point(point) =>
        " [{point.fix_count} from {seconds(point.start_ms)} to {seconds(point.end_ms)}] "
      :guide(guide) => " #{guide.target_number} "
      :stake(stake) => " #{stake.target_number} {stake.verdict.name} "
    })
    .join("")
    .words()
    .list()
    .join(" ")
}

fn points_in(events: [Event]) -> List<Point> {
  events.filter_map(event => if event is :point(point) { some(point) } else { none })
}

// The story of just the restarts and points.
fn upshot(events: [Event]) -> Text {
  story(events.filter(event => event is :restart(_) | :point(_)))
}

const six_fixes = "0.0 .... 1.0 .... 2.0 .... 3.0 .... 4.0 .... 5.0 [6 from 0.0 to 5.0]"

test "a run carries on through position-only instants, but only if the GST interval is set" {
  expect story(events_of(until(5000))) == six_fixes
  expect story(events_of(until(5000), new_assembler(none)))
    == ["0.0", "1.0", "2.0", "3.0", "4.0", "5.0"].join(" {". incomplete ".repeat(4)}")
}

test "the opener of a position-only instant places the GSA before it" {
  sent = instants(0, 5200, is_whole_second, "GGA GST GSA")
  events = events_of(sent, new_assembler(opener: :gga))
  expect story(events) == "{six_fixes} ."
  expect points_in(events) == points_in(events_of(until(5000)))
}

test "so the opener is GGA, even if an RMC comes first in the instants that have a GST" {
  sent = instants(0, 5200, is_whole_second, "RMC GGA GST GSA")
  expect story(events_of(sent, new_assembler(opener: :gga))) == "{six_fixes} ."
  expect story(events_of(sent, new_assembler(opener: :rmc)))
    == "{List.filled(6, "no satellites incomplete").join(" .... ")} ."
}

test "position-only instants aren't averaged or counted, across midnight too" {
  var sent = instants(noon_ms - 2000, noon_ms + 3000, is_whole_second)
  for edit instant in sent {
    if instant.names == "GGA" { instant.up_mm = 10 }
  }

  events = events_of(sent)
  expect upshot(events) == "[6 from 58.0 to 3.0]"

  point = points_in(events)[0]
  expect (point.duration_ms, point.place.altitude_mm, point.spread.up_mm) == (5000, 1_602_000, 0.0)
}

test "a fix may be half a GST interval late, and no more" {
  late = events_of(instants(0, 5400, ms => ms % 1000 == if ms < 2000 { 0 } else { 400 }))
  expect upshot(late) == "[6 from 0.0 to 5.4]" and points_in(late)[0].duration_ms == 5400

  later = events_of(instants(0, 7600, ms => ms % 1000 == if ms < 2000 { 0 } else { 600 }))
  expect story(later)
    == "0.0 .... 1.0 ....... 2.6 gap .... 3.6 .... 4.6 .... 5.6 .... 6.6 .... 7.6 [6 from 2.6 to 7.6]"

  expect story(events_of([0, 1500, 3001].map(ms => Instant { ms, names: "GGA GSA GST" })))
    == "0.0 1.5 3.0 gap"
}

test "a GST that can't be read restarts the run" {
  var sent = until(9000)
  sent[15].names = "GGA GSA blank_GST"
  events = events_of(sent)
  expect upshot(events) == "incomplete [6 from 4.0 to 9.0]"
  expect story(events).starts_with("0.0 .... 1.0 .... 2.0 ..... incomplete .... 4.0")
}

test "only fixes have guides, and the point has its stake" {
  var assembler = new_assembler()
  assembler.set_target(target_7)
  events = events_of(until(5000), assembler)
  expect story(events)
    == "0.0 #7 .... 1.0 #7 .... 2.0 #7 .... 3.0 #7 .... 4.0 #7 .... 5.0 #7 [6 from 0.0 to 5.0] #7 on_target"

  expect events.last() is some(:stake(stake))
    and stake.figures == Figures { north_mm: 10, east_mm: -15, distance_mm: 19, cut_mm: 25 }
}

test "the time held only grows when a fix comes" {
  var assembler = new_assembler()
  for instant in instants(-400, 2400, is_whole_second) {
    _ = assembler.push(instant.bytes())
    expect assembler.held_ms() == max(0, instant.ms - 200) / 1000 * 1000
  }
}

test "position-only instants that are lost cost nothing, but a lost GST is a gap" {
  expect upshot(events_of(until(5000).filter(one => one.ms % 1000 == 0 or one.ms % 600 == 0)))
    == "[6 from 0.0 to 5.0]"

  expect upshot(events_of(instants(0, 8000, ms => is_whole_second(ms) and ms != 2000)))
    == "gap [6 from 3.0 to 8.0]"
}

test "a last GSA still isn't placed if the very next opener is lost, since it may be that one's" {
  var sent = instants(0, 1200, is_whole_second, "GGA GST GSA")
  _ = sent.remove(1)
  expect story(events_of(sent, new_assembler(opener: :gga))) == "no satellites incomplete ... 1.0 ."
}

// From 23:59:57 to 00:00:05 on a day with a leap second, which begins 3,000 ms after the start.
fn across_a_leap_second(is_full: fn(Int) -> Bool) -> List<Instant> {
  start_ms = noon_ms - 3000
  instants(start_ms, start_ms + 9000, ms => is_full(ms - start_ms))
    .map(instant => Instant { ..instant, is_leap_day: true })
}

test "a leap second counts toward the hold, whether or not a fix falls in it" {
  every_ms = each(1000, 2000, 5000)
  sent = across_a_leap_second(ms => ms % every_ms == 0)
  point = points_in(events_of(sent, new_assembler(every_ms)))[0]
  expect point.duration_ms == 5000.round_up(every_ms)
  expect point.fix_count == point.duration_ms / every_ms + 1
}

test "a GST that's lost in a leap second is a gap" {
  expect upshot(events_of(across_a_leap_second(ms => is_whole_second(ms) and ms != 3000)))
    == "gap [6 from 0.0 to 5.0]"
}

const plain = Instant { ms: 400, names: "GGA" }

// What becomes of seven seconds if the instant at 0.4 is this one.
fn with_third(instant: Instant) -> Text {
  var sent = until(6000)
  sent[2] = instant
  upshot(events_of(sent))
}

test with_third {
  Instant { ..plain, used: 5, north_ndeg: 180, up_mm: 30 } => "[6 from 0.0 to 5.0]"
  Instant { ..plain, names: "RMC GSA GGA GSA" }            => "[6 from 0.0 to 5.0]"
  Instant { ..plain, ms: -9000 }                           => "[6 from 0.0 to 5.0]"

  // It's position-only, but shows a loss of precision or a move.
  Instant { ..plain, quality: 5 }                          => "low_quality [6 from 1.0 to 6.0]"
  Instant { ..plain, quality: 6 }                          => "low_quality [6 from 1.0 to 6.0]"
  Instant { ..plain, used: 4 }                             => "few_satellites [6 from 1.0 to 6.0]"
  Instant { ..plain, names: "RMC flat_GSA GGA" }           => "few_satellites [6 from 1.0 to 6.0]"
  Instant { ..plain, names: "RMC poor_GSA GGA" }           => "poor_geometry [6 from 1.0 to 6.0]"
  Instant { ..plain, names: "RMC blank_GSA GGA" }          => "incomplete [6 from 1.0 to 6.0]"
  Instant { ..plain, names: "GGA flat_GSA" }               => "doubtful_satellites [6 from 1.0 to 6.0]"
  Instant { ..plain, north_ndeg: 181 }                     => "moved [6 from 1.0 to 6.0]"
  Instant { ..plain, up_mm: 31 }                           => "moved [6 from 1.0 to 6.0]"

  // It's incomplete in some other way.
  Instant { ..plain, quality: 0 }                          => "incomplete [6 from 1.0 to 6.0]"
  Instant { ..plain, names: "RMC" }                        => "incomplete [6 from 1.0 to 6.0]"
  Instant { ..plain, names: "GGA GST" }                    => "incomplete [6 from 1.0 to 6.0]"
  Instant { ..plain, names: "GGA clockless_GST" }          => "incomplete [6 from 1.0 to 6.0]"
}

test "with no run, a position-only instant restarts nothing and begins nothing" {
  sent = [Instant { ..plain, ms: -400, quality: 5 }, Instant { ..plain, ms: -200, up_mm: 99 }]
  expect story(events_of(sent.list() + until(5000))) == ".. {six_fixes}"
}

test "a move between two fixes ends a run that has given its point, so the next gives another" {
  var sent = until(11_000)
  sent[27].up_mm = 99
  expect upshot(events_of(sent)) == "[6 from 0.0 to 5.0] moved [6 from 6.0 to 11.0]"
}

test "a target that's set between two fixes restarts the run once, at the next instant" {
  var assembler = new_assembler()
  _ = assembler.push(bytes_of(until(200)))
  assembler.set_target(target_7)
  events = events_of(until(6000)[2..], assembler)
  expect story(events).starts_with(".. new_target .. 1.0 #7 ....")
  expect upshot(events) == "new_target [6 from 1.0 to 6.0]"
}

// What can be odd about an instant, whether or not it was due a GST.
type Oddity =
  | silent
  | lost_gst
  | lost_gga
  | extra_gst
  | blank_gst
  | float
  | coarse
  | high_hdop
  | flat_gsa
  | stray_gsa
  | nudged
  | lifted
  | new_target

// Each oddity has the number of its instant.
type Oddities = List<(u8, Oddity)> where it.size <= 8

data Sent { instant: Instant, odd: Set<Oddity> }

// Forty instants from noon, of which one in `ratio` is due a GST. Each has an RMC at both ends, so
// that only a GSA after those is a stray.
fn script(oddities: Oddities, ratio: Int) -> List<Sent> {
  List.filled_by(40, number => {
    odd = Set.of(oddities.filter(one => Int(one.0) % 40 == number).map(one => one.1))
    has_gst = (number % ratio == 0 or odd.has(:extra_gst)) and not odd.has(:lost_gst)
    names = [
      (true, "RMC"),
      (not odd.has(:lost_gga), "GGA"),
      (has_gst, "GSA"),
      (odd.has(:flat_gsa), "flat_GSA"),
      (has_gst, "GST"),
      (odd.has(:blank_gst), "blank_GST"),
      (true, "RMC"),
      (odd.has(:stray_gsa), "flat_GSA"),
    ]
      .filter(name => name.0 and not odd.has(:silent))
      .map(name => name.1)
      .join(" ")

    up_mm = if odd.has(:lifted) { 31 } else if odd.has(:nudged) { 30 } else { 0 }
    quality = if odd.has(:float) { 5 } else { 4 }
    hdop = if odd.has(:high_hdop) { "4.01" } else { "4.00" }
    is_coarse = odd.has(:coarse)
    Sent { instant: Instant { ms: number * 200, names, quality, hdop, up_mm, is_coarse }, odd }
  })
}

fn Sent.has(self, name: Str) -> Bool { @instant.names.words().has(name) }

const short_hold_ms = 2000

fn play(all: [Sent], gst_interval_ms: Int?) -> List<Event> {
  receiver = Receiver { interval_ms: 200, gst_interval_ms }
  var assembler = Assembler.new(Settings { receiver, limits: Limits { hold_ms: short_hold_ms } })
  var events = List<Event>()
  for sent in all {
    if sent.odd.has(:new_target) { assembler.set_target(target_7) }
    events.append(assembler.push(sent.instant.bytes()))
  }

  events + assembler.finish()
}

// This goes by what the receiver sent, and knows nothing of runs or position-only instants.
test "no point spans a bad GGA, a bad GSA, a lifted pole or a new target" (oddities: Oddities) {
  ratio = each(1, 2, 5)
  all = script(oddities, ratio)
  for point in points_in(play(all, ratio * 200)) {
    spanned = all.filter(sent => point.start_ms <= noon_ms + sent.instant.ms <= point.end_ms)
    expect not spanned[1..].any(sent => sent.odd.has(:new_target))
    for sent in spanned.filter(sent => sent.has("RMC")) {
      expect sent.instant.quality == 4 and not sent.has("flat_GSA")
      expect not sent.odd.has(:coarse) and not sent.odd.has(:high_hdop)
      expect (sent.instant.up_mm - spanned[0].instant.up_mm).abs() <= 30
    }

    expect point.fix_count == spanned.count(sent => sent.has("GST"))
  }
}

// The story that's due, without its guides and stakes.
fn expected_story(all: [Sent], gst_interval_ms: Int?) -> Text {
  var told = "", run = List<Instant>(), is_new = false, follows_stray = false
  for sent in all {
    is_new = is_new or sent.odd.has(:new_target)
    if not sent.has("RMC") { continue }

    instant = sent.instant
    is_readable = sent.has("GGA") and not sent.has("blank_GST")
    is_fix = is_readable and sent.has("GST")
    is_position_only = is_readable and not is_fix and gst_interval_ms is not none
    told.add(
      if is_fix {
        " {seconds(instant.ms)} "
      } else if sent.has("GGA") {
        "."
      } else {
        " no position "
      }
    )

    // The first six bar a fix from beginning the next run.
    step_ms = instant.ms - (run.last()?.ms else instant.ms)
    faults = [
      (not is_fix and not is_position_only, "incomplete"),
      (instant.quality == 5, "low_quality"),
      (sent.odd.has(:flat_gsa), "few_satellites"),
      (sent.odd.has(:high_hdop), "poor_geometry"),
      (instant.is_coarse, "coarse_position"),
      (follows_stray or sent.odd.has(:stray_gsa), "doubtful_satellites"),
      (run.size > 0 and is_new, "new_target"),
      (is_fix and 2 * step_ms > 3 * (gst_interval_ms else 200), "gap"),
      (run.size > 0 and (instant.up_mm - run[0].up_mm).abs() > 30, "moved"),
    ]

    is_new = false
    follows_stray = sent.odd.has(:stray_gsa)
    if faults.first_where(fault => fault.0) is some((_, reason)) {
      if run.size > 0 or not is_position_only { told.add(" {reason} ") }
      run.clear()
    }

    if not is_fix or faults[..6].any(fault => fault.0) { continue }
    run.push(instant)
    first_ms = run[0].ms
    if run.first_where(fix => fix.ms - first_ms >= short_hold_ms) == instant {
      told.add(" [{run.size} from {seconds(first_ms)} to {seconds(instant.ms)}] ")
    }
  }

  told.words().list().join(" ")
}

test "the events agree with a plain model, with the GST interval set or not" (oddities: Oddities) {
  ratio = each(1, 2, 5)
  (all, gst_interval_ms) = (script(oddities, ratio), each(none, some(ratio * 200)))
  events = play(all, gst_interval_ms).filter(event => event is not :guide(_) | :stake(_))
  expect story(events) == expected_story(all, gst_interval_ms)
}

test "a still pole gives its point at the first fix that spans the hold" (rate: u8, hold: u16) {
  (every_ms, hold_ms) = (200 * (Int(rate) % 10 + 1), Int(hold) % 6000 + 1)
  receiver = Receiver { interval_ms: 200, gst_interval_ms: every_ms }
  assembler = Assembler.new(Settings { receiver, limits: Limits { hold_ms } })
  events = events_of(instants(0, 8000, ms => ms % every_ms == 0), assembler)
  end_ms = hold_ms.round_up(every_ms)
  expect upshot(events) == "[{end_ms / every_ms + 1} from 0.0 to {seconds(end_ms)}]"
}
