// Replaces and clears the target while the receiver's bytes are being pushed, and checks which
// target each instant belongs to. The plain cases come first, and then a model. target.tests has
// the guides and stakes under a target that stays.

import ./src/crew { Crew, events_of, figures_in, story }
import ./src/fake_receiver { Burst, Gsa, altitude_at, noon_ms, second, seconds }
import ./src/limits { Limits }
import ./src/reports { degree }
import ./src/samples { target_7 }
import ./src/staking { Figures, Target }
import ./src/wire { block, size_of_block }
import ./survey { Event, Settings }

const target_8 = Target {
  ..target_7,
  number: 8,
  latitude_ndeg: 39_700_000_000,
  longitude_ndeg: -105 * degree,
}

test "a crew can replace the target, shoot it again without moving, and clear it" {
  var crew = Crew.new()
  crew.set(target_7)
  crew.push(seconds(0, 2))
  crew.set(target_8)
  crew.push(seconds(3, 8))
  crew.set(target_8)
  crew.push(seconds(9, 14))
  crew.clear()
  crew.push(seconds(15, 20))

  events = crew.finish()
  expect story(events)
    == [
      "0 #7 1 #7 2 #7",
      "3 #8 new_target 4 #8 5 #8 6 #8 7 #8 8 #8 [6 from 3 to 8] [#8 on_target]",
      "9 #8 new_target 10 #8 11 #8 12 #8 13 #8 14 #8 [6 from 9 to 14] [#8 on_target]",
      "15 new_target 16 17 18 19 20 [6 from 15 to 20]",
    ].join(" ")

  right_on: Figures? = Figures { north_mm: 0, east_mm: 0, distance_mm: 0, cut_mm: 25 }
  expect figures_in(events)[3..] == List.filled(14, right_on)
}

test "clearing the target restarts the run once, even if there was none" {
  var crew = Crew.new()
  crew.push(seconds(0, 2))
  for _ in 0..each(1, 3) { crew.clear() }
  crew.push(seconds(3, 8))
  expect story(crew.finish()) == "0 1 2 3 new_target 4 5 6 7 8 [6 from 3 to 8]"
}

test "clearing the target gives no restart if there's no run" {
  var crew = Crew.new()
  crew.clear()
  crew.push(second(0) + second(1, Burst { quality: 5 }))
  crew.clear()
  crew.push(seconds(2, 3))
  expect story(crew.finish()) == "0 1(rtk_float) low_quality 2 3"
}

test "after a new target, the time held only drops once its restart has been given" {
  var crew = Crew.new()
  crew.push(seconds(0, 2))
  crew.set(target_8)
  expect crew.assembler.held_ms() == 1000

  crew.push(second(3))
  expect crew.assembler.held_ms() == 2000

  crew.push(second(4))
  expect crew.assembler.held_ms() == 0
}

test "a target that's refused changes nothing" {
  var crew = Crew.new()
  crew.set(target_7)
  crew.push(seconds(0, 2))
  expect crew.set(Target { ..target_8, pole_mm: 10_001 }) fails :pole
  expect crew.set(Target { ..target_8, horizontal_tolerance_mm: 0 }) fails :horizontal_tolerance
  expect crew.set(Target { ..target_8, latitude_ndeg: 90 * degree + 1 }) fails :latitude
  crew.push(seconds(3, 5))
  expect crew.finish() == events_of(seconds(0, 5), target: target_7)
}

test "an instant that's sent twice belongs to the setting of its first copy" {
  var crew = Crew.new()
  crew.push(second(0))
  crew.clear()
  crew.push(seconds(0, 1))
  expect story(crew.finish()) == "0 1 new_target"
}

// Twelve seconds that are held back to the end. Target 8 is set this many bytes into second 5.
fn set_into_second_5(count: Int) -> List<Event> {
  var crew = Crew.new()
  crew.set(target_7)
  crew.push(concat([second(0), [0xB5, 0x62, 0x01, 0x07, 0x00, 0x20], seconds(1, 4)]))
  crew.push(seconds(5, 11)[..count])
  crew.set(target_8)
  crew.push(seconds(5, 11)[count..])
  expect crew.events.is_empty()
  crew.finish()
}

test "an instant belongs to the target of its first byte, however long it's held back" {
  events = set_into_second_5(1)
  expect events[..14] == events_of(seconds(0, 5), target: target_7)
  expect story(events[14..])
    == "6 #8 new_target 7 #8 8 #8 9 #8 10 #8 11 #8 [6 from 6 to 11] [#8 on_target]"
  expect story(set_into_second_5(0))
    == [
      "0 #7 1 #7 2 #7 3 #7 4 #7",
      "5 #8 new_target 6 #8 7 #8 8 #8 9 #8 10 #8 [6 from 5 to 10] [#8 on_target] 11 #8",
    ].join(" ")
}

test "an incomplete instant takes a new target's restart, and the target outlasts the stream" {
  var crew = Crew.new()
  crew.set(target_7)
  crew.push(seconds(0, 2))
  crew.clear()
  crew.set(target_8)
  crew.push(second(3, Burst { names: "GGA GSA" }) + seconds(4, 9))
  expect story(crew.finish())
    == [
      "0 #7 1 #7 2 #7 no_accuracy incomplete",
      "4 #8 5 #8 6 #8 7 #8 8 #8 9 #8 [6 from 4 to 9] [#8 on_target]",
    ].join(" ")

  crew.push(seconds(10, 15))
  expect story(crew.finish())
    == "10 #8 11 #8 12 #8 13 #8 14 #8 15 #8 [6 from 10 to 15] [#8 on_target]"
}

test "a target that's set behind bytes that are still held back outlasts the stream" {
  var crew = Crew.new()
  crew.set(target_7)
  crew.push(concat([[0xB5, 0x62, 0x01, 0x07, 0x00, 0x20], second(0)]))
  crew.set(target_8)
  expect story(crew.finish()) == "0 #7"

  crew.push(seconds(1, 3))
  expect story(crew.finish()) == "1 #8 2 #8 3 #8"
}

// ---- The model, which changes the target at any byte of a stream that's split and held back ----

// What can happen in one second. A `stalled` one comes behind a false header, and a `late` one
// begins with things that don't begin an instant.
type Second = calm | stalled(u8) | late | repeated | float | lost_gst | clockless | silent | moved

type Call = set | set_again | clear | refused

// When a call is made: at a second's first timed `$`, just after it, or some way into the second.
type When = before | after | within(u8)

data Step { second: Second, calls: Calls }
type Calls = List<(When, Call)> where it.size <= 2
type Steps = List<Step> where it.size <= 12

// An instant that was sent. `start` is the position of the `$` that begins it.
data Sent { start: Int, second: Int, up_mm: Int, happening: Second }

// A call that's made once this many bytes have been pushed. The target is none for a clear.
data Made { position: Int, target: Target?, is_accepted: Bool }

data Script { stream: List<u8> = [], sent: List<Sent> = [], calls: List<Made> = [] }

table names_of(happening: Second) -> Str {
  :calm or :stalled(_) or :late or :float or :moved => "GGA GSA GST"
  :repeated  => "GGA GSA GST GGA GSA GST"
  :lost_gst  => "GGA GSA"
  :clockless => "clockless_RMC"
  :silent    => ""
}

fn Sent.bytes(self) -> List<u8> {
  burst = Burst {
    ms: @second * 1000,
    names: names_of(@happening),
    quality: if @happening is :float { 5 } else { 4 },
    altitude: altitude_at(@up_mm),
  }

  burst.bytes()
}

// Each step is followed by `calm_count` quiet seconds, so that runs often reach their end.
fn script_of(steps: [Step], calm_count: Int) -> Script {
  var script = Script {}, up_mm = 0, number = 0, headers = List<Int>()
  quiet = List.filled(calm_count, Step { second: :calm, calls: [] })
  for at, step in steps.flat_map(step => [step].list() + quiet) {
    first = script.stream.size
    if step.second is :moved { up_mm += 1000 }
    if step.second is :stalled(size) {
      headers.push(first)
      script.stream.append([0xB5, 0x62, 0, 0, size, size % 4])
    }

    if step.second is :late {
      hidden = block(Burst { names: "clockless_RMC" }.bytes())
      script.stream.append(concat([Gsa {}.bytes(), hidden, "$GNRMC,,V*00$"]))
    }

    start = script.stream.size
    sent = Sent { start, second: at, up_mm, happening: step.second }
    script.stream.append(sent.bytes())
    if step.second is not :silent { script.sent.push(sent) }

    for (when, call) in step.calls {
      position = match when {
        :before => start
        :after => min(start + 1, script.stream.size)
        :within(count) => min(first + Int(count), script.stream.size)
      }

      if call is :set { number += 1 }
      target = Target { ..target_7, number, pole_mm: if call is :refused { -1 } else { number } }
      script.calls.push(Made {
        position,
        target: if call is :clear { none } else { target },
        is_accepted: call is not :refused,
      })
    }
  }

  // A header whose checksum matched by chance wouldn't be false, so it gets another class.
  for at in reverse headers {
    while size_of_block(script.stream[at..], 8192) is not none { script.stream[at + 2] += 1 }
  }

  script.calls.sort_by(call => call.position)
  script
}

fn play(edit crew: Crew, script: Script, chunk_size: Int) -> List<Event> {
  var pushed = 0
  for call in script.calls {
    crew.push(script.stream[pushed..call.position], chunk_size)
    pushed = call.position
    match call.target {
      none => crew.clear()
      some(target) if call.is_accepted => crew.set(target)
      some(target) => expect crew.set(target) fails :pole
    }
  }

  crew.push(script.stream[pushed..], chunk_size)
  crew.finish()
}

// The accepted calls that were made before the byte at this position was pushed.
fn Script.calls_before(self, position: Int) -> List<Made> {
  @calls.filter(call => call.is_accepted and call.position <= position)
}

fn Script.target_at(self, position: Int, first: Target?) -> Target? {
  if @calls_before(position).last() is some(call) { call.target } else { first }
}

// The story that's due with a hold of two seconds if the stream begins under `first`, and the cut
// of each guide and stake. Every cut is over a meter, so every stake is off grade.
fn expected_story(script: Script, first: Target?) -> (Text, List<Int?>) {
  var told = List<Text>(), cuts = List<Int?>(), run = List<Sent>()
  for sent in script.sent {
    if sent.happening is :lost_gst | :clockless {
      told.push(if sent.happening is :lost_gst { "no_accuracy" } else { "no_time" })
      told.push("incomplete")
      run.clear()
      continue
    }

    target = script.target_at(sent.start, first)
    cut = target.map(set => 1_602_000 + sent.up_mm - set.pole_mm - 1_599_975)
    is_float = sent.happening is :float
    told.push(if is_float { "{sent.second}(rtk_float)" } else { "{sent.second}" })
    if target is some(set) {
      told.push(if is_float { "#{set.number}?" } else { "#{set.number}" })
      cuts.push(cut)
    }

    if is_float {
      told.push("low_quality")
      run.clear()
      continue
    }

    if run.last() is some(last) {
      breaks = [
        (script.calls_before(sent.start).size > script.calls_before(last.start).size, "new_target"),
        (sent.second != last.second + 1, "gap"),
        (sent.up_mm != last.up_mm, "moved"),
      ]

      if breaks.first_where(one => one.0) is some((_, reason)) {
        told.push(reason)
        run.clear()
      }
    }

    run.push(sent)
    if run.size != 3 { continue }
    told.push("[3 from {run[0].second} to {sent.second}]")
    if target is some(set) {
      told.push("[#{set.number} off_grade]")
      cuts.push(cut)
    }
  }

  (told.join(" "), cuts)
}

const short_hold = Settings { limits: Limits { hold_ms: 2000 } }

// This goes by the positions of the calls alone, and knows nothing of runs or restarts.
test "no stake spans a set or a clear, or names another target" (steps: Steps, split: u8) {
  script = script_of(steps, each(0, 2))
  var crew = Crew.new(short_hold)
  events = play(edit crew, script, Int(split) + 1)
  for at, event in events {
    :stake(stake) = event else continue
    :point(point) = events[at - 1] else panic("a stake follows its point")
    used = script.sent.filter(one => point.start_ms <= noon_ms + one.second * 1000 <= point.end_ms)
    calls = script.calls_before(used[0].start)
    expect used.all(one => script.calls_before(one.start) == calls)
    expect calls.last()?.target?.number == stake.target_number
  }
}

test "streams with changes of target agree with a plain model" (
  first: Steps,
  next: Steps,
  split: u8,
) {
  var crew = Crew.new(short_hold), target: Target? = none
  for script in [script_of(first, each(0, 2)), script_of(next, 1)] {
    events = play(edit crew, script, Int(split) + 1)
    cuts = figures_in(events).map(figures => figures?.cut_mm)
    expect (story(events), cuts) == expected_story(script, target)
    target = script.target_at(script.stream.size, target)
  }
}
