// Changes the target at any byte of a stream that's split and held back, and checks which target
// each instant belongs to.

import ./src/crew { Crew, figures_in, story }
import ./src/fake_receiver { Burst, Gsa, altitude_at, noon_ms }
import ./src/limits { Limits }
import ./src/samples { target_7 }
import ./src/staking { Target }
import ./src/wire { block, size_of_block }
import ./survey { Event, Settings }

// What can happen in one second. A `stalled` one comes behind a false header, and a `late` one
// begins with things that don't begin an instant.
type Second = calm | stalled(u8) | late | repeated | float | lost_gst | clockless | silent | moved

type Call = set | set_again | clear | refused

// When a call is made: at a second's first timed `$`, just after it, or some way into the second.
type When = before | after | within(u8)

data Step { second: Second, calls: Calls }
type Calls = List<(When, Call)> where it.size <= 2
type Steps = List<Step> where it.size <= 12

// An instant that was sent. `start` is the position of the `$` that begins it.
data Sent { start: Int, second: Int, up_mm: Int, happening: Second }

// A call that's made once this many bytes have been pushed. The target is none for a clear.
data Made { position: Int, target: Target?, is_accepted: Bool }

data Script { stream: List<u8> = [], sent: List<Sent> = [], calls: List<Made> = [] }

table names_of(happening: Second) -> Str {
  :calm or :stalled(_) or :late or :float or :moved => "GGA GSA GST"
  :repeated  => "GGA GSA GST GGA GSA GST"
  :lost_gst  => "GGA GSA"
  :clockless => "clockless_RMC"
  :silent    => ""
}

fn Sent.bytes(self) -> List<u8> {
  burst = Burst {
    ms: @second * 1000,
    names: names_of(@happening),
    quality: if @happening is :float { 5 } else { 4 },
    altitude: altitude_at(@up_mm),
  }

  burst.bytes()
}

// Each step is followed by `calm_count` quiet seconds, so that runs often reach their end.
fn script_of(steps: [Step], calm_count: Int) -> Script {
  var script = Script {}, up_mm = 0, number = 0, headers = List<Int>()
  quiet = List.filled(calm_count, Step { second: :calm, calls: [] })
  for second, step in steps.flat_map(step => [step].list() + quiet) {
    first = script.stream.size
    if step.second is :moved { up_mm += 1000 }
    if step.second is :stalled(size) {
      headers.push(first)
      script.stream.append([0xB5, 0x62, 0, 0, size, size % 4])
    }

    if step.second is :late {
      hidden = block(Burst { names: "clockless_RMC" }.bytes())
      script.stream.append(concat([Gsa {}.bytes(), hidden, "$GNRMC,,V*00$"]))
    }

    start = script.stream.size
    sent = Sent { start, second, up_mm, happening: step.second }
    script.stream.append(sent.bytes())
    if step.second is not :silent { script.sent.push(sent) }

    for (when, call) in step.calls {
      position = match when {
        :before => start
        :after => min(start + 1, script.stream.size)
        :within(count) => min(first + Int(count), script.stream.size)
      }

      if call is :set { number += 1 }
      target = Target { ..target_7, number, pole_mm: if call is :refused { -1 } else { number } }
      script.calls.push(Made {
        position,
        target: if call is :clear { none } else { target },
        is_accepted: call is not :refused,
      })
    }
  }

  // A header whose checksum matched by chance wouldn't be false, so it gets another class.
  for at in reverse headers {
    while size_of_block(script.stream[at..], 8192) is not none { script.stream[at + 2] += 1 }
  }

  script.calls.sort_by(call => call.position)
  script
}

fn play(edit crew: Crew, script: Script, chunk_size: Int) -> List<Event> {
  var pushed = 0
  for call in script.calls {
    crew.push(script.stream[pushed..call.position], chunk_size)
    pushed = call.position
    match call.target {
      none => crew.clear()
      some(target) if call.is_accepted => crew.set(target)
      some(target) => expect crew.set(target) fails :pole
    }
  }

  crew.push(script.stream[pushed..], chunk_size)
  crew.finish()
}

// The accepted calls that were made before the byte at this position was pushed.
fn Script.calls_before(self, position: Int) -> List<Made> {
  @calls.filter(call => call.is_accepted and call.position <= position)
}

fn Script.target_at(self, position: Int, first: Target?) -> Target? {
  if @calls_before(position).last() is some(call) { call.target } else { first }
}

// The story that's due with a hold of two seconds if the stream begins under `first`, and the cut
// of each guide and stake. Every cut is over a meter, so every stake is off grade.
fn expected_story(script: Script, first: Target?) -> (Text, List<Int?>) {
  var told = List<Text>(), cuts = List<Int?>(), run = List<Sent>()
  for sent in script.sent {
    if sent.happening is :lost_gst | :clockless {
      told.push(if sent.happening is :lost_gst { "no_accuracy" } else { "no_time" })
      told.push("incomplete")
      run.clear()
      continue
    }

    target = script.target_at(sent.start, first)
    cut = target.map(set => 1_602_000 + sent.up_mm - set.pole_mm - 1_599_975)
    is_float = sent.happening is :float
    told.push(if is_float { "{sent.second}(rtk_float)" } else { "{sent.second}" })
    if target is some(set) {
      told.push(if is_float { "#{set.number}?" } else { "#{set.number}" })
      cuts.push(cut)
    }

    if is_float {
      told.push("low_quality")
      run.clear()
      continue
    }

    if run.last() is some(last) {
      breaks = [
        (script.calls_before(sent.start).size > script.calls_before(last.start).size, "new_target"),
        (sent.second != last.second + 1, "gap"),
        (sent.up_mm != last.up_mm, "moved"),
      ]

      if breaks.first_where(one => one.0) is some((_, reason)) {
        told.push(reason)
        run.clear()
      }
    }

    run.push(sent)
    if run.size != 3 { continue }
    told.push("[3 from {run[0].second} to {sent.second}]")
    if target is some(set) {
      told.push("[#{set.number} off_grade]")
      cuts.push(cut)
    }
  }

  (told.join(" "), cuts)
}

const short_hold = Settings { limits: Limits { hold_ms: 2000 } }

// This goes by the positions of the calls alone, and knows nothing of runs or restarts.
test "no stake spans a set or a clear, or names another target" (steps: Steps, split: u8) {
  script = script_of(steps, each(0, 2))
  var crew = Crew.new(short_hold)
  events = play(edit crew, script, Int(split) + 1)
  for at, event in events {
    :stake(stake) = event else continue
    :point(point) = events[at - 1] else panic("a stake follows its point")
    used = script.sent.filter(one => point.start_ms <= noon_ms + one.second * 1000 <= point.end_ms)
    calls = script.calls_before(used[0].start)
    expect used.all(one => script.calls_before(one.start) == calls)
    expect calls.last()?.target?.number == stake.target_number
  }
}

test "the events of one stream after another agree with a plain model" (
  first: Steps,
  next: Steps,
  split: u8,
) {
  var crew = Crew.new(short_hold), target: Target? = none
  for script in [script_of(first, each(0, 2)), script_of(next, 1)] {
    events = play(edit crew, script, Int(split) + 1)
    cuts = figures_in(events).map(figures => figures?.cut_mm)
    expect (story(events), cuts) == expected_story(script, target)
    target = script.target_at(script.stream.size, target)
  }
}
