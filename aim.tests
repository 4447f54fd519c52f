// Changes the target at any byte of a stream that's split and held back, and checks which target
// each instant belongs to.

import ./src/limits { Limits }
import ./src/samples { target_7 }
import ./src/staking { Target }
import ./src/wire { block, sentence, size_of_block }
import ./survey { Assembler, Event, Settings }

// What can happen in one second. A `stalled` one comes behind a false header, and a `late` one
// begins with things that don't begin an instant.
type Second = calm | stalled(u8) | late | repeated | float | lost_gst | clockless | silent | moved

type Call = set | set_again | clear | refused

// When a call is made: at a second's first timed `$`, just after it, or some way into the second.
type When = before | after | within(u8)

data Step { second: Second, calls: Calls }
type Calls = List<(When, Call)> where it.size <= 2
type Steps = List<Step> where it.size <= 12

// `start` is the position of the `$` that begins the instant.
data Instant { start: Int, second: Int, altitude: Int, fault: Text? }

// A call that's made once this many bytes have been pushed. The target is none for a clear.
data Made { position: Int, target: Target?, is_accepted: Bool }

data Script { stream: List<u8> = [], instants: List<Instant> = [], calls: List<Made> = [] }

fn gsa() -> List<u8> { sentence("GNGSA,A,3,02,05,,,,,,,,,,,1.1,0.6,0.9") }

fn bytes_of(happening: Second, second: Int, altitude: Int) -> List<u8> {
  (time, quality) = (second.zero_pad(6), if happening is :float { 5 } else { 4 })
  gga = sentence("GNGGA,{time},3942.00000,N,10500.00000,W,{quality},12,0.6,{altitude}.00,M,,M,,")
  whole = concat([gga, gsa(), sentence("GNGST,{time},9,,,,0.008,0.008,0.012")])
  match happening {
    :calm | :stalled(_) | :late | :float | :moved => whole
    :repeated => whole + whole
    :lost_gst => gga + gsa()
    :clockless => sentence("GNRMC,,V")
    :silent => []
  }
}

table fault_of(happening: Second) -> Str? {
  :float                  => "low_quality"
  :lost_gst or :clockless => "incomplete"
  else                    => none
}

// Each step is followed by `calm_count` quiet seconds, so that runs often reach their end.
fn script_of(steps: [Step], calm_count: Int) -> Script {
  var script = Script {}, altitude = 1602, number = 0, headers = List<Int>()
  quiet = List.filled(calm_count, Step { second: :calm, calls: [] })
  for second, step in steps.flat_map(step => [step].list() + quiet) {
    first = script.stream.size
    if step.second is :moved { altitude += 1 }
    if step.second is :stalled(size) {
      headers.push(first)
      script.stream.append([0xB5, 0x62, 0, 0, size, size % 4])
    }

    if step.second is :late {
      script.stream.append(concat([gsa(), block(sentence("GNRMC,,V")), "$GNRMC,,V*00$"]))
    }

    start = script.stream.size
    script.stream.append(bytes_of(step.second, second, altitude))
    if step.second is not :silent {
      fault: Text? = fault_of(step.second)
      script.instants.push(Instant { start, second, altitude, fault })
    }

    for (when, call) in step.calls {
      position = match when {
        :before => start
        :after => min(start + 1, script.stream.size)
        :within(count) => min(first + Int(count), script.stream.size)
      }

      if call is :set { number += 1 }
      target = Target { ..target_7, number, pole_mm: if call is :refused { -1 } else { number } }
      script.calls.push(Made {
        position,
        target: if call is :clear { none } else { target },
        is_accepted: call is not :refused,
      })
    }
  }

  // A header whose checksum matched by chance wouldn't be false, so it gets another class.
  for at in reverse headers {
    while size_of_block(script.stream[at..], 8192) is not none { script.stream[at + 2] += 1 }
  }

  script.calls.sort_by(call => call.position)
  script
}

fn play(edit assembler: Assembler, script: Script, chunk_size: Int) -> List<Event> {
  var events = List<Event>(), pushed = 0
  for call in script.calls {
    for chunk in script.stream[pushed..call.position].chunks(chunk_size) {
      events.append(assembler.push(chunk))
    }

    pushed = call.position
    match call.target {
      none => assembler.clear_target()
      some(target) if call.is_accepted => assembler.set_target(target)
      some(target) => expect assembler.set_target(target) fails :pole
    }
  }

  for chunk in script.stream[pushed..].chunks(chunk_size) { events.append(assembler.push(chunk)) }
  events + assembler.finish()
}

// The accepted calls that were made before the byte at this position was pushed.
fn Script.calls_before(self, position: Int) -> List<Made> {
  @calls.filter(call => call.is_accepted and call.position <= position)
}

fn Script.target_at(self, position: Int, first: Target?) -> Target? {
  if @calls_before(position).last() is some(call) { call.target } else { first }
}

// The events that are due with a hold of two seconds, if the stream begins under `first`.
fn expected_events(script: Script, first: Target?) -> List<Text> {
  var events = List<Text>(), run = List<Instant>()
  for instant in script.instants {
    target = script.target_at(instant.start, first)
    cut = target.map(set => instant.altitude * 1000 - set.pole_mm - 1_599_975) else 0
    is_fix = instant.fault != "incomplete"
    events.push(if is_fix { "fix {instant.second}" } else { "lack" })
    if is_fix and target is some(set) {
      events.push("guide {set.number} {instant.fault is none} {cut}")
    }

    if instant.fault is some(reason) {
      events.push(reason)
      run.clear()
      continue
    }

    if run.last() is some(last) {
      breaks = [
        (
          script.calls_before(instant.start).size > script.calls_before(last.start).size,
          "new_target",
        ),
        (instant.second != last.second + 1, "gap"),
        (instant.altitude != last.altitude, "moved"),
      ]

      if breaks.first_where(one => one.0) is some((_, reason)) {
        events.push(reason)
        run.clear()
      }
    }

    run.push(instant)
    if run.size == 3 { events.push("point") }
    if run.size == 3 and target is some(set) { events.push("stake {set.number} {cut}") }
  }

  events
}

fn describe(event: Event) -> Text {
  match event {
    :fix(fix) => "fix {fix.time_ms / 1000}"
    :incomplete(_) => "lack"
    :restart(reason) => reason.name
    :point(_) => "point"
    :guide(guide) => "guide {guide.target_number} {guide.is_usable} {guide.figures?.cut_mm else 0}"
    :stake(stake) => "stake {stake.target_number} {stake.figures?.cut_mm else 0}"
  }
}

fn new_assembler() -> Assembler { Assembler.new(Settings { limits: Limits { hold_ms: 2000 } }) }

// This goes by the positions of the calls alone, and knows nothing of runs or restarts.
test "no stake spans a set or a clear, or names another target" (steps: Steps, split: u8) {
  script = script_of(steps, each(0, 2))
  var assembler = new_assembler()
  events = play(edit assembler, script, Int(split) + 1)
  for at, event in events {
    :stake(stake) = event else continue
    :point(point) = events[at - 1] else panic("a stake follows its point")
    used = script.instants.filter(one => point.start_ms <= one.second * 1000 <= point.end_ms)
    calls = script.calls_before(used[0].start)
    expect used.all(instant => script.calls_before(instant.start) == calls)
    expect calls.last()?.target?.number == stake.target_number
  }
}

test "the events of one stream after another agree with a plain model" (
  first: Steps,
  next: Steps,
  split: u8,
) {
  var assembler = new_assembler(), target: Target? = none
  for script in [script_of(first, each(0, 2)), script_of(next, 1)] {
    expect play(edit assembler, script, Int(split) + 1).map(describe)
      == expected_events(script, target)

    target = script.target_at(script.stream.size, target)
  }
}
