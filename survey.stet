// Turns the bytes from a survey receiver into position fixes and averaged points. The caller keeps
// the serial port, and pushes what it reads into an Assembler.

// A panic would abort the field program.
must not panic

import ./src/daytime { Interval }
import ./src/frames { Framer, PayloadSize }
import ./src/history { event_for, follows_the_rules, is_sound_history, outcomes_in, run_of }
import ./src/instants { Aim, Ended, Grouper, Lack }
import ./src/limits { Limits, Reason }
import ./src/nmea { Sentence, Timed }
import ./src/origin { is_unborrowed }
import ./src/reports { Fix }
import ./src/schedule { Change, Schedule }
import ./src/staking { Accepted, Guide, Refusal, Stake, Target, is_in_range }
import ./src/steady { Point, Watcher, span_ms }

// How the receiver has been set up.
pub data Receiver {
  // The time between its instants. It has to send GGA, GST and GSA for every one, unless
  // `gst_interval_ms` is set.
  interval_ms: Interval = 1000,

  // This is only needed if its GSA comes after an instant's last timed sentence. It's the sentence
  // that the next instant then begins with, so it's GGA if that instant is a GGA alone. The
  // receiver must never send it after a GSA of its own instant.
  opener: Timed? = none,

  // The largest payload of any binary block that it sends. A damaged header can hold back about
  // this many bytes. A block that's larger is noise, so sentences inside it are read.
  max_payload_bytes: PayloadSize = 8192,

  // The time between its instants that have a GST, if the others have none. A run then carries on
  // through an instant that has a time and a position but no GST, unless it shows something wrong.
  gst_interval_ms: Interval? = none,
}

pub data Settings { receiver: Receiver = Receiver {}, limits: Limits = Limits {} }

// Returns the settings for a five-second RTK point, from a receiver that reports once a second.
export fn default_settings() -> Settings { Settings {} }

// Each instant gives a `fix` or is `incomplete`. A `restart` follows if the instant broke the
// steady run, or wasn't good enough to begin one. If the GST interval is set, an instant that's
// position-only has one only if it broke a run. A `point` follows a fix that completed the hold.
// Under a target, each fix is followed at once by a `guide`, and each point by a `stake`.
// C numbers these in order, so a new one goes last.
pub type Event =
  | fix(Fix)
  | incomplete(Lack)
  | restart(Reason)
  | point(Point)
  | guide(Guide)
  | stake(Stake)

// Reads one receiver's stream.
pub type Assembler {
  framer: Framer,
  schedule: Schedule,
  grouper: Grouper,
  watcher: Watcher,

  // Every instant that has ended since this stream began, and every event that the caller was
  // given.
  instants: ProofOnly<List<Ended>> = proof_only([]),
  reported: ProofOnly<List<Event>> = proof_only([]),
}
  claim follows_the_rules(@reported, @instants, @settings())
  claim @watcher.seen() == run_of(@instants, @settings())
  claim @grouper.interval_ms == @watcher.interval_ms
    and @grouper.max_pdop == @watcher.limits.max_pdop
  claim @schedule.ends_by(@framer.held_size())
  claim every method { @settings() == (old self).settings() }

// The settings that the stages are working by.
spec fn Assembler.settings(self) -> Settings {
  Settings {
    receiver: Receiver {
      interval_ms: @grouper.interval_ms,
      opener: @grouper.opener,
      max_payload_bytes: @framer.max_payload,
      gst_interval_ms: @watcher.gst_interval_ms,
    },
    limits: @watcher.limits,
  }
}

// **No borrowing.** Whether each fix is made from the sentences of one instant, of those read so
// far.
spec fn Assembler.borrows_nothing(self, events: [Event]) -> Bool {
  every event in events {
    if event is :fix(fix) {
      is_unborrowed(fix, @grouper.heard, @grouper.interval_ms, @grouper.opener)
    }
  }
}

// The instants that the grouper has ended since it was in an earlier state.
spec fn Assembler.ended_since(self, earlier: Assembler) -> [Ended] {
  @grouper.given[min(earlier.grouper.given.size, @grouper.given.size)..]
}

// Whether the events report each of those instants, once and in order.
spec fn Assembler.reports_all_since(self, earlier: Assembler, events: [Event]) -> Bool {
  earlier.grouper.given.is_prefix_of(@grouper.given)
    and identical(
      outcomes_in(events),
      @ended_since(earlier).map(instant => event_for(instant.outcome)),
    )
}

// Whether nothing from an earlier stream can get into a fix or a point.
spec fn Assembler.is_fresh(self) -> Bool {
  @framer.is_empty()
    and @schedule.changes.size == 0
    and @grouper.is_idle()
    and @instants.size == 0
    and @reported.size == 0
}

// The latest target, if it hasn't been cleared.
spec fn Assembler.target(self) -> Accepted? { @schedule.latest(@grouper.next_aim.target) }

// The aim that the next instant will have, if it begins at this offset of the framer's.
spec fn Assembler.aim_at(self, at: Int) -> Aim {
  change = @schedule.due_at(at) else return @grouper.next_aim
  Aim { target: change.target, is_new: true }
}

// **One setting.** Whether the bytes that are still to be pushed come under a new setting of this
// target, and those that are held back keep theirs. Nothing else has changed.
spec fn Assembler.is_retargeted(self, earlier: Assembler, target: Accepted?) -> Bool {
  identical(self, Assembler { ..earlier, schedule: @schedule })
    and @target() == target
    and every at: Size {
      @aim_at(at)
        == if at < @framer.held_size() { earlier.aim_at(at) } else { Aim { target, is_new: true } }
    }
}

export fn Assembler.new(settings: Settings) -> Assembler {
  claim result.settings() == settings and result.is_fresh()
  claim result.aim_at(0) == Aim { target: none, is_new: false }

  receiver = settings.receiver
  Assembler {
    framer: Framer.new(receiver.max_payload_bytes),
    schedule: Schedule.new(),
    grouper: Grouper.new(receiver.interval_ms, receiver.opener, settings.limits.max_pdop),
    watcher: Watcher.new(settings.limits, receiver.interval_ms, receiver.gst_interval_ms),
  }
}

// Sets or replaces the target, for instants whose first timed sentence begins in bytes that are
// pushed from now on. That ends the run, even if the target is the same. A refusal changes nothing.
export fn Assembler.set_target(edit self, target: Target) fails Refusal {
  claim fails == not is_in_range(target)
  claim if fails { identical(self, old self) } else { @is_retargeted(old self, target) }

  if target.refusal() is some(refusal) { fail refusal }
  @schedule.add(Change { at: @framer.held_size(), target })
}

// Clears the target in the same way. That ends the run, even if there was no target.
export fn Assembler.clear_target(edit self) {
  claim @is_retargeted(old self, none)

  @schedule.add(Change { at: @framer.held_size(), target: none })
}

// Takes the next bytes from the receiver, split anywhere, and returns what they led to, in order.
// An instant's events come when the next instant begins.
export fn Assembler.push(edit self, bytes: [u8]) -> List<Event> {
  claim terminates
  claim identical(@reported, old @reported + result)
  claim @borrows_nothing(result)
  claim @target() == (old self).target()

  // Every instant that ends is reported, once and in order.
  claim @reports_all_since(old self, result)
  claim @instants == old @instants + @ended_since(old self)

  // **Restart, Long enough, Exact count, One setting and True verdict,** of all the events so far.
  claim is_sound_history(@reported, @instants, @settings()) by {
    history.the_rules_give_a_sound_history(@reported, @instants, @settings())
  }

  var inputs = List<Input>()
  used = @framer.push(bytes, (body, at) => {
    invariant @schedule.ends_by((old self).framer.held_size())
    invariant @schedule.latest(target_after(@grouper.next_aim.target, inputs))
      == (old self).target()

    read_into(edit inputs, edit @schedule, body, at)
  })

  catch_up(edit inputs, edit @schedule, used)
  @schedule.count_from(used)
  @assemble(inputs)
}

// Ends the stream, and returns its last events. Call it when the port closes. The assembler is then
// as good as new, but keeps its latest target.
export fn Assembler.finish(edit self) -> List<Event> {
  claim terminates
  claim @is_fresh() and @target() == (old self).target()
  claim @borrows_nothing(result)
  claim @reports_all_since(old self, result)
  claim is_sound_history(
    old @reported + result,
    old @instants + @ended_since(old self),
    @settings(),
  ) by {
    history.the_rules_give_a_sound_history(
      old @reported + result,
      old @instants + @ended_since(old self),
      @settings(),
    )
  }

  var inputs = List<Input>()
  end = @framer.held_size()
  @framer.finish((body, at) => read_into(edit inputs, edit @schedule, body, at))
  catch_up(edit inputs, edit @schedule, end)
  var events = @assemble(inputs)
  if @grouper.finish() is some(instant) { @report(instant, edit events) }
  @watcher.reset()
  @instants = proof_only([])
  @reported = proof_only([])
  events
}

// Returns how long the steady run has lasted, for a progress bar. It's 0 if there is no run, and it
// stops growing once it has reached the hold time.
export fn Assembler.held_ms(self) -> Int {
  spec lasted_ms = span_ms(run_of(@instants, @settings()))

  claim min(lasted_ms, @settings().limits.hold_ms) <= result <= lasted_ms

  @watcher.held_ms()
}

// The sentences and the changes of target, in the order that the caller gave them.
type Input = sentence(Sentence) | target(Accepted?)

spec fn sentences_in(inputs: [Input]) -> [Sentence] {
  inputs.flat_map(input => if input is :sentence(sentence) { [sentence] } else { [] })
}

// The target after these inputs, if it was `first` before them.
spec fn target_after(first: Accepted?, inputs: [Input]) -> Accepted? {
  last = inputs.last() else return first
  if last is :target(target) { target } else { target_after(first, inputs[..inputs.size - 1]) }
}

// `at` is the offset of the sentence's `$`.
fn read_into(edit inputs: List<Input>, edit schedule: Schedule, body: [u8], at: Size) {
  catch_up(edit inputs, edit schedule, at)
  if nmea.read(body) is some(sentence) { inputs.push(:sentence(sentence)) }
}

// Lets through the changes of target that came before the byte at this offset.
fn catch_up(edit inputs: List<Input>, edit schedule: Schedule, at: Size) {
  claim inputs
    == old inputs
      + if (old schedule).due_at(at) is some(change) { [Input.target(change.target)] } else { [] }
  claim schedule.changes == (old schedule).changes.filter(change => change.at > at)
  claim every first: Accepted? {
    schedule.latest(target_after(first, inputs))
      == (old schedule).latest(target_after(first, old inputs))
  }

  if schedule.take_due(at) is some(change) { inputs.push(:target(change.target)) }
}

fn Assembler.assemble(edit self, inputs: [Input]) -> List<Event> {
  claim identical(@reported, old @reported + result)
  claim @grouper.heard == old @grouper.heard + sentences_in(inputs) and @borrows_nothing(result)
  claim @reports_all_since(old self, result)
  claim @instants == old @instants + @ended_since(old self)
  claim @grouper.next_aim.target == target_after(old @grouper.next_aim.target, inputs)

  var events = List<Event>()
  for input in inputs {
    match input {
      :sentence(sentence) => if @grouper.add(sentence) is some(instant) {
        @report(instant, edit events)
      }
      :target(target) => @grouper.retarget(target)
    }
  }

  events
}

fn Assembler.report(edit self, instant: Ended, edit events: List<Event>) {
  claim (old events).is_prefix_of(events)
  claim identical(outcomes_in(events), outcomes_in(old events) + [event_for(instant.outcome)])
  claim every event in events[(old events).size..] {
    if event is :fix(fix) { instant.outcome == :fix(fix) }
  }

  claim identical(@reported, old @reported + events[(old events).size..])
  claim @instants == old @instants + [instant]

  match instant.outcome {
    :fix(fix) => events.push(:fix(fix))
    :position_only(_) => events.push(:incomplete(:accuracy))
    :incomplete(lack) => events.push(:incomplete(lack))
  }

  ruling = @watcher.add(instant)
  if instant.outcome is :fix(fix) and instant.aim.target is some(target) {
    events.push(:guide(staking.guide(target, fix.position.place, ruling.is_usable)))
  }

  match ruling.verdict {
    :steady => {}
    :restart(reason) => events.push(:restart(reason))
    :point(point) => {
      events.push(:point(point))
      if instant.aim.target is some(target) {
        events.push(:stake(staking.stake(target, point.place)))
      }
    }
  }

  @instants = proof_only(@instants + [instant])
  @reported = proof_only(@reported + events[(old events).size..])
}
