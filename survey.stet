// Turns the bytes from a survey receiver into position fixes and averaged points. The caller keeps
// the serial port, and pushes what it reads into an Assembler.

// A panic would abort the field program.
must not panic

import ./src/daytime { Interval }
import ./src/frames { Framer, PayloadSize }
import ./src/history { follows_the_rules, is_sound_history, outcomes_in, run_of }
import ./src/instants { Ended, Grouper, Lack }
import ./src/limits { Limits, Reason }
import ./src/nmea { Sentence, Timed }
import ./src/origin { is_unborrowed }
import ./src/reports { Fix }
import ./src/schedule { Change, Schedule }
import ./src/staking { Guide, Refusal, Stake, Target }
import ./src/steady { Point, Watcher, span_ms }

// How the receiver has been set up.
pub data Receiver {
  // The time between its instants. It has to send GGA, GST and GSA for every one.
  interval_ms: Interval = 1000,

  // The sentence that it begins each instant with. This is only needed if its GSA comes after the
  // instant's last timed sentence. The receiver mustn't repeat it after that instant's first GSA.
  opener: Timed? = none,

  // The largest payload of any binary block that it sends. A damaged header can hold back about
  // this many bytes. A block that's larger is noise, so sentences inside it are read.
  max_payload_bytes: PayloadSize = 8192,
}

pub data Settings { receiver: Receiver = Receiver {}, limits: Limits = Limits {} }

// Returns the settings for a five-second RTK point, from a receiver that reports once a second.
export fn default_settings() -> Settings { Settings {} }

// Each instant gives a `fix` or is `incomplete`. A `restart` follows if the instant broke the
// steady run, or wasn't good enough to begin one. A `point` follows if it completed the hold.
// Under a target, each fix is followed at once by a `guide`, and each point by a `stake`.
// C numbers these in order, so a new one goes last.
pub type Event =
  | fix(Fix)
  | incomplete(Lack)
  | restart(Reason)
  | point(Point)
  | guide(Guide)
  | stake(Stake)

// Reads one receiver's stream.
pub type Assembler {
  framer: Framer,
  schedule: Schedule,
  grouper: Grouper,
  watcher: Watcher,

  // Every instant that has ended since this stream began, and every event that the caller was
  // given.
  instants: ProofOnly<List<Ended>> = proof_only([]),
  reported: ProofOnly<List<Event>> = proof_only([]),
}
  claim follows_the_rules(@reported, @instants, @settings())
  claim @watcher.seen() == run_of(@instants, @settings())
  claim @grouper.interval_ms == @watcher.interval_ms
    and @grouper.max_pdop == @watcher.limits.max_pdop
  claim every method { @settings() == (old self).settings() }

// The settings that the stages are working by.
spec fn Assembler.settings(self) -> Settings {
  Settings {
    receiver: Receiver {
      interval_ms: @grouper.interval_ms,
      opener: @grouper.opener,
      max_payload_bytes: @framer.max_payload,
    },
    limits: @watcher.limits,
  }
}

// **No borrowing.** Whether each fix is made from the sentences of one instant, of those read so
// far.
spec fn Assembler.borrows_nothing(self, events: [Event]) -> Bool {
  every event in events {
    if event is :fix(fix) {
      is_unborrowed(fix, @grouper.heard, @grouper.interval_ms, @grouper.opener)
    }
  }
}

// The instants that the grouper has ended since it was in an earlier state.
spec fn Assembler.ended_since(self, earlier: Assembler) -> [Ended] {
  @grouper.given[min(earlier.grouper.given.size, @grouper.given.size)..]
}

// Whether the events report each of those instants, once and in order.
spec fn Assembler.reports_all_since(self, earlier: Assembler, events: [Event]) -> Bool {
  earlier.grouper.given.is_prefix_of(@grouper.given)
    and outcomes_in(events) == @ended_since(earlier).map(instant => instant.outcome)
}

// Whether nothing from an earlier stream can get into a fix or a point.
spec fn Assembler.is_fresh(self) -> Bool {
  @framer.is_empty() and @grouper.is_idle() and @instants.size == 0 and @reported.size == 0
}

export fn Assembler.new(settings: Settings) -> Assembler {
  claim result.settings() == settings and result.is_fresh()

  receiver = settings.receiver
  Assembler {
    framer: Framer.new(receiver.max_payload_bytes),
    schedule: Schedule.new(),
    grouper: Grouper.new(receiver.interval_ms, receiver.opener, settings.limits.max_pdop),
    watcher: Watcher.new(settings.limits, receiver.interval_ms),
  }
}

// Sets or replaces the target, for instants whose first timed sentence begins in bytes that are
// pushed from now on. That ends the run, even if the target is the same. A refusal changes nothing.
export fn Assembler.set_target(edit self, target: Target) fails Refusal {
  if target.refusal() is some(refusal) { fail refusal }
  @schedule.add(Change { at: @framer.held_size(), target })
}

// Clears the target in the same way. That ends the run, even if there was no target.
export fn Assembler.clear_target(edit self) {
  @schedule.add(Change { at: @framer.held_size(), target: none })
}

// Takes the next bytes from the receiver, split anywhere, and returns what they led to, in order.
// An instant's events come when the next instant begins.
export fn Assembler.push(edit self, bytes: [u8]) -> List<Event> {
  claim terminates
  claim identical(@reported, old @reported + result)
  claim @borrows_nothing(result)

  // Every instant that ends is reported, once and in order.
  claim @reports_all_since(old self, result)
  claim @instants == old @instants + @ended_since(old self)

  // **Restart, Long enough, Exact count and No doubtful point,** of all the events so far.
  claim is_sound_history(@reported, @instants, @settings()) by {
    history.the_rules_give_true_points(@reported, @instants, @settings())
  }

  var sentences = List<Found>()
  used = @framer.push(bytes, (body, at) => read_into(edit sentences, body, at))
  events = @assemble(sentences)
  @catch_up(used)
  @schedule.count_from(used)
  events
}

// Ends the stream, and returns its last events. Call it when the port closes. The assembler is then
// as good as new, but keeps its latest target.
export fn Assembler.finish(edit self) -> List<Event> {
  claim terminates
  claim @is_fresh()
  claim @borrows_nothing(result)
  claim @reports_all_since(old self, result)
  claim is_sound_history(
    old @reported + result,
    old @instants + @ended_since(old self),
    @settings(),
  ) by {
    history.the_rules_give_true_points(
      old @reported + result,
      old @instants + @ended_since(old self),
      @settings(),
    )
  }

  var sentences = List<Found>()
  end = @framer.held_size()
  @framer.finish((body, at) => read_into(edit sentences, body, at))
  var events = @assemble(sentences)
  @catch_up(end)
  if @grouper.finish() is some(instant) { @report(instant, edit events) }
  @watcher.reset()
  @instants = proof_only([])
  @reported = proof_only([])
  events
}

// Returns how long the steady run has lasted, for a progress bar. It's 0 if there is no run, and it
// stops growing once it has reached the hold time.
export fn Assembler.held_ms(self) -> Int {
  spec lasted_ms = span_ms(run_of(@instants, @settings()))

  claim min(lasted_ms, @settings().limits.hold_ms) <= result <= lasted_ms

  @watcher.held_ms()
}

// A sentence, and the framer's offset of its `$`.
data Found { sentence: Sentence, at: Size }

fn read_into(edit sentences: List<Found>, body: [u8], at: Size) {
  if nmea.read(body) is some(sentence) { sentences.push(Found { sentence, at }) }
}

// Puts into effect the changes of target that came before the byte at this offset.
fn Assembler.catch_up(edit self, at: Size) {
  if @schedule.take_due(at) is some(change) { @grouper.retarget(change.target) }
}

fn Assembler.assemble(edit self, sentences: [Found]) -> List<Event> {
  claim identical(@reported, old @reported + result)
  claim @grouper.heard == old @grouper.heard + sentences.map(found => found.sentence)
  claim @borrows_nothing(result)
  claim @reports_all_since(old self, result)
  claim @instants == old @instants + @ended_since(old self)

  var events = List<Event>()
  for found in sentences {
    @catch_up(found.at)
    if @grouper.add(found.sentence) is some(instant) { @report(instant, edit events) }
  }

  events
}

fn Assembler.report(edit self, instant: Ended, edit events: List<Event>) {
  claim (old events).is_prefix_of(events)
  claim outcomes_in(events) == outcomes_in(old events) + [instant.outcome]
  claim every event in events[(old events).size..] {
    if event is :fix(fix) { instant.outcome == :fix(fix) }
  }

  claim identical(@reported, old @reported + events[(old events).size..])
  claim @instants == old @instants + [instant]

  match instant.outcome {
    :fix(fix) => events.push(:fix(fix))
    :incomplete(lack) => events.push(:incomplete(lack))
  }

  if instant.outcome is :fix(fix) and instant.aim.target is some(target) {
    is_usable = @watcher.limits.imprecision(fix) is none and not instant.is_in_doubt
    events.push(:guide(staking.guide(target, fix.position.place, is_usable)))
  }

  match @watcher.add(instant) {
    :steady => {}
    :restart(reason) => events.push(:restart(reason))
    :point(point) => {
      events.push(:point(point))
      if instant.aim.target is some(target) {
        events.push(:stake(staking.stake(target, point.place)))
      }
    }
  }

  @instants = proof_only(@instants + [instant])
  @reported = proof_only(@reported + events[(old events).size..])
}
