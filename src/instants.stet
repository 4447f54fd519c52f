// Groups sentences by the instant that they describe.
//
// A receiver sends one instant's sentences before any of the next one's. So a satellite report,
// which has no time, waits for the next timed sentence, and is dropped unless that proves whose it
// is. Going by the latest time alone would be wrong whenever an instant's first sentence was lost.

must not panic

import ./daytime { Interval, TimeOfDay, is_next }
import ./nmea { Content, Sentence, Stamped, Timed }
import ./origin { is_worst_of }
import ./reports { Accuracy, Fix, Position, Satellites }

// What an instant lacks to be a fix. A report is lacking if it was lost, blank or impossible, or if
// the instant had two that disagree.
pub type Lack = time | position | accuracy | satellites

// What became of an instant.
pub type Outcome = fix(Fix) | incomplete(Lack)

// A report that each instant has one of.
type Slot<T: Plain> = empty | filled(T) | spoiled

fn Slot.fill<T: Plain + Equal>(edit self, report: T?) {
  self = match (self, report) {
    (:empty, some(new)) => :filled(new)
    (:filled(earlier), some(new)) if earlier == new => :filled(new)
    else => :spoiled
  }
}

type Instant {
  time: TimeOfDay?,  // Each clockless sentence is an instant of its own, with no time.
  position: Slot<Position> = :empty,
  accuracy: Slot<Accuracy> = :empty,
  satellites: Satellites? = none,
}

fn Instant.add(edit self, stamped: Stamped) {
  match stamped.content {
    :position(position) => @position.fill(position)
    :accuracy(accuracy) => @accuracy.fill(accuracy)
    :time_only => {}
  }
}

fn Instant.outcome(self) -> Outcome {
  time_ms = @time else return :incomplete(:time)
  :filled(position) = @position else return :incomplete(:position)
  :filled(accuracy) = @accuracy else return :incomplete(:accuracy)
  satellites = @satellites else return :incomplete(:satellites)
  :fix(Fix { time_ms, position, accuracy, satellites })
}

// A receiver sends a satellite report for each constellation. They should have the same figures,
// and if they don't, the worst count.
fn worst_of(earlier: Satellites?, later: Satellites) -> Satellites {
  claim is_worst_of(result, if earlier is some(report) { [report, later] } else { [later] })

  first = earlier else return later

  Satellites {
    is_3d: first.is_3d and later.is_3d,
    pdop: max(first.pdop, later.pdop),
    hdop: max(first.hdop, later.hdop),
    vdop: max(first.vdop, later.vdop),
  }
}

pub type Grouper {
  pub readonly interval_ms: Interval,

  // The sentence that the receiver begins each instant with, if that's known.
  pub readonly opener: Timed?,
  open: Instant? = none,
  waiting: Satellites? = none,  // The satellite reports since the last timed sentence.
  heard: ProofOnly<List<Sentence>> = proof_only([]),
}
  claim if @open is some(instant) { is_backed_by(instant, @heard) }

// Whether one of the sentences gave this content together with this time.
spec fn was_said(heard: [Sentence], time: TimeOfDay?, content: Content) -> Bool {
  any sentence in heard {
    sentence is :stamped(stamped) and time == stamped.time and content == stamped.content
  }
}

spec fn is_backed_by(instant: Instant, heard: [Sentence]) -> Bool {
  (if instant.position is :filled(position) { was_said(heard, instant.time, :position(position)) })
    and (if instant.accuracy is :filled(accuracy) {
      was_said(heard, instant.time, :accuracy(accuracy))
    })
}

spec fn is_coherent(fix: Fix, heard: [Sentence]) -> Bool {
  was_said(heard, fix.time_ms, :position(fix.position))
    and was_said(heard, fix.time_ms, :accuracy(fix.accuracy))
}

pub fn Grouper.new(interval_ms: Interval, opener: Timed?) -> Grouper {
  Grouper { interval_ms, opener }
}

// Takes the next sentence, and returns what became of the instant that it ends, if it ends one.
pub fn Grouper.add(edit self, sentence: Sentence) -> Outcome? {
  claim @heard == old @heard + [sentence]

  // **No borrowing.** A fix's position, quality rating and accuracy all came with the fix's time.
  claim if result is some(:fix(fix)) { is_coherent(fix, @heard) }

  // A satellite report stops waiting at the next timed sentence, and never joins a later instant.
  claim if sentence is not :satellites(_) { @waiting is none }
  claim if result is not none or old @open is none { @open?.satellites is none }

  // It joins the open instant just when that sentence vouches for it.
  claim if old @open is some(before) {
    after = if result is some(:fix(fix)) { some(fix.satellites) } else { @open?.satellites }
    if result is not some(:incomplete(_)) {
      if sentence is :stamped(stamped)
          and (old self).vouches_for_waiting(stamped)
          and old @waiting is some(report) {
        after == worst_of(before.satellites, report)
      } else {
        after == before.satellites
      }
    }
  }

  // An instant that has all three reports is never passed over.
  claim if old @open is some(before) and before.outcome() is :fix(_) {
    if sentence is :stamped(stamped) and before.time != stamped.time { result is some(:fix(_)) }
  }

  @heard = proof_only(@heard + [sentence])
  match sentence {
    :stamped(stamped) => @add_stamped(stamped)
    :satellites(satellites) => {
      @waiting = worst_of(@waiting, satellites)
      none
    }

    :clockless => {
      ended = @finish()
      @open = Instant { time: none }
      ended
    }
  }
}

// Ends the open instant. Nothing can now show whose the waiting reports are, so they're dropped.
pub fn Grouper.finish(edit self) -> Outcome? {
  claim if result is some(:fix(fix)) { is_coherent(fix, @heard) }
  claim if old @open is some(instant) { result == instant.outcome() } else { result is none }
  claim @open is none and @waiting is none

  @waiting = none
  (try @open.take()).outcome()
}

fn Grouper.add_stamped(edit self, stamped: Stamped) -> Outcome? {
  proved require was_said(@heard, stamped.time, stamped.content)

  is_vouched_for = @vouches_for_waiting(stamped)
  waiting = @waiting.take()
  if edit @open is some(instant) {
    if is_vouched_for and waiting is some(satellites) {
      instant.satellites = worst_of(instant.satellites, satellites)
    }

    if instant.time == stamped.time {
      instant.add(stamped)
      return none
    }
  }

  ended = @finish()
  var instant = Instant { time: stamped.time }
  instant.add(stamped)
  @open = instant
  ended
}

// Whether this sentence shows that all that came just before it was about the open instant. It does
// if it's about that instant too, or if it's the very first sentence of the very next one.
fn Grouper.vouches_for_waiting(self, stamped: Stamped) -> Bool {
  time = @open?.time else return false
  stamped.time == time or (@opener == stamped.kind and is_next(time, stamped.time, @interval_ms))
}
