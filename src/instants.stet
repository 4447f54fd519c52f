// Groups sentences by the instant that they describe.
//
// A receiver sends one instant's sentences before any of the next one's. So a satellite report,
// which has no time, waits for the next timed sentence, and is dropped unless that proves whose it
// is. Going by the latest time alone would be wrong whenever an instant's first sentence was lost.
// If a report that's dropped is bad, it puts the instants on both sides of it in doubt.

must not panic

import ./daytime { Interval, TimeOfDay, is_surely_next }
import ./nmea { Sentence, Stamped, Timed }
import ./origin { Stretch, accuracies_in, agreed, are_worst_of_ggas, bears, ggas_in }
import ./origin { has_bad_report, is_fenced, is_made_of, is_unborrowed, is_worst_of_gsas }
import ./origin { opens_next, positions_in, satellites_in }
import ./reports { Accuracy, Dilution, Fix, Position, PrintedResolution, Satellites }
import ./staking { Accepted }

// What an instant lacks to be a fix. A report is lacking if it was lost, blank or impossible, or if
// the instant had two that disagree.
pub type Lack = time | position | accuracy | satellites

// What became of an instant. The caller is told that a position-only one lacks its accuracy.
pub type Outcome = fix(Fix) | position_only(PositionOnly) | incomplete(Lack)

// What's known of an instant that has a readable time and position, but no accuracy report at all.
pub data PositionOnly { time_ms: TimeOfDay, position: Position, satellites: Slot<Satellites> }

// The target that an instant began under. It's new if there was a set or a clear since the instant
// before it began.
pub data Aim { target: Accepted? = none, is_new: Bool = false }

// An instant that's over. It's in doubt if a bad satellite report that couldn't be placed came just
// before it or just after it.
pub data Ended {
  outcome: Outcome,
  is_in_doubt: Bool = false,
  aim: Aim = Aim {},

  // The worst that any of its GGAs had, since a better copy doesn't make up for one.
  resolution: PrintedResolution = PrintedResolution {},
  gga_hdop: Size = 0,
}

// What an instant has been told of one kind of report.
pub type Slot<T: Plain> = empty | filled(T) | spoiled

fn Slot.fill<T: Plain + Equal>(edit self, report: T?) {
  self = match (self, report) {
    (:empty, some(new)) => :filled(new)
    (:filled(earlier), some(new)) if earlier == new => :filled(new)
    else => :spoiled
  }
}

spec fn Slot.holds<T: Plain + Equal>(self, reports: [T?]) -> Bool {
  match self {
    :empty => reports.size == 0
    :filled(report) => agreed(reports) == report
    :spoiled => reports.size > 0 and agreed(reports) is none
  }
}

spec fn sums_up(slot: Slot<Satellites>, reports: [Satellites?]) -> Bool {
  match slot {
    :empty => reports.size == 0
    :filled(figures) => is_worst_of_gsas(figures, reports)
    :spoiled => any report in reports { report is none }
  }
}

type Instant {
  time: TimeOfDay?,  // Each clockless sentence is an instant of its own, with no time.
  follows_bad_stray: Bool,
  aim: Aim,
  position: Slot<Position> = :empty,
  resolution: PrintedResolution = PrintedResolution {},
  gga_hdop: Size = 0,
  accuracy: Slot<Accuracy> = :empty,
  satellites: Slot<Satellites> = :empty,
  sentences: ProofOnly<List<Sentence>> = proof_only([]),
}
  claim @position.holds(positions_in(@sentences))
  claim are_worst_of_ggas(@resolution, @gga_hdop, ggas_in(@sentences))
  claim @accuracy.holds(accuracies_in(@sentences))
  claim sums_up(@satellites, satellites_in(@sentences))

fn Instant.add(edit self, stamped: Stamped) {
  claim @time == old @time and @sentences == old @sentences + [Sentence.stamped(stamped)]

  @sentences = proof_only(@sentences + [Sentence.stamped(stamped)])
  match stamped.content {
    :position(report) => {
      @position.fill(report?.position)
      if report is some(gga) {
        @resolution = worst_resolution(@resolution, gga.resolution)
        @gga_hdop = max(@gga_hdop, gga.hdop)
      }
    }

    :accuracy(accuracy) => @accuracy.fill(accuracy)
    :time_only => {}
  }
}

// `worst` sums up the satellite reports in `untimed`.
fn Instant.add_satellites(edit self, worst: Slot<Satellites>, untimed: ProofOnly<List<Sentence>>) {
  proved require every sentence in untimed { sentence is :satellites(_) }
  proved require sums_up(worst, satellites_in(untimed))
  claim @time == old @time and @sentences == old @sentences + untimed

  @sentences = proof_only(@sentences + untimed)
  @satellites = worst_satellites(@satellites, worst)
}

// Whether the outcome is just what these sentences make. If it's incomplete, it names a report that
// they do lack, and they don't make a position-only instant.
spec fn is_outcome_of(outcome: Outcome, time: TimeOfDay?, sentences: [Sentence]) -> Bool {
  (position, accuracies) = (agreed(positions_in(sentences)), accuracies_in(sentences))
  is_position_only = time is not none and position is not none and accuracies.size == 0
  (outcome is :position_only(_)) == is_position_only and match outcome {
    :fix(fix) => time == fix.time_ms and is_made_of(fix, sentences)
    :position_only(only) => time == only.time_ms
      and position == only.position
      and sums_up(only.satellites, satellites_in(sentences))
    :incomplete(:time) => time is none
    :incomplete(:position) => position is none
    :incomplete(:accuracy) => agreed(accuracies) is none
    :incomplete(:satellites) => satellites_in(sentences).size == 0
      or any report in satellites_in(sentences) { report is none }
  }
}

fn Instant.outcome(self) -> Outcome {
  claim is_outcome_of(result, @time, @sentences)

  time_ms = @time else return :incomplete(:time)
  :filled(position) = @position else return :incomplete(:position)
  if @accuracy is :empty {
    return :position_only(PositionOnly { time_ms, position, satellites: @satellites })
  }

  :filled(accuracy) = @accuracy else return :incomplete(:accuracy)
  :filled(satellites) = @satellites else return :incomplete(:satellites)
  :fix(Fix { time_ms, position, accuracy, satellites })
}

// Whether the instant hides nothing that these sentences said.
spec fn is_account_of(ended: Ended, time: TimeOfDay?, sentences: [Sentence]) -> Bool {
  is_outcome_of(ended.outcome, time, sentences)
    and are_worst_of_ggas(ended.resolution, ended.gga_hdop, ggas_in(sentences))
}

fn Instant.end(self, precedes_bad_stray: Bool) -> Ended {
  Ended {
    outcome: @outcome(),
    is_in_doubt: @follows_bad_stray or precedes_bad_stray,
    aim: @aim,
    resolution: @resolution,
    gga_hdop: @gga_hdop,
  }
}

fn worst_resolution(first: PrintedResolution, second: PrintedResolution) -> PrintedResolution {
  PrintedResolution {
    horizontal_mm: max(first.horizontal_mm, second.horizontal_mm),
    vertical_mm: max(first.vertical_mm, second.vertical_mm),
  }
}

// A receiver sends a satellite report for each constellation. They should have the same figures,
// and if they don't, the worst count. One that can't be read is worst of all.
fn worst_satellites(earlier: Slot<Satellites>, later: Slot<Satellites>) -> Slot<Satellites> {
  claim if earlier is :filled(first) and later is :filled(second) {
    sums_up(result, [first, second])
  }

  match (earlier, later) {
    (:empty, only) | (only, :empty) => only
    (:spoiled, _) | (_, :spoiled) => :spoiled
    (:filled(first), :filled(second)) => :filled(Satellites {
      is_3d: first.is_3d and second.is_3d,
      pdop: max(first.pdop, second.pdop),
      hdop: max(first.hdop, second.hdop),
      vdop: max(first.vdop, second.vdop),
    })
  }
}

pub type Grouper {
  pub readonly interval_ms: Interval,

  // The sentence that begins the next instant after a last satellite report, if that's known.
  pub readonly opener: Timed?,
  pub readonly max_pdop: Dilution,
  open: Instant? = none,
  waiting: Slot<Satellites> = :empty,   // The satellite reports since the last timed sentence.
  pub readonly next_aim: Aim = Aim {},  // That of the next instant to begin.
  pub readonly heard: ProofOnly<List<Sentence>> = proof_only([]),
  pub readonly given: ProofOnly<List<Ended>> = proof_only([]),

  // Where the open instant's sentences are in `heard`. The waiting reports follow them.
  placed: ProofOnly<Stretch> = proof_only(Stretch { start: 0, end: 0 }),

  // The satellite reports just before the open instant that couldn't be placed.
  strays: ProofOnly<List<Sentence>> = proof_only([]),
}
  claim 0 <= @placed.start <= @placed.end <= @heard.size
  claim every at in @placed.end..@heard.size { @heard[at] is :satellites(_) }
  claim sums_up(@waiting, satellites_in(@heard[@placed.end..]))
  claim if @open is some(instant) { instant.sentences == @heard[@placed.start..@placed.end] }
  claim if @open?.time is some(time) { is_fenced(@placed, time, @heard, @interval_ms, none) }
  claim if @open is some(instant) {
    instant.follows_bad_stray == has_bad_report(@strays, @max_pdop)
  }

pub spec fn Grouper.is_idle(self) -> Bool { @open is none and @waiting is :empty }

spec fn listed(ended: Ended?) -> [Ended] {
  if ended is some(one) { [one] } else { [] }
}

pub fn Grouper.new(interval_ms: Interval, opener: Timed?, max_pdop: Dilution) -> Grouper {
  Grouper { interval_ms, opener, max_pdop }
}

// Sets or clears the target, for the instants that begin from now on.
pub fn Grouper.retarget(edit self, target: Accepted?) { @next_aim = Aim { target, is_new: true } }

// Returns the aim of an instant that's beginning.
fn take_aim(edit next: Aim) -> Aim { replace(edit next, Aim { target: next.target }) }

// Takes the next sentence, and returns what became of the instant that it ends, if it ends one.
pub fn Grouper.add(edit self, sentence: Sentence) -> Ended? {
  claim @heard == old @heard + [sentence] and @given == old @given + listed(result)

  // **No borrowing.**
  claim if result?.outcome is some(:fix(fix)) { is_unborrowed(fix, @heard, @interval_ms, @opener) }

  // An instant takes in every sentence until one has another time, or none that can be read.
  spec time = (old @open)?.time
  spec goes_on = sentence is :satellites(_) or (time is some(own) and bears(sentence, own))
  claim (result is none) == (goes_on or old @open is none)
  claim match sentence {
    :satellites(_) => @placed == old @placed and @open == old @open
    :stamped(stamped) => @open?.time == stamped.time
      and @placed.start == (if goes_on { (old @placed).start } else { (old @heard).size })
      and @placed.end == @heard.size
    :clockless => @open is some(instant) and instant.time is none
  }

  // It then gives a fix unless a report really is lacking. The satellite reports after its last
  // timed sentence count just when the next instant's opener follows them.
  spec is_closed = time is some(own) and opens_next(sentence, own, old @interval_ms, old @opener)
  spec end = if is_closed { (old @heard).size } else { (old @placed).end }
  claim if result is some(ended) { is_account_of(ended, time, @heard[(old @placed).start..end]) }

  // Otherwise they're strays. An instant is in doubt just when a stray on either side is bad.
  claim @strays == if goes_on { old @strays } else { (old @heard)[end..] }
  claim if result is some(ended) {
    ended.is_in_doubt
      == (has_bad_report(old @strays, @max_pdop) or has_bad_report(@strays, @max_pdop))
  }

  // **One setting.** An instant keeps the aim that it began with, and only one is told of a change.
  claim @open?.aim == if goes_on { (old @open)?.aim } else { old @next_aim }
  claim @next_aim == Aim { ..old @next_aim, is_new: goes_on and old @next_aim.is_new }
  claim if result is some(ended) { (old @open)?.aim == ended.aim }

  match sentence {
    :stamped(stamped) => @add_stamped(stamped)
    :satellites(satellites) => {
      @heard = proof_only(@heard + [sentence])
      @waiting = worst_satellites(
        @waiting,
        if satellites is some(report) { :filled(report) } else { :spoiled },
      )
      none
    }

    :clockless => {
      follows_bad_stray = @is_waiting_bad()
      spec strays = @heard[@placed.end..]
      ended = @finish()
      @heard = proof_only(@heard + [sentence])
      @placed = proof_only(Stretch { start: @heard.size, end: @heard.size })
      @strays = proof_only(strays)
      @open = Instant { time: none, follows_bad_stray, aim: take_aim(edit @next_aim) }
      ended
    }
  }
}

// Ends the open instant. Nothing can now show whose the waiting reports are, so they're strays.
pub fn Grouper.finish(edit self) -> Ended? {
  spec placed = old @placed

  claim @heard == old @heard and @given == old @given + listed(result) and @is_idle()
  claim if result?.outcome is some(:fix(fix)) { is_unborrowed(fix, @heard, @interval_ms, @opener) }
  claim (result is none) == (old @open is none)
  claim result?.aim == (old @open)?.aim and @next_aim == old @next_aim
  claim if result is some(ended) {
    is_account_of(ended, (old @open)?.time, @heard[placed.start..placed.end])
  }

  claim if result is some(ended) {
    ended.is_in_doubt
      == (has_bad_report(old @strays, @max_pdop) or has_bad_report(@heard[placed.end..], @max_pdop))
  }

  has_bad_stray = @is_waiting_bad()
  @placed = proof_only(Stretch { start: @heard.size, end: @heard.size })
  @waiting = :empty
  ended = (try @open.take()).end(has_bad_stray)
  @given = proof_only(@given + [ended])
  ended
}

fn Grouper.add_stamped(edit self, stamped: Stamped) -> Ended? {
  claim if result?.outcome is some(:fix(fix)) { is_unborrowed(fix, @heard, @interval_ms, @opener) }

  is_vouched_for = @vouches_for_waiting(stamped)
  has_bad_stray = not is_vouched_for and @is_waiting_bad()
  waiting = replace(edit @waiting, :empty)
  spec untimed = @heard[@placed.end..]
  @heard = proof_only(@heard + [Sentence.stamped(stamped)])
  if edit @open is some(instant) {
    if is_vouched_for { instant.add_satellites(waiting, proof_only(untimed)) }
    if instant.time == stamped.time {
      @placed = proof_only(Stretch { start: @placed.start, end: @heard.size })
      instant.add(stamped)
      return none
    }
  }

  ended = @open.map(last => last.end(has_bad_stray))
  spec stretch = Stretch {
    ..@placed,
    end: if is_vouched_for { @heard.size - 1 } else { @placed.end },
  }

  prove if ended?.outcome is some(:fix(fix)) {
    is_fenced(stretch, fix.time_ms, @heard, @interval_ms, @opener)
  }

  var instant = Instant {
    time: stamped.time,
    follows_bad_stray: has_bad_stray,
    aim: take_aim(edit @next_aim),
  }

  instant.add(stamped)
  @placed = proof_only(Stretch { start: @heard.size - 1, end: @heard.size })
  @strays = proof_only(if is_vouched_for { [] } else { untimed })
  @given = proof_only(@given + listed(ended))
  @open = instant
  ended
}

// Whether any of the waiting reports would be a loss of precision for the instant that it's about.
fn Grouper.is_waiting_bad(self) -> Bool {
  claim result == has_bad_report(@heard[@placed.end..], @max_pdop)

  match @waiting {
    :empty => false
    :filled(worst) => not worst.is_3d or worst.pdop > @max_pdop
    :spoiled => true
  }
}

// Whether this sentence shows that all that came just before it was about the open instant. It does
// if it's about that instant too, or if it's the very first sentence of the very next one.
fn Grouper.vouches_for_waiting(self, stamped: Stamped) -> Bool {
  time = @open?.time else return false
  stamped.time == time
    or (@opener == stamped.kind and is_surely_next(time, stamped.time, @interval_ms))
}
