// Groups sentences by the instant that they describe.
//
// A receiver sends one instant's sentences before any of the next one's. So a satellite report,
// which has no time, waits for the next timed sentence, and is dropped unless that proves whose it
// is. Going by the latest time alone would be wrong whenever an instant's first sentence was lost.
// If a report that's dropped is bad, it puts the instants on both sides of it in doubt.

must not panic

import ./daytime { Interval, TimeOfDay, is_surely_next }
import ./nmea { Sentence, Stamped, Timed }
import ./origin { Stretch, accuracies_in, agreed, are_worst_of_ggas, bears, ggas_in }
import ./origin { has_bad_report, is_fenced, is_made_of, is_unborrowed, is_worst_of_gsas }
import ./origin { opens_next, positions_in, satellites_in }
import ./reports { Accuracy, Dilution, Fix, Position, PrintedResolution, Satellites }
import ./staking { Accepted }

// What an instant lacks to be a fix. A report is lacking if it was lost, blank or impossible, or if
// the instant had two that disagree.
pub type Lack = time | position | accuracy | satellites

// What became of an instant. The caller is told that a position-only one lacks its accuracy.
pub type Outcome = fix(Fix) | position_only(PositionOnly) | incomplete(Lack)

// What's known of an instant that has a readable time and position, but no accuracy report at all.
pub data PositionOnly { time_ms: TimeOfDay, position: Position, satellites: Slot<Satellites> }

// The target that an instant began under. It's new if there was a set or a clear since the instant
// before it began.
pub data Aim { target: Accepted? = none, is_new: Bool = false }

// An instant that's over. It's in doubt if a bad satellite report that couldn't be placed came just
// before it or just after it.
pub data Ended {
  outcome: Outcome,
  is_in_doubt: Bool = false,
  aim: Aim = Aim {},

  // The worst that any of its GGAs had, since a better copy doesn't make up for one.
  resolution: PrintedResolution = PrintedResolution {},
  gga_hdop: Size = 0,
}

// What an instant has been told of one kind of report.
pub type Slot<T: Plain> = empty | filled(T) | spoiled

fn Slot.fill<T: Plain + Equal>(edit self, report: T?) {
  self = match (self, report) {
    (:empty, some(new)) => :filled(new)
    (:filled(earlier), some(new)) if earlier == new => :filled(new)
    else => :spoiled
  }
}

spec fn Slot.holds<T: Plain + Equal>(self, reports: [T?]) -> Bool {
  match self {
    :empty => reports.size == 0
    :filled(report) => agreed(reports) == report
    :spoiled => reports.size > 0 and agreed(reports) is none
  }
}

spec fn sums_up(slot: Slot<Satellites>, reports: [Satellites?]) -> Bool {
  match slot {
    :empty => reports.size == 0
    :filled(figures) => is_worst_of_gsas(figures, reports)
    :spoiled => any report in reports { report is none }
  }
}

// The satellite reports since the last timed sentence. Those that can't be placed are strays.
type Waiting {
  worst: Slot<Satellites> = :empty,
  sentences: ProofOnly<List<Sentence>> = proof_only([]),
}
  claim every sentence in @sentences { sentence is :satellites(_) }
  claim sums_up(@worst, satellites_in(@sentences))

fn Waiting.add(edit self, report: Satellites?) {
  claim @sentences == old @sentences + [Sentence.satellites(report)]

  @sentences = proof_only(@sentences + [Sentence.satellites(report)])
  @worst =
    worst_satellites(@worst, if report is some(figures) { :filled(figures) } else { :spoiled })
}

// Whether any of them would be a loss of precision for the instant that it's about.
fn Waiting.has_bad(self, max_pdop: Dilution) -> Bool {
  claim result == has_bad_report(@sentences, max_pdop)

  match @worst {
    :empty => false
    :filled(worst) => not worst.is_3d or worst.pdop > max_pdop
    :spoiled => true
  }
}

type Instant {
  time: TimeOfDay?,  // Each clockless sentence is an instant of its own, with no time.
  follows_bad_stray: Bool,
  aim: Aim,
  position: Slot<Position> = :empty,
  resolution: PrintedResolution = PrintedResolution {},
  gga_hdop: Size = 0,
  accuracy: Slot<Accuracy> = :empty,
  satellites: Slot<Satellites> = :empty,
  sentences: ProofOnly<List<Sentence>> = proof_only([]),
  strays: ProofOnly<List<Sentence>>,  // Those that came just before it.
}
  claim @position.holds(positions_in(@sentences))
  claim are_worst_of_ggas(@resolution, @gga_hdop, ggas_in(@sentences))
  claim @accuracy.holds(accuracies_in(@sentences))
  claim sums_up(@satellites, satellites_in(@sentences))

// Begins an instant with a sentence that's timed or clockless.
fn Instant.new(first: Sentence, aim: Aim, strays: Waiting, max_pdop: Dilution) -> Instant {
  var instant = Instant {
    time: if first is :stamped(stamped) { stamped.time } else { none },
    follows_bad_stray: strays.has_bad(max_pdop),
    aim,
    strays: strays.sentences,
  }

  if first is :stamped(stamped) { instant.add(stamped) }
  instant
}

fn Instant.add(edit self, stamped: Stamped) {
  claim @time == old @time and @sentences == old @sentences + [Sentence.stamped(stamped)]

  @sentences = proof_only(@sentences + [Sentence.stamped(stamped)])
  match stamped.content {
    :position(report) => {
      @position.fill(report?.position)
      if report is some(gga) {
        @resolution = worst_resolution(@resolution, gga.resolution)
        @gga_hdop = max(@gga_hdop, gga.hdop)
      }
    }

    :accuracy(accuracy) => @accuracy.fill(accuracy)
    :time_only => {}
  }
}

fn Instant.add_satellites(edit self, reports: Waiting) {
  claim @time == old @time and @sentences == old @sentences + reports.sentences

  @sentences = proof_only(@sentences + reports.sentences)
  @satellites = worst_satellites(@satellites, reports.worst)
}

// Whether the outcome is just what these sentences make. If it's incomplete, it names a report that
// they do lack, and they don't make a position-only instant.
spec fn is_outcome_of(outcome: Outcome, time: TimeOfDay?, sentences: [Sentence]) -> Bool {
  (position, accuracies) = (agreed(positions_in(sentences)), accuracies_in(sentences))
  is_position_only = time is not none and position is not none and accuracies.size == 0
  (outcome is :position_only(_)) == is_position_only and match outcome {
    :fix(fix) => time == fix.time_ms and is_made_of(fix, sentences)
    :position_only(only) => time == only.time_ms
      and position == only.position
      and sums_up(only.satellites, satellites_in(sentences))
    :incomplete(:time) => time is none
    :incomplete(:position) => position is none
    :incomplete(:accuracy) => agreed(accuracies) is none
    :incomplete(:satellites) => satellites_in(sentences).size == 0
      or any report in satellites_in(sentences) { report is none }
  }
}

fn Instant.outcome(self) -> Outcome {
  claim is_outcome_of(result, @time, @sentences)

  time_ms = @time else return :incomplete(:time)
  :filled(position) = @position else return :incomplete(:position)
  if @accuracy is :empty {
    return :position_only(PositionOnly { time_ms, position, satellites: @satellites })
  }

  :filled(accuracy) = @accuracy else return :incomplete(:accuracy)
  :filled(satellites) = @satellites else return :incomplete(:satellites)
  :fix(Fix { time_ms, position, accuracy, satellites })
}

// Whether the instant hides nothing that these sentences said.
spec fn is_account_of(ended: Ended, time: TimeOfDay?, sentences: [Sentence]) -> Bool {
  is_outcome_of(ended.outcome, time, sentences)
    and are_worst_of_ggas(ended.resolution, ended.gga_hdop, ggas_in(sentences))
}

fn Instant.end(self, strays: Waiting, max_pdop: Dilution) -> Ended {
  Ended {
    outcome: @outcome(),
    is_in_doubt: @follows_bad_stray or strays.has_bad(max_pdop),
    aim: @aim,
    resolution: @resolution,
    gga_hdop: @gga_hdop,
  }
}

fn worst_resolution(first: PrintedResolution, second: PrintedResolution) -> PrintedResolution {
  PrintedResolution {
    horizontal_mm: max(first.horizontal_mm, second.horizontal_mm),
    vertical_mm: max(first.vertical_mm, second.vertical_mm),
  }
}

// A receiver sends a satellite report for each constellation. They should have the same figures,
// and if they don't, the worst count. One that can't be read is worst of all.
fn worst_satellites(earlier: Slot<Satellites>, later: Slot<Satellites>) -> Slot<Satellites> {
  claim if earlier is :filled(first) and later is :filled(second) {
    sums_up(result, [first, second])
  }

  match (earlier, later) {
    (:empty, only) | (only, :empty) => only
    (:spoiled, _) | (_, :spoiled) => :spoiled
    (:filled(first), :filled(second)) => :filled(Satellites {
      is_3d: first.is_3d and second.is_3d,
      pdop: max(first.pdop, second.pdop),
      hdop: max(first.hdop, second.hdop),
      vdop: max(first.vdop, second.vdop),
    })
  }
}

pub type Grouper {
  pub readonly interval_ms: Interval,

  // The sentence that begins the next instant after a last satellite report, if that's known.
  pub readonly opener: Timed?,
  pub readonly max_pdop: Dilution,
  open: Instant? = none,
  waiting: Waiting = Waiting {},
  pub readonly next_aim: Aim = Aim {},  // That of the next instant to begin.
  pub readonly heard: ProofOnly<List<Sentence>> = proof_only([]),
  pub readonly given: ProofOnly<List<Ended>> = proof_only([]),
}
  claim @placed().start >= 0 and @waiting.sentences == @heard[@placed().end..]
  claim if @open is some(instant) { instant.sentences == @heard[@placed().start..@placed().end] }
  claim if @open?.time is some(time) { is_fenced(@placed(), time, @heard, @interval_ms, none) }
  claim if @open is some(instant) {
    instant.follows_bad_stray == has_bad_report(instant.strays, @max_pdop)
  }

// Where the open instant's sentences are in `heard`. The waiting reports follow them.
spec fn Grouper.placed(self) -> Stretch {
  end = @heard.size - @waiting.sentences.size
  Stretch { start: if @open is some(instant) { end - instant.sentences.size } else { end }, end }
}

// The satellite reports just before the open instant that couldn't be placed.
spec fn Grouper.strays(self) -> [Sentence] {
  if @open is some(instant) { instant.strays } else { [] }
}

pub spec fn Grouper.is_idle(self) -> Bool { @open is none and @waiting.worst is :empty }

spec fn listed(ended: Ended?) -> [Ended] {
  if ended is some(one) { [one] } else { [] }
}

pub fn Grouper.new(interval_ms: Interval, opener: Timed?, max_pdop: Dilution) -> Grouper {
  Grouper { interval_ms, opener, max_pdop }
}

// Sets or clears the target, for the instants that begin from now on.
pub fn Grouper.retarget(edit self, target: Accepted?) { @next_aim = Aim { target, is_new: true } }

// Returns the aim of an instant that's beginning.
fn take_aim(edit next: Aim) -> Aim { replace(edit next, Aim { target: next.target }) }

// Takes the next sentence, and returns what became of the instant that it ends, if it ends one.
pub fn Grouper.add(edit self, sentence: Sentence) -> Ended? {
  claim @heard == old @heard + [sentence] and @given == old @given + listed(result)

  // **No borrowing.**
  claim if result?.outcome is some(:fix(fix)) { is_unborrowed(fix, @heard, @interval_ms, @opener) }

  // An instant takes in every sentence until one has another time, or none that can be read.
  spec time = (old @open)?.time
  spec placed = (old self).placed()
  spec goes_on = sentence is :satellites(_) or (time is some(own) and bears(sentence, own))
  claim (result is none) == (goes_on or old @open is none)
  claim match sentence {
    :satellites(_) => @placed() == placed and @open == old @open
    :stamped(stamped) => @open?.time == stamped.time
      and @placed().start == (if goes_on { placed.start } else { (old @heard).size })
      and @placed().end == @heard.size
    :clockless => @open is some(instant) and instant.time is none
  }

  // It then gives a fix unless a report really is lacking. The satellite reports after its last
  // timed sentence count just when the next instant's opener follows them.
  spec is_closed = time is some(own) and opens_next(sentence, own, old @interval_ms, old @opener)
  spec end = if is_closed { (old @heard).size } else { placed.end }
  claim if result is some(ended) { is_account_of(ended, time, @heard[placed.start..end]) }

  // Otherwise they're strays. An instant is in doubt just when a stray on either side is bad.
  claim @strays() == if goes_on { (old self).strays() } else { (old @heard)[end..] }
  claim if result is some(ended) {
    ended.is_in_doubt
      == (has_bad_report((old self).strays(), @max_pdop) or has_bad_report(@strays(), @max_pdop))
  }

  // **One setting.** An instant keeps the aim that it began with, and only one is told of a change.
  claim @open?.aim == if goes_on { (old @open)?.aim } else { old @next_aim }
  claim @next_aim == Aim { ..old @next_aim, is_new: goes_on and old @next_aim.is_new }
  claim if result is some(ended) { (old @open)?.aim == ended.aim }

  @heard = proof_only(@heard + [sentence])
  if sentence is :satellites(report) {
    @waiting.add(report)
    return none
  }

  if sentence is :stamped(stamped) and edit @open is some(instant) and instant.time is some(own) {
    // The waiting reports are this instant's if the sentence is too, or if it's the very first
    // sentence of the very next one.
    is_own = stamped.time == own
    if is_own or (@opener == stamped.kind and is_surely_next(own, stamped.time, @interval_ms)) {
      instant.add_satellites(replace(edit @waiting, Waiting {}))
    }

    if is_own {
      instant.add(stamped)
      return none
    }
  }

  // The sentence begins the next instant, and any reports that are still waiting are strays.
  strays = replace(edit @waiting, Waiting {})
  ended = end_open(edit @open, strays, @max_pdop, edit @given)
  @open = Instant.new(sentence, take_aim(edit @next_aim), strays, @max_pdop)

  // This is the stretch that a fix is made from.
  prove if ended?.outcome is some(:fix(fix)) {
    is_fenced(Stretch { ..placed, end }, fix.time_ms, @heard, @interval_ms, @opener)
  }

  ended
}

// Ends the open instant. Nothing can now show whose the waiting reports are, so they're strays.
pub fn Grouper.finish(edit self) -> Ended? {
  spec placed = (old self).placed()

  claim @heard == old @heard and @given == old @given + listed(result) and @is_idle()
  claim if result?.outcome is some(:fix(fix)) { is_unborrowed(fix, @heard, @interval_ms, @opener) }
  claim (result is none) == (old @open is none)
  claim result?.aim == (old @open)?.aim and @next_aim == old @next_aim
  claim if result is some(ended) {
    is_account_of(ended, (old @open)?.time, @heard[placed.start..placed.end])
  }

  claim if result is some(ended) {
    ended.is_in_doubt
      == (has_bad_report((old self).strays(), @max_pdop)
        or has_bad_report(@heard[placed.end..], @max_pdop))
  }

  end_open(edit @open, replace(edit @waiting, Waiting {}), @max_pdop, edit @given)
}

// Ends the open instant, if there is one, with these strays just after it.
fn end_open(
  edit open: Instant?,
  strays: Waiting,
  max_pdop: Dilution,
  edit given: ProofOnly<List<Ended>>,
) -> Ended? {
  ended = (try open.take()).end(strays, max_pdop)
  given = proof_only(given + [ended])
  ended
}
