// Says, for the claims, which sentences a fix may be made from. Nothing here is built.

import ./daytime { Interval, TimeOfDay, elapsed_ms }
import ./nmea { Gga, Sentence, Stamped, Timed }
import ./reports { Accuracy, Dilution, Fix, Position, PrintedResolution, Satellites }

// The sentences from `start` up to, but not including, `end`.
pub spec data Stretch { start: Int, end: Int }

// Whether the fix is made from one stretch of the sentences, which is all of one instant.
pub spec fn is_unborrowed(
  fix: Fix,
  heard: [Sentence],
  interval_ms: Interval,
  opener: Timed?,
) -> Bool {
  any stretch: Stretch {
    is_fenced(stretch, fix.time_ms, heard, interval_ms, opener)
      and is_made_of(fix, heard[stretch.start..stretch.end])
  }
}

// Whether the stretch begins with this time, has no other, and either ends with it too or is
// followed at once by the next instant's opener.
pub spec fn is_fenced(
  stretch: Stretch,
  time: TimeOfDay,
  heard: [Sentence],
  interval_ms: Interval,
  opener: Timed?,
) -> Bool {
  (start, end) = (stretch.start, stretch.end)
  0 <= start < end <= heard.size
    and bears(heard[start], time)
    and (every at in start..end { bears(heard[at], time) or heard[at] is :satellites(_) })
    and (bears(heard[end - 1], time)
      or (end < heard.size and opens_next(heard[end], time, interval_ms, opener)))
}

pub spec fn bears(sentence: Sentence, time: TimeOfDay) -> Bool {
  sentence is :stamped(stamped) and stamped.time == time
}

pub spec fn opens_next(
  sentence: Sentence,
  time: TimeOfDay,
  interval_ms: Interval,
  opener: Timed?,
) -> Bool {
  :stamped(stamped) = sentence else return false
  opener == stamped.kind and 3 * interval_ms < 4 * elapsed_ms(time, stamped.time) <= 6 * interval_ms
}

pub spec fn is_made_of(fix: Fix, sentences: [Sentence]) -> Bool {
  agreed(positions_in(sentences)) == fix.position
    and agreed(accuracies_in(sentences)) == fix.accuracy
    and is_worst_of_gsas(fix.satellites, satellites_in(sentences))
}

pub spec fn positions_in(sentences: [Sentence]) -> [Position?] {
  sentences.flat_map(sentence => {
    if sentence is :stamped(stamped) and stamped.content is :position(report) {
      [report?.position]
    } else {
      []
    }
  })
}

pub spec fn ggas_in(sentences: [Sentence]) -> [Gga] {
  sentences.flat_map(sentence => {
    if sentence is :stamped(stamped) and stamped.content is :position(some(gga)) {
      [gga]
    } else {
      []
    }
  })
}

pub spec fn accuracies_in(sentences: [Sentence]) -> [Accuracy?] {
  sentences.flat_map(sentence => {
    if sentence is :stamped(stamped) and stamped.content is :accuracy(report) {
      [report]
    } else {
      []
    }
  })
}

pub spec fn satellites_in(sentences: [Sentence]) -> [Satellites?] {
  sentences.flat_map(sentence => if sentence is :satellites(report) { [report] } else { [] })
}

// What the reports all say. It's none if there are none, or one is blank, or two disagree.
pub spec fn agreed<T: Exact + Equal>(reports: [T?]) -> T? {
  if reports.size > 0 and (every report in reports { report == reports[0] }) {
    reports[0]
  } else {
    none
  }
}

// Whether each figure is the worst that any of the reports gave, and all could be read.
pub spec fn is_worst_of_gsas(figures: Satellites, reports: [Satellites?]) -> Bool {
  hides_nothing = every heard in reports {
    heard is some(report)
      and report.pdop <= figures.pdop
      and report.hdop <= figures.hdop
      and report.vdop <= figures.vdop
      and (report.is_3d or not figures.is_3d)
  }

  hides_nothing
    and (any report in reports { report?.pdop == figures.pdop })
    and (any report in reports { report?.hdop == figures.hdop })
    and (any report in reports { report?.vdop == figures.vdop })
    and (any report in reports { report?.is_3d == figures.is_3d })
}

// Whether each figure is the worst that any of the GGAs gave, or 0 if there were none.
pub spec fn are_worst_of_ggas(resolution: PrintedResolution, hdop: Size, ggas: [Gga]) -> Bool {
  is_largest(resolution.horizontal_mm, ggas.map(gga => gga.resolution.horizontal_mm))
    and is_largest(resolution.vertical_mm, ggas.map(gga => gga.resolution.vertical_mm))
    and is_largest(hdop, ggas.map(gga => gga.hdop))
}

spec fn is_largest(largest: Size, figures: [Size]) -> Bool {
  (every figure in figures { figure <= largest }) and (largest == 0 or figures.has(largest))
}

// Whether any of the satellite reports isn't 3D, has a PDOP over the limit, or can't be read.
pub spec fn has_bad_report(sentences: [Sentence], max_pdop: Dilution) -> Bool {
  any heard in satellites_in(sentences) {
    not (heard is some(report) and report.is_3d and report.pdop <= max_pdop)
  }
}

// What the library takes on trust about the receiver, for the sentences in a stretch.
// `true_ms[at]` is when the instant really was that the sentence `heard[at]` describes, by a clock
// that never wraps. Any number of sentences or whole instants may have been lost between two.
pub spec fn is_true_account(
  true_ms: [Int],
  stretch: Stretch,
  heard: [Sentence],
  interval_ms: Interval,
  opener: Timed?,
) -> Bool {
  true_ms.size == heard.size
    and 0 <= stretch.start
    and stretch.end <= heard.size
    and every earlier in stretch.start..stretch.end {
      every later in earlier + 1..stretch.end {
        apart_ms = true_ms[later] - true_ms[earlier]

        // Instants are sent in order, and the interval is about right.
        (apart_ms == 0 or 4 * apart_ms > 3 * interval_ms)
          // No satellite report comes before its own instant's opener.
          and (if heard[earlier] is :satellites(_)
              and heard[later] is :stamped(second)
              and opener == second.kind {
                apart_ms > 0
              })
          // Timestamps tell the truth, so no whole day or leap second goes by unheard.
          and (if heard[earlier] is :stamped(first) and heard[later] is :stamped(second) {
            apart_ms == elapsed_ms(first.time, second.time)
          })
      }
    }
}

// **No borrowing.** Every sentence in a fenced stretch, timed or not, really is about one instant.
// The receiver only has to behave from the start of the stretch to the sentence after it.
pub proof fn fenced_is_one_instant(
  stretch: Stretch,
  time: TimeOfDay,
  heard: [Sentence],
  interval_ms: Interval,
  opener: Timed?,
  true_ms: [Int],
) {
  require is_fenced(stretch, time, heard, interval_ms, opener)
  require is_true_account(
    true_ms,
    Stretch { ..stretch, end: min(stretch.end + 1, heard.size) },
    heard,
    interval_ms,
    opener,
  )

  claim every at in stretch.start..stretch.end { true_ms[at] == true_ms[stretch.start] }
}

// If a receiver's next opener closes an instant, then one that's two of its steps away can't. So an
// `interval_ms` that's long enough to risk borrowing places no last GSA while nothing is lost.
pub proof fn no_later_opener_passes_for_the_next(
  time: TimeOfDay,
  next: Stamped,
  later: Stamped,
  interval_ms: Interval,
  opener: Timed?,
) {
  require opens_next(:stamped(next), time, interval_ms, opener)
  require elapsed_ms(time, later.time) >= 2 * elapsed_ms(time, next.time)

  claim not opens_next(:stamped(later), time, interval_ms, opener)
}

// That trust isn't empty. A punctual receiver whose GSA comes last earns it, at midnight too.
pub proof fn punctual_is_true_account(heard: [Sentence], time: TimeOfDay, interval_ms: Interval) {
  require heard.size == 3 and bears(heard[0], time) and heard[1] is :satellites(_)

  claim if heard[2] is :stamped(next) and elapsed_ms(time, next.time) == interval_ms {
    (own, all) = (Stretch { start: 0, end: 2 }, Stretch { start: 0, end: 3 })
    is_fenced(own, time, heard, interval_ms, next.kind)
      and is_true_account([0, 0, interval_ms], all, heard, interval_ms, next.kind)
  }
}
