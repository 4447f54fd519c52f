import ./nmea { Content, Gga }
import ./reports { Place }

// Every report is marked with the number of its instant, so a borrowed one shows. The instants are
// a second apart, and the third is at midnight.
fn time_of(number: Int) -> TimeOfDay { (86_398_000 + number * 1000) % 86_400_000 }

fn fix_of(number: Int) -> Fix {
  place = Place { latitude_ndeg: number, longitude_ndeg: 0, altitude_mm: 0 }
  Fix {
    time_ms: time_of(number),
    position: Position { place, quality: :rtk_fixed, satellites_used: u8(number) },
    accuracy: Accuracy { north_mm: number + 1, east_mm: 1, up_mm: 1 },

    // One figure rises and one falls, so that taking the worst can't hide either neighbor.
    satellites: Satellites { is_3d: true, pdop: 100 + number, hdop: 100 - number, vdop: 100 },
  }
}

fn position_only(number: Int, satellites: Slot<Satellites> = :empty) -> Outcome {
  fix = fix_of(number)
  :position_only(PositionOnly { time_ms: fix.time_ms, position: fix.position, satellites })
}

fn stamped(kind: Timed, number: Int, content: Content) -> Sentence {
  :stamped(Stamped { kind, time: time_of(number), content })
}

fn gga_of(number: Int) -> Gga { Gga { position: fix_of(number).position } }
fn gga(number: Int) -> Sentence { stamped(:gga, number, :position(gga_of(number))) }
fn gst(number: Int) -> Sentence { stamped(:gst, number, :accuracy(fix_of(number).accuracy)) }
fn rmc(number: Int) -> Sentence { stamped(:rmc, number, :time_only) }
fn gsa(number: Int) -> Sentence { :satellites(fix_of(number).satellites) }

fn burst(order: Str, number: Int) -> List<Sentence> {
  order.words().map(name => match name {
    "GGA" => gga(number)
    "GST" => gst(number)
    "RMC" => rmc(number)
    else => gsa(number)
  })
}

fn outcomes(sentences: [Sentence], opener: Timed? = none) -> List<Outcome> {
  var grouper = Grouper.new(1000, opener, 400)
  var ended = sentences.filter_map(sentence => grouper.add(sentence))
  if grouper.finish() is some(last) { ended.push(last) }
  ended.map(instant => instant.outcome)
}

test "a satellite report between two sentences of one instant is that instant's" {
  order = each("GGA GSA GST", "GST GSA GSA GGA", "RMC GSA GGA GST", "GGA GST GSA RMC")
  expect outcomes(burst(order, 1) + burst(order, 2)) == [:fix(fix_of(1)), :fix(fix_of(2))]
}

test "a satellite report that ends an instant needs the next instant's opener" {
  sentences = burst("GGA GST GSA", 1) + burst("GGA GST GSA", 2)
  expect outcomes(sentences, :gga) == [:fix(fix_of(1)), :incomplete(:satellites)]
  expect outcomes(sentences) == [:incomplete(:satellites), :incomplete(:satellites)]
}

test "an instant doesn't get the next one's satellite report when the sentences between are lost" {
  expect outcomes([gga(1), gst(1), gsa(2), gst(2)], :gga)[0] == :incomplete(:satellites)
  expect outcomes([gga(1), gst(1), gsa(2), gga(3)], :gga)[0] == :incomplete(:satellites)
}

test "a position doesn't get another instant's accuracy" {
  expect outcomes(burst("GGA GSA GST", 1) + burst("GGA GSA RMC", 2) + [gst(3)])
    == [:fix(fix_of(1)), position_only(2, :filled(fix_of(2).satellites)), :incomplete(:position)]
}

test "a report may be repeated, but not contradicted" {
  complete = burst("GGA GSA GST", 1)
  expect outcomes(complete + complete) == [:fix(fix_of(1))]

  other_position = stamped(:gga, 1, :position(each(none, some(gga_of(2)))))
  expect outcomes(complete + [other_position] + complete) == [:incomplete(:position)]
  expect outcomes([other_position] + complete) == [:incomplete(:position)]

  other_accuracy = stamped(:gst, 1, :accuracy(fix_of(2).accuracy))
  expect outcomes(complete + [other_accuracy]) == [:incomplete(:accuracy)]
}

test "the worst of an instant's satellite reports count" {
  flat = Satellites { is_3d: false, pdop: 90, hdop: 300, vdop: 90 }
  worst = Satellites { is_3d: false, pdop: 101, hdop: 300, vdop: 100 }
  expect outcomes([gga(1), :satellites(flat), each(rmc(1), gsa(1)), gsa(1), gst(1)])
    == [:fix(Fix { ..fix_of(1), satellites: worst })]
}

test "a bad figure counts whichever report has it, and whatever comes between the reports" {
  good = fix_of(1).satellites
  bad = each(
    Satellites { ..good, is_3d: false },
    Satellites { ..good, pdop: 900 },
    Satellites { ..good, hdop: 900 },
    Satellites { ..good, vdop: 900 },
  )

  var sentences = burst(each("GGA GSA GSA GST", "GGA GSA RMC GSA GST"), 1)
  sentences.insert(each(1..sentences.size), :satellites(bad))
  expect outcomes(sentences) == [:fix(Fix { ..fix_of(1), satellites: bad })]
}

test "an unreadable satellite report spoils its own instant, and no other" {
  var sentences = burst(each("GGA GSA GSA GST", "GGA GSA RMC GSA GST", "GGA GST GSA"), 1)
  sentences.insert(each(1..=sentences.size), :satellites(none))
  expect outcomes(sentences + burst("GGA GSA GST", 2), :gga)
    == [:incomplete(:satellites), :fix(fix_of(2))]

  expect outcomes(burst("GGA GSA GST", 1) + [:satellites(none), gst(2)], :gga)[0] == :fix(fix_of(1))
}

test "a clockless sentence ends the instant, and vouches for nothing" {
  expect outcomes([gga(1), gst(1), gsa(1), :clockless, gsa(1), :clockless, gga(2)], :gga)
    == [:incomplete(:satellites), :incomplete(:time), :incomplete(:time), position_only(2)]
}

test "an instant with a position and no accuracy report keeps what it was told" {
  expect outcomes(burst(each("GGA", "RMC GGA GGA", "GGA GSA"), 1)) == [position_only(1)]
  expect outcomes(burst("RMC GSA GGA", 1)) == [position_only(1, :filled(fix_of(1).satellites))]
  expect outcomes([rmc(1), :satellites(none), gga(1)]) == [position_only(1, :spoiled)]
}

test "an instant with an accuracy report, or with no time or position, isn't position-only" {
  expect outcomes(burst("GGA GSA GST", 1)) == [:fix(fix_of(1))]
  expect outcomes(burst("GGA GST", 1)) == [:incomplete(:satellites)]
  expect outcomes(burst(each("GST", "RMC"), 1)) == [:incomplete(:position)]
  expect outcomes([gga(1), stamped(:gst, 1, :accuracy(none))]) == [:incomplete(:accuracy)]
  expect outcomes([gga(1), stamped(:gga, 1, :position(gga_of(2)))]) == [:incomplete(:position)]
  expect outcomes([stamped(:gga, 1, :position(none))]) == [:incomplete(:position)]
  expect outcomes([:clockless]) == [:incomplete(:time)]
}

// These are streams that the proof of no borrowing leaves out. Each is, sentence for sentence,
// what a receiver that had lost nothing could send. README.md has them under Limits.
test "a GSA is misplaced if a leap second's timed sentences, or a repeated opener, are lost" {
  last = each(1, 5)  // Instant 1 is at 23:59:59.
  stray = fix_of(9).satellites
  expect outcomes([gga(last), gst(last), :satellites(stray), gga(last + 1)], :gga)[0]
    == :fix(Fix { ..fix_of(last), satellites: stray })
}

test "whichever sentences of three instants are lost, no fix borrows a report" {
  set_time_limit(120s)
  (order, opener) = each(
    ("GGA GSA GST", Timed.gga),
    ("GGA GST GSA", Timed.gga),
    ("GST GSA GGA GSA", Timed.gst),
    ("RMC GSA GGA GST", Timed.rmc),
    ("RMC GGA GST GSA", Timed.rmc),
  )

  expect_no_borrowing(order, each(none, some(opener)))
}

test "no fix borrows a report when instants begin with an untimed sentence" {
  expect_no_borrowing(each("GSA GGA GST", "GSA GGA GSA GST"), none)
}

fn expect_no_borrowing(order: Str, opener: Timed?) {
  sent = burst(order, 1) + burst(order, 2) + burst(order, 3)
  truths: List<Outcome> = [:fix(fix_of(1)), :fix(fix_of(2)), :fix(fix_of(3))]
  for losses in 0..1 << sent.size {
    var heard = List<Sentence>()
    for at, sentence in sent {
      if (losses >> at) % 2 == 0 { heard.push(sentence) }
    }

    expect outcomes(heard, opener).all(outcome => outcome is not :fix(_) or truths.has(outcome))
  }
}
