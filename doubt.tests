// Sends bad GSAs that can't be placed, which put the instants beside them in doubt. The plain cases
// come first, and then a model.

import ./src/crew { Crew, events_of, fixes_in, points_in, story }
import ./src/fake_receiver { Burst, Gsa, altitude_at, noon_ms, second, seconds }
import ./src/limits { Limits }
import ./src/nmea { Timed }
import ./survey { Event, Receiver, Settings }

// Good seconds, each sent as GGA, GSA, GST, GSA.
fn with_last_gsas(first: Int, last: Int) -> List<u8> {
  seconds(first, last, Burst { names: "GGA GSA GST GSA" })
}

// Its figures are unlike a good GSA's, so they would show in a fix.
const bad_gsa = Gsa { mode: 2, pdop: "9.90", hdop: "9.80", vdop: "1.00" }

test "a bad GSA that can't be placed restarts the run on both sides, and gets into no fix" {
  bad = each(bad_gsa, Gsa { ..bad_gsa, vdop: "" }).bytes()
  events = events_of(with_last_gsas(0, 1) + second(2) + bad + with_last_gsas(3, 10))
  expect story(events)
    == "0 1 2 doubtful_satellites 3 doubtful_satellites 4 5 6 7 8 9 [6 from 4 to 9] 10"

  expect fixes_in(events) == fixes_in(events_of(with_last_gsas(0, 10)))
}

test "a bad GSA that the opener places costs only its own instant" {
  stream = with_last_gsas(0, 1) + second(2) + bad_gsa.bytes() + with_last_gsas(3, 10)
  expect story(events_of(stream, Settings { receiver: Receiver { opener: :gga } }))
    == "0 1 2 few_satellites 3 4 5 6 7 8 [6 from 3 to 8] 9 10"
}

test "a last GSA that's over the PDOP limit costs the point, but not the next stream's" {
  (pdop, ending) = each(("4.00", "[6 from 0 to 5]"), ("4.01", "doubtful_satellites"))
  var crew = Crew.new()
  crew.push(with_last_gsas(0, 4) + second(5) + Gsa { pdop }.bytes())
  expect story(crew.finish()) == "0 1 2 3 4 5 {ending}"

  crew.push(with_last_gsas(6, 11))
  expect story(crew.finish()) == "6 7 8 9 10 11 [6 from 6 to 11]"
}

// ---- The model, which sends good and bad GSAs in every position, and loses sentences ----

const max_pdop = 250

// What a GSA says of the sky. An `unused` one lists no satellites.
table Sky    | gsa: Gsa                                       | pdop: Int    | is_bad: Bool {
  good       | Gsa { pdop: "1.10" }                           | 110          | false
  at_limit   | Gsa { pdop: "2.50", hdop: "9.9", vdop: "9.9" } | 250          | false
  over_limit | Gsa { pdop: "2.51" }                           | 251          | true
  flat       | Gsa { mode: 2, pdop: "1.20" }                  | 120          | true
  unreadable | Gsa { vdop: "" }                               | 0            | true
  unused     | Gsa { mode: 1, satellites: ",,,,,,,,,,,", pdop: "99.99" } | 0 | false
}

// The order of an instant's sentences, and the opener that may be set for it.
table Order  | names: Str            | opener: Timed? {
  between    | "GGA GSA GST"         | :gga
  last       | "GGA GST GSA"         | :gga
  also_last  | "GGA GSA GST GSA"     | :gga
  in_pairs   | "RMC GSA GSA GGA GST" | :rmc
  pair_last  | "GST GSA GGA GSA GSA" | :gst
  also_first | "GSA GGA GSA GST"     | none
}

// What can happen in one second. The number picks a GSA, and the bits of `Losses` pick sentences.
type Second = calm | odd(Sky, u8) | lossy(Sky, u8, Losses) | silent | moved | clock_lost(Sky)
type Losses = u8
type Seconds = List<Second> where it.size <= 12

type Said = timed(Timed) | gsa(Sky) | clockless

// A sentence that got through, and the second that it's really about.
data Line { second: Int, up_mm: Int, said: Said }

fn lines_of(seconds: [Second], order: Order) -> List<Line> {
  var lines = List<Line>(), up_mm = 0
  for second, happening in seconds {
    var all: List<Said> = order.names.words().map(name => {
      if Timed.from_name(name.lower_ascii()) is some(kind) { :timed(kind) } else { :gsa(:good) }
    })

    match happening {
      :calm => {}
      :odd(sky, pick) | :lossy(sky, pick, _) => {
        var at = Int(pick) % all.size
        while all[at] is not :gsa(_) { at = (at + 1) % all.size }
        all[at] = :gsa(sky)
      }

      :silent => all.clear()
      :moved => up_mm += 1000
      :clock_lost(sky) => all = [:clockless, :gsa(sky)]
    }

    for at, said in all {
      is_lost = happening is :lossy(_, _, losses) and (Int(losses) >> at) % 2 == 1
      if not is_lost { lines.push(Line { second, up_mm, said }) }
    }
  }

  lines
}

fn Line.bytes(self) -> List<u8> {
  burst = Burst { ms: @second * 1000, altitude: altitude_at(@up_mm) }
  match @said {
    :timed(kind) => Burst { ..burst, names: kind.name.upper_ascii() }.bytes()
    :gsa(sky) => sky.gsa.bytes()
    :clockless => Burst { names: "clockless_RMC" }.bytes()
  }
}

// The lines that the model takes for one instant.
data Group {
  first: Line,
  kinds: List<Timed> = [],
  skies: List<Sky> = [],
  is_in_doubt: Bool = false,
}

fn groups_of(lines: [Line], opener: Timed?) -> List<Group> {
  // First the instants, and how many had begun by each line.
  var groups = List<Group>(), begun = List<Int>()
  for line in lines {
    if line.said is not :gsa(_) and groups.last()?.first.second != line.second {
      groups.push(Group { first: line })
    }

    if line.said is :timed(kind) { groups[groups.size - 1].kinds.push(kind) }
    begun.push(groups.size)
  }

  // Then each GSA goes to the instant before it, or may put that one and the next in doubt.
  for at, line in lines {
    :gsa(sky) = line.said else continue
    before = lines[..at].last_where(other => other.said is not :gsa(_))
    after = lines[at..].first_where(other => other.said is not :gsa(_))
    is_placed = before is some(earlier)
      and earlier.said is :timed(_)
      and after is some(later)
      and later.said is :timed(kind)
      and (later.second == earlier.second
        or (later.second == earlier.second + 1 and opener == kind))

    for number, edit group in groups {
      if is_placed and sky != :unused and number == begun[at] - 1 { group.skies.push(sky) }
      if not is_placed and sky.is_bad and begun[at] - 1 <= number <= begun[at] {
        group.is_in_doubt = true
      }
    }
  }

  groups
}

// The story that's due with a hold of two seconds, and each fix's PDOP and whether it's 3D.
fn expected_story(groups: [Group]) -> (Text, List<(Int, Bool)>) {
  var told = List<Text>(), figures = List<(Int, Bool)>(), run = List<Line>()
  for group in groups {
    (line, skies) = (group.first, group.skies)
    lacks = [
      (line.said is :clockless, "no_time"),
      (not group.kinds.has(:gga), "no_position"),
      (not group.kinds.has(:gst), "no_accuracy"),
      (skies.is_empty() or skies.has(:unreadable), "no_satellites"),
    ]

    if lacks.first_where(lack => lack.0) is some((_, word)) {
      told.push(word)
    } else {
      told.push("{line.second}")
      figures.push((skies.map(sky => sky.pdop).max() else 0, not skies.has(:flat)))
    }

    faults = [
      (lacks.any(lack => lack.0), "incomplete"),
      (skies.has(:flat), "few_satellites"),
      (skies.has(:over_limit), "poor_geometry"),
      (group.is_in_doubt, "doubtful_satellites"),
    ]

    breaks = [
      (run.size > 0 and line.second != run[run.size - 1].second + 1, "gap"),
      (run.size > 0 and line.up_mm != run[0].up_mm, "moved"),
    ]

    if faults.first_where(fault => fault.0) is some((_, reason)) {
      told.push(reason)
      run.clear()
    } else if breaks.first_where(one => one.0) is some((_, reason)) {
      told.push(reason)
      run = [line]
    } else {
      run.push(line)
      if run.size == 3 { told.push("[3 from {run[0].second} to {line.second}]") }
    }
  }

  (told.join(" "), figures)
}

fn new_crew(opener: Timed?, hold_ms: Int) -> Crew {
  Crew.new(Settings { receiver: Receiver { opener }, limits: Limits { hold_ms, max_pdop } })
}

fn play(edit crew: Crew, lines: [Line]) -> List<Event> {
  crew.push(lines.flat_map(line => line.bytes()))
  crew.finish()
}

// This goes by what the receiver meant, and knows nothing of how a GSA is placed.
test "no point includes a second from which a bad GSA got through" (seconds: Seconds) {
  order = each(Order.all)
  lines = lines_of(seconds, order)
  var crew = new_crew(each(none, order.opener), 1000)
  points = points_in(play(edit crew, lines))
  for line in lines.filter(line => line.said is :gsa(sky) and sky.is_bad) {
    expect not points.any(point => point.start_ms <= noon_ms + line.second * 1000 <= point.end_ms)
  }
}

test "streams with bad GSAs and lost sentences agree with a plain model" (
  first: Seconds,
  next: Seconds,
) {
  order = each(Order.all)
  opener = each(none, order.opener)
  var crew = new_crew(opener, 2000)
  for lines in [lines_of(first, order), lines_of(next, order)] {
    events = play(edit crew, lines)
    figures = fixes_in(events).map(fix => (Int(fix.satellites.pdop), fix.satellites.is_3d))
    expect (story(events), figures) == expected_story(groups_of(lines, opener))
  }
}
