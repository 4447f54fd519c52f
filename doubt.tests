// Sends good and bad GSAs in every position, over a line that loses sentences, and checks what
// they do to the run.

import ./src/limits { Limits }
import ./src/nmea { Timed }
import ./src/wire { sentence }
import ./survey { Assembler, Event, Receiver, Settings }

const max_pdop = 250

// What a GSA says. An `unused` one lists no satellites.
table Gsa    | fields: Str                       | pdop: Int | is_bad: Bool {
  good       | "3,02,05,,,,,,,,,,,1.10,0.6,0.9"  | 110       | false
  at_limit   | "3,02,05,,,,,,,,,,,2.50,9.9,9.9"  | 250       | false
  over_limit | "3,02,05,,,,,,,,,,,2.51,0.6,0.9"  | 251       | true
  flat       | "2,02,05,,,,,,,,,,,1.20,0.6,0.9"  | 120       | true
  unreadable | "3,02,05,,,,,,,,,,,1.10,0.6,"     | 0         | true
  unused     | "1,,,,,,,,,,,,,99.99,99.99,99.99" | 0         | false
}

// The order of an instant's sentences, and the opener that may be set for it.
table Order  | names: Str            | opener: Timed? {
  between    | "GGA GSA GST"         | :gga
  last       | "GGA GST GSA"         | :gga
  also_last  | "GGA GSA GST GSA"     | :gga
  in_pairs   | "RMC GSA GSA GGA GST" | :rmc
  pair_last  | "GST GSA GGA GSA GSA" | :gst
  also_first | "GSA GGA GSA GST"     | none
}

// What can happen in one second. The number picks a GSA, and the bits of `Losses` pick sentences.
type Second = calm | odd(Gsa, u8) | lossy(Gsa, u8, Losses) | silent | moved | clock_lost(Gsa)
type Losses = u8
type Seconds = List<Second> where it.size <= 12

type Said = timed(Timed) | gsa(Gsa) | clockless

// A sentence that got through, and the second that it's really about.
data Line { second: Int, altitude: Int, said: Said }

fn lines_of(seconds: [Second], order: Order) -> List<Line> {
  var lines = List<Line>(), altitude = 1
  for second, happening in seconds {
    var all: List<Said> = order.names.words().map(name => {
      if Timed.from_name(name.lower_ascii()) is some(kind) { :timed(kind) } else { :gsa(:good) }
    })

    match happening {
      :calm => {}
      :odd(gsa, pick) | :lossy(gsa, pick, _) => {
        var at = Int(pick) % all.size
        while all[at] is not :gsa(_) { at = (at + 1) % all.size }
        all[at] = :gsa(gsa)
      }

      :silent => all.clear()
      :moved => altitude += 1
      :clock_lost(gsa) => all = [:clockless, :gsa(gsa)]
    }

    for at, said in all {
      is_lost = happening is :lossy(_, _, losses) and (Int(losses) >> at) % 2 == 1
      if not is_lost { lines.push(Line { second, altitude, said }) }
    }
  }

  lines
}

fn bytes_of(line: Line) -> List<u8> {
  time = line.second.zero_pad(6)
  sentence(match line.said {
    :timed(:gga) => "GNGGA,{time},3944.35000,N,10459.41000,W,4,12,0.6,{line.altitude}.00,M,,M,,"
    :timed(:gst) => "GNGST,{time},9,,,,0.008,0.008,0.012"
    :timed(_) => "GNRMC,{time},A"
    :gsa(gsa) => "GNGSA,A,{gsa.fields}"
    :clockless => "GNRMC,,V"
  })
}

data Instant {
  first: Line,
  kinds: List<Timed> = [],
  gsas: List<Gsa> = [],
  is_in_doubt: Bool = false,
}

fn instants_of(lines: [Line], opener: Timed?) -> List<Instant> {
  // First the instants, and how many had begun by each line.
  var instants = List<Instant>(), begun = List<Int>()
  for line in lines {
    if line.said is not :gsa(_) and instants.last()?.first.second != line.second {
      instants.push(Instant { first: line })
    }

    if line.said is :timed(kind) { instants[instants.size - 1].kinds.push(kind) }
    begun.push(instants.size)
  }

  // Then each GSA goes to the instant before it, or may put that one and the next in doubt.
  for at, line in lines {
    :gsa(gsa) = line.said else continue
    before = lines[..at].last_where(other => other.said is not :gsa(_))
    after = lines[at..].first_where(other => other.said is not :gsa(_))
    is_placed = before is some(earlier)
      and earlier.said is :timed(_)
      and after is some(later)
      and later.said is :timed(kind)
      and (later.second == earlier.second
        or (later.second == earlier.second + 1 and opener == kind))

    for number, edit instant in instants {
      if is_placed and gsa != :unused and number == begun[at] - 1 { instant.gsas.push(gsa) }
      if not is_placed and gsa.is_bad and begun[at] - 1 <= number <= begun[at] {
        instant.is_in_doubt = true
      }
    }
  }

  instants
}

// The events that are due with a hold of two seconds.
fn expected_events(instants: [Instant]) -> List<Text> {
  var events = List<Text>(), run = List<Line>()
  for instant in instants {
    (line, gsas) = (instant.first, instant.gsas)
    is_complete = instant.kinds.has(:gga)
      and instant.kinds.has(:gst)
      and gsas.size > 0
      and not gsas.has(:unreadable)

    pdop = gsas.map(gsa => gsa.pdop).max() else 0
    events.push(if is_complete { "fix {line.second} {pdop} {not gsas.has(:flat)}" } else { "lack" })
    faults = [
      (not is_complete, "incomplete"),
      (gsas.has(:flat), "few_satellites"),
      (gsas.has(:over_limit), "poor_geometry"),
      (instant.is_in_doubt, "doubtful_satellites"),
    ]

    breaks = [
      (run.size > 0 and line.second != run[run.size - 1].second + 1, "gap"),
      (run.size > 0 and line.altitude != run[0].altitude, "moved"),
    ]

    if faults.first_where(fault => fault.0) is some((_, reason)) {
      events.push(reason)
      run.clear()
    } else if breaks.first_where(one => one.0) is some((_, reason)) {
      events.push(reason)
      run = [line]
    } else {
      run.push(line)
      if run.size == 3 { events.push("point") }
    }
  }

  events
}

fn describe(event: Event) -> Text {
  match event {
    :fix(fix) => "fix {fix.time_ms / 1000} {fix.satellites.pdop} {fix.satellites.is_3d}"
    :incomplete(_) => "lack"
    :restart(reason) => reason.name
    :point(_) => "point"
    :guide(_) | :stake(_) => panic("no target was set")
  }
}

fn new_assembler(opener: Timed?, hold_ms: Int) -> Assembler {
  Assembler.new(Settings { receiver: Receiver { opener }, limits: Limits { hold_ms, max_pdop } })
}

fn run_stream(edit assembler: Assembler, lines: [Line]) -> List<Event> {
  events = assembler.push(lines.flat_map(bytes_of))
  events + assembler.finish()
}

// This goes by what the receiver meant, and knows nothing of how a GSA is placed.
test "no point includes a second from which a bad GSA got through" (seconds: Seconds) {
  order = each(Order.all)
  lines = lines_of(seconds, order)
  var assembler = new_assembler(each(none, order.opener), 1000)
  points = run_stream(edit assembler, lines).filter_map(event => {
    if event is :point(point) { some(point) } else { none }
  })

  for line in lines.filter(line => line.said is :gsa(gsa) and gsa.is_bad) {
    expect not points.any(point => point.start_ms <= line.second * 1000 <= point.end_ms)
  }
}

test "the events of one stream after another agree with a plain model" (
  first: Seconds,
  next: Seconds,
) {
  order = each(Order.all)
  opener = each(none, order.opener)
  var assembler = new_assembler(opener, 2000)
  for lines in [lines_of(first, order), lines_of(next, order)] {
    expect run_stream(edit assembler, lines).map(describe)
      == expected_events(instants_of(lines, opener))
  }
}
