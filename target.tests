// Sets, replaces and clears a target while the receiver's bytes are being pushed.

import ./src/reports { degree }
import ./src/samples { target_7 }
import ./src/staking { Target }
import ./src/wire { sentence }
import ./survey { Assembler, Event, Settings }

const target_8 = Target {
  ..target_7,
  number: 8,
  latitude_ndeg: 39_700_000_000,
  longitude_ndeg: -105 * degree,
}

// What the receiver sends for one second after noon. It's at 39.7, -105 and 1602 m, unless it has
// been moved.
data Second { number: Int, quality: Int = 4, north_ndeg: Int = 0, up_mm: Int = 0 }

fn Second.time(self) -> Text { "1200{@number.zero_pad(2)}.00" }

fn Second.gga(self) -> List<u8> {
  (latitude, altitude) = ("3942.{(@north_ndeg * 60).zero_pad(9)}", "1602.{@up_mm.zero_pad(3)}")
  sentence("GNGGA,{@time()},{latitude},N,10500.0,W,{@quality},12,0.6,{altitude},M,,M,,")
}

fn gsa(mode: Int = 3) -> List<u8> { sentence("GNGSA,A,{mode},02,05,12,15,18,,,,,,,,1.1,0.6,0.9") }

fn Second.bytes(self) -> List<u8> {
  @gga() + gsa() + sentence("GNGST,{@time()},9,,,,0.008,0.008,0.012")
}

fn seconds(first: Int, last: Int) -> List<u8> {
  var stream = List<u8>()
  for number in first..=last { stream.append(Second { number }.bytes()) }
  stream
}

// An assembler, and the events that it has given in this stream.
type Crew { assembler: Assembler = Assembler.new(Settings {}), events: List<Event> = [] }

fn Crew.set(edit self, target: Target) { @assembler.set_target(target) }
fn Crew.clear(edit self) { @assembler.clear_target() }
fn Crew.push(edit self, bytes: [u8]) { @events.append(@assembler.push(bytes)) }
fn Crew.finish(edit self) -> List<Event> { replace(edit @events, []) + @assembler.finish() }

// Tells events briefly, with each fix as its second.
fn story(events: [Event]) -> Text {
  events
    .map(event => match event {
      :fix(fix) => "{fix.time_ms / 1000 % 60}"
      :incomplete(lack) => "no {lack.name}"
      :restart(reason) => reason.name
      :point(point) => "[{point.fix_count} from {point.start_ms / 1000 % 60}]"
    })
    .join(" ")
}

test "clearing the target restarts the run once, even if there was none" {
  var crew = Crew {}
  crew.push(seconds(0, 2))
  for _ in 0..each(1, 3) { crew.clear() }
  crew.push(seconds(3, 8))
  expect story(crew.finish()) == "0 1 2 3 new_target 4 5 6 7 8 [6 from 3]"
}

test "with no run, there's no restart" {
  var crew = Crew {}
  crew.clear()
  crew.push(Second { number: 0 }.bytes() + Second { number: 1, quality: 5 }.bytes())
  crew.clear()
  crew.push(seconds(2, 3))
  expect story(crew.finish()) == "0 1 low_quality 2 3"
}

// What happens when the target is cleared between second 0 and these bytes.
fn after_clearing(bytes: [u8]) -> Text {
  var crew = Crew {}
  crew.push(seconds(0, 0))
  crew.clear()
  crew.push(bytes)
  story(crew.finish())
}

test "a new target goes before a gap or a move, and after every other reason" {
  expect after_clearing(seconds(2, 3)) == "0 2 new_target 3"
  expect after_clearing(Second { number: 1, up_mm: 99 }.bytes()) == "0 1 new_target"
  expect after_clearing(Second { number: 1, quality: 5 }.bytes() + seconds(2, 2))
    == "0 1 low_quality 2"

  expect after_clearing(seconds(1, 1) + gsa(mode: 2)) == "0 1 doubtful_satellites"
  expect after_clearing(sentence("GNRMC,,V") + seconds(1, 2)) == "0 no time incomplete 1 2"
}

test "an instant that's sent twice belongs to the setting of its first copy" {
  expect after_clearing(seconds(0, 1)) == "0 1 new_target"
}

test "the time held goes by the events given so far" {
  var crew = Crew {}
  crew.push(seconds(0, 2))
  crew.set(target_8)
  expect crew.assembler.held_ms() == 1000

  crew.push(seconds(3, 3))
  expect crew.assembler.held_ms() == 2000

  crew.push(seconds(4, 4))
  expect crew.assembler.held_ms() == 0
}
