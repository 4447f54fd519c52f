// Calls the library as a field program would, and tells its events, for the top-level tests.

import ../survey { Assembler, Event, Receiver, Settings }
import ./fake_receiver { clock_of, noon_ms }
import ./limits { Limits }
import ./reports { Fix }
import ./staking { Figures, Target }
import ./steady { Point }

// An assembler, and the events that it has given in this stream.
pub data Crew { assembler: Assembler, events: List<Event> = [] }

pub fn Crew.new(settings: Settings = Settings {}) -> Crew {
  Crew { assembler: Assembler.new(settings) }
}

pub fn Crew.set(edit self, target: Target) { @assembler.set_target(target) }
pub fn Crew.clear(edit self) { @assembler.clear_target() }

// The bytes go in one push, unless there's a `chunk_size`.
pub fn Crew.push(edit self, bytes: [u8], chunk_size: Int? = none) {
  size = chunk_size else return @events.append(@assembler.push(bytes))
  for chunk in bytes.chunks(size) { @events.append(@assembler.push(chunk)) }
}

// Ends the stream, and returns all of its events.
pub fn Crew.finish(edit self) -> List<Event> { replace(edit @events, []) + @assembler.finish() }

// The events of a whole stream. They have to be the same if it comes a few bytes at a time.
pub fn events_of(
  stream: [u8],
  settings: Settings = Settings {},
  target: Target? = none,
  chunk_size: Int = 7,
) -> List<Event> {
  var whole = Crew.new(settings), split = Crew.new(settings)
  if target is some(set) {
    whole.set(set)
    split.set(set)
  }

  whole.push(stream)
  split.push(stream, chunk_size)
  events = whole.finish()
  expect split.finish() == events
  events
}

pub const one_second_hold = Settings { limits: Limits { hold_ms: 1000 } }

// For a receiver that sends GGA five times a second, and GST once.
pub const sparse_receiver = Receiver { interval_ms: 200, gst_interval_ms: 1000 }

// Tells events briefly:
//   2.4               a fix at 12:00:02.4, or `2.4(rtk_float)` if it isn't RTK fixed
//   no_accuracy       an incomplete instant, and what it lacked
//   low_quality       a restart, and its reason
//   [6 from 3 to 8]   a point, with its count and times
//   #7                a guide to target 7, or `#7?` if it isn't usable
//   [#7 on_target]    a stake, and its verdict
pub fn story(events: [Event]) -> Text {
  events
    .map(event => match event {
      :fix(fix) if fix.position.quality is :rtk_fixed => time_of(fix.time_ms)
      :fix(fix) => "{time_of(fix.time_ms)}({fix.position.quality.name})"
      :incomplete(lack) => "no_{lack.name}"
      :restart(reason) => reason.name
      :point(point) =>
        "[{point.fix_count} from {time_of(point.start_ms)} to {time_of(point.end_ms)}]"
      :guide(guide) => "#{guide.target_number}{if guide.is_usable { "" } else { "?" }}"
      :stake(stake) => "[#{stake.target_number} {stake.verdict.name}]"
    })
    .join(" ")
}

// A time in the minute after noon is told in seconds, and any other in full, as in 23:59:58.
fn time_of(time_ms: Int) -> Text {
  if 0 <= time_ms - noon_ms < 60_000 { return "{F64(time_ms - noon_ms) / 1000.0}" }
  fraction = if time_ms % 1000 == 0 { "" } else { ".{(time_ms % 1000).zero_pad(3)}" }
  clock_of(time_ms).join(":") + fraction
}

// The story of just the restarts and points.
pub fn upshot(events: [Event]) -> Text {
  story(events.filter(event => event is :restart(_) | :point(_)))
}

// The story of seconds 0 to 5, if nothing goes wrong.
pub const early_point = "0 1 2 3 4 5 [6 from 0 to 5]"

// The story of seconds 0 to 9, if 2 gives these words and restarts the run.
pub fn late_point_after(words: Str) -> Text { "0 1 {words} 3 4 5 6 7 8 [6 from 3 to 8] 9" }

// The story of seconds 0 to 5, if each fix is followed by these words.
pub fn six_with(words: Str) -> Text { List.filled_by(6, number => "{number} {words}").join(" ") }

pub fn fixes_in(events: [Event]) -> List<Fix> {
  events.filter_map(event => if event is :fix(fix) { some(fix) } else { none })
}

pub fn points_in(events: [Event]) -> List<Point> {
  events.filter_map(event => if event is :point(point) { some(point) } else { none })
}

// The figures of each guide and stake.
pub fn figures_in(events: [Event]) -> List<Figures?> {
  var all = List<Figures?>()
  for event in events {
    if event is :guide(guide) { all.push(guide.figures) }
    if event is :stake(stake) { all.push(stake.figures) }
  }

  all
}
