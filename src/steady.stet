// Follows the steady run, which is the latest unbroken series of precise fixes in one place.

must not panic

import ./average { Average, Spread }
import ./daytime { Interval, TimeOfDay, elapsed_ms, is_next }
import ./instants { Outcome }
import ./limits { Hold, Limits, Reason }
import ./reports { Fix, Place }

// The average of a steady run.
pub data Point {
  place: Place,
  spread: Spread,

  // How many fixes were averaged. They are the latest ones that were reported.
  fix_count: Int,

  // The times of the first and last of them. If the run crossed midnight, `end_ms` is the smaller.
  start_ms: TimeOfDay,
  end_ms: TimeOfDay,
  duration_ms: Int,
}

// What an instant did to the run.
pub type Verdict = steady | restart(Reason) | point(Point)

// Once a run has given its point, only `last_ms` changes.
type Run {
  average: Average,
  start_ms: TimeOfDay,
  last_ms: TimeOfDay,

  // This is added up a step at a time, so that midnight and leap seconds are counted rightly.
  held_ms: Size = 0,
}
  // This keeps the average under its limit.
  claim @average.count <= @held_ms + 1

fn Run.new(first: Fix) -> Run {
  Run {
    average: Average.new(first.position.place),
    start_ms: first.time_ms,
    last_ms: first.time_ms,
  }
}

// Adds the next instant's fix, and returns the point if that fix completes the hold.
fn Run.extend(edit self, fix: Fix, hold_ms: Hold) -> Point? {
  proved require fix.time_ms != @last_ms

  step_ms = elapsed_ms(@last_ms, fix.time_ms)
  @last_ms = fix.time_ms
  if @held_ms >= hold_ms { return none }

  @held_ms += step_ms
  @average.add(fix.position.place)
  if @held_ms < hold_ms { return none }

  Point {
    place: @average.mean(),
    spread: @average.spread(),
    fix_count: @average.count,
    start_ms: @start_ms,
    end_ms: @last_ms,
    duration_ms: @held_ms,
  }
}

pub type Watcher { limits: Limits, interval_ms: Interval, run: Run? = none }

pub fn Watcher.new(limits: Limits, interval_ms: Interval) -> Watcher {
  Watcher { limits, interval_ms }
}

pub fn Watcher.held_ms(self) -> Int { @run?.held_ms else 0 }

pub fn Watcher.reset(edit self) { @run = none }

pub fn Watcher.add(edit self, outcome: Outcome) -> Verdict {
  :fix(fix) = outcome else return @restart(:incomplete, none)
  if @limits.imprecision(fix) is some(reason) { return @restart(reason, none) }

  // A precise fix that doesn't belong to the old run is the first of the new one.
  if @discontinuity(fix) is some(reason) { return @restart(reason, Run.new(fix)) }

  edit run = @run else {
    @run = Run.new(fix)
    return :steady
  }

  if run.extend(fix, @limits.hold_ms) is some(point) { :point(point) } else { :steady }
}

fn Watcher.restart(edit self, reason: Reason, take run: Run?) -> Verdict {
  @run = run
  :restart(reason)
}

// Returns why a fix can't continue the run, if there is a run and it can't.
fn Watcher.discontinuity(self, fix: Fix) -> Reason? {
  run = try @run
  if not is_next(run.last_ms, fix.time_ms, @interval_ms) { return :gap }
  if @limits.allows_move(run.average.first, fix.position.place) { none } else { :moved }
}
