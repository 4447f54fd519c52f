// Follows the steady run, which is the latest unbroken series of precise fixes in one place.

must not panic

import ./daytime { Interval, TimeOfDay, elapsed_ms, is_next }
import ./instants { Outcome }
import ./limits { Limits, Reason }
import ./reports { Fix, Place }

// What an instant did to the run.
pub type Verdict = steady | restart(Reason)

type Run {
  origin: Place,
  last_ms: TimeOfDay,

  // This is added up a step at a time, so that midnight and leap seconds are counted rightly. It
  // stops growing once it has reached the hold time.
  held_ms: Size = 0,
}

fn Run.new(first: Fix) -> Run { Run { origin: first.position.place, last_ms: first.time_ms } }

pub type Watcher { limits: Limits, interval_ms: Interval, run: Run? = none }

pub fn Watcher.new(limits: Limits, interval_ms: Interval) -> Watcher {
  Watcher { limits, interval_ms }
}

pub fn Watcher.held_ms(self) -> Int { @run?.held_ms else 0 }

pub fn Watcher.reset(edit self) { @run = none }

pub fn Watcher.add(edit self, outcome: Outcome) -> Verdict {
  :fix(fix) = outcome else return @restart(:incomplete, none)
  if @limits.imprecision(fix) is some(reason) { return @restart(reason, none) }

  // A precise fix that doesn't belong to the old run is the first of the new one.
  if @discontinuity(fix) is some(reason) { return @restart(reason, Run.new(fix)) }

  edit run = @run else {
    @run = Run.new(fix)
    return :steady
  }

  if run.held_ms < @limits.hold_ms { run.held_ms += elapsed_ms(run.last_ms, fix.time_ms) }
  run.last_ms = fix.time_ms
  :steady
}

fn Watcher.restart(edit self, reason: Reason, take run: Run?) -> Verdict {
  @run = run
  :restart(reason)
}

// Returns why a fix can't continue the run, if there is a run and it can't.
fn Watcher.discontinuity(self, fix: Fix) -> Reason? {
  run = try @run
  if not is_next(run.last_ms, fix.time_ms, @interval_ms) { return :gap }
  if @limits.allows_move(run.origin, fix.position.place) { none } else { :moved }
}
