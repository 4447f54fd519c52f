// Follows the steady run, which is the latest unbroken series of precise fixes in one place.

must not panic

import ./average { Average, Spread, is_mean_of }
import ./daytime { Interval, TimeOfDay, day_ms, elapsed_ms, is_next }
import ./instants { Aim, Ended, PositionOnly }
import ./limits { Hold, Limits, Reason, is_near, is_precise }
import ./reports { Fix, Place }

// The average of a steady run.
pub data Point {
  place: Place,
  spread: Spread,

  // How many fixes were averaged. They are the latest ones that were reported.
  fix_count: Int,

  // The times of the first and last of them. If the run crossed midnight, `end_ms` is the smaller.
  start_ms: TimeOfDay,
  end_ms: TimeOfDay,
  duration_ms: Int,
}

// What an instant did to the run.
pub type Verdict = steady | restart(Reason) | point(Point)

// Once a run has given its point, the average takes no more fixes.
type Run {
  average: Average,
  start_ms: TimeOfDay,
  last_ms: TimeOfDay,

  // Whether a position-only instant since the last fix was in a leap second.
  is_leap_day: Bool = false,

  // This is added up a step at a time, so that midnight and leap seconds are counted rightly.
  held_ms: Size = 0,
  fixes: ProofOnly<List<Fix>>,  // Those that were averaged.
  seen: ProofOnly<List<Fix>>,   // Those, and any that came after the point.
}
  claim @average.places == places_of(@fixes)
  claim @fixes.size > 0 and @start_ms == @fixes[0].time_ms and @held_ms == span_ms(@fixes)
  claim @seen.size > 0 and @seen[0] == @fixes[0] and @last_ms == @seen[@seen.size - 1].time_ms

  // This keeps the average under its limit.
  claim @average.count <= @held_ms + 1

spec fn places_of(fixes: [Fix]) -> [Place] { fixes.map(fix => fix.position.place) }

// The time from the first fix to the last.
pub spec fn span_ms(fixes: [Fix]) -> Int {
  if fixes.size < 2 { return 0 }
  last = fixes.size - 1
  span_ms(fixes[..last]) + elapsed_ms(fixes[last - 1].time_ms, fixes[last].time_ms)
}

fn Run.new(first: Fix) -> Run {
  Run {
    average: Average.new(first.position.place),
    start_ms: first.time_ms,
    last_ms: first.time_ms,
    fixes: proof_only([first]),
    seen: proof_only([first]),
  }
}

// Adds the next instant's fix, and returns the point if that fix completes the hold.
fn Run.extend(edit self, fix: Fix, hold_ms: Hold) -> Point? {
  proved require fix.time_ms != @last_ms
  proved require if @held_ms < hold_ms { @last_ms == @fixes[@fixes.size - 1].time_ms }

  step_ms = elapsed_ms(@last_ms, fix.time_ms, @is_leap_day)
  @last_ms = fix.time_ms
  @is_leap_day = false
  @seen = proof_only(@seen + [fix])
  if @held_ms >= hold_ms { return none }

  @fixes = proof_only(@fixes + [fix])
  @held_ms += step_ms
  @average.add(fix.position.place)
  if @held_ms < hold_ms { return none }

  Point {
    place: @average.mean(),
    spread: @average.spread(),
    fix_count: @average.count,
    start_ms: @start_ms,
    end_ms: @last_ms,
    duration_ms: @held_ms,
  }
}

pub type Watcher {
  pub readonly limits: Limits,
  pub readonly interval_ms: Interval,
  pub readonly gst_interval_ms: Interval?,
  run: Run? = none,
}
  claim if @run is some(run) { is_steady(run.fixes, @limits, @interval_ms) }
  claim if @run is some(run) {
    if run.held_ms < @limits.hold_ms {
      run.seen == run.fixes
    } else {
      span_ms(run.seen) >= run.held_ms
    }
  }

  // Leap seconds aside, the time held is what a clock on the wall would say.
  claim if @run is some(run) and has_no_leap_second(run.fixes) {
    run.held_ms == (run.fixes[run.fixes.size - 1].time_ms - run.start_ms).floor_mod(day_ms)
  }

// Whether the fixes are all precise, all near the first, and of one instant after another.
pub spec fn is_steady(fixes: [Fix], limits: Limits, interval_ms: Interval) -> Bool {
  (every fix in fixes { is_precise(fix, limits) }) and every at in 1..fixes.size {
    is_next(fixes[at - 1].time_ms, fixes[at].time_ms, interval_ms)
      and is_near(fixes[0].position.place, fixes[at].position.place, limits)
  }
}

spec fn has_no_leap_second(fixes: [Fix]) -> Bool {
  every fix in fixes { fix.time_ms < day_ms }
}

// Every fix of the steady run so far.
pub spec fn Watcher.seen(self) -> [Fix] {
  if @run is some(run) { run.seen } else { [] }
}

pub spec fn is_usable(instant: Ended, limits: Limits) -> Bool {
  instant.outcome is :fix(fix) and is_precise(fix, limits) and not instant.is_in_doubt
}

// Whether an instant lets a run go on, or begin if it's empty.
pub spec fn goes_on(run: [Fix], instant: Ended, limits: Limits, interval_ms: Interval) -> Bool {
  instant.outcome is :fix(fix)
    and is_precise(fix, limits)
    and not instant.is_in_doubt
    and if run.size > 0 {
      not instant.aim.is_new
        and is_next(run[run.size - 1].time_ms, fix.time_ms, interval_ms)
        and is_near(run[0].position.place, fix.position.place, limits)
    }
}

pub spec fn run_after(run: [Fix], instant: Ended, limits: Limits, interval_ms: Interval) -> [Fix] {
  :fix(fix) = instant.outcome else return []
  if not is_precise(fix, limits) or instant.is_in_doubt { return [] }
  if goes_on(run, instant, limits, interval_ms) { run + [fix] } else { [fix] }
}

// Whether the point is the average of just these fixes, and says so.
pub spec fn is_point_of(point: Point, fixes: [Fix]) -> Bool {
  point.fix_count == fixes.size
    and is_mean_of(point.place, places_of(fixes))
    and point.start_ms == fixes[0].time_ms
    and point.end_ms == fixes[fixes.size - 1].time_ms
    and point.duration_ms == span_ms(fixes)
}

// Whether the rules give this verdict on an instant that comes after this run.
pub spec fn is_due(
  verdict: Verdict,
  run: [Fix],
  instant: Ended,
  limits: Limits,
  interval_ms: Interval,
) -> Bool {
  // **Restart.** Only a precise fix of the next instant, in the same place, in no doubt and under
  // the same setting of the target, avoids a restart.
  if not goes_on(run, instant, limits, interval_ms) {
    return verdict is :restart(reason)
      and (reason is :new_target) == (instant.aim.is_new and is_usable(instant, limits))
  }

  // **Long enough.** The point comes just when the run reaches the hold time.
  longer = run_after(run, instant, limits, interval_ms)
  if not (span_ms(run) < limits.hold_ms <= span_ms(longer)) { return verdict is :steady }

  // **Exact count.** It's the mean of the run's fixes, and says how many there are.
  verdict is :point(point) and is_point_of(point, longer)
}

pub fn Watcher.new(
  limits: Limits,
  interval_ms: Interval,
  gst_interval_ms: Interval? = none,
) -> Watcher {
  Watcher { limits, interval_ms, gst_interval_ms }
}

pub fn Watcher.held_ms(self) -> Int {
  claim min(span_ms(@seen()), @limits.hold_ms) <= result <= span_ms(@seen())

  @run?.held_ms else 0
}

pub fn Watcher.reset(edit self) { @run = none }

pub fn Watcher.add(edit self, instant: Ended) -> Verdict {
  claim @limits == old @limits and @interval_ms == old @interval_ms
  claim @seen() == run_after((old self).seen(), instant, @limits, @interval_ms)
  claim is_due(result, (old self).seen(), instant, @limits, @interval_ms)

  :fix(fix) = instant.outcome else return @add_incomplete(instant)
  if @limits.imprecision(fix) is some(reason) { return @abandon_run(reason) }
  if instant.is_in_doubt { return @abandon_run(:doubtful_satellites) }

  // A precise fix that doesn't belong to the old run is the first of the new one.
  if @discontinuity(fix, instant.aim) is some(reason) {
    @run = Run.new(fix)
    return :restart(reason)
  }

  edit run = @run else {
    @run = Run.new(fix)
    return :steady
  }

  if run.extend(fix, @limits.hold_ms) is some(point) { :point(point) } else { :steady }
}

fn Watcher.add_incomplete(edit self, instant: Ended) -> Verdict {
  if @gst_interval_ms is none { return @abandon_run(:incomplete) }
  only = instant.position_only else return @abandon_run(:incomplete)
  if @objection(only, instant) is some(reason) { return @abandon_run(reason) }
  if edit @run is some(run) and only.time_ms >= day_ms { run.is_leap_day = true }
  :steady
}

// Returns why the run can't carry on through a position-only instant, if there is a run and it
// can't. Such an instant is no proof that the pole was steady, but it can show that it wasn't.
fn Watcher.objection(self, only: PositionOnly, instant: Ended) -> Reason? {
  run = try @run
  weakness = match only.satellites {
    :empty => @limits.weakness(only.position, none)
    :filled(satellites) => @limits.weakness(only.position, satellites)
    :spoiled => return :incomplete
  }

  if weakness is some(reason) { return reason }
  if instant.is_in_doubt { return :doubtful_satellites }
  if instant.aim.is_new { return :new_target }
  if @limits.allows_move(run.average.first, only.position.place) { none } else { :moved }
}

fn Watcher.abandon_run(edit self, reason: Reason) -> Verdict {
  @run = none
  :restart(reason)
}

// Returns why a fix can't continue the run, if there is a run and it can't.
fn Watcher.discontinuity(self, fix: Fix, aim: Aim) -> Reason? {
  run = try @run
  if aim.is_new { return :new_target }
  interval_ms = @gst_interval_ms else @interval_ms
  if not is_next(run.last_ms, fix.time_ms, interval_ms, run.is_leap_day) { return :gap }
  if @limits.allows_move(run.average.first, fix.position.place) { none } else { :moved }
}
