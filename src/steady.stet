// Follows the steady run, which is the latest unbroken series of precise fixes in one place.
// If the GST interval is set, there may be position-only instants between them.

must not panic

import ./average { Average, Spread, is_mean_of }
import ./daytime { Interval, TimeOfDay, day_ms, elapsed_ms, is_next }
import ./instants { Ended }
import ./limits { Hold, Limits, Reason, is_near, is_precise }
import ./reports { Fix, Place }

// The average of a steady run.
pub data Point {
  place: Place,
  spread: Spread,

  // How many fixes were averaged. They are the latest ones that were reported.
  fix_count: Int,

  // The times of the first and last of them. If the run crossed midnight, `end_ms` is the smaller.
  start_ms: TimeOfDay,
  end_ms: TimeOfDay,
  duration_ms: Int,
}

// What an instant did to the run.
pub type Verdict = steady | restart(Reason) | point(Point)

// The verdict on an instant, and whether it's a fix that's precise and in no doubt.
pub data Ruling { verdict: Verdict, is_usable: Bool }

// Once a run has given its point, the average takes no more fixes.
type Run {
  average: Average,
  start_ms: TimeOfDay,
  last_ms: TimeOfDay,

  // Whether a position-only instant since the last fix was in a leap second.
  is_leap_day: Bool = false,

  // This is added up a step at a time, so that midnight and leap seconds are counted rightly.
  held_ms: Size = 0,
  held: ProofOnly<List<Ended>>,  // Its instants up to the point, including position-only ones.
  seen: ProofOnly<List<Ended>>,  // Those, and any that came after the point.
}
  claim @average.places == places_of(fixes_of(@held)) and @held_ms == span_ms(@held)
  claim fixes_of(@held).first()?.time_ms == @start_ms
  claim fixes_of(@seen).first() == fixes_of(@held).first()
  claim fixes_of(@seen).last()?.time_ms == @last_ms and @is_leap_day == shows_leap_second(@seen)

  // This keeps the average under its limit.
  claim @average.count <= @held_ms + 1

pub spec fn fixes_of(instants: [Ended]) -> [Fix] {
  instants.flat_map(instant => if instant.outcome is :fix(fix) { [fix] } else { [] })
}

spec fn places_of(fixes: [Fix]) -> [Place] { fixes.map(fix => fix.position.place) }

spec fn is_position_only_in_leap_second(instant: Ended) -> Bool {
  instant.outcome is :position_only(only) and only.time_ms >= day_ms
}

// Whether an instant since the last fix was in a leap second.
spec fn shows_leap_second(run: [Ended]) -> Bool {
  claim if has_no_leap_second(run) { not result }

  last = run.last() else return false
  last.outcome is not :fix(_)
    and (is_position_only_in_leap_second(last) or shows_leap_second(run[..run.size - 1]))
}

// The time from the first fix to the last.
pub spec fn span_ms(run: [Ended]) -> Int {
  last = run.last() else return 0
  earlier = run[..run.size - 1]
  :fix(fix) = last.outcome else return span_ms(earlier)
  before = fixes_of(earlier).last() else return 0
  span_ms(earlier) + elapsed_ms(before.time_ms, fix.time_ms, shows_leap_second(earlier))
}

// Only a fix can begin a run.
fn run_from(instant: Ended) -> Run? {
  :fix(first) = instant.outcome else return none
  Run {
    average: Average.new(first.position.place),
    start_ms: first.time_ms,
    last_ms: first.time_ms,
    held: proof_only([instant]),
    seen: proof_only([instant]),
  }
}

// Adds the next instant, which gives the point if it's a fix that completes the hold.
fn Run.add(edit self, instant: Ended, hold_ms: Hold) -> Verdict {
  proved require if instant.outcome is :fix(fix) { fix.time_ms != @last_ms }
  proved require if @held_ms < hold_ms { @seen == @held }

  @seen = proof_only(@seen + [instant])
  @held = proof_only(if @held_ms < hold_ms { @held + [instant] } else { @held })

  // A position-only instant isn't averaged, but it can show that there was a leap second.
  if instant.outcome is :position_only(only) and only.time_ms >= day_ms { @is_leap_day = true }
  :fix(fix) = instant.outcome else return :steady

  step_ms = elapsed_ms(@last_ms, fix.time_ms, @is_leap_day)
  @last_ms = fix.time_ms
  @is_leap_day = false
  if @held_ms >= hold_ms { return :steady }

  @held_ms += step_ms
  @average.add(fix.position.place)
  if @held_ms < hold_ms { return :steady }

  :point(Point {
    place: @average.mean(),
    spread: @average.spread(),
    fix_count: @average.count,
    start_ms: @start_ms,
    end_ms: @last_ms,
    duration_ms: @held_ms,
  })
}

pub type Watcher {
  pub readonly limits: Limits,
  pub readonly interval_ms: Interval,
  pub readonly gst_interval_ms: Interval?,
  run: Run? = none,
}
  claim if @run is some(run) { is_steady(run.held, @rules()) }
  claim if @run is some(run) {
    if run.held_ms < @limits.hold_ms {
      run.seen == run.held
    } else {
      span_ms(run.seen) >= run.held_ms
    }
  }

  // Leap seconds aside, the time held is what a clock on the wall would say.
  claim if @run is some(run) and has_no_leap_second(run.held) {
    fixes_of(run.held).last() is some(last)
      and run.held_ms == (last.time_ms - run.start_ms).floor_mod(day_ms)
  }

// The settings that a run is judged by.
pub spec data Rules { limits: Limits, interval_ms: Interval, gst_interval_ms: Interval? }

spec fn Rules.fix_interval_ms(self) -> Interval { @gst_interval_ms else @interval_ms }

pub spec fn Watcher.rules(self) -> Rules {
  Rules { limits: @limits, interval_ms: @interval_ms, gst_interval_ms: @gst_interval_ms }
}

// Whether every instant is precise, the fixes are all near the first and come one after another,
// and any other instant is position-only and shows no move.
pub spec fn is_steady(run: [Ended], rules: Rules) -> Bool {
  fixes = fixes_of(run)
  first = fixes.first() else return run.size == 0
  (every instant in run { is_precise(instant, rules.limits) })
    and (every at in 1..fixes.size {
      is_next(fixes[at - 1].time_ms, fixes[at].time_ms, rules.fix_interval_ms())
        and is_near(first.position.place, fixes[at].position.place, rules.limits)
    })
    and every instant in run {
      instant.outcome is :fix(_)
        or (is_passable(instant, rules)
          and instant.outcome is :position_only(only)
          and is_near(first.position.place, only.position.place, rules.limits))
    }
}

spec fn has_no_leap_second(run: [Ended]) -> Bool {
  (every fix in fixes_of(run) { fix.time_ms < day_ms })
    and every instant in run { not is_position_only_in_leap_second(instant) }
}

// Every instant of the steady run so far.
pub spec fn Watcher.seen(self) -> [Ended] {
  if @run is some(run) { run.seen } else { [] }
}

pub spec fn is_usable(instant: Ended, limits: Limits) -> Bool {
  instant.outcome is :fix(_) and is_precise(instant, limits) and not instant.is_in_doubt
}

// Whether the GST interval is set, and the instant is position-only, shows no loss of precision and
// is in no doubt.
spec fn is_passable(instant: Ended, rules: Rules) -> Bool {
  rules.gst_interval_ms is not none
    and instant.outcome is :position_only(_)
    and is_precise(instant, rules.limits)
    and not instant.is_in_doubt
}

// Whether an instant lets a run go on, or needs no restart if it's empty.
pub spec fn goes_on(run: [Ended], instant: Ended, rules: Rules) -> Bool {
  (fixes, limits) = (fixes_of(run), rules.limits)
  if instant.outcome is :fix(fix) {
    return is_usable(instant, limits)
      and if fixes.size > 0 {
        (first, last) = (fixes[0], fixes[fixes.size - 1])
        not instant.aim.is_new
          and is_next(last.time_ms, fix.time_ms, rules.fix_interval_ms(), shows_leap_second(run))
          and is_near(first.position.place, fix.position.place, limits)
      }
  }

  rules.gst_interval_ms is not none
    and instant.outcome is :position_only(only)
    and if fixes.size > 0 {
      is_passable(instant, rules)
        and not instant.aim.is_new
        and is_near(fixes[0].position.place, only.position.place, limits)
    }
}

// Only a usable fix begins a run.
pub spec fn run_after(run: [Ended], instant: Ended, rules: Rules) -> [Ended] {
  if run.size > 0 and goes_on(run, instant, rules) { return run + [instant] }
  if is_usable(instant, rules.limits) { [instant] } else { [] }
}

// Whether the point is the average of just this run's fixes, and says so.
pub spec fn is_point_of(point: Point, run: [Ended]) -> Bool {
  fixes = fixes_of(run)
  point.fix_count == fixes.size
    and is_mean_of(point.place, places_of(fixes))
    and point.start_ms == fixes[0].time_ms
    and point.end_ms == fixes[fixes.size - 1].time_ms
    and point.duration_ms == span_ms(run)
}

// Whether the rules give this verdict on an instant that comes after this run.
pub spec fn is_due(verdict: Verdict, run: [Ended], instant: Ended, rules: Rules) -> Bool {
  // **Restart.** Only the next fix or a position-only instant lets a run go on, if it's precise, in
  // the same place, in no doubt and under the same setting of the target.
  if not goes_on(run, instant, rules) {
    is_sound = is_usable(instant, rules.limits) or is_passable(instant, rules)
    return verdict is :restart(reason)
      and (reason is :new_target) == (instant.aim.is_new and is_sound)
  }

  // **Long enough.** The point comes just when the run reaches the hold time.
  longer = run_after(run, instant, rules)
  if not (span_ms(run) < rules.limits.hold_ms <= span_ms(longer)) { return verdict is :steady }

  // **Exact count.** It's the mean of the run's fixes, and says how many there are.
  verdict is :point(point) and is_point_of(point, longer)
}

pub fn Watcher.new(
  limits: Limits,
  interval_ms: Interval,
  gst_interval_ms: Interval? = none,
) -> Watcher {
  Watcher { limits, interval_ms, gst_interval_ms }
}

pub fn Watcher.held_ms(self) -> Int {
  claim min(span_ms(@seen()), @limits.hold_ms) <= result <= span_ms(@seen())

  @run?.held_ms else 0
}

pub fn Watcher.reset(edit self) { @run = none }

pub fn Watcher.add(edit self, instant: Ended) -> Ruling {
  claim @rules() == (old self).rules()
  claim @seen() == run_after((old self).seen(), instant, @rules())
  claim is_due(result.verdict, (old self).seen(), instant, @rules())
  claim result.is_usable == is_usable(instant, @limits)

  // A position-only instant can only restart a run if there is one.
  if instant.outcome is :position_only(_) and @gst_interval_ms is not none and @run is none {
    return Ruling { verdict: :steady, is_usable: false }
  }

  if @flaw(instant) is some(reason) {
    @run = none
    return Ruling { verdict: :restart(reason), is_usable: false }
  }

  // A usable fix that doesn't belong to the old run is the first of the new one.
  is_fix = instant.outcome is :fix(_)
  if @discontinuity(instant) is some(reason) {
    @run = run_from(instant)
    return Ruling { verdict: :restart(reason), is_usable: is_fix }
  }

  edit run = @run else {
    @run = run_from(instant)
    return Ruling { verdict: :steady, is_usable: is_fix }
  }

  Ruling { verdict: run.add(instant, @limits.hold_ms), is_usable: is_fix }
}

// Returns why an instant can't be part of any run, if it can't.
fn Watcher.flaw(self, instant: Ended) -> Reason? {
  if instant.outcome is :position_only(_) and @gst_interval_ms is none { return :incomplete }
  if @limits.imprecision(instant) is some(reason) { return reason }
  if instant.is_in_doubt { :doubtful_satellites } else { none }
}

// Returns why an instant with no flaw can't be part of this run, if there is a run and it can't.
fn Watcher.discontinuity(self, instant: Ended) -> Reason? {
  proved require instant.outcome is not :incomplete(_)

  run = try @run
  if instant.aim.is_new { return :new_target }

  place = match instant.outcome {
    :fix(fix) => {
      // Gaps are only judged between fixes.
      interval_ms = @gst_interval_ms else @interval_ms
      if not is_next(run.last_ms, fix.time_ms, interval_ms, run.is_leap_day) { return :gap }
      fix.position.place
    }

    :position_only(only) => only.position.place
    :incomplete(_) => never
  }

  if @limits.allows_move(run.average.first, place) { none } else { :moved }
}
