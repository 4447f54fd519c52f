// Says, for the claims, what a caller's list of events has to look like. It goes by the events and
// the settings alone, as the caller could. Nothing here is built.

import ../survey { Event, Settings }
import ./instants { Outcome }
import ./reports { Fix }
import ./steady { Point, Verdict, is_due, is_point_of, is_steady, run_after, span_ms }

// Whether each instant is followed by just the restart or the point that it's due, if any.
pub spec fn follows_the_rules(events: [Event], settings: Settings) -> Bool {
  if events.size == 0 { return true }

  // This takes off the last instant's events, of which there are one or two.
  verdict = verdict_in(events[events.size - 1])
  at = if verdict is :steady { events.size - 1 } else { events.size - 2 }
  at >= 0
    and outcome_in(events[at]) is some(outcome)
    and is_due(
      verdict,
      run_of(events[..at], settings),
      outcome,
      settings.limits,
      settings.receiver.interval_ms,
    )
    and follows_the_rules(events[..at], settings)
}

// The steady run after these events. It's worked out from the instants, and not from the restarts.
pub spec fn run_of(events: [Event], settings: Settings) -> [Fix] {
  last = events.last() else return []
  run = run_of(events[..events.size - 1], settings)
  outcome = outcome_in(last) else return run
  run_after(run, outcome, settings.limits, settings.receiver.interval_ms)
}

pub spec fn outcome_in(event: Event) -> Outcome? {
  match event {
    :fix(fix) => :fix(fix)
    :incomplete(lack) => :incomplete(lack)
    :restart(_) | :point(_) => none
  }
}

pub spec fn outcomes_in(events: [Event]) -> [Outcome] {
  events.flat_map(event => if outcome_in(event) is some(outcome) { [outcome] } else { [] })
}

pub spec fn verdict_in(event: Event) -> Verdict {
  match event {
    :fix(_) | :incomplete(_) => :steady
    :restart(reason) => :restart(reason)
    :point(point) => :point(point)
  }
}

// **Exact count.** Whether each point is the average of as many of the fixes reported just before
// it as it states, and those were steady for the whole hold time.
pub spec fn has_true_points(events: [Event], settings: Settings) -> Bool {
  every at, event in events {
    if event is :point(point) { is_true_point(point, fixes_in(events[..at]), settings) }
  }
}

pub spec fn is_true_point(point: Point, reported: [Fix], settings: Settings) -> Bool {
  if not (2 <= point.fix_count <= reported.size) { return false }
  used = reported[reported.size - point.fix_count..]
  is_point_of(point, used)
    and is_steady(used, settings.limits, settings.receiver.interval_ms)
    and span_ms(used) >= settings.limits.hold_ms
}

pub spec fn fixes_in(events: [Event]) -> [Fix] {
  events.flat_map(event => if event is :fix(fix) { [fix] } else { [] })
}

pub proof fn the_rules_give_true_points(events: [Event], settings: Settings) {
  require follows_the_rules(events, settings)

  claim has_true_points(events, settings)

  // The earlier points are true by induction, and a new one is made from the run.
  if events.size == 0 { return }
  last = events.size - 1
  at = if verdict_in(events[last]) is :steady { last } else { last - 1 }
  the_rules_give_true_points(events[..at], settings)
  if events[last] is :point(point) {
    prove is_point_of(point, run_of(events[..last], settings))
    the_run_is_the_latest_fixes(events[..last], settings)
  }
}

proof fn the_run_is_the_latest_fixes(events: [Event], settings: Settings) {
  spec run = run_of(events, settings)
  spec reported = fixes_in(events)

  claim run.size <= reported.size and run == reported[reported.size - run.size..]
  claim is_steady(run, settings.limits, settings.receiver.interval_ms)
}
