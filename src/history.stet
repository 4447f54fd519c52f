// Says, for the claims, what a caller's list of events has to look like. It goes by the instants
// that have ended and the settings alone. Nothing here is built.

import ../survey { Event, Settings }
import ./instants { Ended, Outcome }
import ./reports { Fix }
import ./steady { Point, Verdict, is_due, is_point_of, is_steady, run_after, span_ms }

// Whether the events follow the rules, and no point does either of the harms that they're to
// prevent.
pub spec fn is_sound_history(events: [Event], instants: [Ended], settings: Settings) -> Bool {
  follows_the_rules(events, instants, settings)
    and has_true_points(events, settings)
    and has_no_doubtful_point(events, instants)
}

// Whether the events are those of just these instants, each followed by just the restart or the
// point that it's due, if any.
pub spec fn follows_the_rules(events: [Event], instants: [Ended], settings: Settings) -> Bool {
  if events.size == 0 or instants.size == 0 { return events.size == instants.size }

  // This takes off the last instant's events, of which there are one or two.
  (earlier, instant) = (instants[..instants.size - 1], instants[instants.size - 1])
  verdict = verdict_in(events[events.size - 1])
  at = if verdict is :steady { events.size - 1 } else { events.size - 2 }
  at >= 0
    and outcome_in(events[at]) == instant.outcome
    and is_due(
      verdict,
      run_of(earlier, settings),
      instant,
      settings.limits,
      settings.receiver.interval_ms,
    )
    and follows_the_rules(events[..at], earlier, settings)
}

// The steady run after these instants.
pub spec fn run_of(instants: [Ended], settings: Settings) -> [Fix] {
  last = instants.last() else return []
  run = run_of(instants[..instants.size - 1], settings)
  run_after(run, last, settings.limits, settings.receiver.interval_ms)
}

pub spec fn outcome_in(event: Event) -> Outcome? {
  match event {
    :fix(fix) => :fix(fix)
    :incomplete(lack) => :incomplete(lack)
    :restart(_) | :point(_) | :guide(_) | :stake(_) => none
  }
}

pub spec fn outcomes_in(events: [Event]) -> [Outcome] {
  events.flat_map(event => if outcome_in(event) is some(outcome) { [outcome] } else { [] })
}

pub spec fn verdict_in(event: Event) -> Verdict {
  match event {
    :fix(_) | :incomplete(_) | :guide(_) | :stake(_) => :steady
    :restart(reason) => :restart(reason)
    :point(point) => :point(point)
  }
}

// **Exact count.** Whether each point is the average of as many of the fixes reported just before
// it as it states, and those were steady for the whole hold time.
pub spec fn has_true_points(events: [Event], settings: Settings) -> Bool {
  every at, event in events {
    if event is :point(point) { is_true_point(point, fixes_in(events[..at]), settings) }
  }
}

pub spec fn is_true_point(point: Point, reported: [Fix], settings: Settings) -> Bool {
  if not (2 <= point.fix_count <= reported.size) { return false }
  used = reported[reported.size - point.fix_count..]
  is_point_of(point, used)
    and is_steady(used, settings.limits, settings.receiver.interval_ms)
    and span_ms(used) >= settings.limits.hold_ms
}

pub spec fn fixes_in(events: [Event]) -> [Fix] {
  events.flat_map(event => if event is :fix(fix) { [fix] } else { [] })
}

// **No doubtful point.** Whether none of the instants that a point counts was in doubt.
pub spec fn has_no_doubtful_point(events: [Event], instants: [Ended]) -> Bool {
  every at, event in events {
    if event is :point(point) {
      end = outcomes_in(events[..at]).size
      0 <= end - point.fix_count
        and end <= instants.size
        and every number in end - point.fix_count..end { not instants[number].is_in_doubt }
    }
  }
}

pub proof fn the_rules_give_true_points(events: [Event], instants: [Ended], settings: Settings) {
  require follows_the_rules(events, instants, settings)

  claim has_true_points(events, settings)
  claim has_no_doubtful_point(events, instants)

  // The earlier points are true by induction, and a new one is made from the run.
  if events.size == 0 { return }
  last = events.size - 1
  at = if verdict_in(events[last]) is :steady { last } else { last - 1 }
  the_rules_give_true_points(events[..at], instants[..instants.size - 1], settings)
  if events[last] is :point(point) {
    prove is_point_of(point, run_of(instants, settings))
    the_run_is_the_latest_fixes(events, instants, settings)
    prove fixes_in(events[..last]) == fixes_in(events)
  }
}

proof fn the_run_is_the_latest_fixes(events: [Event], instants: [Ended], settings: Settings) {
  require follows_the_rules(events, instants, settings)

  spec run = run_of(instants, settings)
  spec reported = fixes_in(events)

  claim run.size <= reported.size and run == reported[reported.size - run.size..]
  claim is_steady(run, settings.limits, settings.receiver.interval_ms)
  claim run.size <= instants.size and outcomes_in(events).size == instants.size
  claim every number in instants.size - run.size..instants.size { not instants[number].is_in_doubt }

  if events.size == 0 { return }
  last = events.size - 1
  at = if verdict_in(events[last]) is :steady { last } else { last - 1 }
  the_run_is_the_latest_fixes(events[..at], instants[..instants.size - 1], settings)
}
