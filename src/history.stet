// Says, for the claims, what a caller's list of events has to look like. It goes by the instants
// that have ended and the settings alone. Nothing here is built.

import ../survey { Event, Settings }
import ./instants { Ended, Outcome }
import ./reports { Fix }
import ./staking { is_guide_of, is_stake_of }
import ./steady { Point, Rules, Verdict, fixes_of, is_due, is_point_of, is_steady, is_usable }
import ./steady { run_after, span_ms }

// Whether the events follow the rules, and no point or stake does any of the harms that they're to
// prevent.
pub spec fn is_sound_history(events: [Event], instants: [Ended], settings: Settings) -> Bool {
  follows_the_rules(events, instants, settings)
    and has_true_points(events, instants, settings)
    and has_no_doubtful_point(events, instants)
    and has_true_stakes(events, instants)
}

// Whether the events are those of just these instants, each followed by just the guide, restart,
// point and stake that it's due, if any.
pub spec fn follows_the_rules(events: [Event], instants: [Ended], settings: Settings) -> Bool {
  if events.size == 0 or instants.size == 0 { return events.size == instants.size }

  // This takes off the last instant's events, of which there are one to four.
  (earlier, instant) = (instants[..instants.size - 1], instants[instants.size - 1])
  at = last_start(events)
  at >= 0
    and are_due(events[at..], run_of(earlier, settings), instant, settings)
    and follows_the_rules(events[..at], earlier, settings)
}

// Where the last instant's events begin.
pub spec fn last_start(events: [Event]) -> Int {
  claim result < events.size

  end = if events.last() is some(:stake(_)) { events.size - 1 } else { events.size }
  rest = if events.get(end - 1) is some(:restart(_) | :point(_)) { end - 1 } else { end }
  if events.get(rest - 1) is some(:guide(_)) { rest - 2 } else { rest - 1 }
}

// Whether these are just the events that an instant is due, when it comes after this run.
pub spec fn are_due(own: [Event], run: [Ended], instant: Ended, settings: Settings) -> Bool {
  (target, limits) = (instant.aim.target, settings.limits)
  next = if instant.outcome is :fix(_) and target is not none { 2 } else { 1 }
  if own.size < next { return false }

  verdict = if own.size > next { verdict_in(own[next]) } else { Verdict.steady }
  is_staked = verdict is :point(_) and target is not none
  own.size == next + (if is_staked { 2 } else if verdict is :steady { 0 } else { 1 })
    and identical(own[0], event_for(instant.outcome))
    and is_due(verdict, run, instant, rules_of(settings))
    and (if instant.outcome is :fix(fix) and target is some(set) {
      own[1] is :guide(guide)
        and is_guide_of(guide, fix.position.place, set)
        and guide.is_usable == is_usable(instant, limits)
    })
    and if verdict is :point(point) and target is some(set) {
      own[next + 1] is :stake(stake) and is_stake_of(stake, point.place, set)
    }
}

spec fn rules_of(settings: Settings) -> Rules {
  Rules {
    limits: settings.limits,
    interval_ms: settings.receiver.interval_ms,
    gst_interval_ms: settings.receiver.gst_interval_ms,
  }
}

// The steady run after these instants.
pub spec fn run_of(instants: [Ended], settings: Settings) -> [Ended] {
  last = instants.last() else return []
  run = run_of(instants[..instants.size - 1], settings)
  run_after(run, last, rules_of(settings))
}

// The event that tells the caller what became of an instant.
pub spec fn event_for(outcome: Outcome) -> Event {
  match outcome {
    :fix(fix) => :fix(fix)
    :position_only(_) => :incomplete(:accuracy)
    :incomplete(lack) => :incomplete(lack)
  }
}

// The events that tell what became of an instant.
pub spec fn outcomes_in(events: [Event]) -> [Event] {
  events.flat_map(event => if event is :fix(_) | :incomplete(_) { [event] } else { [] })
}

pub spec fn verdict_in(event: Event) -> Verdict {
  match event {
    :fix(_) | :incomplete(_) | :guide(_) | :stake(_) => :steady
    :restart(reason) => :restart(reason)
    :point(point) => :point(point)
  }
}

// The last instants, back to the one that makes this many fixes.
spec fn back_to(instants: [Ended], fix_count: Int) -> [Ended] {
  last = instants.last() else return []
  if fix_count <= 0 { return [] }
  rest = if last.outcome is :fix(_) { fix_count - 1 } else { fix_count }
  back_to(instants[..instants.size - 1], rest) + [last]
}

// Every instant from a point's first fix to its last, if it follows these events.
spec fn spanned_by(point: Point, earlier: [Event], instants: [Ended]) -> [Ended] {
  back_to(instants[..min(outcomes_in(earlier).size, instants.size)], point.fix_count)
}

// **Exact count.** Whether each point is the average of as many of the fixes reported just before
// it as it states, and those and the instants between them were steady for the whole hold time.
pub spec fn has_true_points(events: [Event], instants: [Ended], settings: Settings) -> Bool {
  every at, event in events {
    if event is :point(point) {
      spanned = spanned_by(point, events[..at], instants)
      is_true_point(point, fixes_in(events[..at]), spanned, settings)
    }
  }
}

pub spec fn is_true_point(
  point: Point,
  reported: [Fix],
  spanned: [Ended],
  settings: Settings,
) -> Bool {
  2 <= point.fix_count <= reported.size
    and fixes_of(spanned) == reported[reported.size - point.fix_count..]
    and is_point_of(point, spanned)
    and is_steady(spanned, rules_of(settings))
    and span_ms(spanned) >= settings.limits.hold_ms
}

pub spec fn fixes_in(events: [Event]) -> [Fix] {
  events.flat_map(event => if event is :fix(fix) { [fix] } else { [] })
}

// **Restart.** Whether none of the instants that a point spans was in doubt.
pub spec fn has_no_doubtful_point(events: [Event], instants: [Ended]) -> Bool {
  every at, event in events {
    if event is :point(point) {
      outcomes_in(events[..at]).size <= instants.size
        and every instant in spanned_by(point, events[..at], instants) { not instant.is_in_doubt }
    }
  }
}

// **One setting.** Whether each stake judges the point before it by the target of that point's last
// instant, and nothing was set or cleared between the beginnings of its first instant and its last.
pub spec fn has_true_stakes(events: [Event], instants: [Ended]) -> Bool {
  every at, event in events {
    if event is :stake(stake) {
      at > 0 and events[at - 1] is :point(point) and {
        spanned = spanned_by(point, events[..at - 1], instants)
        spanned.last()?.aim.target is some(target)
          and is_stake_of(stake, point.place, target)
          and every number in 1..spanned.size { not spanned[number].aim.is_new }
      }
    }
  }
}

pub proof fn the_rules_give_a_sound_history(
  events: [Event],
  instants: [Ended],
  settings: Settings,
) {
  require follows_the_rules(events, instants, settings)

  claim has_true_points(events, instants, settings)
  claim has_no_doubtful_point(events, instants)
  claim has_true_stakes(events, instants)

  // The earlier points are true by induction, and a new one is made from the run.
  if events.size == 0 { return }
  at = last_start(events)
  the_rules_give_a_sound_history(events[..at], instants[..instants.size - 1], settings)
  the_run_is_the_latest_fixes(events, instants, settings)

  // Of the new events, only the last can be a point, unless its stake follows it.
  spec last = if events[events.size - 1] is :stake(_) { events.size - 2 } else { events.size - 1 }
  prove every later in at..events.size {
    (if events[later] is :point(_) { later == last })
      and if events[later] is :stake(_) { later == last + 1 }
  }

  if events[last] is :point(point) {
    prove is_point_of(point, run_of(instants, settings))
    prove fixes_in(events[..last]) == fixes_in(events)
    prove identical(outcomes_in(events[..last]), outcomes_in(events))
  }
}

proof fn the_run_is_the_latest_fixes(events: [Event], instants: [Ended], settings: Settings) {
  require follows_the_rules(events, instants, settings)

  spec run = run_of(instants, settings)
  spec fixes = fixes_of(run)
  spec reported = fixes_in(events)

  claim fixes.size <= reported.size and fixes == reported[reported.size - fixes.size..]
  claim is_steady(run, rules_of(settings))
  claim run == back_to(instants, fixes.size) and outcomes_in(events).size == instants.size
  claim every instant in run { not instant.is_in_doubt }
  claim every number in 1..run.size { not run[number].aim.is_new }

  if events.size == 0 { return }
  at = last_start(events)
  the_run_is_the_latest_fixes(events[..at], instants[..instants.size - 1], settings)
  only_the_first_is_an_outcome(
    events[at..],
    run_of(instants[..instants.size - 1], settings),
    instants[instants.size - 1],
    settings,
  )
}

proof fn only_the_first_is_an_outcome(
  own: [Event],
  run: [Ended],
  instant: Ended,
  settings: Settings,
) {
  require are_due(own, run, instant, settings)

  claim identical(outcomes_in(own), [event_for(instant.outcome)])
  claim fixes_in(own) == if instant.outcome is :fix(fix) { [fix] } else { [] }
}
