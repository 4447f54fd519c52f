// Times of day in UTC, which is all that a receiver's position and accuracy reports carry.

must not panic

pub const day_ms = 86_400_000

// Milliseconds since midnight, UTC. Values from 86,400,000 on are in a leap second.
pub type TimeOfDay = Int where 0 <= it < day_ms + 1000

// Returns the time from `from` until the clock next reads `to`, which may be after midnight. A step
// back in time therefore looks like most of a day. `is_leap_day` says that the day of `from` is
// known to end with a leap second, which the two times alone may not show.
pub fn elapsed_ms(from: TimeOfDay, to: TimeOfDay, is_leap_day: Bool = false) -> Int {
  claim 0 <= result < day_ms + 1000
  claim (result == 0) == (from == to)

  // A day on which either time is in a leap second is a second longer too.
  spec is_longer = is_leap_day or from >= day_ms or to >= day_ms
  claim if not is_longer { result == (to - from).floor_mod(day_ms) }
  claim if is_longer { result == (to - from).floor_mod(day_ms + 1000) }

  if to >= from { return to - from }
  midnight = if is_leap_day or from >= day_ms { day_ms + 1000 } else { day_ms }
  midnight - from + to
}

// The time from one of the receiver's instants to the next, in milliseconds.
pub type Interval = Int where 1 <= it <= 60_000

// Whether `to` is the instant right after `from`. Timestamps are rounded, so it may be up to half
// an interval late.
pub fn is_next(
  from: TimeOfDay,
  to: TimeOfDay,
  interval_ms: Interval,
  is_leap_day: Bool = false,
) -> Bool {
  spec step_ms = elapsed_ms(from, to, is_leap_day)

  // There's no room for an instant between them.
  claim if result { from != to and step_ms < 2 * interval_ms }
  claim if step_ms == interval_ms { result }
  claim result == (from != to and 2 * step_ms <= 3 * interval_ms)

  0 < elapsed_ms(from, to, is_leap_day) <= interval_ms + interval_ms / 2
}

// The same, but `to` mustn't be a quarter of an interval early either. A receiver that takes such
// short steps could fit two of them into the time that `is_next` allows for one.
pub fn is_surely_next(from: TimeOfDay, to: TimeOfDay, interval_ms: Interval) -> Bool {
  is_next(from, to, interval_ms) and 4 * elapsed_ms(from, to) > 3 * interval_ms
}
