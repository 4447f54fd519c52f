// Times of day in UTC, which is all that a receiver's position and accuracy reports carry.

must not panic

pub const day_ms = 86_400_000

// Milliseconds since midnight, UTC. Values from 86,400,000 on are in a leap second.
pub type TimeOfDay = Int where 0 <= it < day_ms + 1000

// Returns the time from `from` until the clock next reads `to`, which may be after midnight. A step
// back in time therefore looks like most of a day.
pub fn elapsed_ms(from: TimeOfDay, to: TimeOfDay) -> Int {
  claim 0 <= result < day_ms + 1000
  claim (result == 0) == (from == to)
  claim if from < day_ms and to < day_ms { result == (to - from).floor_mod(day_ms) }

  if to >= from { return to - from }
  midnight = if from >= day_ms { day_ms + 1000 } else { day_ms }
  midnight - from + to
}
