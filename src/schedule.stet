// Holds each change of target back until the bytes that were pushed before it have been read.
//
// Offsets are the framer's, so they count from the first byte that it's holding back.

must not panic

import ./staking { Accepted }

// A set or a clear, which came just before the byte at this offset was pushed.
pub data Change { at: Size, target: Accepted? }

pub type Schedule { pub readonly changes: List<Change> = [] }

pub fn Schedule.new() -> Schedule { Schedule {} }

pub fn Schedule.add(edit self, change: Change) {
  // No instant can begin between two changes at one offset. Keeping only the later one bounds the
  // list by the bytes that are held back.
  if @changes.last()?.at == change.at { _ = @changes.pop() }
  @changes.push(change)
}

// Removes the changes that came before the byte at this offset, and returns the last of them.
pub fn Schedule.take_due(edit self, at: Size) -> Change? {
  count = @changes.find_where(change => change.at > at) else @changes.size
  if count == 0 { return none }
  due = @changes[count - 1]
  @changes.remove_range(0, count)
  due
}

// Counts offsets from this one, once the changes that were due by it have been taken.
pub fn Schedule.count_from(edit self, start: Size) {
  proved require every change in @changes { change.at > start }

  for edit change in @changes { change.at -= start }
}
