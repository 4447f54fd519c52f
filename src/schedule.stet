// Holds each change of target back until the bytes that were pushed before it have been read.
//
// Offsets are the framer's, so they count from the first byte that it's holding back.

must not panic

import ./staking { Accepted }

// A set or a clear, which came just before the byte at this offset was pushed.
pub data Change { at: Size, target: Accepted? }

pub type Schedule { pub readonly changes: List<Change> = [] }
  claim every later in 0..@changes.size {
    every earlier in 0..later { @changes[earlier].at < @changes[later].at }
  }

// The last change that came before the byte at this offset.
pub spec fn Schedule.due_at(self, at: Int) -> Change? {
  @changes.last_where(change => change.at <= at)
}

// The target after all of the changes, if it was `first` before them.
pub spec fn Schedule.latest(self, first: Accepted?) -> Accepted? {
  if @changes.last() is some(change) { change.target } else { first }
}

// Whether no change is further on than this offset.
pub spec fn Schedule.ends_by(self, end: Int) -> Bool {
  every change in @changes { change.at <= end }
}

pub fn Schedule.new() -> Schedule { Schedule {} }

pub fn Schedule.add(edit self, change: Change) {
  proved require @ends_by(change.at)
  claim @ends_by(change.at)
  claim every at: Size {
    @due_at(at) == if at >= change.at { change } else { (old self).due_at(at) }
  }

  // No instant can begin between two changes at one offset. Keeping only the later one bounds the
  // list by the bytes that are held back.
  if @changes.last()?.at == change.at { _ = @changes.pop() }
  @changes.push(change)
}

// Removes the changes that came before the byte at this offset, and returns the last of them.
pub fn Schedule.take_due(edit self, at: Size) -> Change? {
  claim result == (old self).due_at(at)
  claim @changes == (old @changes).filter(change => change.at > at)

  count = @changes.find_where(change => change.at > at) else @changes.size
  if count == 0 { return none }
  due = @changes[count - 1]
  @changes.remove_range(0, count)
  due
}

// Counts offsets from this one, once the changes that were due by it have been taken.
pub fn Schedule.count_from(edit self, start: Size) {
  proved require every change in @changes { change.at > start }
  claim @changes == (old @changes).map(change => Change { ..change, at: change.at - start })
  claim every end: Size {
    if (old self).ends_by(end) { @ends_by(end - start) }
  }

  claim every first: Accepted? { @latest(first) == (old self).latest(first) }

  for edit change in @changes { change.at -= start }
}
