import ./samples { good_fix, place }

fn Watcher.see(edit self, time_ms: Int, at: Place = place()) -> Verdict {
  @add(:fix(good_fix(time_ms, at)))
}

// Returns a watcher whose run has fixes at 0, 1 and 2 seconds.
fn held_two_seconds() -> Watcher {
  var watcher = Watcher.new(Limits {}, 1000)
  for second in 0..=2 { expect watcher.see(second * 1000) == :steady }
  expect watcher.held_ms() == 2000
  watcher
}

test "an incomplete instant restarts the run from the next fix" {
  var watcher = held_two_seconds()
  expect watcher.add(:incomplete(:accuracy)) == :restart(:incomplete)
  expect watcher.see(4000) == :steady and watcher.held_ms() == 0
}

test "so does an imprecise fix" {
  var watcher = held_two_seconds(), float = good_fix(3000)
  float.position.quality = :rtk_float
  expect watcher.add(:fix(float)) == :restart(:low_quality)
  expect watcher.see(4000) == :steady and watcher.held_ms() == 0
}

test "a missing instant, a repeated one or a step back begins a new run" {
  var watcher = held_two_seconds()
  time_ms = each(4000, 2000, 1000)
  expect watcher.see(time_ms) == :restart(:gap) and watcher.held_ms() == 0
  expect watcher.see(time_ms + 1000) == :steady and watcher.held_ms() == 1000
}

test "slow creep adds up, and the new run begins where the pole has got to" {
  var watcher = held_two_seconds()
  expect watcher.see(3000, place(100)) == :steady
  expect watcher.see(4000, place(200)) == :restart(:moved)
  expect watcher.see(5000, place(300)) == :steady and watcher.held_ms() == 1000
}

test "a run goes on through midnight, with or without a leap second" {
  var watcher = Watcher.new(Limits {}, 1000)
  times: List<Int> = each([86_398_000, 86_399_000, 0, 1000], [86_399_000, 86_400_000, 0, 1000])
  for time_ms in times { expect watcher.see(time_ms) == :steady }
  expect watcher.held_ms() == 3000
}
