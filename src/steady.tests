import ./samples { good_fix, place }

fn Watcher.see(edit self, time_ms: Int, at: Place = place()) -> Verdict {
  @add(Ended { outcome: :fix(good_fix(time_ms, at)) }).verdict
}

// Returns a watcher whose run has fixes at 0, 1 and 2 seconds.
fn held_two_seconds() -> Watcher {
  var watcher = Watcher.new(Limits {}, 1000)
  for second in 0..=2 { expect watcher.see(second * 1000) == :steady }
  expect watcher.held_ms() == 2000
  watcher
}

test "an incomplete instant restarts the run from the next fix" {
  var watcher = held_two_seconds()
  expect watcher.add(Ended { outcome: :incomplete(:accuracy) }).verdict == :restart(:incomplete)
  expect watcher.see(4000) == :steady and watcher.held_ms() == 0
}

test "an imprecise fix restarts the run from the next fix" {
  var watcher = held_two_seconds(), float = good_fix(3000)
  float.position.quality = :rtk_float
  expect watcher.add(Ended { outcome: :fix(float) }).verdict == :restart(:low_quality)
  expect watcher.see(4000) == :steady and watcher.held_ms() == 0
}

test "a missing instant, a repeated one or a step back begins a new run" {
  var watcher = held_two_seconds()
  time_ms = each(4000, 2000, 1000)
  expect watcher.see(time_ms) == :restart(:gap) and watcher.held_ms() == 0
  expect watcher.see(time_ms + 1000) == :steady and watcher.held_ms() == 1000
}

test "slow creep adds up, and the new run begins where the pole has got to" {
  var watcher = held_two_seconds()
  expect watcher.see(3000, place(100)) == :steady
  expect watcher.see(4000, place(200)) == :restart(:moved)
  expect watcher.see(5000, place(300)) == :steady and watcher.held_ms() == 1000
}

test "a run goes on through midnight, with or without a leap second" {
  var watcher = Watcher.new(Limits {}, 1000)
  times: List<Int> = each([86_398_000, 86_399_000, 0, 1000], [86_399_000, 86_400_000, 0, 1000])
  for time_ms in times { expect watcher.see(time_ms) == :steady }
  expect watcher.held_ms() == 3000
}

test "a point comes when the hold time is reached, and has nothing from before a restart" {
  var watcher = held_two_seconds()
  expect watcher.see(3000, place(0, 0, 100)) == :restart(:moved)
  for second in 4..8 {
    expect watcher.see(second * 1000, place(0, 0, 100)) == :steady
  }

  :point(point) = watcher.see(8000, place(0, 0, 106)) else panic("the hold is over")
  expect point.place == place(0, 0, 101) and point.fix_count == 6
  expect (point.start_ms, point.end_ms, point.duration_ms) == (3000, 8000, 5000)
  expect point.spread.up_mm.is_near(2.449, 0.001)
}

test "a run gives one point, and the next needs a whole new run" {
  var watcher = Watcher.new(Limits { hold_ms: 1500 }, 1000), point_times = List<Int>()
  for second in 0..20 {
    if watcher.see(second * 1000, place(second / 10 * 9000)) is :point(point) {
      expect point.fix_count == 3
      point_times.push(point.end_ms)
    }
  }

  expect point_times == [2000, 12_000] and watcher.held_ms() == 2000
}

test "a point has the same count wherever midnight falls in its run" {
  var watcher = Watcher.new(Limits {}, 200)
  start_ms = 86_400_000 - each(1..=26) * 200
  for step in 0..25 {
    expect watcher.see((start_ms + step * 200) % 86_400_000) == :steady
  }

  expect watcher.see((start_ms + 5000) % 86_400_000) is :point(point)
    and (point.fix_count, point.start_ms, point.duration_ms) == (26, start_ms, 5000)
}
