import ./samples { target_7 }
import ./staking { Target }

fn set_at(at: Int, number: Int) -> Change { Change { at, target: Target { ..target_7, number } } }

test "a change is due at the first byte that was pushed after it, and only once" {
  var schedule = Schedule.new()
  schedule.add(set_at(5, 1))
  expect schedule.take_due(4) is none
  expect schedule.take_due(5) == set_at(5, 1)
  expect schedule.take_due(6) is none
}

test "the last change that's due counts, and later ones keep their places" {
  var schedule = Schedule.new()
  for change in [set_at(1, 1), Change { at: 2, target: none }, set_at(9, 3)] {
    schedule.add(change)
  }

  expect schedule.take_due(7) == Change { at: 2, target: none }

  schedule.count_from(7)
  expect schedule.take_due(1) is none
  expect schedule.take_due(2) == set_at(2, 3)
}

test "changes with no byte between them take the room of one" {
  var schedule = Schedule.new()
  for number in 0..1000 { schedule.add(set_at(number / 500, number)) }
  expect schedule.changes == [set_at(0, 499), set_at(1, 999)]
}
