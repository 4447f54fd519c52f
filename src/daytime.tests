test elapsed_ms {
  1000, 1200             => 200
  86_399_800, 0          => 200
  86_399_000, 86_400_000 => 1000  // Into a leap second.
  86_400_000, 0          => 1000  // And out of it.
  86_400_900, 100        => 200
  5000, 4000             => 86_399_000
}

test "a leap second that's known of counts once, and only if the step crosses midnight" {
  expect elapsed_ms(86_399_000, 0, is_leap_day: true) == 2000
  expect elapsed_ms(86_400_000, 0, is_leap_day: true) == 1000
  expect elapsed_ms(86_399_400, 86_400_400, is_leap_day: true) == 1000
}

test is_next {
  86_399_800, 0, 200 => true
  1000, 1300, 200    => true
  1000, 1301, 200    => false
  1000, 1000, 200    => false
  1200, 1000, 200    => false
}
