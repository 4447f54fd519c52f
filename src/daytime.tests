test elapsed_ms {
  1000, 1200             => 200
  86_399_800, 0          => 200
  86_399_000, 86_400_000 => 1000  // Into a leap second.
  86_400_000, 0          => 1000  // And out of it.
  86_400_900, 100        => 200
  5000, 4000             => 86_399_000
}
