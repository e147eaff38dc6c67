fn worst_drift(scanner: Scanner, from: Time, elapsed_ms: Int) -> F64 {
  var worst = 0.0
  for tap in 0..tap_count {
    worst = max(worst, (scanner.offset(tap, from + elapsed_ms) - scanner.offset(tap, from)).abs())
  }

  worst
}

test "sensors drift a little in ten minutes, and a lot in two hours" (seed: Int, from: u32) {
  expect 0.0 < worst_drift(Scanner { seed }, from, 600_000) < 0.7
  expect worst_drift(Scanner { seed }, from, 7_200_000) > 4.0
}
