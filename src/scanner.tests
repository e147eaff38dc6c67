fn worst_drift(scanner: Scanner, from: Time, elapsed_ms: Int) -> F64 {
  var worst = 0.0
  for tap in 0..tap_count {
    worst = max(worst, (scanner.offset(tap, from + elapsed_ms) - scanner.offset(tap, from)).abs())
  }

  worst
}

test "sensors drift a little in ten minutes, and a lot in two hours" (seed: Int, from: u32) {
  expect 0.0 < worst_drift(Scanner { seed }, from, 600_000) < 0.7
  expect worst_drift(Scanner { seed }, from, 7_200_000) > 4.0
}

test "a zero takes off the sensor's own reading" (seed: Int, tap: Tap, now: u32) {
  scanner = Scanner { seed }
  still = Setting { speed: 0, angle: 0 }
  trace = scanner.trace(tap, still, scanner.take_zero(now), now, Int(now) + 1000)
  expect trace.mean.abs() <= 2 and trace.lowest.abs() <= 2
}

test "a trace averages to the pattern, and dips below it" (seed: Int, tap: Tap, setting: Setting) {
  scanner = Scanner { seed }
  wind = pattern.wind_at(tap, setting.speed, setting.angle)
  trace = scanner.trace(tap, setting, scanner.take_zero(0), 0, 30_000)
  drift = 0.04  // The most that a sensor drifts in 30 s.
  expect (F64(trace.mean) / 1000.0 - wind.mean).abs() <= 0.12 * wind.deviation + drift
  expect F64(trace.lowest) / 1000.0 <= wind.mean - 2.0 * wind.deviation + drift
}

test "the strongest gust at the top speed is within the scanner's range" {
  for angle in 0..units.full_turn {
    for tap in 0..tap_count {
      wind = pattern.wind_at(tap, units.top_speed, angle)
      expect wind.mean.abs() + 3.0 * wind.deviation + 2.0 * (max_bias + drift_amplitude) < 2000.0
    }
  }
}
