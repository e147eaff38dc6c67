fn worst_drift(scanner: Scanner, from: Time, elapsed_ms: Int) -> F64 {
  var worst = 0.0
  for tap in 0..tap_count {
    worst = max(worst, (scanner.offset(tap, from + elapsed_ms) - scanner.offset(tap, from)).abs())
  }

  worst
}

test "sensors drift a little in ten minutes, and a lot in two hours" (seed: Int, from: u32) {
  expect 0.0 < worst_drift(Scanner { seed }, from, 600_000) < 0.7
  expect worst_drift(Scanner { seed }, from, 7_200_000) > 4.0
}

test "a zero takes off the sensor's own reading" (seed: Int, tap: Tap, now: u32) {
  scanner = Scanner { seed }
  still = Setting { speed: 0, angle: 0 }
  trace = scanner.trace(tap, still, scanner.take_zero(now), now, Int(now) + 1000)
  expect trace.mean.abs() <= 2 and trace.lowest.abs() <= 2
}

test "a trace averages to the pattern, and dips below it" (seed: Int, tap: Tap, setting: Setting) {
  scanner = Scanner { seed }
  wind = pattern.wind_at(tap, setting.speed, setting.angle)
  trace = scanner.trace(tap, setting, scanner.take_zero(0), 0, 30_000)
  drift = 0.04  // The most that a sensor drifts in 30 s.
  expect (F64(trace.mean) / 1000.0 - wind.mean).abs() <= 0.12 * wind.deviation + drift
  expect F64(trace.lowest) / 1000.0 <= wind.mean - 2.0 * wind.deviation + drift
}

// The drift shows which stretch of time was sampled: the mean is the middle's, and the lowest
// sample is at one end. It's a little curved, which puts the middle up to 4 mPa from a straight
// line.
test "in still air, a trace follows the drift from its start to its end" (seed: Int, tap: Tap) {
  scanner = Scanner { seed }
  from = 200_000
  to = from + each(1000, 31_000, 120_000, 300_000)
  trace = scanner.trace(tap, Setting { speed: 0, angle: 0 }, scanner.take_zero(0), from, to)
  drifts = [from, (from + to) / 2, to].map(
    time => 1000.0 * (scanner.offset(tap, time) - scanner.offset(tap, 0))
  )
  expect (F64(trace.mean) - drifts[1]).abs() <= 6.0
  expect (F64(trace.lowest) - min(drifts[0], drifts[2])).abs() <= 1.1
}

// The gusts of 30,000 samples average to within 0.006 of a deviation, and those of 3,000 to 0.018.
test "the longest trace is as steady as its 30,000 samples make it" {
  scanner = Scanner { seed: 1 }
  zero = scanner.take_zero(0)
  var squares = 0.0
  for tap in 0..tap_count {
    wind = pattern.wind_at(tap, 200, 225)
    windy = scanner.trace(tap, Setting { speed: 200, angle: 225 }, zero, 0, 300_000)
    drift = scanner.offset(tap, 150_000) - scanner.offset(tap, 0)
    squares += ((F64(windy.mean) / 1000.0 - drift - wind.mean) / wind.deviation).powi(2)
    expect -3.0 < (F64(windy.lowest) / 1000.0 - drift - wind.mean) / wind.deviation < -2.6
  }

  expect 0.004 < (squares / F64(tap_count)).sqrt() < 0.007
}

test "the strongest gust at the top speed is within the scanner's range" {
  for angle in 0..units.full_turn {
    for tap in 0..tap_count {
      wind = pattern.wind_at(tap, units.top_speed, angle)
      expect wind.mean.abs() + 3.0 * wind.deviation + 2.0 * (max_bias + drift_amplitude) < 2000.0
    }
  }
}
