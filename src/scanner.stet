// The pressure scanner. Each tap's sensor has a false reading of its own, which drifts.
import math { tau }
import random
import ./tower { Tap, tap_count }
import ./units { Pressure, Time }

const max_bias = 15.0  // Pa

// The drift is a slow wave, which moves by at most 0.7 Pa in ten minutes.
const drift_amplitude = 4.0  // Pa
const drift_period_ms = 6 * 60 * 60 * 1000

// The seed decides each sensor's bias and drift.
pub data Scanner { seed: Int }

// What each sensor read in still air.
pub data Zero { taken_at: Time, offsets: [Pressure; tap_count] }

pub fn Scanner.take_zero(self, now: Time) -> Zero {
  claim result.taken_at == now

  var offsets: [Pressure; tap_count] = [0; tap_count]
  for tap in 0..tap_count { offsets[tap] = units.from_pascals(@offset(tap, now)) }
  Zero { taken_at: now, offsets }
}

// What a sensor adds to the true pressure, in pascals.
fn Scanner.offset(self, tap: Tap, now: Time) -> F64 {
  var rng = random.stream(@seed, tap)
  bias = max_bias * (2.0 * rng.float() - 1.0)
  phase = rng.float() + F64(now % drift_period_ms) / F64(drift_period_ms)
  bias + drift_amplitude * (tau * phase).sin()
}
