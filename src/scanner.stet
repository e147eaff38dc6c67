// The pressure scanner. Each tap's sensor has a false reading of its own, which drifts.
import math { tau }
import random
import ./motion { Setting }
import ./pattern
import ./tower { Tap, tap_count }
import ./units { Pressure, Time }

const ms_per_sample = 10
const max_bias = 15.0  // Pa

// The drift is a slow wave, which moves by at most 0.7 Pa in ten minutes.
const drift_amplitude = 4.0  // Pa
const drift_period_ms = 6 * 60 * 60 * 1000

// The seed decides each sensor's bias and drift, and the turbulence that it sees.
pub data Scanner { seed: Int }

// What each sensor read in still air. Only this module can make one, so it can't be given a new
// date.
pub type Zero { pub readonly taken_at: Time, offsets: [Pressure; tap_count] }

pub fn Scanner.take_zero(self, now: Time) -> Zero {
  claim result.taken_at == now

  var offsets: [Pressure; tap_count] = [0; tap_count]
  for tap in 0..tap_count { offsets[tap] = units.from_pascals(@offset(tap, now)) }
  Zero { taken_at: now, offsets }
}

// One tap's samples over a recording, with the zero taken off.
pub data Trace { mean: Pressure, lowest: Pressure }

pub fn Scanner.trace(self, tap: Tap, setting: Setting, zero: Zero, from: Time, to: Time) -> Trace {
  require from < to

  // It takes a reading every 10 ms, right to the end.
  claim read_sensor.calls.size == (to - from).ceil_div(10)

  // Every reading counts, once, with the zero taken off.
  claim result.mean
    == read_sensor.calls.sum(call => (call.result else 0) - zero.offsets[tap])
      / (to - from).ceil_div(10)
  claim every read_sensor returned reading { result.lowest <= reading - zero.offsets[tap] }
  claim any read_sensor returned reading { result.lowest == reading - zero.offsets[tap] }

  wind = pattern.wind_at(tap, setting.speed, setting.angle)
  samples = (to - from).ceil_div(ms_per_sample)

  // The first tap_count streams belong to the sensors' offsets.
  var rng = random.stream(@seed, (from + 1) * tap_count + tap)

  // A recording is so short that the drift during it is a straight line.
  first_offset = @offset(tap, from)
  drift_per_sample = (@offset(tap, to) - first_offset) / F64(samples)

  var total = 0, lowest = Int.max_value()
  for sample in 0..samples {
    invariant total == read_sensor.calls.sum(call => (call.result else 0) - zero.offsets[tap])

    reading = read_sensor(edit rng, wind, first_offset, drift_per_sample * F64(sample))
    zeroed = reading - zero.offsets[tap]
    total += zeroed
    lowest = min(lowest, zeroed)
  }

  Trace { mean: total / samples, lowest }
}

fn read_sensor(
  edit rng: random.Rng,
  wind: pattern.Wind,
  first_offset: F64,
  drift: F64,
) -> Pressure {
  units.from_pascals(wind.mean + wind.deviation * gust(edit rng) + first_offset + drift)
}

// A bell curve with a standard deviation of 1. Unlike a normal one it ends, at 3, so that no gust
// is beyond the scanner's range.
fn gust(edit rng: random.Rng) -> F64 { 2.0 * (rng.float() + rng.float() + rng.float()) - 3.0 }

// What a sensor adds to the true pressure, in pascals.
fn Scanner.offset(self, tap: Tap, now: Time) -> F64 {
  var rng = random.stream(@seed, tap)
  bias = max_bias * (2.0 * rng.float() - 1.0)
  phase = rng.float() + F64(now % drift_period_ms) / F64(drift_period_ms)
  bias + drift_amplitude * (tau * phase).sin()
}
