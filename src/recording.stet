// Decides when a recording may run and whether it counts, and works out its report.
import ./loads { Loads }
import ./motion { Setting }
import ./scanner { Zero }
import ./substitution { Measured }
import ./tower { Tap, tap_count }
import ./tunnel { Refusal, Tunnel }
import ./units { Pressure, Time }

// Half of a zero's life, which leaves time to get up to speed.
pub type Seconds = Int where 1 <= it <= 300

// A recording that has been asked for, with the tunnel as it was then.
pub type Recording {
  pub readonly tunnel: Tunnel,
  zero: Zero,
  pub readonly starts_at: Time,
  pub readonly ends_at: Time,
}
  claim @tunnel.motion.settled_at() <= @starts_at < @ends_at
  claim @tunnel.zero == @zero and @ends_at <= @zero.taken_at + tunnel.zero_lifetime_ms
  claim every tap in 0..tap_count { not is_isolated(@tunnel.blocked, tap) }

// The lowest pressure in any one sample.
pub data Peak { tap: Tap, pressure: Pressure }

pub data Report { setting: Setting, loads: Loads, peak: Peak, substituted: List<Tap> }

pub fn schedule(state: Tunnel, now: Time, seconds: Seconds) -> Recording fails Refusal {
  spec start = max(now, state.motion.settled_at())
  spec zero_lasts = state.zero is some(zero) and start + seconds * 1000 <= zero.taken_at + 600_000
  claim succeeds
    == (zero_lasts and every tap in 0..tap_count { not is_isolated(state.blocked, tap) })
  claim if succeeds {
    result.starts_at == start and result.ends_at == start + seconds * 1000
  }

  claim if succeeds { result.tunnel == state }

  (some(zero), some(expires_at)) =
    (state.zero, state.zero_expires_at()) else fail Refusal.not_zeroed
  starts_at = max(now, state.motion.settled_at())
  ends_at = starts_at + seconds * 1000
  if ends_at > expires_at { fail Refusal.zero_expired }
  if first_isolated_tap(state.blocked) is some(tap) { fail Refusal.isolated_tap(tap) }
  Recording { tunnel: state, zero, starts_at, ends_at }
}

// A blocked tap that couldn't be filled in, since its neighbors are all blocked too.
pub fn first_isolated_tap(blocked: [Bool; tap_count]) -> Tap? {
  claim if result is some(tap) { is_isolated(blocked, tap) }
  claim every tap in 0..(result else tap_count) { not is_isolated(blocked, tap) }

  for tap in 0..tap_count {
    if blocked[tap] and tower.neighbors(tap).all(other => blocked[other]) { return tap }
  }

  none
}

// When `finish` can be called, which is at once if the tunnel has been changed.
pub fn Recording.due(self, state: Tunnel) -> Time {
  if state == @tunnel { @ends_at } else { 0 }
}

pub fn Recording.finish(self, state: Tunnel, now: Time) -> Report fails Refusal {
  require now >= @due(state)

  // Nothing was changed, and the recording ran to its end.
  claim if succeeds { state == @tunnel and now >= @ends_at }

  // From three seconds before it began until it ended, the speed and angle were those it names.
  claim if succeeds {
    every time in max(@starts_at - 3000, 0)..=@ends_at { state.motion.at(time) == result.setting }
  }

  // The zero was at most ten minutes old when it ended.
  claim if succeeds {
    state.zero is some(zero) and @ends_at - zero.taken_at <= 600_000
  }

  // It names exactly the blocked taps, and its peak isn't from one of them.
  claim if succeeds {
    every tap in 0..tap_count { result.substituted.has(tap) == state.blocked[tap] }
  }

  claim if succeeds { not state.blocked[result.peak.tap] }

  // The loads are the sum over what was scanned, with the blocked taps filled in.
  claim if succeeds {
    result.loads == loads.sum(substitution.fill_in(@scan().0).pressures)
  }

  claim if succeeds { result.peak == @scan().1 }

  // Nobody waits for a refusal that could have been given at the start.
  claim fails == (state != @tunnel)

  if state != @tunnel { fail Refusal.interrupted }

  (measured, peak) = @scan()

  // The last claim proves that this can't fail, which a panic here would hide.
  filled = substitution.fill_in(measured) catch isolated { fail Refusal.isolated_tap(isolated.tap) }
  Report {
    setting: state.motion.target,
    loads: loads.sum(filled.pressures),
    peak: peak else panic("taps can't be filled in unless some were measured"),
    substituted: filled.substituted,
  }
}

fn Recording.scan(self) -> (Measured, Peak?) {
  claim every tap in 0..tap_count { (result.0[tap] is none) == @tunnel.blocked[tap] }
  claim if result.1 is some(peak) { not @tunnel.blocked[peak.tap] }

  // Each open tap is sampled from the start to the end, at the recording's setting and by its zero.
  // None has a sample that's below the peak.
  claim every tap in 0..tap_count {
    if not @tunnel.blocked[tap] {
      whole = @tunnel.scanner.trace(tap, @tunnel.motion.target, @zero, @starts_at, @ends_at)
      result.0[tap] == whole.mean
        and result.1 is some(peak)
        and peak.pressure <= whole.lowest
        and (peak.tap != tap or peak.pressure == whole.lowest)
    }
  }

  var measured: Measured = [none; tap_count], peak: Peak? = none
  for tap in 0..tap_count {
    invariant if peak is some(so_far) { so_far.tap < tap }

    if @tunnel.blocked[tap] { continue }
    trace = @tunnel.scanner.trace(tap, @tunnel.motion.target, @zero, @starts_at, @ends_at)
    measured[tap] = trace.mean
    if peak is not some(so_far) or trace.lowest < so_far.pressure {
      peak = Peak { tap, pressure: trace.lowest }
    }
  }

  (measured, peak)
}

pub spec fn is_isolated(blocked: [Bool; tap_count], tap: Tap) -> Bool {
  blocked[tap] and every other in 0..tap_count {
    if tower.are_neighbors(tap, other) { blocked[other] }
  }
}
