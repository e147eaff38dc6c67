import ./helpers { tap_named }
import ./pattern
import ./strength

// A tunnel that was zeroed and then given this setting, all at time 0.
fn running_at(speed: units.Speed, angle: units.Angle) -> Tunnel {
  var state = Tunnel.new(1)
  state.take_zero(0)
  state.set_angle(0, angle)
  state.set_speed(0, speed)
  state
}

fn record(state: Tunnel, now: Time, seconds: Seconds) -> Report {
  recording = schedule(state, now, seconds)
  recording.finish(state, recording.ends_at)
}

test "a recording starts once the tunnel has settled" {
  state = running_at(100, 0)
  expect schedule(state, 0, 5).due(state) == 5000 + 3000 + 5000
  expect schedule(state, 20_000, 5).due(state) == 25_000
}

test "a recording needs a zero that lasts until it ends" {
  expect schedule(Tunnel.new(1), 0, 5) fails :not_zeroed
  var state = running_at(100, 0)
  expect schedule(state, 595_000, 5).ends_at == 600_000
  expect schedule(state, 595_001, 5) fails :zero_expired

  // The time that it has to wait counts too.
  state.set_angle(590_000, 900)
  expect schedule(state, 590_000, 5) fails :zero_expired
}

test "all around the compass, the loads are close to the pattern's own" {
  angle = each(0..16) * 225
  report = record(running_at(200, angle), 500_000, 10)
  truth = pattern.true_loads(200, angle)
  expect report.setting == Setting { speed: 200, angle }
  expect report.substituted == []

  // These are 0.1 N, of a force of 10 to 24 N, and 3 mN·m.
  expect (report.loads.east_nn - truth.east_nn).abs() < 100_000_000
  expect (report.loads.north_nn - truth.north_nn).abs() < 100_000_000
  expect (report.loads.twist_nn_mm - truth.twist_nn_mm).abs() < 3_000_000_000
}

test "the peak suction is high up behind the corner that the wind grazes" {
  peak = record(running_at(200, 100), 0, 30).peak
  expect peak.tap == tap_named("E6A")
  expect -600_000 < peak.pressure < -450_000
}

test "no measured tap dips below the peak" (speed: u8, angle: units.Angle) {
  state = running_at(Int(speed) % 224, angle)
  recording = schedule(state, 0, 1)
  report = recording.finish(state, recording.ends_at)
  lows = List.filled_by(
    tap_count,
    tap => state.scanner.trace(
      tap, report.setting, recording.zero, recording.starts_at, recording.ends_at,
    ).lowest,
  )
  expect lows.min() == report.peak.pressure
  expect lows[report.peak.tap] == report.peak.pressure
}

test "a change interrupts a recording, even if it's undone" {
  var state = running_at(100, 0)
  recording = schedule(state, 20_000, 5)
  state.set_speed(21_000, 110)
  state.set_speed(21_000, 100)
  expect recording.finish(state, 21_000) fails :interrupted
}

test "a refused or repeated request doesn't interrupt a recording" {
  var state = running_at(100, 0)
  recording = schedule(state, 20_000, 5)
  expect state.set_speed(21_000, 300) fails :overload(_)
  expect state.take_zero(21_000) fails :air_moving
  state.set_speed(21_000, 100)
  state.set_angle(21_000, 0)
  state.set_blocked(7, false)
  expect recording.finish(state, 25_000).setting.speed == 100
}

test "blocked taps are named, and hardly move the force" {
  var state = running_at(200, 100)
  clear = record(state, 0, 5)
  for name in ["E6A", "N3B", "N3C"] { state.set_blocked(tap_named(name), true) }
  report = record(state, 0, 5)
  expect report.substituted.map(tap => tower.name(tap)) == ["N3B", "N3C", "E6A"]
  expect (report.loads.force_newtons() - clear.loads.force_newtons()).abs() < 0.2
  expect report.peak.tap != clear.peak.tap
}

test "a model with every tap blocked gives no result" {
  var state = running_at(200, 0)
  for tap in 0..tap_count { state.set_blocked(tap, true) }
  expect record(state, 0, 1) fails :isolated_tap(0)
}

test "blocking a tap interrupts a recording, even if it's undone" {
  var state = running_at(100, 0)
  recording = schedule(state, 20_000, 5)
  state.set_blocked(7, true)
  state.set_blocked(7, false)
  expect recording.finish(state, 25_000) fails :interrupted
}

test "a new rating interrupts a recording, even if it's undone" {
  var state = running_at(100, 0)
  state.set_rating(19_000, 40)
  recording = schedule(state, 20_000, 5)
  state.set_rating(21_000, 40)
  expect state.set_rating(21_000, 1) fails :overload(_)
  expect recording.finish(state, 25_000).setting.speed == 100

  state.set_rating(21_000, 15)
  state.set_rating(21_000, 40)
  expect recording.finish(state, 25_000) fails :interrupted
}

// This works the report out again from the scanner's traces, by plain sums.
test "a report is the sum of every tap's whole trace, however many are blocked" (
  blocks: List<Tap>,
  speed: u8,
  angle: units.Angle,
) {
  var state = running_at(Int(speed) % 224, angle)
  for tap in blocks { state.set_blocked(tap, true) }
  expect_plain_report(state, blocks, 1)
}

test "the longest recording, with every other tap blocked, is summed in full" {
  var state = running_at(200, 225)
  blocks = tower.taps_where(tap => (tap + tap / 4) % 2 == 0)
  for tap in blocks { state.set_blocked(tap, true) }
  expect blocks.size == 48
  expect_plain_report(state, blocks, 300)
}

fn expect_plain_report(state: Tunnel, blocks: [Tap], seconds: Seconds) {
  if blocks.any(tap => tower.neighbors(tap).all(other => blocks.has(other))) {
    expect record(state, 60_000, seconds) fails :isolated_tap(_)
    return
  }

  zero = state.scanner.take_zero(0)
  end = 60_000 + seconds * 1000
  traces = List.filled_by(
    tap_count,
    tap => state.scanner.trace(tap, state.motion.target, zero, 60_000, end),
  )
  var pressures: [Pressure; tap_count] = [0; tap_count]
  for tap in 0..tap_count {
    sources: List<Tap> = if blocks.has(tap) {
      tower.neighbors(tap).filter(other => not blocks.has(other))
    } else {
      [tap]
    }

    pressures[tap] = sources.sum(source => Int(traces[source].mean)) / sources.size
  }

  report = record(state, 60_000, seconds)
  expect report.loads == loads.sum(pressures)
  expect report.substituted == tower.taps_where(tap => blocks.has(tap))
  open = tower.taps_where(tap => not blocks.has(tap))
  expect open.map(tap => traces[tap].lowest).min() == report.peak.pressure
}

// This goes by what the scanner finds, and not by `true_loads`, which the limits come from.
test "a recording at a rating's limit finds that force, give or take its gusts" {
  (rating, angles, least, most) = each(
    (1, 12, 0.95, 1.005),  // At 1 N, a step of 0.1 m/s is 5% of the force.
    (15, 12, 14.25, 15.075),
    (30, 36, 29.6, 30.1),
    (40, 12, 38.0, 40.2),
    (60, 12, 57.0, 60.3),
  )
  angle = each(0..angles) * 100
  limit = strength.speed_limit(rating, angle)
  var state = running_at(0, angle)
  state.set_rating(0, rating)
  state.set_speed(0, limit)
  force = record(state, 0, 10).loads.force_newtons()
  expect force < most
  if limit < units.top_speed { expect force > least }
}

// Drawn taps seldom surround one, so each of `patches` is blocked along with its neighbors.
test "the first isolated tap is named when a recording is asked for, unless the zero rules it out" (
  patches: List<Tap>,
  cleared: List<Tap>,
) {
  blocks = patches.flat_map(tap => tower.neighbors(tap) + [tap]).filter(tap => not cleared.has(tap))
  var state = running_at(200, 0), unzeroed = Tunnel.new(1)
  for tap in blocks {
    state.set_blocked(tap, true)
    unzeroed.set_blocked(tap, true)
  }

  expect schedule(unzeroed, 0, 1) fails :not_zeroed
  expect schedule(state, 600_000, 1) fails :zero_expired

  first = blocks.filter(tap => tower.neighbors(tap).all(other => blocks.has(other))).min()
  refusal: Refusal? = {
    _ = schedule(state, 0, 1)
    none
  } catch reason {
    reason
  }

  expect refusal == first.map(tap => Refusal.isolated_tap(tap))
}
