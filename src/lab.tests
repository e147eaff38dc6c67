import ./helpers { finish_pending, plan_of }
import ./motion { Setting }

fn short_plan(speed: Speed) -> Plan { plan_of(speed, 0, 100, 100, 1) }

// Takes the latest sweep's next step just as it's due, and returns that time.
fn step(edit state: Lab, script: Script, not_before: Time) -> Time {
  latest = state.latest_sweep else panic("a sweep has started")
  now = max(not_before, latest.due())
  state.advance_sweep(script, now, finish_pending(latest, now))
  state.end_disturbed_sweep()
  now
}

test "a sweep is refused as stopped, then as busy, and then for its own faults" {
  var state = Lab(Tunnel.new(1))
  (a, b) = (state.connect(), state.connect())
  state.set_speed(a, 0, 0)
  expect state.start_sweep(a, 0, short_plan(300)) fails :overload(_)
  expect state.start_sweep(a, 0, short_plan(100)) == 1

  before = state
  expect state.start_sweep(b, 0, short_plan(300)) fails :stopped
  expect state.start_sweep(state.connect(), 0, short_plan(300)) fails :busy
  expect (state.tunnel, state.latest_sweep) == (before.tunnel, before.latest_sweep)
}

test "a sweep's own stops bar nobody" {
  var state = Lab(Tunnel.new(1)), now: Time = 0
  (a, b) = (state.connect(), state.connect())
  state.set_speed(b, now, 100)
  _ = state.start_sweep(a, now, short_plan(100))
  for _ in 0..3 { now = step(edit state, a, now) }
  expect state.latest_sweep?.state == :done
  expect state.tunnel.motion.target == Setting { speed: 0, angle: 100 }
  expect not state.is_barred(a) and not state.is_barred(b)
}

test "the first command to disturb a sweep ends it, and a step that was on its way does nothing" {
  var state = Lab(Tunnel.new(1)), now: Time = 0
  (a, b) = (state.connect(), state.connect())
  _ = state.start_sweep(a, now, short_plan(100))
  steps = each(0..3)
  for _ in 0..steps { now = step(edit state, a, now) }

  is_blocked_first = each(false, true)
  if is_blocked_first {
    state.tunnel.set_blocked(0, true)
    state.end_disturbed_sweep()
  }

  state.set_speed(b, now, 0)
  state.end_disturbed_sweep()
  ended = state
  _ = step(edit state, a, now)
  expect state == ended
  expect state.latest_sweep?.state == if is_blocked_first { :interrupted } else { :stopped }
  expect state.latest_sweep?.reports.size == max(steps - 1, 0)

  // Nor does it touch the sweep that comes next.
  _ = state.start_sweep(b, now, short_plan(100))
  replaced = state
  _ = step(edit state, a, now)
  expect state == replaced
}

test "the latest 20 sweeps are kept, counting one that's running" {
  var state = Lab(Tunnel.new(1))
  script = state.connect()
  expect state.find_sweep(each(0, 1)) is none
  for count in 1..=45 {
    expect state.start_sweep(script, 0, short_plan(100)) == count
    for number in 0..=46 {
      is_kept = max(1, count - 19) <= number <= count
      expect state.find_sweep(number)?.number == if is_kept { number } else { none }
    }

    state.tunnel.set_blocked(0, count % 2 == 1)
    state.end_disturbed_sweep()
  }

  // A script is told that its sweep ended early, whether or not that's still kept.
  expect state.follow_sweep(script, each(25, 26, 45)) fails :interrupted
}
