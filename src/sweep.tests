// These take each step at an exact millisecond, which a scene can't.
import ./helpers { finish_pending, plan_of }
import ./model { Model }
import ./motion { Overload }
import ./reply
import ./strength { Rating }
import ./units { Angle, Speed }

// Takes each step `lag` ms after it's due, as a busy server would. Returns when it ended.
fn run_to_end(edit sweep: Sweep, started_at: Time, lag: Time) -> Time {
  var now = started_at
  while sweep.state is :running {
    now = max(now, sweep.due()) + lag
    sweep.advance(now, finish_pending(sweep, now))
  }

  now
}

fn swept(plan: Plan, lag: Time) -> Sweep {
  var sweep = Sweep.start(1, plan, Tunnel.new(1), 0)
  _ = run_to_end(edit sweep, 0, lag)
  sweep
}

test "a sweep records each direction in order, and then stops the fan where it is" {
  sweep = swept(plan_of(200, 3400, 450, 300, 1), 0)
  expect sweep.reports.map(report => report.setting.angle) == [3400, 100, 400]
  expect (sweep.state, sweep.zeros) == (State.done, 1)
  expect (sweep.tunnel.motion.target.speed, sweep.tunnel.motion.target.angle) == (0, 400)
}

// The fan takes 10 s, the turn 1 s and each settling 3 s, so without a lag these end at 599 s.
test "it zeroes again only if the zero would be over ten minutes old, by even a millisecond" {
  plan = plan_of(200, 0, 100, 100, 291)
  expect swept(plan, 1000).zeros == 1
  expect swept(plan, 1001).zeros == 2
}

test "a fresh zero lasts through the longest move and the longest recording" {
  var state = Tunnel.new(1)
  state.set_angle(0, 2700)
  var sweep = Sweep.start(1, plan_of(300, 900, 900, 1, 300), state, 20_000)
  expect run_to_end(edit sweep, 20_000, 0) == 20_000 + 18_000 + 15_000 + 3000 + 300_000
  expect sweep.zeros == 1
}

test "an overload is refused before an isolated tap" {
  var state = Tunnel.new(1)
  for tap in [0, 1, 4] { state.set_blocked(tap, true) }
  expect Sweep.start(1, plan_of(250, 900, 1800, 100, 5), state, 0) fails :overload(_)
  expect Sweep.start(1, plan_of(200, 900, 1800, 100, 5), state, 0) fails :isolated_tap(0)
}

// How the sweep finds the tunnel: rated, zeroed, and then given a speed and an angle `ms` ago.
data Earlier { rating: Rating, speed: Speed, angle: Angle, ms: u16 }

type SomeSpeed = Speed where it > 0
type SomeStep = Angle where it > 0
type FewSteps = Int where 0 <= it <= 5
type FewSeconds = Int where 1 <= it <= 3

// A long lag uses up the zero, and costs less than a long recording.
type LagSeconds = Int where 0 <= it <= 600

test "a sweep agrees with a plain model, however it finds the tunnel" (
  earlier: Earlier,
  speed: SomeSpeed,
  from: Angle,
  step: SomeStep,
  steps: FewSteps,
  seconds: FewSeconds,
  lag: LagSeconds,
) {
  var state = Tunnel.new(7), plain = Model(7)
  rating = earlier.rating
  state.set_rating(0, rating)
  _ = plain.set_rating(0, rating)
  state.take_zero(0)
  state.set_angle(0, earlier.angle)
  state.set_speed(0, earlier.speed) catch _ {}  // If it's an overload, the model refuses it too.
  _ = [plain.zero(0), plain.set_angle(0, earlier.angle), plain.set_speed(0, earlier.speed)]

  angles = List.filled_by(min(steps, 3599 / step) + 1, index => (from + index * step) % 3600)
  plan = plan_of(speed, from, angles[angles.size - 1], step, seconds)
  now = Int(earlier.ms)
  if angles.first_where(angle => speed > strength.speed_limit(rating, angle)) is some(angle) {
    overload = Overload { setting: Setting { speed, angle }, rating }
    expect Sweep.start(1, plan, state, now) fails Refusal.overload(overload)
    return
  }

  var sweep = Sweep.start(1, plan, state, now)
  ends_at = run_to_end(edit sweep, now, lag * 1000)
  expected = plain.sweep(now, speed, angles, seconds * 1000, lag * 1000)
  expect sweep.reports.map(report => reply.recorded(report)) == expected.results
  expect (sweep.zeros, ends_at) == (expected.zeros, expected.ends_at)
  expect reply.status(sweep.tunnel, ends_at) == plain.status(ends_at)
}
