// One sweep of the compass, a step at a time. Each step is given the time, and none waits.
import ./motion { Setting, is_safe }
import ./plan { Plan }
import ./recording { Recording, Report, Seconds }
import ./tower { tap_count }
import ./tunnel { Refusal, Tunnel }
import ./units { Angle, Time }

pub type State = running | done | stopped | interrupted

pub type Sweep {
  pub readonly number: Int,
  pub readonly plan: Plan,
  pub readonly state: State = :running,
  pub readonly zeros: Size = 0,
  pub readonly reports: List<Frozen<Report>> = [],  // They're shared, since each step copies this.

  pub readonly tunnel: Tunnel,              // as the sweep's last step left it
  pub readonly pending: Recording? = none,  // This is none while the fan is off for a zero.
}
  // Its reports are of its directions, once each and in order, and it's done just when it has all.
  claim @reports.size <= @plan.directions
    and every index, report in @reports { report.setting == @plan.setting(index) }
  claim (@state is :done) == (@reports.size == @plan.directions)

  // It's recording its next direction for the full time, or else it has told the fan to stop.
  claim if @pending is some(next) {
    @reports.size < @plan.directions
      and next.tunnel == @tunnel
      and @tunnel.motion.target == @plan.setting(@reports.size)
      and next.ends_at - next.starts_at == @plan.seconds * 1000
  } else {
    @tunnel.motion.target.speed == 0
  }

  // So nothing but another script can keep it from finishing.
  claim @plan.is_safe_before(@tunnel.rating(), @plan.directions) and not has_isolated_tap(@tunnel)

  // A result never changes.
  claim every method {
    @reports.starts_with(old @reports) and (@number, @plan) == old (@number, @plan)
  }

spec fn has_isolated_tap(state: Tunnel) -> Bool {
  any tap in 0..tap_count { recording.is_isolated(state.blocked, tap) }
}

pub fn Sweep.start(number: Int, plan: Plan, take state: Tunnel, now: Time) -> Sweep fails Refusal {
  spec is_plan_safe = plan.is_safe_before((old state).rating(), plan.directions)
  claim fails == (not is_plan_safe or has_isolated_tap(old state))
  claim (fails :overload(_)) == not is_plan_safe
  claim if succeeds {
    (result.number, result.plan, result.zeros) == (number, plan, 0)
      and result.state is :running
      and result.reports.is_empty()
      and result.pending is none
      and result.tunnel.has_only_moved(old state, now)
  }

  if plan.first_overload(state.rating()) is some(overload) { fail Refusal.overload(overload) }
  if recording.first_isolated_tap(state.blocked) is some(tap) { fail Refusal.isolated_tap(tap) }
  state.set_speed(now, 0)
  Sweep { number, plan, tunnel: state }
}

pub fn Sweep.result_at(self, angle: Angle) -> Frozen<Report>? {
  claim if result is some(report) {
    @reports.has(report) and report.setting.angle == angle
  } else {
    every report in @reports { report.setting.angle != angle }
  }

  try @reports.first_where(report => report.setting.angle == angle)
}

// When the next step can be taken.
pub fn Sweep.due(self) -> Time { @pending?.ends_at else @tunnel.motion.still_at }

// Keeps the pending recording's report, or zeroes if there's none. Then it starts the next
// recording, or else stops the fan.
pub fn Sweep.advance(edit self, now: Time, report: Report?) fails Refusal {
  require @state is :running, now >= @due()
  require report?.setting == @pending?.tunnel.motion.target

  // No step is refused, and each keeps the rules for any change.
  claim succeeds and (old @tunnel).may_become(@tunnel, now)
  claim @state is :running | :done and @tunnel.blocked == old @tunnel.blocked
  claim @tunnel.rating() == (old @tunnel).rating()

  // A zero is always followed by a recording, so a sweep takes at most two steps for each
  // direction.
  claim if report is some(finished) {
    @reports == old @reports + [Frozen.of(finished)]
      and @zeros == old @zeros
      and @tunnel.zero == old @tunnel.zero
  } else {
    @reports == old @reports
      and @zeros == old @zeros + 1
      and @pending is not none
      and @tunnel.zero is some(zero)
      and zero.taken_at == now
  }

  // It only stops the fan at its end, or if the zero wouldn't last. The table stays where it is.
  claim if @pending is none {
    @tunnel.motion.target.angle == old @tunnel.motion.target.angle
      and (@state is :done
        or outlasts_zero(old @tunnel, now, @plan.setting(@reports.size), @plan.seconds))
  }

  if report is some(finished) {
    @reports.push(Frozen.of(finished))
  } else {
    @tunnel.take_zero(now)
    @zeros += 1
  }

  if @reports.size == @plan.directions {
    @state = :done
    @pending = none
  } else {
    proof plan.is_safe_at(@plan, @tunnel.rating(), @reports.size)
    @pending = schedule_direction(@tunnel, now, @plan.setting(@reports.size), @plan.seconds)
  }

  if @pending is some(next) { @tunnel = next.tunnel } else { @tunnel.set_speed(now, 0) }
}

pub fn Sweep.end_early(edit self, reason: State) {
  require @state is :running, reason is :stopped | :interrupted

  @state = reason
}

// Tries the move on a copy of the tunnel. Returns none if the zero wouldn't last.
fn schedule_direction(state: Tunnel, now: Time, setting: Setting, seconds: Seconds) -> Recording?
    fails Refusal {
  proved require is_safe(state.rating(), setting),
    state.zero is not none,
    not has_isolated_tap(state)

  claim succeeds and (result is none) == outlasts_zero(state, now, setting, seconds)
  claim if succeeds and state.zero is some(zero) and zero.taken_at == now { result is not none }
  claim if succeeds and result is some(next) {
    next.tunnel.motion.target == setting
      and next.tunnel.has_only_moved(state, now)
      and next.ends_at - next.starts_at == seconds * 1000
  }

  var trial = state
  trial.request(now, setting)
  recording.schedule(trial, now, seconds) catch :zero_expired { none }
}

// Whether the zero would be over ten minutes old by the end of a recording at that setting.
spec fn outlasts_zero(state: Tunnel, now: Time, setting: Setting, seconds: Seconds) -> Bool {
  state.zero is some(zero)
    and state.motion.redirected(now, setting) returns move
    and max(now, move.settled_at()) + seconds * 1000 > zero.taken_at + 600_000
}
