// One sweep of the compass, a step at a time. Each step is given the time, and none waits.
import ./plan { Plan }
import ./recording { Recording, Report }
import ./tunnel { Refusal, Tunnel }
import ./units { Angle, Time }

pub type State = running | done | stopped | interrupted

pub type Sweep {
  pub readonly number: Int,
  pub readonly plan: Plan,
  pub readonly state: State = :running,
  pub readonly zeros: Size = 0,
  pub readonly reports: List<Frozen<Report>> = [],  // They're shared, since each step copies this.

  pub readonly tunnel: Tunnel,              // as the sweep's last step left it
  pub readonly pending: Recording? = none,  // This is none while the fan is off for a zero.
}

pub fn Sweep.start(number: Int, plan: Plan, take state: Tunnel, now: Time) -> Sweep fails Refusal {
  if plan.first_overload() is some(setting) { fail Refusal.overload(setting) }
  if recording.first_isolated_tap(state.blocked) is some(tap) { fail Refusal.isolated_tap(tap) }
  state.set_speed(now, 0)
  Sweep { number, plan, tunnel: state }
}

pub fn Sweep.result_at(self, angle: Angle) -> Frozen<Report>? {
  try @reports.first_where(report => report.setting.angle == angle)
}

// When the next step can be taken.
pub fn Sweep.due(self) -> Time { @pending?.ends_at else @tunnel.motion.still_at }

// Keeps the pending recording's report, or zeroes if there's none. Then it starts the next
// recording, or else stops the fan.
pub fn Sweep.advance(edit self, now: Time, report: Report?) fails Refusal {
  require @state is :running, now >= @due()
  require report?.setting == @pending?.tunnel.motion.target

  if report is some(finished) {
    @reports.push(Frozen.of(finished))
  } else {
    @tunnel.take_zero(now)
    @zeros += 1
  }

  if @reports.size == @plan.directions {
    @state = :done
    @pending = none
  } else {
    @pending = schedule_direction(@tunnel, now, @plan, @reports.size)
  }

  if @pending is some(next) { @tunnel = next.tunnel } else { @tunnel.set_speed(now, 0) }
}

pub fn Sweep.end_early(edit self, reason: State) {
  require @state is :running, reason is :stopped | :interrupted

  @state = reason
}

// Tries the move on a copy of the tunnel. Returns none if the zero wouldn't last.
fn schedule_direction(state: Tunnel, now: Time, plan: Plan, index: Int) -> Recording?
    fails Refusal {
  var trial = state
  trial.request(now, plan.setting(index))
  recording.schedule(trial, now, plan.seconds) catch :zero_expired { none }
}
