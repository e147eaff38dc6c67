// The wording of replies. Each is one line: `ok` and some fields, or else a code and a reason.
import ./command { ParseError }
import ./figures
import ./motion { Overload, Setting }
import ./recording { Report }
import ./strength
import ./sweep { Sweep }
import ./tower { Tap }
import ./tunnel { Refusal, Tunnel }
import ./units { Angle, Tenths, Time }
import ./worst

pub fn parse_error(error: ParseError) -> Text {
  match error {
    :unknown_command => "error unknown_command that isn't a command"
    :bad_argument(usage) => "error bad_argument {usage}"
  }
}

pub fn refusal(reason: Refusal) -> Text {
  match reason {
    :stopped => "refused stopped another script stopped the fan, so connect again to start it"
    :overload(Overload { setting: Setting { speed, angle }, rating: newtons }) =>
      "refused overload {Tenths.units(speed)} m/s is over the limit of "
        + "{Tenths.units(strength.speed_limit(newtons, angle))} m/s at {Tenths.units(angle)} degrees"
    :air_moving => "refused air_moving set the speed to 0 and wait before zeroing"
    :not_zeroed => "refused not_zeroed the sensors haven't been zeroed"
    :zero_expired => "refused zero_expired the zero would be too old by the end of the recording"
    :interrupted => "refused interrupted the tunnel was changed before the recording was done"
    :isolated_tap(tap) => "refused isolated_tap {tower.name(tap)} and all its neighbors are blocked"
    :busy => "refused busy a sweep is running"
    :no_result => "refused no_result nothing is kept for that"
  }
}

pub fn status(state: Tunnel, now: Time) -> Text {
  target = state.motion.target
  fields: List<Text> = [
    setting_fields(state.motion.at(now)),
    "target_speed={Tenths.units(target.speed)}",
    "target_angle={Tenths.units(target.angle)}",
    "settles_in={seconds_until(state.motion.settled_at(), now)}",
    "air={if state.motion.is_air_still(now) { "still" } else { "moving" }}",
    zero_field(state, now),
    blocked_field(state),
  ]

  "ok {fields.join(" ")}"
}

// The reply to a request for a speed or an angle.
pub fn accepted(state: Tunnel, now: Time) -> Text {
  "ok {setting_fields(state.motion.target)} settles_in={seconds_until(state.motion.settled_at(), now)}"
}

pub fn zeroed(state: Tunnel, now: Time) -> Text { "ok {zero_field(state, now)}" }

pub fn blocked(state: Tunnel) -> Text { "ok {blocked_field(state)}" }

pub fn rating(state: Tunnel) -> Text { "ok rating_n={state.rating()}" }

pub fn settled(setting: Setting) -> Text { "ok {setting_fields(setting)}" }

pub fn recorded(report: Report) -> Text {
  fields: List<Text> = [
    setting_fields(report.setting),
    "force_n={figures.force(report)}",
    "force_east_n={figures.newtons(report.loads.east_nn)}",
    "force_north_n={figures.newtons(report.loads.north_nn)}",
    "twist_nm={figures.twist(report)}",
    "peak_suction_pa={figures.peak_suction(report)}",
    "peak_tap={tower.name(report.peak.tap)}",
    "substituted={tap_names(report.substituted)}",
  ]

  "ok {fields.join(" ")}"
}

pub fn summary(swept: Sweep) -> Text {
  plan = swept.plan
  var fields: List<Text> = [
    "sweep={swept.number}",
    "state={swept.state.name}",
    "speed={Tenths.units(plan.speed)}",
    "from={Tenths.units(plan.from)}",
    "step={Tenths.units(plan.step)}",
    "seconds={plan.seconds}",
    "recorded={swept.reports.size}",
    "directions={plan.directions}",
    "zeros={swept.zeros}",
  ]

  if worst.among(swept.reports) is some(found) {
    fields += [
      "force_n={figures.force(found.force)}",
      "force_angle={Tenths.units(found.force.setting.angle)}",
      "twist_nm={figures.twist(found.twist)}",
      "twist_angle={Tenths.units(found.twist.setting.angle)}",
      "peak_suction_pa={figures.peak_suction(found.suction)}",
      "peak_angle={Tenths.units(found.suction.setting.angle)}",
      "peak_tap={tower.name(found.suction.peak.tap)}",
      "substituted={tap_names(found.substituted)}",
    ]
  }

  "ok {fields.join(" ")}"
}

pub fn tap_description(tap: Tap) -> Text {
  fields: List<Text> = [
    "tap={tower.name(tap)}",
    "height_mm={tower.height_mm(tap)}",
    "offset_mm={tower.offset_mm(tap)}",
    "area_mm2={tower.area_mm2(tap)}",
    "neighbors={tap_names(tower.neighbors(tap))}",
  ]

  "ok {fields.join(" ")}"
}

pub fn limit(state: Tunnel, angle: Angle) -> Text {
  "ok angle={Tenths.units(angle)} limit={Tenths.units(strength.speed_limit(state.rating(), angle))}"
}

fn setting_fields(setting: Setting) -> Text {
  "speed={Tenths.units(setting.speed)} angle={Tenths.units(setting.angle)}"
}

fn zero_field(state: Tunnel, now: Time) -> Text {
  expires_at = state.zero_expires_at() else return "zero_expires_in=none"
  "zero_expires_in={seconds_until(expires_at, now)}"
}

fn blocked_field(state: Tunnel) -> Text {
  "blocked={tap_names(tower.taps_where(tap => state.blocked[tap]))}"
}

// This rounds up, so that it only shows 0.0 once the time has come.
fn seconds_until(time: Time, now: Time) -> Tenths { Tenths.units(max(time - now, 0).ceil_div(100)) }

fn tap_names(taps: [Tap]) -> Text {
  if taps.is_empty() { "none" } else { taps.map(tap => tower.name(tap)).join(",") }
}
