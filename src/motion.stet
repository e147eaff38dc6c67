// The fan and the turntable. Their speed and angle are worked out from the time, so nothing has to
// run in the background.
//
// A move has three legs: the fan slows to a speed that's safe for the whole turn, the table turns,
// and the fan speeds up to what was asked for. Any of them may be empty. Then the air settles.
import ./strength { speed_limit }
import ./units { Angle, Speed, Time, full_turn, turn_between }

const ms_per_speed_step = 50  // 2 m/s each second
const ms_per_angle_step = 10  // 10 degrees each second
const settling_ms = 3000

pub data Setting { speed: Speed, angle: Angle }

pub data Overload { setting: Setting }

// The clock can't get this far, and saying so shows that a move's times don't overflow.
type StartTime = Time where it <= 1 << 60

pub type Motion {
  pub readonly started_at: StartTime,
  from: Setting,
  turning_speed: Speed,
  pub readonly target: Setting,
  still_at: Time,  // when the air will have died down, if the target speed is zero
}
  claim is_safe(@from) and is_safe(@target)
  claim @turning_speed <= @from.speed and @turning_speed <= @target.speed
  claim is_safe_to_turn(@from.angle, @target.angle, @turning_speed)
  claim if @target.speed == 0 and @from.speed > 0 {
    @still_at >= @started_at + @from.speed * ms_per_speed_step + settling_ms
  }

  claim if @target.speed == 0 {
    @still_at <= @started_at + @from.speed * ms_per_speed_step + settling_ms
  }

pub spec fn is_safe(setting: Setting) -> Bool { setting.speed <= speed_limit(setting.angle) }

spec fn is_safe_to_turn(from: Angle, to: Angle, speed: Speed) -> Bool {
  every steps in 0..=turn_between(from, to).abs() { speed <= speed_limit(turned(from, to, steps)) }
}

pub fn Motion.at_rest() -> Motion {
  rest = Setting { speed: 0, angle: 0 }
  Motion { started_at: 0, from: rest, turning_speed: 0, target: rest, still_at: 0 }
}

// Where the fan and the table really are.
pub fn Motion.at(self, now: Time) -> Setting {
  // The model isn't overloaded at any moment.
  claim is_safe(result)

  // Once it counts as settled, it has been just as requested for three seconds.
  claim if now >= @settled_at() - 3000 { result == @target }

  if now <= @started_at { return @from }
  if now < @slowed_at() {
    return Setting { ..@from, speed: @from.speed - (now - @started_at) / ms_per_speed_step }
  }

  if now < @turned_at() {
    steps = (now - @slowed_at()) / ms_per_angle_step
    return Setting { speed: @turning_speed, angle: turned(@from.angle, @target.angle, steps) }
  }

  if now < @arrives_at() {
    return Setting { ..@target, speed: @turning_speed + (now - @turned_at()) / ms_per_speed_step }
  }

  @target
}

fn Motion.slowed_at(self) -> Time {
  @started_at + (@from.speed - @turning_speed) * ms_per_speed_step
}

fn Motion.turned_at(self) -> Time {
  @slowed_at() + turn_between(@from.angle, @target.angle).abs() * ms_per_angle_step
}

fn Motion.arrives_at(self) -> Time {
  @turned_at() + (@target.speed - @turning_speed) * ms_per_speed_step
}

pub fn Motion.settled_at(self) -> Time {
  // The longest move slows from the top speed, makes a half turn and speeds up again.
  claim result <= @started_at + 15_000 + 18_000 + 15_000 + 3000

  @arrives_at() + settling_ms
}

pub fn Motion.is_air_still(self, now: Time) -> Bool {
  // The fan is off, and has been for three seconds. history.stet covers the earlier moves.
  claim if result {
    @target.speed == 0 and every time in max(now - 3000, 0)..=now { @at(time).speed == 0 }
  }

  // So a script that stops the fan and waits can always zero.
  claim if @target.speed == 0 and now >= @settled_at() { result }

  @target.speed == 0 and now >= @still_at
}

// The move to a new target from wherever this one has got to.
pub fn Motion.redirected(self, now: Time, target: Setting) -> Motion fails Overload {
  require now >= @started_at

  claim fails == not is_safe(target)
  claim if succeeds { result.target == target }
  claim if succeeds {
    if target == @target { result == self } else { result.takes_over(self, now) }
  }

  if target.speed > speed_limit(target.angle) { fail Overload { setting: target } }

  // Asking for the same again doesn't start the settling over.
  if target == @target { return self }

  from = @at(now)
  turning_speed = min(min(from.speed, target.speed), lowest_limit(from.angle, target.angle))

  // Turning the table doesn't stir the air.
  was_off = @target.speed == 0 and from.speed == 0
  still_at = if was_off { @still_at } else { now + from.speed * ms_per_speed_step + settling_ms }
  Motion { started_at: now, from, turning_speed, target, still_at }
}

// This move starts now, from just where the earlier one has got to.
pub spec fn Motion.takes_over(self, earlier: Motion, now: Time) -> Bool {
  // It doesn't make moving air count as still in under three seconds.
  lets_air_die_down = every time: Time {
    if time < now + 3000 and @is_air_still(time) { earlier.is_air_still(time) }
  }

  // A fan that's above both moves' targets slows just as it would have.
  keeps_slowing = every time: Time {
    if time >= now and earlier.at(time).speed > max(@target.speed, earlier.target.speed) {
      @at(time).speed == earlier.at(time).speed
    }
  }

  @started_at == now and @at(now) == earlier.at(now) and lets_air_die_down and keeps_slowing
}

fn lowest_limit(from: Angle, to: Angle) -> Speed {
  claim is_safe_to_turn(from, to, result)

  // The fan isn't slowed more than it has to be.
  claim any steps in 0..=turn_between(from, to).abs() {
    result == speed_limit(turned(from, to, steps))
  }

  var lowest: Speed = units.top_speed
  for steps in 0..turn_between(from, to).abs() + 1 {
    invariant if steps == 0 {
      lowest == units.top_speed
    } else {
      any done in 0..steps { lowest == speed_limit(turned(from, to, done)) }
    }

    lowest = min(lowest, speed_limit(turned(from, to, steps)))
  }

  lowest
}

// The angle after some steps of a turn.
fn turned(from: Angle, to: Angle, steps: Int) -> Angle {
  (if turn_between(from, to) < 0 { from - steps } else { from + steps }).floor_mod(full_turn)
}

// The fan and the table never jump, so a turn can't skip over an angle.
pub proof fn moves_by_single_steps(motion: Motion, now: Time) {
  require now < Int.max_value()

  claim (motion.at(now + 1).speed - motion.at(now).speed).abs() <= 1
  claim turn_between(motion.at(now).angle, motion.at(now + 1).angle).abs() <= 1
}
