// The fan and the turntable. Their speed and angle are worked out from the time, so nothing has to
// run in the background.
//
// A move has three legs: the fan slows to a speed that's safe for the whole turn, the table turns,
// and the fan speeds up to what was asked for. Any of them may be empty. Then the air settles.
import ./strength { Rating, default_rating, speed_limit }
import ./units { Angle, Speed, Time, full_turn, top_speed, turn_between }

const ms_per_speed_step = 50  // 2 m/s each second
const ms_per_angle_step = 10  // 10 degrees each second
const settling_ms = 3000

pub data Setting { speed: Speed, angle: Angle }

pub data Overload { setting: Setting, rating: Rating }

// Just where the fan and the table are. The unit is what each covers in a millisecond, so a move
// that's redirected between two steps of a Setting loses nothing.
data Position { speed: FineSpeed, angle: FineAngle }

const fine_top_speed = top_speed * ms_per_speed_step
const fine_full_turn = full_turn * ms_per_angle_step

type FineSpeed = Int where 0 <= it <= fine_top_speed
type FineAngle = Int where 0 <= it < fine_full_turn

fn Setting.position(self) -> Position {
  Position { speed: @speed * ms_per_speed_step, angle: @angle * ms_per_angle_step }
}

// The speed is rounded up, so that it's only 0 once the fan has stopped.
fn Position.setting(self) -> Setting {
  Setting { speed: @speed.ceil_div(ms_per_speed_step), angle: nearest_angle(@angle) }
}

fn nearest_angle(angle: FineAngle) -> Angle {
  (angle + ms_per_angle_step / 2) / ms_per_angle_step % full_turn
}

fn fine_limit(rating: Rating, angle: FineAngle) -> FineSpeed {
  speed_limit(rating, nearest_angle(angle)) * ms_per_speed_step
}

// The clock can't get this far, and saying so shows that a move's times don't overflow.
type StartTime = Time where it <= 1 << 60

pub type Motion {
  pub readonly rating: Rating = default_rating,  // the model's, which the whole move keeps within
  pub readonly started_at: StartTime,
  from: Position,
  turning_speed: FineSpeed,
  pub readonly target: Setting,
  pub readonly still_at: Time,  // when the air will have died down, if the target speed is zero
}
  claim @from.speed <= fine_limit(@rating, @from.angle) and is_safe(@rating, @target)
  claim @turning_speed <= @from.speed and @turning_speed <= @target.position().speed
  claim is_safe_to_turn(@rating, @from.angle, @target.position().angle, @turning_speed)
  claim if @target.speed == 0 and @from.speed > 0 {
    @still_at >= @started_at + @from.speed + settling_ms
  }

  claim if @target.speed == 0 { @still_at <= @started_at + @from.speed + settling_ms }

pub spec fn is_safe(rating: Rating, setting: Setting) -> Bool {
  setting.speed <= speed_limit(rating, setting.angle)
}

// The check that runs. The claims go by `is_safe`, so a slip here can't change what they say.
pub fn Setting.overload(self, rating: Rating) -> Overload? {
  if @speed > speed_limit(rating, @angle) { Overload { setting: self, rating } } else { none }
}

spec fn is_safe_to_turn(rating: Rating, from: FineAngle, to: FineAngle, speed: FineSpeed) -> Bool {
  every ms in 0..=fine_turn(from, to).abs() { speed <= fine_limit(rating, turned(from, to, ms)) }
}

pub fn Motion.at_rest() -> Motion {
  rest = Setting { speed: 0, angle: 0 }
  Motion { started_at: 0, from: rest.position(), turning_speed: 0, target: rest, still_at: 0 }
}

// Where the fan and the table really are, in the steps that scripts see.
pub fn Motion.at(self, now: Time) -> Setting {
  // The model isn't overloaded at any moment.
  claim is_safe(@rating, result)

  // Once it counts as settled, it has been just as requested for three seconds.
  claim if now >= @settled_at() - 3000 { result == @target }

  // The fan can stop from any speed in 15 seconds.
  claim if @target.speed == 0 and now >= @started_at + 15_000 { result.speed == 0 }

  @position_at(now).setting()
}

fn Motion.position_at(self, now: Time) -> Position {
  claim result.speed <= fine_limit(@rating, result.angle)

  to = @target.position()
  if now <= @started_at { return @from }
  if now < @slowed_at() {
    return Position { ..@from, speed: @from.speed - (now - @started_at) }
  }

  if now < @turned_at() {
    return Position {
      speed: @turning_speed,
      angle: turned(@from.angle, to.angle, now - @slowed_at()),
    }
  }

  if now < @arrives_at() {
    return Position { ..to, speed: @turning_speed + (now - @turned_at()) }
  }

  to
}

fn Motion.slowed_at(self) -> Time { @started_at + (@from.speed - @turning_speed) }

fn Motion.turned_at(self) -> Time {
  @slowed_at() + fine_turn(@from.angle, @target.position().angle).abs()
}

fn Motion.arrives_at(self) -> Time { @turned_at() + (@target.position().speed - @turning_speed) }

pub fn Motion.settled_at(self) -> Time {
  // The longest move slows from the top speed, makes a half turn and speeds up again.
  claim result <= @started_at + 15_000 + 18_000 + 15_000 + 3000

  @arrives_at() + settling_ms
}

pub fn Motion.is_air_still(self, now: Time) -> Bool {
  // The fan is off, and has been for three seconds. history.stet covers the earlier moves.
  claim if result {
    @target.speed == 0 and every time in max(now - 3000, 0)..=now { @at(time).speed == 0 }
  }

  // So a script that stops the fan and waits can always zero.
  claim if @target.speed == 0 and now >= @settled_at() { result }

  @target.speed == 0 and now >= @still_at
}

// The move to a new target from wherever this one has got to.
pub fn Motion.redirected(self, now: Time, target: Setting) -> Motion fails Overload {
  require now >= @started_at

  claim fails == not is_safe(@rating, target)
  claim if succeeds { result.target == target and result.rating == @rating }
  claim if succeeds {
    if target == @target { result == self } else { result.takes_over(self, now) }
  }

  if target.overload(@rating) is some(overload) { fail overload }

  // Asking for the same again doesn't start the settling over.
  if target == @target { return self }

  from = @position_at(now)
  turning_speed = fastest_turn(@rating, from, target.position())

  // Turning the table doesn't stir the air.
  still_at = if @target.speed == 0 { @still_at } else { now + from.speed + settling_ms }
  Motion { rating: @rating, started_at: now, from, turning_speed, target, still_at }
}

// The rest of this move, within another rating. That may change how far the fan slows for the turn.
pub fn Motion.rerated(self, now: Time, rating: Rating) -> Motion fails Overload {
  require now >= @started_at

  // It's only refused if it's too late for a slower turn to help.
  claim fails == not (is_safe(rating, @target) and is_safe(rating, @at(now)))
  claim if succeeds { result.rating == rating and result.target == @target }
  claim if succeeds { result.takes_over(self, now) or result.stays_put(self, now) }

  // Once a move has ended, a rating doesn't start the settling over.
  claim if succeeds and now >= @settled_at() - 3000 { result.settled_at() == @settled_at() }

  for setting in [@target, @at(now)] {
    if setting.overload(rating) is some(overload) { fail overload }
  }

  from = @position_at(now)
  turning_speed = fastest_turn(rating, from, @target.position())
  Motion { ..self, rating, started_at: min(now, @arrives_at()), from, turning_speed }
}

// The earlier move has ended, and this one is just the rest that has followed it.
pub spec fn Motion.stays_put(self, earlier: Motion, now: Time) -> Bool {
  @started_at == earlier.arrives_at()
    and @started_at <= now
    and @from == @target.position()
    and @turning_speed == @from.speed
    and (@target, @still_at) == (earlier.target, earlier.still_at)
}

// This move starts now, from just where the earlier one has got to.
pub spec fn Motion.takes_over(self, earlier: Motion, now: Time) -> Bool {
  // It doesn't make moving air count as still in under three seconds.
  lets_air_die_down = every time: Time {
    if time < now + 3000 and @is_air_still(time) { earlier.is_air_still(time) }
  }

  // A fan that's above both moves' targets slows just as it would have.
  higher_target = max(@target.speed, earlier.target.speed)
  keeps_slowing = every time: Time {
    if time >= now and max(@at(time).speed, earlier.at(time).speed) > higher_target {
      @at(time).speed == earlier.at(time).speed
    }
  }

  @started_at == now
    and @position_at(now) == earlier.position_at(now)
    and lets_air_die_down
    and keeps_slowing
}

fn fastest_turn(rating: Rating, from: Position, to: Position) -> FineSpeed {
  min(min(from.speed, to.speed), lowest_limit(rating, from.angle, to.angle))
}

fn lowest_limit(rating: Rating, from: FineAngle, to: FineAngle) -> FineSpeed {
  claim is_safe_to_turn(rating, from, to, result)

  // The fan isn't slowed more than it has to be.
  claim any ms in 0..=fine_turn(from, to).abs() {
    result == fine_limit(rating, turned(from, to, ms))
  }

  var lowest: FineSpeed = fine_top_speed
  for ms in 0..fine_turn(from, to).abs() + 1 {
    invariant if ms == 0 {
      lowest == fine_top_speed
    } else {
      any done in 0..ms { lowest == fine_limit(rating, turned(from, to, done)) }
    }

    lowest = min(lowest, fine_limit(rating, turned(from, to, ms)))
  }

  lowest
}

// The angle after some milliseconds of a turn.
fn turned(from: FineAngle, to: FineAngle, ms: Int) -> FineAngle {
  (if fine_turn(from, to) < 0 { from - ms } else { from + ms }).floor_mod(fine_full_turn)
}

// The shorter way round, with clockwise positive.
fn fine_turn(from: FineAngle, to: FineAngle) -> Int {
  clockwise = (to - from).floor_mod(fine_full_turn)
  if clockwise <= fine_full_turn / 2 { clockwise } else { clockwise - fine_full_turn }
}

// The fan and the table never jump, so a turn can't skip over an angle.
pub proof fn moves_by_single_steps(motion: Motion, now: Time) {
  require now < Int.max_value()

  claim (motion.at(now + 1).speed - motion.at(now).speed).abs() <= 1
  claim turn_between(motion.at(now).angle, motion.at(now + 1).angle).abs() <= 1
}
