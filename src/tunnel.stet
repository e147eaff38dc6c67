// The one tunnel that all connections share, and its rules. Each is given the time, and none waits.
import ./motion { Motion, Overload, Setting, is_safe }
import ./scanner { Scanner, Zero }
import ./strength { Rating }
import ./tower { Tap, tap_count }
import ./units { Angle, Speed, Time }

pub const zero_lifetime_ms = 10 * 60 * 1000

pub type Refusal =
  | stopped
  | overload(Overload)
  | air_moving
  | not_zeroed
  | zero_expired
  | interrupted
  | isolated_tap(Tap)
  | busy
  | no_result

pub type Tunnel {
  pub readonly motion: Motion,
  pub readonly scanner: Scanner,
  pub readonly zero: Zero? = none,
  pub readonly blocked: [Bool; tap_count] = [false; tap_count],

  // A recording is interrupted if the tunnel differs from when it was asked for. Moves and zeros
  // carry their times, and this count shows a tap or a rating that was changed and then put back.
  model_changes: Int = 0,
}

pub fn Tunnel.new(seed: Int) -> Tunnel {
  Tunnel { motion: Motion.at_rest(), scanner: Scanner { seed } }
}

pub fn Tunnel.rating(self) -> Rating { @motion.rating }

pub spec fn Tunnel.is_fresh(self) -> Bool { @motion == Motion.at_rest() and @zero is none }

// What any change that's made at `now` may do, whichever command makes it.
pub spec fn Tunnel.may_become(self, after: Tunnel, now: Time) -> Bool {
  is_same_move = after.motion == @motion
  is_new_move = after.motion.takes_over(@motion, now) or after.motion.stays_put(@motion, now)
  is_same_zero = after.zero == @zero
  is_new_zero = @motion.is_air_still(now) and after.zero is some(zero) and zero.taken_at == now
  is_same_model = after.blocked == @blocked
    and after.rating() == @rating()
    and after.model_changes == @model_changes
  after.scanner == @scanner
    and (is_same_move or is_new_move)
    and (is_same_zero or is_new_zero)
    and (is_same_model or after.model_changes > @model_changes)
}

pub fn Tunnel.set_speed(edit self, now: Time, speed: Speed) fails Refusal {
  claim fails == (speed > strength.speed_limit((old self).rating(), old @motion.target.angle))
  claim if fails { identical(self, old self) }
  claim if succeeds {
    @motion.target == Setting { speed, angle: old @motion.target.angle }
  }

  claim @has_only_moved(old self, now)

  @request(now, Setting { ..@motion.target, speed })
}

pub fn Tunnel.set_angle(edit self, now: Time, angle: Angle) fails Refusal {
  claim fails == (old @motion.target.speed > strength.speed_limit((old self).rating(), angle))
  claim if fails { identical(self, old self) }
  claim if succeeds {
    @motion.target == Setting { speed: old @motion.target.speed, angle }
  }

  claim @has_only_moved(old self, now)

  @request(now, Setting { ..@motion.target, angle })
}

// The zero, the taps and the rating are left alone, and a new target's move starts from where the
// old move had got to. The same target again changes nothing, so it doesn't interrupt a recording.
pub spec fn Tunnel.has_only_moved(self, before: Tunnel, now: Time) -> Bool {
  if @motion.target == before.motion.target { return self == before }
  self == Tunnel { ..before, motion: @motion }
    and @rating() == before.rating()
    and @motion.takes_over(before.motion, now)
}

// Asks for a speed and an angle together, so that only that pair has to be safe.
pub fn Tunnel.request(edit self, now: Time, target: Setting) fails Refusal {
  @motion = @motion.redirected(now, target) catch overload { fail Refusal.overload(overload) }
}

// A rating that the wind is already too strong for is refused, since the model would be overloaded.
pub fn Tunnel.set_rating(edit self, now: Time, rating: Rating) fails Refusal {
  spec before = old @motion
  claim fails == not (is_safe(rating, before.target) and is_safe(rating, before.at(now)))
  claim if fails or rating == before.rating { identical(self, old self) }
  claim if succeeds { @rating() == rating }

  // The request, the zero and the taps are left alone, and a real change is counted.
  claim @motion.target == before.target
  claim self == Tunnel { ..old self, motion: @motion, model_changes: @model_changes }
  claim @model_changes == old @model_changes + if @rating() == before.rating { 0 } else { 1 }
  claim (old self).may_become(self, now)

  if rating == @rating() { return }
  @motion = @motion.rerated(now, rating) catch overload { fail Refusal.overload(overload) }
  @model_changes += 1
}

pub fn Tunnel.take_zero(edit self, now: Time) fails Refusal {
  claim fails == not (old @motion).is_air_still(now)
  claim if fails { identical(self, old self) }
  claim if succeeds { @zero is some(zero) and zero.taken_at == now }

  // The zero is what the sensors read at this moment, and nothing else changes.
  claim if succeeds { self == Tunnel { ..old self, zero: @scanner.take_zero(now) } }

  if not @motion.is_air_still(now) { fail Refusal.air_moving }
  @zero = @scanner.take_zero(now)
}

pub fn Tunnel.zero_expires_at(self) -> Time? { (try @zero).taken_at + zero_lifetime_ms }

pub fn Tunnel.set_blocked(edit self, tap: Tap, is_blocked: Bool) {
  claim every other in 0..tap_count {
    @blocked[other] == if other == tap { is_blocked } else { (old @blocked)[other] }
  }

  // Nothing else changes, except that a real change is counted.
  claim self == Tunnel { ..old self, blocked: @blocked, model_changes: @model_changes }
  claim @model_changes == old @model_changes + if (old @blocked)[tap] == is_blocked { 0 } else { 1 }

  if @blocked[tap] == is_blocked { return }
  @blocked[tap] = is_blocked
  @model_changes += 1
}
