// The one tunnel that all connections share, and its rules. Each is given the time, and none waits.
import ./motion { Motion, Setting }
import ./scanner { Scanner, Zero }
import ./strength
import ./tower { Tap, tap_count }
import ./units { Angle, Speed, Time }

pub const zero_lifetime_ms = 10 * 60 * 1000

pub type Refusal =
  | overload(Setting)
  | air_moving
  | not_zeroed
  | zero_expired
  | interrupted
  | isolated_tap(Tap)

pub type Tunnel {
  pub readonly motion: Motion,
  pub readonly scanner: Scanner,
  pub readonly zero: Zero? = none,
  pub readonly blocked: [Bool; tap_count] = [false; tap_count],

  // A recording is interrupted if the tunnel differs from when it was asked for. Moves and zeros
  // carry their times, and this count shows a tap that was blocked and then cleared.
  tap_changes: Int = 0,
}

pub fn Tunnel.new(seed: Int) -> Tunnel {
  Tunnel { motion: Motion.at_rest(), scanner: Scanner { seed } }
}

pub fn Tunnel.set_speed(edit self, now: Time, speed: Speed) fails Refusal {
  claim fails == (speed > strength.speed_limit(old @motion.target.angle))
  claim if fails { identical(self, old self) }
  claim if succeeds {
    @motion.target == Setting { speed, angle: old @motion.target.angle }
  }

  @request(now, Setting { ..@motion.target, speed })
}

pub fn Tunnel.set_angle(edit self, now: Time, angle: Angle) fails Refusal {
  claim fails == (old @motion.target.speed > strength.speed_limit(angle))
  claim if fails { identical(self, old self) }
  claim if succeeds {
    @motion.target == Setting { speed: old @motion.target.speed, angle }
  }

  @request(now, Setting { ..@motion.target, angle })
}

fn Tunnel.request(edit self, now: Time, target: Setting) fails Refusal {
  @motion = @motion.redirected(now, target) catch _ { fail Refusal.overload(target) }
}

pub fn Tunnel.take_zero(edit self, now: Time) fails Refusal {
  claim fails == not (old @motion).is_air_still(now)
  claim if fails { identical(self, old self) }
  claim if succeeds { @zero is some(zero) and zero.taken_at == now }

  if not @motion.is_air_still(now) { fail Refusal.air_moving }
  @zero = @scanner.take_zero(now)
}

pub fn Tunnel.zero_expires_at(self) -> Time? { (try @zero).taken_at + zero_lifetime_ms }

pub fn Tunnel.set_blocked(edit self, tap: Tap, is_blocked: Bool) {
  if @blocked[tap] == is_blocked { return }
  @blocked[tap] = is_blocked
  @tap_changes += 1
}
