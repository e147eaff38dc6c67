// The one tunnel that all connections share, and its rules. Each is given the time, and none waits.
import ./motion { Motion, Setting }
import ./strength
import ./units { Angle, Speed, Time }

pub type Refusal = overload(Setting)

pub type Tunnel { pub readonly motion: Motion }

pub fn Tunnel.new() -> Tunnel { Tunnel { motion: Motion.at_rest() } }

pub fn Tunnel.set_speed(edit self, now: Time, speed: Speed) fails Refusal {
  claim fails == (speed > strength.speed_limit(old @motion.target.angle))
  claim if fails { identical(self, old self) }
  claim if succeeds {
    @motion.target == Setting { speed, angle: old @motion.target.angle }
  }

  @request(now, Setting { ..@motion.target, speed })
}

pub fn Tunnel.set_angle(edit self, now: Time, angle: Angle) fails Refusal {
  claim fails == (old @motion.target.speed > strength.speed_limit(angle))
  claim if fails { identical(self, old self) }
  claim if succeeds {
    @motion.target == Setting { speed: old @motion.target.speed, angle }
  }

  @request(now, Setting { ..@motion.target, angle })
}

fn Tunnel.request(edit self, now: Time, target: Setting) fails Refusal {
  @motion = @motion.redirected(now, target) catch _ { fail Refusal.overload(target) }
}
