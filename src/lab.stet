// The tunnel, and which scripts may start its fan. The bars are kept outside the Tunnel, since any
// change to that interrupts a recording.
import ./strength
import ./tunnel { Refusal, Tunnel }
import ./units { Speed, Time }

// One connection. They're numbered in the order that they were opened.
pub type Script { pub readonly number: Size }

pub type Lab {
  pub tunnel: Tunnel,
  pub readonly connections: Size = 0,  // how many there have ever been

  // A stop bars every script so far but its sender, so at most one of those isn't barred.
  barred_below: Size = 0,
  spared: Script? = none,
}
  claim @barred_below <= @connections

pub fn Lab.new(tunnel: Tunnel) -> Lab {
  claim result.is_fresh() == tunnel.is_fresh()

  Lab { tunnel }
}

pub spec fn Lab.is_fresh(self) -> Bool { @tunnel.is_fresh() and @connections == 0 }

pub fn Lab.is_barred(self, script: Script) -> Bool {
  script.number < @barred_below and @spared != script
}

pub spec fn Lab.has_connected(self, script: Script) -> Bool { script.number < @connections }

// What any change may do, whichever command makes it. `sender` is none for a new connection.
pub spec fn Lab.may_become(self, after: Lab, sender: Script?, now: Time) -> Bool {
  speed = after.tunnel.motion.target.speed
  may_start_fan = sender is some(script) and not @is_barred(script)

  // No bar is lifted, and a new one is only from another script's stop.
  keeps_bars = every script: Script {
    may_be_barred =
      speed == 0 and @has_connected(script) and sender is some(other) and other != script
    after.is_barred(script) == @is_barred(script) or (after.is_barred(script) and may_be_barred)
  }

  @tunnel.may_become(after.tunnel, now)
    and after.connections >= @connections
    and (speed == 0 or speed == @tunnel.motion.target.speed or may_start_fan)
    and keeps_bars
}

// This is how a stop leaves things.
pub spec fn Lab.is_stopped_by(self, sender: Script) -> Bool {
  @tunnel.motion.target.speed == 0 and every script: Script {
    if @has_connected(script) and script != sender { @is_barred(script) }
  }
}

pub fn Lab.connect(edit self) -> Script {
  claim not (old self).has_connected(result) and @has_connected(result)
  claim not @is_barred(result)
  claim self == Lab { ..old self, connections: @connections }

  @connections += 1
  Script { number: @connections - 1 }
}

pub fn Lab.set_speed(edit self, script: Script, now: Time, speed: Speed) fails Refusal {
  spec is_refused = speed > 0 and (old self).is_barred(script)
  claim (fails :stopped) == is_refused
  claim fails == (is_refused or speed > strength.speed_limit(old @tunnel.motion.target.angle))
  claim if fails { identical(self, old self) }

  // A stop is never refused, and it's all that bars anyone.
  claim if speed == 0 { succeeds and @is_stopped_by(script) }
  claim if speed > 0 { self == Lab { ..old self, tunnel: @tunnel } }
  claim @is_barred(script) == (old self).is_barred(script)

  if speed > 0 and @is_barred(script) { fail Refusal.stopped }
  @tunnel.set_speed(now, speed)
  if speed == 0 {
    @spared = if @is_barred(script) { none } else { script }
    @barred_below = @connections
  }
}
