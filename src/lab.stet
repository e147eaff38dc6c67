// The tunnel, and which scripts may start its fan. The bars are kept outside the Tunnel, since any
// change to that interrupts a recording.
import ./tunnel { Refusal, Tunnel }
import ./units { Speed, Time }

// One connection. They're numbered in the order that they were opened.
pub type Script { pub readonly number: Int }

pub type Lab {
  pub tunnel: Tunnel,
  pub readonly connections: Int = 0,  // how many there have ever been

  // A stop bars every script so far but its sender, so at most one of those isn't barred.
  barred_below: Int = 0,
  spared: Script? = none,
}
  claim @barred_below <= @connections

pub fn Lab.new(tunnel: Tunnel) -> Lab { Lab { tunnel } }

pub fn Lab.is_barred(self, script: Script) -> Bool {
  script.number < @barred_below and @spared != script
}

pub fn Lab.connect(edit self) -> Script {
  @connections += 1
  Script { number: @connections - 1 }
}

pub fn Lab.set_speed(edit self, script: Script, now: Time, speed: Speed) fails Refusal {
  if speed > 0 and @is_barred(script) { fail Refusal.stopped }
  @tunnel.set_speed(now, speed)
  if speed == 0 {
    @spared = if @is_barred(script) { none } else { script }
    @barred_below = @connections
  }
}
