// The tunnel's clock. It follows the steady clock, so a change of date doesn't affect it.
import ./units { Time }

// How many times faster than real time the tunnel runs.
pub type TimeScale = Int where 1 <= it <= 100

pub type TunnelClock { started: MonotonicTime, scale: TimeScale }

pub fn TunnelClock.start(scale: TimeScale) -> TunnelClock {
  TunnelClock { started: Clock.monotonic(), scale }
}

pub fn TunnelClock.now(self) -> Time { ((Clock.monotonic() - @started) * @scale).ms() }

// The real time that's left, which is zero or less once `time` has come.
pub fn TunnelClock.until(self, time: Time) -> Duration {
  ((time - @now()) * 1000).ceil_div(@scale) * 1us
}
