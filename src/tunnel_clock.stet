// The tunnel's clock. It follows the steady clock, so a change of date doesn't affect it.
import ./units { Time }

pub type TunnelClock { started: MonotonicTime }

pub fn TunnelClock.start() -> TunnelClock { TunnelClock { started: Clock.monotonic() } }

pub fn TunnelClock.now(self) -> Time { (Clock.monotonic() - @started).ms() }

// The real time that's left, which is zero or less once `time` has come.
pub fn TunnelClock.until(self, time: Time) -> Duration { Duration.from_ms(time - @now()) }
