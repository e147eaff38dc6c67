// What the modules' tests share.
import ./plan { Plan }
import ./recording { Report, Seconds }
import ./sweep { Sweep }
import ./tower { Tap }
import ./units { Angle, Speed, Time }

pub fn tap_named(name: Str) -> Tap { tower.find_tap(name) else panic("no such tap") }

pub fn plan_of(speed: Speed, from: Angle, to: Angle, step: Angle, seconds: Seconds) -> Plan {
  Plan.between(speed, from, to, step, seconds) else panic("that's a plan")
}

// The report that a sweep's next step needs, which is none if that step is a zero.
pub fn finish_pending(running: Sweep, now: Time) -> Report? {
  (try running.pending).finish(running.tunnel, now)
}
