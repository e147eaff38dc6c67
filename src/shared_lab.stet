// The one lab that all connections share. Every change to it is made here.
import shared_state { SharedState }
import tasks
import ./lab { Lab, Script }
import ./sweep { Sweep }
import ./tunnel { Refusal, Tunnel }
import ./tunnel_clock { TunnelClock }
import ./units { Time }

pub shared port Shared = SharedState<Lab>

pub const tunnel_changed = tasks.Notify.new()
pub const sweep_ended = tasks.Notify.new()

// The clock is read inside the change, so that changes happen in the order of their times.
// `apply` is handed the sender, since the proof can't tie a value that it captures to this one.
pub fn change<R: Owned, E>(
  clock: TunnelClock,
  sender: Script,
  apply: pure fn(edit Lab, Script, Time) -> R fails E,
) -> R {
  // The change is judged at the time that the clock gave.
  claim before must_be_allowed(_, _, _, time) { TunnelClock.now returned time }

  shared_state.change(Shared, (lab, tx) => {
    now = clock.now()
    before = lab
    answer = apply(edit lab, sender, now)
    lab.end_disturbed_sweep()
    must_be_allowed(before, lab, sender, now)
    if lab.tunnel != before.tunnel { tx.wake_all(tunnel_changed) }
    if lab.running_sweep() != before.running_sweep() { tx.wake_all(sweep_ended) }
    answer
  })
}

// Gives a new connection its number. It's the only change that no script sends, and it wakes
// nobody.
pub fn enroll(clock: TunnelClock) -> Script {
  claim before must_be_allowed(_, _, _, time) { TunnelClock.now returned time }

  shared_state.change(Shared, (lab, _) => {
    before = lab
    script = lab.connect()
    lab.end_disturbed_sweep()  // There never is one here, but the proof has to allow for any lab.
    must_be_allowed(before, lab, none, clock.now())
    script
  })
}

// Every change has to prove this, so it does nothing at run time.
fn must_be_allowed(before: Lab, after: Lab, sender: Script?, now: Time) {
  proved require before.may_become(after, sender, now)
}

pub fn current_tunnel() -> Tunnel { shared_state.read(Shared, lab => lab.tunnel) }

pub fn connection_count() -> Int { shared_state.read(Shared, lab => lab.connections) }

// With no number, it's the latest.
pub fn kept_sweep(number: Int?) -> Frozen<Sweep> {
  shared_state.read(Shared, lab => lab.find_sweep(number else lab.sweep_count()))
    else fail Refusal.no_result
}
