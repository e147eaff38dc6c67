// Carries out a recording or a sweep as time passes. Their rules are in recording.stet and
// sweep.stet, which never wait.
import cores
import shared_state
import server/listener { Connection }
import ./lab { Lab, Script }
import ./plan { Plan }
import ./recording { Recording, Report, Seconds }
import ./shared_lab { Shared, change }
import ./sweep { Sweep }
import ./tunnel { Tunnel }
import ./tunnel_clock { TunnelClock }
import ./units { Time }
import ./waiting
import ./wire

pub fn record(edit connection: Connection, clock: TunnelClock, seconds: Seconds) -> Report {
  // It starts no earlier than it was asked for.
  claim before recording.schedule(_, time, _) { TunnelClock.now returned time }

  // It's judged by the tunnel as it was when the wait ended, and by the clock.
  claim before recording.Recording.finish(_, tunnel, time) {
    last waiting.for_tunnel returned tunnel and last TunnelClock.now returned time
  }

  pending = shared_state.read(Shared, lab => recording.schedule(lab.tunnel, clock.now(), seconds))
  at_end = waiting.for_tunnel(edit connection, clock, tunnel => pending.due(tunnel))
  work_out(pending, at_end, clock.now())
}

// A long recording has millions of samples, and mustn't hold up a script that's stopping the fan.
// With no deadline, there's no result only if a shutdown has canceled this task.
fn work_out(pending: Recording, tunnel: Tunnel, now: Time) -> Report {
  cores.compute(() => pending.finish(tunnel, now)) else fail listener.EndReason.draining
}

// Once a sweep has started, nothing here touches the connection. So a script that leaves, or stops
// reading, can't end the sweep or hold it up with the fan running.
pub fn run_sweep(
  edit connection: Connection,
  clock: TunnelClock,
  script: Script,
  plan: Plan,
) -> Frozen<Sweep> {
  // It starts one sweep, as it was asked to, and steps it in this script's name.
  claim before Lab.start_sweep(_, sender, _, started) { sender == script and started == plan }
  claim before Lab.advance_sweep(_, sender, _, _) { sender == script }

  // Each report that it keeps was worked out just as `record`'s is.
  claim before Lab.advance_sweep(_, _, _, report) {
    if report is some(kept) { last work_out returned kept }
  }

  claim if succeeds { result.state is :done }

  wire.flush(edit connection)
  number = change(clock, script, (lab, sender, now) => lab.start_sweep(sender, now, plan))

  loop {
    latest = shared_state.read(Shared, lab => lab.follow_sweep(script, number))
    if latest.state is :done { return latest }

    // The report is worked out while the recording runs, so that the time this takes uses up none
    // of the zero. It's only kept if the recording ends with the sweep still running.
    report: Report? = if latest.pending is some(pending) {
      work_out(pending, latest.tunnel, pending.ends_at)
    } else {
      none
    }

    waiting.for_step(clock, number, latest.due())
    change(clock, script, (lab, sender, now) => lab.advance_sweep(sender, now, report))
  }
}
