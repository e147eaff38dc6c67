// Waits for a time on the tunnel's clock, which another script's change may move. A shutdown ends
// any wait.
import shared_state
import server/listener { Connection }
import ./shared_lab { Shared, current_tunnel, sweep_ended, tunnel_changed }
import ./tunnel { Tunnel }
import ./tunnel_clock { TunnelClock }
import ./units { Time }
import ./wire

// A shutdown doesn't wake a task, so a wait is made of pauses that are no longer than this.
const longest_pause = 500ms

// Waits until the time that `due` gives. Returns the tunnel as it was then.
pub fn for_tunnel(
  edit connection: Connection,
  clock: TunnelClock,
  due: pure fn(Tunnel) -> Time,
) -> Tunnel {
  // It looks again after every wait, so a recording is never judged by a tunnel that has changed.
  claim after Connection.wait_for returned _ { current_tunnel called }
  claim after Connection.wait_for failed _ { current_tunnel called }
  claim if succeeds { last current_tunnel returned result }

  wire.flush(edit connection)
  until_due(clock, due, time => {
    // The connection's own wait takes in more of a long queue, but fails once its script has gone.
    _ = connection.wait_for(
      tunnel_changed,
      next_pause(clock, time),
      () => due_time(due) != time,
    ) catch _ {
      _ = tunnel_changed.wait_until(next_pause(clock, time), () => due_time(due) != time)
    }
  })
}

// Waits until a sweep's next step can be taken, unless the sweep ends first. No step is taken
// during a shutdown, even one that's due, so this looks for one both before and after the wait.
pub fn for_step(clock: TunnelClock, number: Int, step_at: Time) {
  fail_if_draining()
  _ = until_due(
    clock,
    _ => if is_running(number) { step_at } else { 0 },
    time => {
      _ = sweep_ended.wait_until(next_pause(clock, time), () => not is_running(number))
    },
  )

  if is_running(number) { fail_if_draining() }
}

// `pause` is given the time that's due, and should return early if that moves.
fn until_due(clock: TunnelClock, due: fn(Tunnel) -> Time, pause: fn(Time)) -> Tunnel {
  loop {
    tunnel = current_tunnel()
    time = due(tunnel)
    if clock.until(time) <= 0s { return tunnel }
    fail_if_draining()
    pause(time)
  }
}

fn due_time(due: pure fn(Tunnel) -> Time) -> Time {
  shared_state.read(Shared, lab => due(lab.tunnel))
}

fn next_pause(clock: TunnelClock, time: Time) -> Duration { min(clock.until(time), longest_pause) }

fn is_running(number: Int) -> Bool {
  shared_state.read(Shared, lab => lab.running_sweep() == number)
}

fn fail_if_draining() {
  if listener.is_draining() { fail listener.EndReason.draining }
}
