// Handles one connection: it reads each line, runs the command, and sends the reply.
import net
import shared_state
import server/listener { Connection }
import ./command { Command }
import ./lab { Lab, Script }
import ./lobby
import ./measuring
import ./recording
import ./reply
import ./shared_lab { Shared, change, kept_sweep }
import ./sweep { Sweep }
import ./tunnel { Refusal, Tunnel }
import ./tunnel_clock { TunnelClock }
import ./waiting
import ./wire { Reader, max_line_size }

pub fn handle_connection(edit connection: Connection, clock: TunnelClock) {
  // It collects its one number before anything is read, so no command can shake off a bar.
  claim never uses shared_lab.enroll
  claim before lobby.script_of(_) {
    not lobby.script_of returned _ and not Reader.next_line called
  }

  claim before run(_, _, sender, _) { lobby.script_of returned sender }

  // Only an unknown command or a shutdown can end it between one line and the read of the next.
  claim if succeeds { command.parse failed :unknown_command }
  claim if fails { fails :draining or Reader.next_line failed _ }

  script = lobby.script_of(connection.socket)
  var reader = Reader()
  loop {
    line = reader.next_line(edit connection)
    if line.trim().is_empty() { continue }

    request = command.parse(line) catch error {
      wire.send_line(edit connection, reply.parse_error(error))

      // The client may be speaking some other protocol, so nothing more that it sent is obeyed.
      if error is :unknown_command { return }
      continue
    }

    answer = run(edit connection, clock, script, request) catch Refusal(reason) {
      reply.refusal(reason)
    }

    wire.send_line(edit connection, answer)
  }
}

fn run(edit connection: Connection, clock: TunnelClock, script: Script, request: Command) -> Text {
  // A command makes no change but the one that it asks for. A sweep also stops the fan and zeroes.
  claim before Tunnel.set_speed(_, _, speed) {
    request == :set_speed(speed) or (request is :sweep(_) and speed == 0)
  }

  claim before Tunnel.set_angle(_, _, angle) { request == :set_angle(angle) }
  claim before Tunnel.take_zero(_, _) { request is :zero | :sweep(_) }
  claim before Tunnel.set_blocked(_, tap, is_blocked) { request == :set_blocked(tap, is_blocked) }
  claim before Tunnel.set_rating(_, _, rating) { request == :set_rating(rating) }
  claim before Tunnel.request(_, _, _) { request is :set_speed(_) | :set_angle(_) | :sweep(_) }
  claim before measuring.run_sweep(_, _, sender, plan) {
    sender == script and request == :sweep(plan)
  }

  // It's made in this script's name, and a speed, an angle or a rating goes by the rule about
  // stops.
  claim before shared_lab.must_be_allowed(_, _, sender, _) { sender == script }
  claim before Lab.set_speed(_, sender, _, speed) {
    sender == script and request == :set_speed(speed)
  }

  claim before Lab.set_angle(_, sender, _, _) { sender == script }
  claim before Lab.set_rating(_, sender, _, _) { sender == script }
  claim if succeeds and request is :set_speed(_) { Lab.set_speed returned _ }
  claim if succeeds and request is :set_angle(_) { Lab.set_angle returned _ }
  claim if succeeds and request is :set_rating(_) { Lab.set_rating returned _ }

  // It's only answered with `ok` if the tunnel accepted that change.
  claim if succeeds and request is :set_speed(_) { Tunnel.set_speed returned _ }
  claim if succeeds and request is :set_angle(_) { Tunnel.set_angle returned _ }
  claim if succeeds and request is :zero { Tunnel.take_zero returned _ }
  claim if succeeds and request is :set_blocked(_, _) { Tunnel.set_blocked returned _ }
  claim if succeeds and request is :set_rating(_) { Tunnel.set_rating returned _ }

  // A recording is as long as was asked for, and its reply is of the report that was accepted.
  claim before recording.schedule(_, _, seconds) {
    request == :record(seconds) or request is :sweep(_)
  }

  claim before reply.recorded(report) {
    if request is :show_result(_, _) {
      any Sweep.result_at(_, _) returned found { found is some(kept) and kept.value == report }
    } else {
      recording.Recording.finish returned report
    }
  }

  // Nothing that happens to its connection can end it.
  claim if fails { fails Refusal or fails :draining }

  match request {
    :describe_tap(tap) => reply.tap_description(tap)
    :show_limit(angle) => shared_state.read(Shared, lab => reply.limit(lab.tunnel, angle))
    :show_rating => shared_state.read(Shared, lab => reply.rating(lab.tunnel))
    :set_rating(rating) => change(clock, script, (lab, sender, now) => {
      lab.set_rating(sender, now, rating)
      reply.rating(lab.tunnel)
    })
    :status => shared_state.read(Shared, lab => reply.status(lab.tunnel, clock.now()))
    :set_speed(speed) => {
      if speed == 0 { lobby.admit_new_connections() }
      change(clock, script, (lab, sender, now) => {
        lab.set_speed(sender, now, speed)
        reply.accepted(lab.tunnel, now)
      })
    }
    :set_angle(angle) => change(clock, script, (lab, sender, now) => {
      lab.set_angle(sender, now, angle)
      reply.accepted(lab.tunnel, now)
    })
    :zero => change(clock, script, (lab, _, now) => {
      lab.tunnel.take_zero(now)
      reply.zeroed(lab.tunnel, now)
    })
    :record(seconds) => reply.recorded(measuring.record(edit connection, clock, seconds))
    :set_blocked(tap, is_blocked) => change(clock, script, (lab, _, _) => {
      lab.tunnel.set_blocked(tap, is_blocked)
      reply.blocked(lab.tunnel)
    })
    :wait => {
      settled = waiting.for_tunnel(edit connection, clock, tunnel => tunnel.motion.settled_at())
      reply.settled(settled.motion.target)
    }
    :sweep(plan) => reply.summary(measuring.run_sweep(edit connection, clock, script, plan))
    :show_summary(number) => reply.summary(kept_sweep(number))
    :show_result(number, angle) =>
      reply.recorded(kept_sweep(number).result_at(angle) else fail Refusal.no_result)
  }
}

// The listener calls this whenever a connection ends, unless handle_connection returned normally.
pub fn send_goodbye(socket: net.Conn, reason: listener.EndReason) {
  match reason {
    :full => {
      _ = Net.write(socket, "error full there are too many connections\n")
      lobby.turn_away(socket)
    }
    :too_long => _ = Net.write(socket, "error too_long a line can have {max_line_size} bytes\n")
    :draining => _ = Net.write(socket, "error shutting_down the server is stopping\n")
    :idle | :stopped(_) | :closed | :aborted => {}
  }
}
