// Plays a wind tunnel's fan, turntable and pressure scanner over TCP. README.md has the protocol.

import cli
import net
import serving
import shared_state
import sockets { Sockets }
import tasks
import server/listener
import ./lab { Lab }
import ./lobby { Arrivals, Lobby }
import ./shared_lab { Shared }
import ./talk
import ./tower
import ./tunnel { Tunnel }
import ./tunnel_clock { TimeScale, TunnelClock }

// The lab is only changed through the two functions that hold it to `Lab.may_become`.
claim never uses shared_state.change except [shared_lab.change, shared_lab.enroll]

data Options is cli.Cli {
  listen: net.Address,        // where scripts connect
  seed: Int = 1,              // decides the sensors' drift and the turbulence
  time_scale: TimeScale = 1,  // how many times faster than real time the tunnel runs
}

const listener_options: listener.Options = listener.Options {
  idle_timeout: forever,  // A connection may be kept open just for an emergency stop.
  shutdown_timeout: 4s,
  limits: tasks.Limits { cpu: :per_slice(10s), memory: 1 << 20 },
  queues_new_callers: false,  // A stop couldn't bar a connection that was being held in line.
}

// The exit code is 2 for a bad option, and 1 for any other failure.
fn main() {
  Options { listen: address, seed, time_scale } = cli.read<Options>("wind-tunnel")
  clock = TunnelClock.start(time_scale)
  _serving = serving.begin()
  socket = net.listen(address.host, address.port)
  bound = Sockets.local_address(socket)?.endpoint() else panic("it's listening on a port")
  Console.line("listening on {address.line_with_port(bound.port)}")

  with Shared = shared_state.new(Lab(new_tunnel(seed))), Lobby = Arrivals() {
    listener.serve_on(
      socket,
      listener_options,
      () => lobby.accept(socket, clock),
      connection => talk.handle_connection(edit connection, clock),
      talk.send_goodbye,
    )
  }
}

// Like most real models, this one arrives with a couple of bad taps.
fn new_tunnel(seed: Int) -> Tunnel {
  claim result.is_fresh()

  var state = Tunnel.new(seed)
  for name in ["N5B", "E2D"] {
    state.set_blocked(tower.find_tap(name) else panic("that's a tap"), true)
  }

  state
}
