// The connections that the listener has accepted and not yet handed over. On a full server, one can
// wait here for a while, as the listener closes another to make room.
import net
import ./lab { Script }

pub shared port Lobby = Arrivals {
  add,
  remove,
  set_accepting,
  is_accepting,
  begin_stop,
  end_stop,
  is_stop_waiting,
}

data Arrival { socket: net.ConnId, script: Script }

// A stop that's waiting for the system's queue of new connections to empty.
pub unique type WaitingStop {} cleanup Lobby.end_stop()

pub type Arrivals { waiting: List<Arrival> = [], accepting: Bool = false, stops: Size = 0 }

pub fn Arrivals.new() -> Arrivals { Arrivals {} }

fn Arrivals.add(edit self, socket: net.ConnId, script: Script) {
  // One that's turned away is never handed over, and the listener doesn't always say so.
  @waiting.retain(arrival => Net.is_open(arrival.socket))
  @waiting.push(Arrival { socket, script })
}

fn Arrivals.remove(edit self, socket: net.ConnId) -> Script? {
  @waiting.swap_remove(try @waiting.find_where(arrival => arrival.socket == socket)).script
}

fn Arrivals.set_accepting(edit self, accepting: Bool) { @accepting = accepting }

// Whether the listener is waiting on the system's queue of new connections.
fn Arrivals.is_accepting(self) -> Bool { @accepting }

fn Arrivals.begin_stop(edit self) -> WaitingStop {
  @stops += 1
  WaitingStop {}
}

fn Arrivals.end_stop(edit self) { @stops -= 1 }

fn Arrivals.is_stop_waiting(self) -> Bool { @stops > 0 }
