// Admits connections, so that a stop bars even those that are still arriving.
//
// A stop bars every other connection that has a number. But a connection is open well before the
// server reads from it, since it passes through these places first:
// 1. The system's queue, where it has no number. So a stop first calls `admit_new_connections`,
//    which waits for that queue to empty.
// 2. The lobby, where `accept` puts it with its number. On a full server it can wait here a while,
//    as the listener closes another to make room. It leaves by `script_of`, or is turned away.
//
// The queue can't be seen, and a listener that's too busy to accept makes it seem empty. So the
// `accepting` flag says whether the listener is asking for more. The count of waiting stops tells
// `turn_away` when to hurry.
import net
import tasks
import server/listener
import ./lab { Script }
import ./shared_lab { connection_count, enroll }
import ./tunnel_clock { TunnelClock }

// A connection gets its number as it leaves the system's queue, so that a stop bars it however long
// the listener then takes to find room for it.
pub fn accept(socket: net.Conn, clock: TunnelClock) -> Net.accept {
  Lobby.set_accepting(true)
  accepted = Net.accept(socket)
  Lobby.set_accepting(false)
  if accepted is :ok(client) { Lobby.add(client.id(), enroll(clock)) }
  accepted
}

// Takes a connection's number from the lobby, once the listener has handed that connection over.
pub fn script_of(socket: net.ConnId) -> Script {
  Lobby.remove(socket) else panic("every connection comes through `accept`")
}

// Lets the other tasks run until the listener is asking for more connections and getting none. The
// time limit keeps a flood of them from holding off the stop.
pub fn admit_new_connections() {
  _stop = Lobby.begin_stop()
  tasks.limit_waits(1s, () => {
    loop {
      (before, was_accepting) = (connection_count(), Lobby.is_accepting())

      // The listener needs a turn to be woken, and another to accept. The third is a spare.
      for _ in 0..3 {
        if tasks.sleep(0s) is not :woke { return }
      }

      if connection_count() == before and (was_accepting or listener.is_draining()) { return }
    }
  })
}

// The listener lingers over each connection that it has no room for, and stops accepting when there
// are many. A crowd could then outlast a stop's wait, and get in afterwards.
pub fn turn_away(socket: net.Conn) {
  if Lobby.is_stop_waiting() { Net.close(socket) }
}

pub shared port Lobby = Arrivals {
  add,
  remove,
  set_accepting,
  is_accepting,
  begin_stop,
  end_stop,
  is_stop_waiting,
}

data Arrival { socket: net.ConnId, script: Script }

// A stop that's waiting for the system's queue of new connections to empty.
pub unique type WaitingStop {} cleanup Lobby.end_stop()

pub type Arrivals { waiting: List<Arrival> = [], accepting: Bool = false, waiting_stops: Size = 0 }

pub fn Arrivals.new() -> Arrivals { Arrivals {} }

fn Arrivals.add(edit self, socket: net.ConnId, script: Script) {
  // One that's turned away is never handed over, and the listener doesn't always say so.
  @waiting.retain(arrival => Net.is_open(arrival.socket))
  @waiting.push(Arrival { socket, script })
}

fn Arrivals.remove(edit self, socket: net.ConnId) -> Script? {
  @waiting.swap_remove(try @waiting.find_where(arrival => arrival.socket == socket)).script
}

fn Arrivals.set_accepting(edit self, accepting: Bool) { @accepting = accepting }

// Whether the listener is waiting on the system's queue of new connections.
fn Arrivals.is_accepting(self) -> Bool { @accepting }

fn Arrivals.begin_stop(edit self) -> WaitingStop {
  @waiting_stops += 1
  WaitingStop {}
}

fn Arrivals.end_stop(edit self) { @waiting_stops -= 1 }

fn Arrivals.is_stop_waiting(self) -> Bool { @waiting_stops > 0 }
