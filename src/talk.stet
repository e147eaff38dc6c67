// Handles one connection: it reads each line, runs the command, and sends the reply.
import net
import tasks
import server/listener { Connection }
import ./command { Command }
import ./reply

const max_line_size = 256

pub const options: listener.Options = listener.Options {
  shutdown_timeout: 4s,
  limits: tasks.Limits { cpu: :per_slice(10s), memory: 1 << 20 },
}

pub fn handle_connection(edit connection: Connection) {
  loop {
    connection.mark_idle()  // A shutdown doesn't wait for a connection that is between requests.
    line = connection.read_line(max_line_size)
    if line.trim().is_empty() { continue }

    request = command.parse(line) catch error {
      connection.send("{reply.parse_error(error)}\n")

      // The client may be speaking some other protocol, so nothing more that it sent is obeyed.
      if error is :unknown_command { return }
      continue
    }

    connection.send("{run(request)}\n")
  }
}

fn run(request: Command) -> Text {
  match request {
    :describe_tap(tap) => reply.tap_description(tap)
    :show_limit(angle) => reply.limit(angle)
  }
}

// The listener calls this whenever a connection ends, unless handle_connection returned normally.
pub fn send_goodbye(socket: net.Conn, reason: listener.EndReason) {
  match reason {
    :full => _ = Net.write(socket, "error full there are too many connections\n")
    :too_long => _ = Net.write(socket, "error too_long a line can have {max_line_size} bytes\n")
    :draining | :idle | :stopped(_) | :closed | :aborted => {}
  }
}
