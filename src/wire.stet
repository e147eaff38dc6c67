// A connection's lines, in and out. A script that has left loses its replies, but not its commands.
import tasks
import server/listener { Connection, EndReason }

pub const max_line_size = 256

// Once a Connection has been reset, or a write has failed, it refuses to read. So what it had
// buffered is moved here, followed by what the system still holds.
pub type Reader { salvaged: List<u8>? = none }

pub fn Reader.new() -> Reader { Reader {} }

pub fn Reader.next_line(edit self, edit connection: Connection) -> List<u8> {
  loop {
    if edit @salvaged is some(input) { return salvage_line(connection, edit input) }

    connection.mark_idle()  // A shutdown doesn't wait for a connection that is between requests.
    return connection.read_line(max_line_size) catch :aborted {
      @salvaged = copy connection.buffered()
      continue
    }
  }
}

// Reads a line by the same rules as `Connection.read_line`, but only from what has already arrived.
fn salvage_line(connection: Connection, edit input: List<u8>) -> List<u8> {
  _ = tasks.sleep(0s)  // A long queue mustn't hold up another script's stop.
  if listener.is_draining() { fail EndReason.draining }

  loop {
    (start, rest) = input.cut('\n')
    line = copy (start.strip_suffix("\r") else start)
    if line.size > max_line_size { fail EndReason.too_long }
    if rest is not none {
      input.remove_range(0, start.size + 1)
      return line
    }

    has_more = Net.read_some(connection.socket, edit input, 4096) is :ok(count) and count > 0
    if not has_more { fail EndReason.aborted }
  }
}

// If either of these fails, the next read finds that out too.
pub fn send_line(edit connection: Connection, line: Str) {
  connection.send("{line}\n") catch _ {}
}

pub fn flush(edit connection: Connection) {
  connection.flush() catch _ {}
}
