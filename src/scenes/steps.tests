// The steps and the replies that scenes share. A connection opens when its name is first used.
import tasks
import server/scenarios { checkpoint, close, send_sigterm, wait, write_bytes, write_bytes_until }
import /src/units

pub const stopped = "refused stopped another script stopped the fan, so connect again to start it"

pub const interrupted = "refused interrupted the tunnel was changed before the recording was done"

pub const no_result = "refused no_result nothing is kept for that"

// Opens the connections, and sends nothing on them.
pub fn connect(connections: [Str]) {
  for connection in connections { expect replies_within(10ms, connection) == [] }
}

// Sends a line on the named connection, which stays open, and returns the next reply.
pub fn ask(connection: Str, line: Str) -> Text { send_and_read(connection, "{line}\n") }

// Waits for the reply to a line that was sent earlier.
pub fn next_reply(connection: Str) -> Text { send_and_read(connection, "") }

// Asks each line in turn.
pub fn expect_ok(connection: Str, lines: [Str]) {
  for line in lines { expect ask(connection, line).starts_with("ok ") }
}

// Asks all the lines at once, each on a connection of its own, and tries them in many orders.
pub fn race(lines: [Str]) -> List<Text> {
  simulate(only: [], () => tasks.map_index(lines.size, i => ask("script-{i}", lines[i])))
}

// Sends any text just as it is, and returns the replies that come in that time.
pub fn replies_within(time: Duration, connection: Str, text: Str = "") -> List<Text> {
  whole_lines(write_bytes_until(connection, text, time, _ => false).bytes())
}

// Sends text that makes the server hang up, and returns what it said first.
pub fn replies_before_close(connection: Str, text: Str) -> List<Text> {
  received = write_bytes(connection, text, 1s)
  expect received.is_closed()
  whole_lines(received.bytes())
}

pub fn send_without_reading(connection: Str, text: Str) { _ = write_bytes(connection, text, 0s) }

// Sends text, and closes the connection after a while without reading the replies.
pub fn send_and_leave(text: Str, after: Duration) {
  send_without_reading("leaver", text)
  wait(after)
  close("leaver")
}

pub fn expect_prompt_shutdown() {
  since = checkpoint()
  send_sigterm()
  expect since.exit_codes() == [0]
  expect checkpoint().at - since.at < 1000
}

pub fn field_in(reply: Str, key: Str) -> Text {
  field = reply.words().first_where(word => word.starts_with("{key}=")) else panic("no such field")
  field.trim_prefix("{key}=")
}

pub fn number_in(reply: Str, key: Str) -> F64 {
  field_in(reply, key).to_float() else panic("not a number")
}

pub fn tenths_in(reply: Str, key: Str) -> Int {
  (units.Tenths.read(field_in(reply, key)) else panic("not in tenths")).units
}

fn send_and_read(connection: Str, text: Str) -> Text {
  reply = write_bytes_until(connection, text, 10m, so_far => so_far.bytes().ends_with("\n"))
  reply.bytes().utf8_lossy().trim()
}

fn whole_lines(received: [u8]) -> List<Text> {
  var lines = received.utf8_lossy().split('\n').map(line => copy line)
  unfinished = lines.pop()
  expect unfinished == ""
  lines
}
