// These tests run the real main on a simulated network and clock, so a wait takes no time and a
// race can be repeated.
import server/scenarios { checkpoint, send_sigterm, write_bytes, write_bytes_until }

fn with_server(scenario: fn()) {
  scenarios.run(main, settings: ["--listen", "127.0.0.1:8090"], scenario)
}

// Sends text on the named connection, which stays open, and returns the next reply.
fn exchange(connection: Str, text: Str) -> Text {
  reply = write_bytes_until(connection, text, 10m, so_far => so_far.bytes().ends_with("\n"))
  reply.bytes().utf8_lossy().trim()
}

fn ask(line: Str) -> Text { exchange("script", "{line}\n") }

test "a tap is described" with scenarios {
  with_server(() => {
    expect ask("tap N6D") == "ok tap=N6D height_mm=575 offset_mm=68 area_mm2=1200 neighbors=N5D,N6C"
  })
}

test "the speed limit depends on the angle" with scenarios {
  with_server(() => {
    expect ask("limit 0") == "ok angle=0.0 limit=22.3"
    expect ask("limit 22.5") == "ok angle=22.5 limit=23.1"
    expect ask("limit 270") == "ok angle=270.0 limit=30.0"
  })
}

test "a bad argument or a blank line leaves the connection open" with scenarios {
  with_server(() => {
    expect ask("tap N9Z") == "error bad_argument give a tap from N1A to W6D"
    expect ask("\r\n \ntap N1A\r").starts_with("ok tap=N1A ")
  })
}

test "an unknown command or a long line closes the connection" with scenarios {
  with_server(() => {
    unknown = write_bytes("a", "fly\ntap N1A\n", 1s)
    expect unknown.bytes() == "error unknown_command that isn't a command\n"
    expect unknown.is_closed()

    long = write_bytes("b", "tap {"N".repeat(300)}\n", 1s)
    expect long.bytes() == "error too_long a line can have 256 bytes\n"
    expect long.is_closed()
  })
}

test "a shutdown doesn't wait for an idle client" with scenarios {
  with_server(() => {
    expect ask("tap N1A").starts_with("ok ")
    since = checkpoint()
    send_sigterm()
    expect since.exit_codes() == [0]
    expect checkpoint().at - since.at < 1000
  })
}
