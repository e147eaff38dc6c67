// A connection's life: bad lines, silence, and leaving with commands queued.
import server/scenarios { close, wait }
import /src/main { with_server }
import ./steps {
  ask, connect, expect_ok, field_in, replies_before_close, replies_within, send_and_leave,
  send_without_reading, stopped,
}

table Queued   | line: Str {
  zero         | "zero"
  speed        | "speed 10"
  stop         | "speed 0"
  angle        | "angle 30"
  rating       | "rating 40"
  block        | "block W1A\r"
  wait         | "wait"
  record       | "record 1"
  sweep        | "sweep 5 20 20 1 1"
  status       | "status"
  blank        | ""
  bad_argument | "speed 31"
}

type Queue = List<Queued> where it.size <= 10
type Ending = whole | cut_short | unknown_command | longest_line | too_long

// What a queue has done once it's over, apart from the times and the measured figures.
fn outcome() -> List<Text> {
  wait(3m)
  status = ask("a", "status")
  ["target_speed", "target_angle", "blocked"].map(key => field_in(status, key)) + [
    "{status.contains(" zero_expires_in=none ")}",
    ask("a", "rating"),
    ask("a", "summary").cut_text(" force_n=").0,
    "{ask("a", "speed 1") == stopped}",
  ]
}

test "a bad argument or a blank line leaves the connection open" with scenarios {
  with_server(() => {
    expect ask("a", "tap N9Z") == "error bad_argument give a tap from N1A to W6D"
    expect ask("a", "\r\n \ntap N1A\r").starts_with("ok tap=N1A ")
  })
}

test "an unknown command or a long line closes the connection" with scenarios {
  with_server(() => {
    expect replies_before_close("a", "fly\ntap N1A\n")
      == ["error unknown_command that isn't a command"]
    expect replies_before_close("b", "tap {"N".repeat(300)}\n")
      == ["error too_long a line can have 256 bytes"]
  })
}

test "a tap in lower case is a bad argument, and a command in upper case is unknown"
    with scenarios {
  with_server(() => {
    connect(["a", "b"])
    expect ask("a", "block n5b") == "error bad_argument give a tap from N1A to W6D"
    expect ask("a", "unblock N5B") == "ok blocked=E2D"
    expect ask("a", "unblock E2D") == "ok blocked=none"
    expect replies_before_close("a", "STATUS\nspeed 10\n")
      == ["error unknown_command that isn't a command"]
    expect ask("b", "status").contains(" target_speed=0.0 ")
  })
}

test "a connection that's kept for an emergency stop still works after an hour" with scenarios {
  with_server(() => {
    connect(["b"])
    expect_ok("a", ["speed 20"])
    wait(1h)
    expect ask("a", "speed 0") == "ok speed=0.0 angle=0.0 settles_in=13.0"
    expect ask("b", "rating") == "ok rating_n=30"
  })
}

// The silence may come before the first byte, between two lines or in the middle of one.
test "a silence of any length, at any point, loses no reply" (minutes: u16, at: u8) with scenarios {
  text = "rating\n\nspeed 0\r\n"
  split = at % text.size
  with_server(() => {
    before = replies_within(4s, "a", text[..split])
    wait(1m * minutes, jumps: 10)
    expect before + replies_within(1s, "a", text[split..])
      == ["ok rating_n=30", "ok speed=0.0 angle=0.0 settles_in=0.0"]
  })
}

test "a script's whole lines run after it has left, but not one with no ending" with scenarios {
  with_server(() => {
    expect_ok("leaver", ["zero", "speed 20", "wait"])

    send_and_leave("{"record 10\n".repeat(3)}speed 0\nspeed 5", 0s)
    wait(60s)
    expect ask("a", "status").starts_with("ok speed=0.0 angle=0.0 target_speed=0.0 ")
  })
}

test "every sweep that a script left queued is run" with scenarios {
  with_server(() => {
    send_and_leave("rating 40\nsweep 10 0 10 10 1\nsweep 15 0 10 10 1\nsweep 20 0 10 10 1\n", 0s)
    wait(2m)
    expect ask("a", "summary 3").starts_with("ok sweep=3 state=done speed=20.0 ")
  })
}

test "a script that leaves has just the effect of one that stays" (
  queue: Queue,
  ending: Ending,
  stays_ms: u16,
) with scenarios {
  last_lines: Text = match ending {
    :whole => "block S1A\n"
    :cut_short => "block S1A"
    :unknown_command => "fly\nblock S1A\n"
    :longest_line => "{"block S1A".pad_end(256)}\r\n"
    :too_long => "{"block S1A".pad_end(257)}\nblock S1A\n"
  }

  text = queue.map(queued => "{queued.line}\n").join("") + last_lines
  with_server(() => {
    connect(["a"])
    send_without_reading("stayer", text)
    expected = outcome()

    scenarios.kill()
    close("a")
    scenarios.start([])
    connect(["a"])
    send_and_leave(text, 1ms * (stays_ms / 8))
    expect outcome() == expected
  })
}

test "a script that stops reading its replies still has its stop run" with scenarios {
  with_server(() => {
    send_without_reading("deaf", "speed 20\n{"status\n".repeat(3000)}speed 0\n")
    wait(30s)
    expect ask("a", "status").contains(" target_speed=20.0 ")
    wait(45s)
    expect ask("a", "status").contains(" target_speed=0.0 ")
  })
}
