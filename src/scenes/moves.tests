// The fan and the table: how long they take, and waiting for them.
import tasks
import server/scenarios { wait }
import /src/main { with_server }
import ./steps { ask, expect_ok, next_reply, number_in, replies_within }

// Sends the two lines by turns, at even gaps. Each has its own connection, since `ask` takes
// 100 ms. So this returns 100 ms after the last one is sent.
fn alternate(lines: [Str; 2], gap: Duration, length: Duration) {
  replies = tasks.map_index(length / gap + 1, i => {
    _ = tasks.sleep(gap * i)
    ask("trimmer-{i}", lines[i % 2])
  })

  expect replies.all(reply => reply.starts_with("ok "))
}

test "the fan and the table take time to get there" with scenarios {
  with_server(() => {
    expect ask("a", "angle 45") == "ok speed=0.0 angle=45.0 settles_in=7.5"
    expect ask("a", "wait") == "ok speed=0.0 angle=45.0"
    expect ask("a", "speed 12") == "ok speed=12.0 angle=45.0 settles_in=9.0"
    wait(1925ms)  // `ask` has already taken 100 ms, so this is halfway from 4.0 m/s to 4.1.
    expect ask("a", "status")
      == "ok speed=4.1 angle=45.0 target_speed=12.0 target_angle=45.0 settles_in=7.0"
        + " air=moving zero_expires_in=none blocked=N5B,E2D"
  })
}

test "a wait follows another script's change" with scenarios {
  with_server(() => {
    expect_ok("a", ["speed 10"])
    expect replies_within(7s, "waiter", "wait\n") == []
    expect_ok("a", ["speed 20"])
    expect replies_within(7s, "waiter") == []
    expect next_reply("waiter") == "ok speed=20.0 angle=0.0"
  })
}

test "the fan stops on time while other scripts keep adjusting the angle" with scenarios {
  with_server(() => {
    expect_ok("a", ["speed 4", "wait", "speed 0"])
    alternate(["angle 0.1", "angle 0.2"], 40ms, 5s)
    expect ask("a", "status").starts_with("ok speed=0.0 ")
    expect ask("a", "zero") == "ok zero_expires_in=600.0"
  })
}

// In these two, a millisecond of network delay can tip the last digit.
test "the fan keeps its pace while its target is trimmed" with scenarios {
  with_server(() => {
    alternate(["speed 15", "speed 15.1"], each(40ms, 80ms), 2s)
    expect 4.1 <= number_in(ask("a", "status"), "speed") <= 4.3
  })
}

test "the table keeps its pace while its target is trimmed" with scenarios {
  with_server(() => {
    alternate(["angle 90", "angle 90.1"], 8ms, 1s)
    expect 10.9 <= number_in(ask("a", "status"), "angle") <= 11.1
  })
}
