// A scene runs the real main on a simulated network and clock, so a wait takes no time and a race
// can be repeated. These are about its options and its shutdown, and scenes/ has the other
// subjects.
import server/scenarios { wait }
import ./motion
import ./scanner { Scanner }
import ./scenes/steps {
  ask, expect_ok, expect_prompt_shutdown, next_reply, number_in, replies_within, send_and_leave,
}

const shutting_down = "error shutting_down the server is stopping"

// Only this file can see main, so the scenes in scenes/ start it through here.
pub fn with_server(options: [Str] = [], scenario: fn()) {
  scenarios.run(main, settings: ["--listen", "127.0.0.1:8090"] + options, scenario)
}

// The sensors that drift down the fastest, which rounding could put in any order.
fn sinking_taps(seed: Int) -> List<Text> {
  sensors = Scanner { seed }
  still = motion.Setting { speed: 0, angle: 0 }
  lows = List.filled_by(
    tower.tap_count,
    tap => sensors.trace(tap, still, sensors.take_zero(0), 0, 300_000).lowest,
  )
  tower.taps_where(tap => lows.all(low => lows[tap] <= low + 3)).map(tap => tower.name(tap))
}

test "a time scale speeds up the moves, the recordings and the zero's aging alike" with scenarios {
  with_server(["--time-scale", "10"], () => {
    expect ask("a", "zero") == "ok zero_expires_in=600.0"
    expect ask("a", "speed 14") == "ok speed=14.0 angle=0.0 settles_in=10.0"
    expect replies_within(2800ms, "a", "record 20\n") == []
    expect replies_within(200ms, "a") is [reply]
      and reply.starts_with("ok speed=14.0 angle=0.0 force_n=")
    wait(57s)
    expect ask("a", "record 1").starts_with("refused zero_expired ")
  })
}

test "the seed picks the sensors, whose drift is the only suction in still air" with scenarios {
  expected = sinking_taps(2)
  expect not sinking_taps(1).any(name => expected.has(name))
  with_server(["--seed", "2"], () => {
    expect_ok("a", ["zero"])
    reply = ask("a", "record 300")
    expect expected.any(name => reply.contains(" peak_tap={name} "))

    // The fastest drift is 0.35 Pa in five minutes, which may round either way.
    expect 0.3 <= number_in(reply, "peak_suction_pa") <= 0.4
  })
}

test "a shutdown doesn't wait for a client that is idle or waiting" with scenarios {
  with_server(() => {
    expect_ok("a", ["tap N1A", "speed 20"])
    expect replies_within(1s, "waiter", "wait\n") == []
    expect_prompt_shutdown()
    expect next_reply("waiter") == shutting_down
  })
}

test "a shutdown doesn't wait for a sweep" with scenarios {
  with_server(() => {
    expect replies_within(1m, "a", "sweep 20 0 90 10 300\n") == []
    expect_prompt_shutdown()
    expect next_reply("a") == shutting_down
  })
}

// The sweep and the recording both end at 5 s, before either has next looked for a shutdown.
test "a recording that ends just after a shutdown is answered, but a sweep takes no more steps"
    with scenarios {
  with_server(() => {
    expect replies_within(1s, "a", "sweep 2 0 0 1 1\n") == []
    expect replies_within(3700ms, "b", "record 1\n") == []
    expect_prompt_shutdown()
    expect replies_within(10ms, "a") == [shutting_down]
    expect next_reply("b").starts_with("ok speed=2.0 angle=0.0 force_n=")
  })
}

test "a shutdown doesn't wait for what a script left queued" with scenarios {
  with_server(() => {
    send_and_leave("zero\n{"record 10\n".repeat(9)}", 0s)
    wait(35s)
    expect_prompt_shutdown()
  })
}
