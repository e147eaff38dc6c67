// These tests run the real main on a simulated network and clock, so a wait takes no time and a
// race can be repeated.
import tasks
import server/scenarios { checkpoint, close, wait }
import ./motion
import ./pattern
import ./scanner { Scanner }
import ./scenes/steps {
  ask, connect, expect_ok, expect_prompt_shutdown, field_in, interrupted, next_reply, no_result,
  number_in, race, replies_before_close, replies_within, send_and_leave, send_without_reading,
  stopped, tenths_in,
}

// Only this file can see main, so the scenes in scenes/ start it through here.
pub fn with_server(options: [Str] = [], scenario: fn()) {
  scenarios.run(main, settings: ["--listen", "127.0.0.1:8090"] + options, scenario)
}

test "a tap is described" with scenarios {
  with_server(() => {
    expect ask("a", "tap N6D")
      == "ok tap=N6D height_mm=575 offset_mm=68 area_mm2=1200 neighbors=N5D,N6C"
  })
}

test "the speed limit depends on the angle" with scenarios {
  with_server(() => {
    expect ask("a", "limit 0") == "ok angle=0.0 limit=22.3"
    expect ask("a", "limit 22.5") == "ok angle=22.5 limit=23.1"
    expect ask("a", "limit 270") == "ok angle=270.0 limit=30.0"
  })
}

test "the fan and the table take time to get there" with scenarios {
  with_server(() => {
    expect ask("a", "angle 45") == "ok speed=0.0 angle=45.0 settles_in=7.5"
    expect ask("a", "wait") == "ok speed=0.0 angle=45.0"
    expect ask("a", "speed 12") == "ok speed=12.0 angle=45.0 settles_in=9.0"
    wait(1925ms)  // `ask` has already taken 100 ms, so this is halfway from 4.0 m/s to 4.1.
    expect ask("a", "status")
      == "ok speed=4.1 angle=45.0 target_speed=12.0 target_angle=45.0 settles_in=7.0"
        + " air=moving zero_expires_in=none blocked=N5B,E2D"
  })
}

test "an overload is refused whichever of speed and angle comes last" with scenarios {
  with_server(() => {
    refusal = "refused overload 28.0 m/s is over the limit of 22.3 m/s at 0.0 degrees"
    expect ask("a", "speed 28") == refusal
    expect_ok("a", ["angle 90", "speed 28"])
    expect ask("a", "angle 0") == refusal
    expect ask("a", "wait") == "ok speed=28.0 angle=90.0"
    expect ask("a", "speed 30.1")
      == "error bad_argument give a speed from 0 to 30 m/s, in steps of 0.1"
  })
}

test "two scripts can't make an overload between them" with scenarios {
  with_server(() => {
    expect_ok("a", ["angle 90"])
    replies = race(["speed 28", "angle 0"])
    expect replies.count(reply => reply.starts_with("ok ")) == 1
    expect replies.count(reply => reply.starts_with("refused overload ")) == 1
  })
}

test "a wait follows another script's change" with scenarios {
  with_server(() => {
    expect_ok("a", ["speed 10"])
    expect replies_within(7s, "waiter", "wait\n") == []
    expect_ok("a", ["speed 20"])
    expect replies_within(7s, "waiter") == []
    expect next_reply("waiter") == "ok speed=20.0 angle=0.0"
  })
}

test "zeroing is refused from when the fan is started until the air has died down" with scenarios {
  with_server(() => {
    refusal = "refused air_moving set the speed to 0 and wait before zeroing"
    expect ask("a", "zero") == "ok zero_expires_in=600.0"
    expect_ok("a", ["speed 10"])
    expect ask("a", "zero") == refusal
    expect_ok("a", ["wait", "speed 0"])
    wait(6s)
    expect ask("a", "status").starts_with("ok speed=0.0 ")
    expect ask("a", "zero") == refusal
    expect_ok("a", ["wait"])
    expect ask("a", "zero") == "ok zero_expires_in=600.0"
    expect ask("a", "status").ends_with(" air=still zero_expires_in=599.9 blocked=N5B,E2D")
  })
}

test "a recording waits for the tunnel to settle, and then for its own length" with scenarios {
  with_server(() => {
    expect_ok("a", ["zero", "angle 30"])
    since = checkpoint()
    expect_ok("a", ["speed 20"])
    expect ask("a", "record 10").starts_with("ok speed=20.0 angle=30.0 force_n=22.")

    // The turn takes 3 s, the fan 10 s and the settling 3 s. The turn began 100 ms before `since`,
    // and `ask` returns 100 ms late. A timer can round up by a millisecond.
    expect 0 <= checkpoint().at - since.at - (16_000 - 100 + 10_000 + 100) <= 1
  })
}

test "a recording is refused without a fresh zero" with scenarios {
  with_server(() => {
    expect ask("a", "record") == "refused not_zeroed the sensors haven't been zeroed"
    expect_ok("a", ["zero"])
    wait(596s)
    expect ask("a", "record")
      == "refused zero_expired the zero would be too old by the end of the recording"
    expect_ok("a", ["zero"])
    expect ask("a", "record").starts_with("ok speed=0.0 angle=0.0 force_n=0.000 ")
  })
}

test "another script's change ends a recording at once" with scenarios {
  with_server(() => {
    expect_ok("a", ["zero", "speed 10"])
    expect replies_within(each(1s, 30s), "recorder", "record 60\n") == []
    expect_ok("a", ["speed 0"])
    expect replies_within(10ms, "recorder") == [interrupted]
  })
}

test "recordings that race with a turn are of the new angle, or are refused" with scenarios {
  with_server(() => {
    expect_ok("a", ["zero", "speed 20"])
    replies = race(["record 1", "angle 90", "record 1"])
    expect replies[1].starts_with("ok ")
    for reply in [replies[0], replies[2]] {
      if reply.starts_with("refused interrupted ") { continue }
      expect reply.starts_with("ok speed=20.0 angle=90.0 ")

      // The pattern gives 12.0 N here and 24 N at the old angle, and a second's gusts add a little.
      expect 11.8 < number_in(reply, "force_n") < 12.2
    }
  })
}

test "a result names the taps that are blocked, and needs a neighbor for each" with scenarios {
  with_server(() => {
    expect_ok("a", ["zero", "speed 10"])
    expect ask("a", "record 1").ends_with(" substituted=N5B,E2D")
    expect ask("a", "unblock N5B") == "ok blocked=E2D"
    expect ask("a", "block E1D") == "ok blocked=E1D,E2D"
    expect ask("a", "record 1").ends_with(" substituted=E1D,E2D")
    expect ask("a", "block E1C") == "ok blocked=E1C,E1D,E2D"
    expect ask("a", "record 1") == "refused isolated_tap E1D and all its neighbors are blocked"
  })
}

test "a time scale speeds up the moves, the recordings and the zero's aging alike" with scenarios {
  with_server(["--time-scale", "10"], () => {
    expect ask("a", "zero") == "ok zero_expires_in=600.0"
    expect ask("a", "speed 14") == "ok speed=14.0 angle=0.0 settles_in=10.0"
    expect replies_within(2800ms, "a", "record 20\n") == []
    expect replies_within(200ms, "a") is [reply]
      and reply.starts_with("ok speed=14.0 angle=0.0 force_n=")
    wait(57s)
    expect ask("a", "record 1").starts_with("refused zero_expired ")
  })
}

test "a bad argument or a blank line leaves the connection open" with scenarios {
  with_server(() => {
    expect ask("a", "tap N9Z") == "error bad_argument give a tap from N1A to W6D"
    expect ask("a", "\r\n \ntap N1A\r").starts_with("ok tap=N1A ")
  })
}

test "an unknown command or a long line closes the connection" with scenarios {
  with_server(() => {
    expect replies_before_close("a", "fly\ntap N1A\n")
      == ["error unknown_command that isn't a command"]
    expect replies_before_close("b", "tap {"N".repeat(300)}\n")
      == ["error too_long a line can have 256 bytes"]
  })
}

test "a shutdown doesn't wait for a client that is idle or waiting" with scenarios {
  with_server(() => {
    expect_ok("a", ["tap N1A", "speed 20"])
    expect replies_within(1s, "waiter", "wait\n") == []
    expect_prompt_shutdown()
    expect next_reply("waiter") == "error shutting_down the server is stopping"
  })
}

test "every kind of change interrupts a recording, even in its last second" with scenarios {
  with_server(() => {
    expect_ok("a", ["zero"])
    expect replies_within(each(1s, 299s), "recorder", "record 300\n") == []
    change = each("speed 0.1", "angle 0.1", "zero", "block N1A", "unblock N5B", "rating 29")
    expect_ok("a", [change])
    expect replies_within(10ms, "recorder") == [interrupted]
  })
}

test "a question, a refusal or a repeated request leaves a recording alone" with scenarios {
  with_server(() => {
    expect_ok("a", ["zero", "speed 10"])
    expect replies_within(10s, "recorder", "record 20\n") == []
    expect_ok("a", ["status", "limit 90", "tap N1A", "wait", "record 1"])

    expect_ok("a", ["speed 10", "angle 0", "block N5B", "unblock N1A"])

    for line in ["speed 30", "zero"] { expect ask("a", line).starts_with("refused ") }
    expect next_reply("recorder").starts_with("ok speed=10.0 angle=0.0 force_n=")
  })
}

test "the longest recording takes its five minutes, and finds the pattern's loads" with scenarios {
  with_server(() => {
    expect_ok("a", ["unblock N5B", "unblock E2D", "zero", "angle 202.5", "speed 23", "wait"])

    expect replies_within(299_900ms, "a", "record 300\n") == []
    [reply] = replies_within(200ms, "a") else panic("the recording has ended")
    truth = pattern.true_loads(230, 2025)
    expect (number_in(reply, "force_east_n") - F64(truth.east_nn) / 1e9).abs() < 0.02
    expect (number_in(reply, "force_north_n") - F64(truth.north_nn) / 1e9).abs() < 0.02
    expect (number_in(reply, "twist_nm") - F64(truth.twist_nn_mm) / 1e12).abs() < 0.001
  })
}

test "a zero that races with the fan's start is either kept or refused" with scenarios {
  with_server(() => {
    replies = race(["zero", "speed 10", "zero"])
    zeros = [replies[0], replies[2]]
    expect replies[1].starts_with("ok ")
    expect zeros.all(
      reply => reply == "ok zero_expires_in=600.0" or reply.starts_with("refused air_moving ")
    )

    // Whichever came first, the server remembers what it told them.
    expect ask("a", "zero").starts_with("refused air_moving ")
    expect ask("a", "status").contains(" zero_expires_in=none ")
      == zeros.all(reply => reply.starts_with("refused "))
  })
}

// The sensors that drift down the fastest, which rounding could put in any order.
fn sinking_taps(seed: Int) -> List<Text> {
  sensors = Scanner { seed }
  still = motion.Setting { speed: 0, angle: 0 }
  lows = List.filled_by(
    tower.tap_count,
    tap => sensors.trace(tap, still, sensors.take_zero(0), 0, 300_000).lowest,
  )
  tower.taps_where(tap => lows.all(low => lows[tap] <= low + 3)).map(tap => tower.name(tap))
}

test "the seed picks the sensors, whose drift is the only suction in still air" with scenarios {
  expected = sinking_taps(2)
  expect not sinking_taps(1).any(name => expected.has(name))
  with_server(["--seed", "2"], () => {
    expect_ok("a", ["zero"])
    reply = ask("a", "record 300")
    expect expected.any(name => reply.contains(" peak_tap={name} "))

    // The fastest drift is 0.35 Pa in five minutes, which may round either way.
    expect 0.3 <= number_in(reply, "peak_suction_pa") <= 0.4
  })
}

// Sends the two lines by turns, at even gaps. Each has its own connection, since `ask` takes
// 100 ms. So this returns 100 ms after the last one is sent.
fn alternate(lines: [Str; 2], gap: Duration, length: Duration) {
  replies = tasks.map_index(length / gap + 1, i => {
    _ = tasks.sleep(gap * i)
    ask("trimmer-{i}", lines[i % 2])
  })

  expect replies.all(reply => reply.starts_with("ok "))
}

test "the fan stops on time while other scripts keep adjusting the angle" with scenarios {
  with_server(() => {
    expect_ok("a", ["speed 4", "wait", "speed 0"])
    alternate(["angle 0.1", "angle 0.2"], 40ms, 5s)
    expect ask("a", "status").starts_with("ok speed=0.0 ")
    expect ask("a", "zero") == "ok zero_expires_in=600.0"
  })
}

// In these two, a millisecond of network delay can tip the last digit.
test "the fan keeps its pace while its target is trimmed" with scenarios {
  with_server(() => {
    alternate(["speed 15", "speed 15.1"], each(40ms, 80ms), 2s)
    expect 4.1 <= number_in(ask("a", "status"), "speed") <= 4.3
  })
}

test "the table keeps its pace while its target is trimmed" with scenarios {
  with_server(() => {
    alternate(["angle 90", "angle 90.1"], 8ms, 1s)
    expect 10.9 <= number_in(ask("a", "status"), "angle") <= 11.1
  })
}

test "a recording that the blocked taps rule out is refused at once" with scenarios {
  with_server(() => {
    expect_ok("a", ["block N1A", "block N1B", "block N2A"])
    expect ask("a", "record 300").starts_with("refused not_zeroed ")
    expect_ok("a", ["zero", "speed 20"])
    expect replies_within(50ms, "a", "record 300\n")
      == ["refused isolated_tap N1A and all its neighbors are blocked"]
    expect 0.0 < number_in(ask("a", "status"), "speed") < 1.0

    expect_ok("a", ["unblock N1B"])
    reply = ask("a", "record 1")
    expect reply.starts_with("ok speed=20.0 angle=0.0 ")
    expect reply.ends_with(" substituted=N1A,N2A,N5B,E2D")
  })
}

test "a sweep slows for the angles that it passes, and takes the tunnel as it finds it"
    with scenarios {
  with_server(() => {
    expect ask("a", "sweep 28 90 270 180 1")
      .contains(" state=done speed=28.0 from=90.0 step=180.0 seconds=1 recorded=2 ")
    expect_ok("a", ["speed 30", "wait"])
    expect ask("a", "sweep 20 0 0 10 1").starts_with(
      "ok sweep=2 state=done speed=20.0 from=0.0 step=10.0 seconds=1 recorded=1 directions=1 zeros=1 "
    )
  })
}

test "a sweep zeroes again when it has to, and only then" with scenarios {
  (seconds, zeros) = each((250, 1), (300, 2))
  with_server(() => {
    expect replies_within(6m, "a", "sweep 20 0 10 10 {seconds}\n") == []
    expect next_reply("a").starts_with(
      "ok sweep=1 state=done speed=20.0 from=0.0 step=10.0 seconds={seconds} recorded=2 directions=2 zeros={zeros} "
    )
  })
}

test "a sweep sends the earlier replies first, and holds back the later lines" with scenarios {
  with_server(() => {
    expect replies_within(17s, "a", "limit 0\nsweep 20 0 0 10\nstatus\n")
      == ["ok angle=0.0 limit=22.3"]
    [summary, status] = replies_within(2s, "a") else panic("each line gets a reply")
    expect summary.starts_with("ok sweep=1 state=done ")
    expect status.starts_with("ok speed=20.0 angle=0.0 target_speed=0.0 target_angle=0.0 ")
  })
}

// This sweep slows the fan for 5 s, waits 3 s for still air, and has settled by 21 s.
test "a stop or a change ends a sweep at once, at any stage, and the tunnel stays so"
    with scenarios {
  line = each("speed 0", "speed 0.1", "angle 0.1", "block N1A", "unblock N5B", "rating 29")
  delay = each(1s, 7s, 12s, 20s, 23s, 27s)
  with_server(() => {
    expect_ok("b", ["speed 10", "wait"])
    expect replies_within(delay, "a", "sweep 20 0 10 10\n") == []
    expect_ok("b", [line])
    expect replies_within(10ms, "a") == [if line == "speed 0" { stopped } else { interrupted }]

    left = ask("b", "status")
    wait(50s)
    later = ask("b", "status")
    for key in ["target_speed", "target_angle"] {
      expect number_in(later, key) == number_in(left, key)
    }

    expect later.contains(" zero_expires_in=none ") == (delay < 8s)
  })
}

test "a shutdown doesn't wait for a sweep" with scenarios {
  with_server(() => {
    expect replies_within(1m, "a", "sweep 20 0 90 10 300\n") == []
    expect_prompt_shutdown()
    expect next_reply("a") == "error shutting_down the server is stopping"
  })
}

test "any script can read a sweep's results, and one goes on when its script leaves"
    with scenarios {
  with_server(() => {
    connect(["a", "b"])
    first = ask("a", "sweep 20 20 80 30")
    (at_20, at_80) = (ask("b", "result 1 20"), ask("b", "result 1 80"))
    expect first
      == "ok sweep=1 state=done speed=20.0 from=20.0 step=30.0 seconds=5 recorded=3 directions=3"
        + " zeros=1 force_n={field_in(at_20, "force_n")} force_angle=20.0"
        + " twist_nm={field_in(at_80, "twist_nm")} twist_angle=80.0"
        + " peak_suction_pa={field_in(at_80, "peak_suction_pa")} peak_angle=80.0"
        + " peak_tap={field_in(at_80, "peak_tap")} substituted=N5B,E2D"
    expect 22.3 < number_in(first, "force_n") < 22.5
    expect -0.19 < number_in(first, "twist_nm") < -0.17
    expect ask("b", "status").contains(" target_speed=0.0 target_angle=80.0 ")
    expect_ok("b", ["speed 10"])

    expect_ok("b", ["block W1A"])
    expect replies_within(10ms, "a", "sweep 20 340 45 30\n") == []
    for connection in ["a", "b"] { close(connection) }
    wait(2m)
    second = ask("b", "summary")
    expect second.starts_with("ok sweep=2 state=done ")
    expect second.contains(" recorded=3 directions=3 ") and second.contains(" force_angle=10.0 ")
    expect second.ends_with(" substituted=N5B,E2D,W1A")
    for angle in [340, 10, 40] {
      expect ask("b", "result 2 {angle}").starts_with("ok speed=20.0 angle={angle}.0 force_n=")
    }

    for line in ["result 2 45", "result 3 10", "summary 99999999999999999999"] {
      expect ask("b", line) == no_result
    }

    expect (ask("b", "summary 1"), ask("b", "result 1 20")) == (first, at_20)
  })
}

test "a sweep that's refused changes nothing" with scenarios {
  with_server(() => {
    expect ask("a", "sweep 25 90 180 10")
      == "refused overload 25.0 m/s is over the limit of 24.8 m/s at 140.0 degrees"
    for line in ["sweep 0 0 90 10", "sweep 20 0 90 0", "sweep 20 0 36 0.1", "summary 0"] {
      expect ask("a", line).starts_with("error bad_argument ")
    }

    expect_ok("a", ["block N1A", "block N1B", "block N2A"])
    expect ask("a", "sweep 20 0 90 10")
      == "refused isolated_tap N1A and all its neighbors are blocked"
    expect ask("a", "summary") == no_result
    status = ask("a", "status")
    expect status.contains(" target_speed=0.0 target_angle=0.0 ")
    expect status.contains(" zero_expires_in=none ")
  })
}

test "a stop while the fan is slowing for a zero ends the sweep, and keeps its results"
    with scenarios {
  with_server(() => {
    expect replies_within(1m, "a", "sweep 20 0 10 10 300\n") == []
    expect ask("b", "sweep 10 0 0 10") == "refused busy a sweep is running"
    expect ask("b", "summary")
      == "ok sweep=1 state=running speed=20.0 from=0.0 step=10.0 seconds=300 recorded=0 directions=2 zeros=1"
    wait(257s)
    slowing = ask("b", "status")
    expect slowing.contains(" target_speed=0.0 ") and number_in(slowing, "speed") > 5.0
    recorded = ask("b", "result 1 0")
    expect_ok("b", ["speed 0"])
    expect replies_within(10ms, "a") == [stopped]
    expect ask("a", "sweep 20 0 10 10 300") == stopped

    wait(1m)
    expect ask("b", "status")
      .contains(" target_speed=0.0 target_angle=0.0 settles_in=0.0 air=still ")
    summary = ask("b", "summary")
    expect summary.contains(" state=stopped ")
      and summary.contains(" recorded=1 directions=2 zeros=1 ")
    expect recorded.starts_with("ok ") and ask("b", "result 1 0") == recorded
    expect ask("b", "result 1 10") == no_result
  })
}

test "a question leaves a sweep alone, and a change interrupts it with the fan running"
    with scenarios {
  with_server(() => {
    expect replies_within(100s, "a", "sweep 20 0 90 10 60\n") == []
    expect_ok("b", ["status", "speed 20", "angle 10", "block N5B", "wait", "record 1"])

    for line in ["speed 30", "zero"] { expect ask("b", line).starts_with("refused ") }
    expect replies_within(50s, "a") == []
    expect_ok("b", ["block W1A"])
    expect replies_within(10ms, "a") == [interrupted]
    summary = ask("b", "summary")
    expect summary.contains(" state=interrupted ")
      and summary.contains(" recorded=2 directions=10 ")
    expect summary.ends_with(" substituted=N5B,E2D")

    wait(100s)
    expect ask("b", "status")
      .starts_with("ok speed=20.0 angle=20.0 target_speed=20.0 target_angle=20.0 ")
    expect ask("b", "summary") == summary
  })
}

test "only the latest 20 sweeps can be read" with scenarios {
  with_server(() => {
    replies = replies_within(10m, "a", "sweep 10 0 0 10 1\n".repeat(21))
    expect replies.size == 21
    for index, reply in replies { expect reply.starts_with("ok sweep={index + 1} state=done ") }
    expect (ask("b", "summary"), ask("b", "summary 2")) == (replies[20], replies[1])
    expect_ok("b", ["result 2 0"])
    for line in ["summary 1", "result 1 0"] { expect ask("b", line) == no_result }
  })
}

test "of the sweeps that race to start, one runs and the others are busy" with scenarios {
  with_server(() => {
    replies = race(["sweep 10 0 0 1 1", "sweep 10 1 1 1 1", "sweep 10 2 2 1 1"])
    expect replies.count(reply => reply == "refused busy a sweep is running") == 2
    expect replies.count(reply => reply.starts_with("ok sweep=1 state=done ")) == 1
    expect replies.has(ask("a", "summary"))
  })
}

// This sweep zeroes at once, and its recordings end at 5 s and 9.1 s. At those delays the other
// line may come just before the sweep's step, or just after it.
test "a command that races with a sweep's step has the last word" with scenarios {
  (line, ending, mark) = each(
    ("speed 0", "stopped", " target_speed=0.0 "),
    ("speed 3", "interrupted", " target_speed=3.0 "),
    ("angle 90", "interrupted", " target_angle=90.0 "),
  )
  delay = each(1ms, 5s, 9100ms)
  with_server(() => {
    connect(["script-0", "script-1"])
    replies = simulate(only: [], () => tasks.map_index(2, i => {
      if i == 0 { return ask("script-0", "sweep 2 0 1 1 1") }
      _ = tasks.sleep(delay)
      ask("script-1", line)
    }))

    expect replies[1].starts_with("ok ")
    (summary, status) = (ask("a", "summary"), ask("a", "status"))
    if replies[0].starts_with("ok ") {
      expect replies[0] == summary and summary.contains(" recorded=2 ")
      if delay > 9s { expect status.contains(mark) }
    } else {
      expect replies[0].starts_with("refused {ending} ") and status.contains(mark)
      was_barred_first = delay == 1ms and ending == "stopped" and summary == no_result
      expect summary.contains(" state={ending} ") or was_barred_first
    }

    wait(30s)
    expect ask("a", "summary") == summary
    later = ask("a", "status")
    for key in ["target_speed", "target_angle"] {
      expect field_in(later, key) == field_in(status, key)
    }
  })
}

test "a sweep interrupts a recording, and waits for still air to take a zero of its own"
    with scenarios {
  with_server(() => {
    expect_ok("a", ["zero", "angle 90", "speed 30"])
    expect replies_within(30s, "recorder", "record 300\n") == []
    expect replies_within(10ms, "a", "sweep 20 0 0 10 300\n") == []
    expect replies_within(10ms, "recorder") == [interrupted]

    // The fan takes 15 s to stop, and the air 3 s more.
    wait(17s)
    expect ask("recorder", "summary").ends_with(" zeros=0")
    wait(1s)
    expect ask("recorder", "summary").ends_with(" zeros=1")
    expect number_in(ask("recorder", "status"), "zero_expires_in") > 599.0
  })
}

test "there's one rating for all scripts, and the limits go by it" with scenarios {
  with_server(() => {
    connect(["a", "b"])
    expect ask("a", "rating") == "ok rating_n=30"
    expect ask("a", "limit 0") == "ok angle=0.0 limit=22.3"
    expect ask("a", "rating 15") == "ok rating_n=15"
    close("a")
    expect ask("b", "rating") == "ok rating_n=15"
    expect ask("b", "limit 0") == "ok angle=0.0 limit=15.8"
    expect ask("b", "limit 45") == "ok angle=45.0 limit=18.1"
    expect ask("b", "limit 90") == "ok angle=90.0 limit=22.3"
  })
}

test "a speed goes by the rating" with scenarios {
  with_server(() => {
    expect ask("a", "rating 15") == "ok rating_n=15"
    expect ask("a", "speed 15.9")
      == "refused overload 15.9 m/s is over the limit of 15.8 m/s at 0.0 degrees"
    expect ask("a", "speed 15.8") == "ok speed=15.8 angle=0.0 settles_in=10.9"
  })
}

test "an angle goes by the rating, and so does the turn to it" with scenarios {
  with_server(() => {
    expect_ok("a", ["rating 15", "angle 90", "wait", "speed 20", "wait"])

    expect ask("a", "angle 45")
      == "refused overload 20.0 m/s is over the limit of 18.1 m/s at 45.0 degrees"
    expect ask("a", "angle 270") == "ok speed=20.0 angle=270.0 settles_in=25.2"
  })
}

test "a sweep goes by the rating, and its results outlast that" with scenarios {
  with_server(() => {
    expect ask("a", "rating 15") == "ok rating_n=15"
    expect ask("a", "sweep 20 90 180 10")
      == "refused overload 20.0 m/s is over the limit of 19.1 m/s at 120.0 degrees"
    light = ask("a", "sweep 15 0 90 45")
    expect light.contains(" state=done ") and light.contains(" recorded=3 ")
    expect 13.4 < number_in(light, "force_n") < 13.6 and light.contains(" force_angle=0.0 ")

    expect_ok("a", ["wait", "rating 40"])
    expect ask("a", "summary 1") == light
    heavy = ask("a", "sweep 25 0 90 45")
    expect heavy.contains(" state=done ") and 37.3 < number_in(heavy, "force_n") < 37.7
  })
}

test "only a new rating interrupts a recording, and the zero is kept" with scenarios {
  with_server(() => {
    expect_ok("a", ["zero", "speed 20", "wait"])
    expect replies_within(30s, "a", "record 60\n") == []
    for line in ["rating", "rating 30"] { expect ask("b", line) == "ok rating_n=30" }
    expect next_reply("a").starts_with("ok speed=20.0 angle=0.0 force_n=")

    expect replies_within(10s, "a", "record 60\n") == []
    expect ask("b", "rating 40") == "ok rating_n=40"
    expect replies_within(10ms, "a") == [interrupted]
    expect ask("b", "status").contains(" target_speed=20.0 target_angle=0.0 settles_in=0.0 ")
    expect ask("a", "record").starts_with("ok speed=20.0 angle=0.0 force_n=")
  })
}

test "only a new rating interrupts a sweep" with scenarios {
  with_server(() => {
    expect replies_within(100s, "a", "sweep 20 0 90 10 60\n") == []
    for line in ["rating", "rating 30"] { expect ask("b", line) == "ok rating_n=30" }
    expect ask("b", "rating 15").starts_with("refused overload ")
    expect ask("b", "summary").contains(" state=running ")

    expect ask("b", "rating 40") == "ok rating_n=40"
    expect replies_within(10ms, "a") == [interrupted]
    summary = ask("b", "summary")
    expect summary.contains(" state=interrupted ")
      and summary.contains(" recorded=1 directions=10 ")
  })
}

test "a rating runs from 1 to 60" with scenarios {
  with_server(() => {
    for (rating, limit) in [(1, "4.0"), (54, "29.9"), (60, "30.0")] {
      expect ask("a", "rating {rating}") == "ok rating_n={rating}"
      expect ask("a", "limit 0") == "ok angle=0.0 limit={limit}"
    }

    for line in ["rating 0", "rating 61", "rating 12.5", "rating 15 15"] {
      expect ask("a", line) == "error bad_argument give a whole number of newtons from 1 to 60"
    }

    expect ask("a", "rating") == "ok rating_n=60"
  })
}

test "a rating that the wind is too strong for is refused until the fan has slowed" with scenarios {
  with_server(() => {
    refusal = "refused overload 20.0 m/s is over the limit of 15.8 m/s at 0.0 degrees"
    for line in ["speed 20", "wait"] {
      expect_ok("a", [line])
      expect ask("a", "rating 15") == refusal
    }

    expect_ok("a", ["speed 15"])
    expect ask("a", "rating 15").starts_with("refused overload 19.")
    expect ask("a", "rating") == "ok rating_n=30"
    expect_ok("a", ["wait"])
    expect ask("a", "rating 15") == "ok rating_n=15"
  })
}

test "a rating that races with a speed, an angle or a sweep can't make an overload" with scenarios {
  line = each("speed 25", "angle 0", "sweep 25 90 90 1 1")
  with_server(() => {
    expect_ok("a", ["angle 90", "speed 20", "wait"])
    replies = race(["rating 15", line])

    // A sweep that wins the race begins by stopping the fan, so the rating can still end it.
    if line.starts_with("sweep ") {
      expect replies[0] == "ok rating_n=15"
      expect replies[1] == interrupted or replies[1].starts_with("refused overload ")
    } else {
      expect replies.count(reply => reply.starts_with("ok ")) == 1
      expect replies.count(reply => reply.starts_with("refused overload ")) == 1
    }

    rating = number_in(ask("a", "rating"), "rating_n")
    expect (rating == 15.0) == replies[0].starts_with("ok ")
    for _ in 0..20 {
      status = ask("a", "status")
      (speed, angle) = (tenths_in(status, "speed"), tenths_in(status, "angle"))
      expect pattern.true_loads(speed, angle).force_newtons() <= rating
      wait(1s)
    }
  })
}

test "a script's whole lines run after it has left, but not one with no ending" with scenarios {
  with_server(() => {
    expect_ok("leaver", ["zero", "speed 20", "wait"])

    send_and_leave("{"record 10\n".repeat(3)}speed 0\nspeed 5", 0s)
    wait(60s)
    expect ask("a", "status").starts_with("ok speed=0.0 angle=0.0 target_speed=0.0 ")
  })
}

test "every sweep that a script left queued is run" with scenarios {
  with_server(() => {
    send_and_leave("rating 40\nsweep 10 0 10 10 1\nsweep 15 0 10 10 1\nsweep 20 0 10 10 1\n", 0s)
    wait(2m)
    expect ask("a", "summary 3").starts_with("ok sweep=3 state=done speed=20.0 ")
  })
}

table Queued   | line: Str {
  zero         | "zero"
  speed        | "speed 10"
  stop         | "speed 0"
  angle        | "angle 30"
  rating       | "rating 40"
  block        | "block W1A\r"
  wait         | "wait"
  record       | "record 1"
  sweep        | "sweep 5 20 20 1 1"
  status       | "status"
  blank        | ""
  bad_argument | "speed 31"
}

type Queue = List<Queued> where it.size <= 10
type Ending = whole | cut_short | unknown_command | longest_line | too_long

// What a queue has done once it's over, apart from the times and the measured figures.
fn outcome() -> List<Text> {
  wait(3m)
  status = ask("a", "status")
  ["target_speed", "target_angle", "blocked"].map(key => field_in(status, key)) + [
    "{status.contains(" zero_expires_in=none ")}",
    ask("a", "rating"),
    ask("a", "summary").cut_text(" force_n=").0,
    "{ask("a", "speed 1") == stopped}",
  ]
}

test "a script that leaves has just the effect of one that stays" (
  queue: Queue,
  ending: Ending,
  stays_ms: u16,
) with scenarios {
  last_lines: Text = match ending {
    :whole => "block S1A\n"
    :cut_short => "block S1A"
    :unknown_command => "fly\nblock S1A\n"
    :longest_line => "{"block S1A".pad_end(256)}\r\n"
    :too_long => "{"block S1A".pad_end(257)}\nblock S1A\n"
  }

  text = queue.map(queued => "{queued.line}\n").join("") + last_lines
  with_server(() => {
    connect(["a"])
    send_without_reading("stayer", text)
    expected = outcome()

    scenarios.kill()
    close("a")
    scenarios.start([])
    connect(["a"])
    send_and_leave(text, 1ms * (stays_ms / 8))
    expect outcome() == expected
  })
}

test "a script that stops reading its replies still has its stop run" with scenarios {
  with_server(() => {
    send_without_reading("deaf", "speed 20\n{"status\n".repeat(3000)}speed 0\n")
    wait(30s)
    expect ask("a", "status").contains(" target_speed=20.0 ")
    wait(45s)
    expect ask("a", "status").contains(" target_speed=0.0 ")
  })
}

test "a shutdown doesn't wait for what a script left queued" with scenarios {
  with_server(() => {
    send_and_leave("zero\n{"record 10\n".repeat(9)}", 0s)
    wait(35s)
    expect_prompt_shutdown()
  })
}

test "a connection that's kept for an emergency stop still works after an hour" with scenarios {
  with_server(() => {
    connect(["b"])
    expect_ok("a", ["speed 20"])
    wait(1h)
    expect ask("a", "speed 0") == "ok speed=0.0 angle=0.0 settles_in=13.0"
    expect ask("b", "rating") == "ok rating_n=30"
  })
}

// The silence may come before the first byte, between two lines or in the middle of one.
test "a silence of any length, at any point, loses no reply" (minutes: u16, at: u8) with scenarios {
  text = "rating\n\nspeed 0\r\n"
  split = at % text.size
  with_server(() => {
    before = replies_within(4s, "a", text[..split])
    wait(1m * minutes, jumps: 10)
    expect before + replies_within(1s, "a", text[split..])
      == ["ok rating_n=30", "ok speed=0.0 angle=0.0 settles_in=0.0"]
  })
}
