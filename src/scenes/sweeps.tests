// Sweeps: how they run, what refuses them or ends them early, and reading their results.
import tasks
import server/scenarios { close, wait }
import /src/main { with_server }
import ./steps {
  ask, connect, expect_ok, field_in, interrupted, next_reply, no_result, number_in, race,
  replies_within, stopped,
}

test "a sweep slows for the angles that it passes, and takes the tunnel as it finds it"
    with scenarios {
  with_server(() => {
    expect ask("a", "sweep 28 90 270 180 1")
      .contains(" state=done speed=28.0 from=90.0 step=180.0 seconds=1 recorded=2 ")
    expect_ok("a", ["speed 30", "wait"])
    expect ask("a", "sweep 20 0 0 10 1").starts_with(
      "ok sweep=2 state=done speed=20.0 from=0.0 step=10.0 seconds=1 recorded=1 directions=1 zeros=1 "
    )
  })
}

test "a sweep zeroes again when it has to, and only then" with scenarios {
  (seconds, zeros) = each((250, 1), (300, 2))
  with_server(() => {
    expect replies_within(6m, "a", "sweep 20 0 10 10 {seconds}\n") == []
    expect next_reply("a").starts_with(
      "ok sweep=1 state=done speed=20.0 from=0.0 step=10.0 seconds={seconds} recorded=2 directions=2 zeros={zeros} "
    )
  })
}

test "a sweep sends the earlier replies first, and holds back the later lines" with scenarios {
  with_server(() => {
    expect replies_within(17s, "a", "limit 0\nsweep 20 0 0 10\nstatus\n")
      == ["ok angle=0.0 limit=22.3"]
    [summary, status] = replies_within(2s, "a") else panic("each line gets a reply")
    expect summary.starts_with("ok sweep=1 state=done ")
    expect status.starts_with("ok speed=20.0 angle=0.0 target_speed=0.0 target_angle=0.0 ")
  })
}

test "a sweep interrupts a recording, and waits for still air to take a zero of its own"
    with scenarios {
  with_server(() => {
    expect_ok("a", ["zero", "angle 90", "speed 30"])
    expect replies_within(30s, "recorder", "record 300\n") == []
    expect replies_within(10ms, "a", "sweep 20 0 0 10 300\n") == []
    expect replies_within(10ms, "recorder") == [interrupted]

    // The fan takes 15 s to stop, and the air 3 s more.
    wait(17s)
    expect ask("recorder", "summary").ends_with(" zeros=0")
    wait(1s)
    expect ask("recorder", "summary").ends_with(" zeros=1")
    expect number_in(ask("recorder", "status"), "zero_expires_in") > 599.0
  })
}

test "a sweep that's refused changes nothing" with scenarios {
  with_server(() => {
    expect ask("a", "sweep 25 90 180 10")
      == "refused overload 25.0 m/s is over the limit of 24.8 m/s at 140.0 degrees"
    for line in ["sweep 0 0 90 10", "sweep 20 0 90 0", "sweep 20 0 36 0.1", "summary 0"] {
      expect ask("a", line).starts_with("error bad_argument ")
    }

    expect_ok("a", ["block N1A", "block N1B", "block N2A"])
    expect ask("a", "sweep 20 0 90 10")
      == "refused isolated_tap N1A and all its neighbors are blocked"
    expect ask("a", "summary") == no_result
    status = ask("a", "status")
    expect status.contains(" target_speed=0.0 target_angle=0.0 ")
    expect status.contains(" zero_expires_in=none ")
  })
}

test "of the sweeps that race to start, one runs and the others are busy" with scenarios {
  with_server(() => {
    replies = race(["sweep 10 0 0 1 1", "sweep 10 1 1 1 1", "sweep 10 2 2 1 1"])
    expect replies.count(reply => reply == "refused busy a sweep is running") == 2
    expect replies.count(reply => reply.starts_with("ok sweep=1 state=done ")) == 1
    expect replies.has(ask("a", "summary"))
  })
}

// This sweep slows the fan for 5 s, waits 3 s for still air, and has settled by 21 s.
test "a stop or a change ends a sweep at once, at any stage, and the tunnel stays so"
    with scenarios {
  line = each("speed 0", "speed 0.1", "angle 0.1", "block N1A", "unblock N5B", "rating 29")
  delay = each(1s, 7s, 12s, 20s, 23s, 27s)
  with_server(() => {
    expect_ok("b", ["speed 10", "wait"])
    expect replies_within(delay, "a", "sweep 20 0 10 10\n") == []
    expect_ok("b", [line])
    expect replies_within(10ms, "a") == [if line == "speed 0" { stopped } else { interrupted }]

    left = ask("b", "status")
    wait(50s)
    later = ask("b", "status")
    for key in ["target_speed", "target_angle"] {
      expect number_in(later, key) == number_in(left, key)
    }

    expect later.contains(" zero_expires_in=none ") == (delay < 8s)
  })
}

test "a stop while the fan is slowing for a zero ends the sweep, and keeps its results"
    with scenarios {
  with_server(() => {
    expect replies_within(1m, "a", "sweep 20 0 10 10 300\n") == []
    expect ask("b", "sweep 10 0 0 10") == "refused busy a sweep is running"
    expect ask("b", "summary")
      == "ok sweep=1 state=running speed=20.0 from=0.0 step=10.0 seconds=300 recorded=0 directions=2 zeros=1"
    wait(257s)
    slowing = ask("b", "status")
    expect slowing.contains(" target_speed=0.0 ") and number_in(slowing, "speed") > 5.0
    recorded = ask("b", "result 1 0")
    expect_ok("b", ["speed 0"])
    expect replies_within(10ms, "a") == [stopped]
    expect ask("a", "sweep 20 0 10 10 300") == stopped

    wait(1m)
    expect ask("b", "status")
      .contains(" target_speed=0.0 target_angle=0.0 settles_in=0.0 air=still ")
    summary = ask("b", "summary")
    expect summary.contains(" state=stopped ")
      and summary.contains(" recorded=1 directions=2 zeros=1 ")
    expect recorded.starts_with("ok ") and ask("b", "result 1 0") == recorded
    expect ask("b", "result 1 10") == no_result
  })
}

test "a question leaves a sweep alone, and a change interrupts it with the fan running"
    with scenarios {
  with_server(() => {
    expect replies_within(100s, "a", "sweep 20 0 90 10 60\n") == []
    expect_ok("b", ["status", "speed 20", "angle 10", "block N5B", "wait", "record 1"])

    for line in ["speed 30", "zero"] { expect ask("b", line).starts_with("refused ") }
    expect replies_within(50s, "a") == []
    expect_ok("b", ["block W1A"])
    expect replies_within(10ms, "a") == [interrupted]
    summary = ask("b", "summary")
    expect summary.contains(" state=interrupted ")
      and summary.contains(" recorded=2 directions=10 ")
    expect summary.ends_with(" substituted=N5B,E2D")

    wait(100s)
    expect ask("b", "status")
      .starts_with("ok speed=20.0 angle=20.0 target_speed=20.0 target_angle=20.0 ")
    expect ask("b", "summary") == summary
  })
}

test "only a new rating interrupts a sweep" with scenarios {
  with_server(() => {
    expect replies_within(100s, "a", "sweep 20 0 90 10 60\n") == []
    for line in ["rating", "rating 30"] { expect ask("b", line) == "ok rating_n=30" }
    expect ask("b", "rating 15").starts_with("refused overload ")
    expect ask("b", "summary").contains(" state=running ")

    expect ask("b", "rating 40") == "ok rating_n=40"
    expect replies_within(10ms, "a") == [interrupted]
    summary = ask("b", "summary")
    expect summary.contains(" state=interrupted ")
      and summary.contains(" recorded=1 directions=10 ")
  })
}

// This sweep zeroes at once, and its recordings end at 5 s and 9.1 s. At those delays the other
// line may come just before the sweep's step, or just after it.
test "a command that races with a sweep's step has the last word" with scenarios {
  (line, ending, mark) = each(
    ("speed 0", "stopped", " target_speed=0.0 "),
    ("speed 3", "interrupted", " target_speed=3.0 "),
    ("angle 90", "interrupted", " target_angle=90.0 "),
  )
  delay = each(1ms, 5s, 9100ms)
  with_server(() => {
    connect(["script-0", "script-1"])
    replies = simulate(only: [], () => tasks.map_index(2, i => {
      if i == 0 { return ask("script-0", "sweep 2 0 1 1 1") }
      _ = tasks.sleep(delay)
      ask("script-1", line)
    }))

    expect replies[1].starts_with("ok ")
    (summary, status) = (ask("a", "summary"), ask("a", "status"))
    if replies[0].starts_with("ok ") {
      expect replies[0] == summary and summary.contains(" recorded=2 ")
      if delay > 9s { expect status.contains(mark) }
    } else {
      expect replies[0].starts_with("refused {ending} ") and status.contains(mark)
      was_barred_first = delay == 1ms and ending == "stopped" and summary == no_result
      expect summary.contains(" state={ending} ") or was_barred_first
    }

    wait(30s)
    expect ask("a", "summary") == summary
    later = ask("a", "status")
    for key in ["target_speed", "target_angle"] {
      expect field_in(later, key) == field_in(status, key)
    }
  })
}

test "any script can read a sweep's results, and one goes on when its script leaves"
    with scenarios {
  with_server(() => {
    connect(["a", "b"])
    first = ask("a", "sweep 20 20 80 30")
    (at_20, at_80) = (ask("b", "result 1 20"), ask("b", "result 1 80"))
    expect first
      == "ok sweep=1 state=done speed=20.0 from=20.0 step=30.0 seconds=5 recorded=3 directions=3"
        + " zeros=1 force_n={field_in(at_20, "force_n")} force_angle=20.0"
        + " twist_nm={field_in(at_80, "twist_nm")} twist_angle=80.0"
        + " peak_suction_pa={field_in(at_80, "peak_suction_pa")} peak_angle=80.0"
        + " peak_tap={field_in(at_80, "peak_tap")} substituted=N5B,E2D"
    expect 22.3 < number_in(first, "force_n") < 22.5
    expect -0.19 < number_in(first, "twist_nm") < -0.17
    expect ask("b", "status").contains(" target_speed=0.0 target_angle=80.0 ")
    expect_ok("b", ["speed 10"])

    expect_ok("b", ["block W1A"])
    expect replies_within(10ms, "a", "sweep 20 340 45 30\n") == []
    for connection in ["a", "b"] { close(connection) }
    wait(2m)
    second = ask("b", "summary")
    expect second.starts_with("ok sweep=2 state=done ")
    expect second.contains(" recorded=3 directions=3 ") and second.contains(" force_angle=10.0 ")
    expect second.ends_with(" substituted=N5B,E2D,W1A")
    for angle in [340, 10, 40] {
      expect ask("b", "result 2 {angle}").starts_with("ok speed=20.0 angle={angle}.0 force_n=")
    }

    for line in ["result 2 45", "result 3 10", "summary 99999999999999999999"] {
      expect ask("b", line) == no_result
    }

    expect (ask("b", "summary 1"), ask("b", "result 1 20")) == (first, at_20)
  })
}

test "only the latest 20 sweeps can be read" with scenarios {
  with_server(() => {
    replies = replies_within(10m, "a", "sweep 10 0 0 10 1\n".repeat(21))
    expect replies.size == 21
    for index, reply in replies { expect reply.starts_with("ok sweep={index + 1} state=done ") }
    expect (ask("b", "summary"), ask("b", "summary 2")) == (replies[20], replies[1])
    expect_ok("b", ["result 2 0"])
    for line in ["summary 1", "result 1 0"] { expect ask("b", line) == no_result }
  })
}
