// Zeros, recordings, what interrupts them, and blocked taps.
import server/scenarios { checkpoint, wait }
import /src/main { with_server }
import /src/pattern
import ./steps { ask, expect_ok, interrupted, next_reply, number_in, race, replies_within }

test "zeroing is refused from when the fan is started until the air has died down" with scenarios {
  with_server(() => {
    refusal = "refused air_moving set the speed to 0 and wait before zeroing"
    expect ask("a", "zero") == "ok zero_expires_in=600.0"
    expect_ok("a", ["speed 10"])
    expect ask("a", "zero") == refusal
    expect_ok("a", ["wait", "speed 0"])
    wait(6s)
    expect ask("a", "status").starts_with("ok speed=0.0 ")
    expect ask("a", "zero") == refusal
    expect_ok("a", ["wait"])
    expect ask("a", "zero") == "ok zero_expires_in=600.0"
    expect ask("a", "status").ends_with(" air=still zero_expires_in=599.9 blocked=N5B,E2D")
  })
}

test "a zero that races with the fan's start is either kept or refused" with scenarios {
  with_server(() => {
    replies = race(["zero", "speed 10", "zero"])
    zeros = [replies[0], replies[2]]
    expect replies[1].starts_with("ok ")
    expect zeros.all(
      reply => reply == "ok zero_expires_in=600.0" or reply.starts_with("refused air_moving ")
    )

    // Whichever came first, the server remembers what it told them.
    expect ask("a", "zero").starts_with("refused air_moving ")
    expect ask("a", "status").contains(" zero_expires_in=none ")
      == zeros.all(reply => reply.starts_with("refused "))
  })
}

test "a recording is refused without a fresh zero" with scenarios {
  with_server(() => {
    expect ask("a", "record") == "refused not_zeroed the sensors haven't been zeroed"
    expect_ok("a", ["zero"])
    wait(596s)
    expect ask("a", "record")
      == "refused zero_expired the zero would be too old by the end of the recording"
    expect_ok("a", ["zero"])
    expect ask("a", "record").starts_with("ok speed=0.0 angle=0.0 force_n=0.000 ")
  })
}

test "a recording waits for the tunnel to settle, and then for its own length" with scenarios {
  with_server(() => {
    expect_ok("a", ["zero", "angle 30"])
    since = checkpoint()
    expect_ok("a", ["speed 20"])
    expect ask("a", "record 10").starts_with("ok speed=20.0 angle=30.0 force_n=22.")

    // The turn takes 3 s, the fan 10 s and the settling 3 s. The turn began 100 ms before `since`,
    // and `ask` returns 100 ms late. A timer can round up by a millisecond.
    expect 0 <= checkpoint().at - since.at - (16_000 - 100 + 10_000 + 100) <= 1
  })
}

test "the longest recording takes its five minutes, and finds the pattern's loads" with scenarios {
  with_server(() => {
    expect_ok("a", ["unblock N5B", "unblock E2D", "zero", "angle 202.5", "speed 23", "wait"])

    expect replies_within(299_900ms, "a", "record 300\n") == []
    [reply] = replies_within(200ms, "a") else panic("the recording has ended")
    truth = pattern.true_loads(230, 2025)
    expect (number_in(reply, "force_east_n") - F64(truth.east_nn) / 1e9).abs() < 0.02
    expect (number_in(reply, "force_north_n") - F64(truth.north_nn) / 1e9).abs() < 0.02
    expect (number_in(reply, "twist_nm") - F64(truth.twist_nn_mm) / 1e12).abs() < 0.001
  })
}

test "another script's change ends a recording at once" with scenarios {
  with_server(() => {
    expect_ok("a", ["zero", "speed 10"])
    expect replies_within(each(1s, 30s), "recorder", "record 60\n") == []
    expect_ok("a", ["speed 0"])
    expect replies_within(10ms, "recorder") == [interrupted]
  })
}

test "every kind of change interrupts a recording, even in its last second" with scenarios {
  with_server(() => {
    expect_ok("a", ["zero"])
    expect replies_within(each(1s, 299s), "recorder", "record 300\n") == []
    change = each("speed 0.1", "angle 0.1", "zero", "block N1A", "unblock N5B", "rating 29")
    expect_ok("a", [change])
    expect replies_within(10ms, "recorder") == [interrupted]
  })
}

test "only a new rating interrupts a recording, and the zero is kept" with scenarios {
  with_server(() => {
    expect_ok("a", ["zero", "speed 20", "wait"])
    expect replies_within(30s, "a", "record 60\n") == []
    for line in ["rating", "rating 30"] { expect ask("b", line) == "ok rating_n=30" }
    expect next_reply("a").starts_with("ok speed=20.0 angle=0.0 force_n=")

    expect replies_within(10s, "a", "record 60\n") == []
    expect ask("b", "rating 40") == "ok rating_n=40"
    expect replies_within(10ms, "a") == [interrupted]
    expect ask("b", "status").contains(" target_speed=20.0 target_angle=0.0 settles_in=0.0 ")
    expect ask("a", "record").starts_with("ok speed=20.0 angle=0.0 force_n=")
  })
}

test "a question, a refusal or a repeated request leaves a recording alone" with scenarios {
  with_server(() => {
    expect_ok("a", ["zero", "speed 10"])
    expect replies_within(10s, "recorder", "record 20\n") == []
    expect_ok("a", ["status", "limit 90", "tap N1A", "wait", "record 1"])

    expect_ok("a", ["speed 10", "angle 0", "block N5B", "unblock N1A"])

    for line in ["speed 30", "zero"] { expect ask("a", line).starts_with("refused ") }
    expect next_reply("recorder").starts_with("ok speed=10.0 angle=0.0 force_n=")
  })
}

test "recordings that race with a turn are of the new angle, or are refused" with scenarios {
  with_server(() => {
    expect_ok("a", ["zero", "speed 20"])
    replies = race(["record 1", "angle 90", "record 1"])
    expect replies[1].starts_with("ok ")
    for reply in [replies[0], replies[2]] {
      if reply.starts_with("refused interrupted ") { continue }
      expect reply.starts_with("ok speed=20.0 angle=90.0 ")

      // The pattern gives 12.0 N here and 24 N at the old angle, and a second's gusts add a little.
      expect 11.8 < number_in(reply, "force_n") < 12.2
    }
  })
}

test "a tap is described" with scenarios {
  with_server(() => {
    expect ask("a", "tap N6D")
      == "ok tap=N6D height_mm=575 offset_mm=68 area_mm2=1200 neighbors=N5D,N6C"
  })
}

test "a result names the taps that are blocked, and needs a neighbor for each" with scenarios {
  with_server(() => {
    expect_ok("a", ["zero", "speed 10"])
    expect ask("a", "record 1").ends_with(" substituted=N5B,E2D")
    expect ask("a", "unblock N5B") == "ok blocked=E2D"
    expect ask("a", "block E1D") == "ok blocked=E1D,E2D"
    expect ask("a", "record 1").ends_with(" substituted=E1D,E2D")
    expect ask("a", "block E1C") == "ok blocked=E1C,E1D,E2D"
    expect ask("a", "record 1") == "refused isolated_tap E1D and all its neighbors are blocked"
  })
}

test "a recording that the blocked taps rule out is refused at once" with scenarios {
  with_server(() => {
    expect_ok("a", ["block N1A", "block N1B", "block N2A"])
    expect ask("a", "record 300").starts_with("refused not_zeroed ")
    expect_ok("a", ["zero", "speed 20"])
    expect replies_within(50ms, "a", "record 300\n")
      == ["refused isolated_tap N1A and all its neighbors are blocked"]
    expect 0.0 < number_in(ask("a", "status"), "speed") < 1.0

    expect_ok("a", ["unblock N1B"])
    reply = ask("a", "record 1")
    expect reply.starts_with("ok speed=20.0 angle=0.0 ")
    expect reply.ends_with(" substituted=N1A,N2A,N5B,E2D")
  })
}
