// The speed limits that protect the model, and the rating that sets them.
import server/scenarios { close, wait }
import /src/main { with_server }
import /src/pattern
import ./steps { ask, connect, expect_ok, interrupted, number_in, race, replies_within, tenths_in }

test "the speed limit depends on the angle" with scenarios {
  with_server(() => {
    expect ask("a", "limit 0") == "ok angle=0.0 limit=22.3"
    expect ask("a", "limit 22.5") == "ok angle=22.5 limit=23.1"
    expect ask("a", "limit 270") == "ok angle=270.0 limit=30.0"
  })
}

test "an overload is refused whichever of speed and angle comes last" with scenarios {
  with_server(() => {
    refusal = "refused overload 28.0 m/s is over the limit of 22.3 m/s at 0.0 degrees"
    expect ask("a", "speed 28") == refusal
    expect_ok("a", ["angle 90", "speed 28"])
    expect ask("a", "angle 0") == refusal
    expect ask("a", "wait") == "ok speed=28.0 angle=90.0"
    expect ask("a", "speed 30.1")
      == "error bad_argument give a speed from 0 to 30 m/s, in steps of 0.1"
  })
}

test "two scripts can't make an overload between them" with scenarios {
  with_server(() => {
    expect_ok("a", ["angle 90"])
    replies = race(["speed 28", "angle 0"])
    expect replies.count(reply => reply.starts_with("ok ")) == 1
    expect replies.count(reply => reply.starts_with("refused overload ")) == 1
  })
}

test "there's one rating for all scripts, and the limits go by it" with scenarios {
  with_server(() => {
    connect(["a", "b"])
    expect ask("a", "rating") == "ok rating_n=30"
    expect ask("a", "limit 0") == "ok angle=0.0 limit=22.3"
    expect ask("a", "rating 15") == "ok rating_n=15"
    close("a")
    expect ask("b", "rating") == "ok rating_n=15"
    expect ask("b", "limit 0") == "ok angle=0.0 limit=15.8"
    expect ask("b", "limit 45") == "ok angle=45.0 limit=18.1"
    expect ask("b", "limit 90") == "ok angle=90.0 limit=22.3"
  })
}

test "a rating runs from 1 to 60" with scenarios {
  with_server(() => {
    for (rating, limit) in [(1, "4.0"), (54, "29.9"), (60, "30.0")] {
      expect ask("a", "rating {rating}") == "ok rating_n={rating}"
      expect ask("a", "limit 0") == "ok angle=0.0 limit={limit}"
    }

    for line in ["rating 0", "rating 61", "rating 12.5", "rating 15 15"] {
      expect ask("a", line) == "error bad_argument give a whole number of newtons from 1 to 60"
    }

    expect ask("a", "rating") == "ok rating_n=60"
  })
}

test "a speed goes by the rating" with scenarios {
  with_server(() => {
    expect ask("a", "rating 15") == "ok rating_n=15"
    expect ask("a", "speed 15.9")
      == "refused overload 15.9 m/s is over the limit of 15.8 m/s at 0.0 degrees"
    expect ask("a", "speed 15.8") == "ok speed=15.8 angle=0.0 settles_in=10.9"
  })
}

test "an angle goes by the rating, and so does the turn to it" with scenarios {
  with_server(() => {
    expect_ok("a", ["rating 15", "angle 90", "wait", "speed 20", "wait"])

    expect ask("a", "angle 45")
      == "refused overload 20.0 m/s is over the limit of 18.1 m/s at 45.0 degrees"
    expect ask("a", "angle 270") == "ok speed=20.0 angle=270.0 settles_in=25.2"
  })
}

test "a sweep goes by the rating, and its results outlast that" with scenarios {
  with_server(() => {
    expect ask("a", "rating 15") == "ok rating_n=15"
    expect ask("a", "sweep 20 90 180 10")
      == "refused overload 20.0 m/s is over the limit of 19.1 m/s at 120.0 degrees"
    light = ask("a", "sweep 15 0 90 45")
    expect light.contains(" state=done ") and light.contains(" recorded=3 ")
    expect 13.4 < number_in(light, "force_n") < 13.6 and light.contains(" force_angle=0.0 ")

    expect_ok("a", ["wait", "rating 40"])
    expect ask("a", "summary 1") == light
    heavy = ask("a", "sweep 25 0 90 45")
    expect heavy.contains(" state=done ") and 37.3 < number_in(heavy, "force_n") < 37.7
  })
}

test "a queued sweep goes by the rating that interrupted the one before it" with scenarios {
  with_server(() => {
    connect(["a", "b"])
    sweeps = "sweep 10 0 0 10 60\nsweep 20 0 0 10 1\nsweep 15 0 0 10 1\n"
    expect replies_within(30s, "a", sweeps) == []
    expect ask("b", "rating 15") == "ok rating_n=15"
    [first, second, third] = replies_within(1m, "a") else panic("each line gets a reply")
    expect first == interrupted
    expect second == "refused overload 20.0 m/s is over the limit of 15.8 m/s at 0.0 degrees"
    expect third.starts_with("ok sweep=2 state=done speed=15.0 ")
  })
}

test "a rating that the wind is too strong for is refused until the fan has slowed" with scenarios {
  with_server(() => {
    refusal = "refused overload 20.0 m/s is over the limit of 15.8 m/s at 0.0 degrees"
    for line in ["speed 20", "wait"] {
      expect_ok("a", [line])
      expect ask("a", "rating 15") == refusal
    }

    expect_ok("a", ["speed 15"])
    expect ask("a", "rating 15").starts_with("refused overload 19.")
    expect ask("a", "rating") == "ok rating_n=30"
    expect_ok("a", ["wait"])
    expect ask("a", "rating 15") == "ok rating_n=15"
  })
}

test "a rating that races with a speed, an angle or a sweep can't make an overload" with scenarios {
  line = each("speed 25", "angle 0", "sweep 25 90 90 1 1")
  with_server(() => {
    expect_ok("a", ["angle 90", "speed 20", "wait"])
    replies = race(["rating 15", line])

    // A sweep that wins the race begins by stopping the fan, so the rating can still end it.
    if line.starts_with("sweep ") {
      expect replies[0] == "ok rating_n=15"
      expect replies[1] == interrupted or replies[1].starts_with("refused overload ")
    } else {
      expect replies.count(reply => reply.starts_with("ok ")) == 1
      expect replies.count(reply => reply.starts_with("refused overload ")) == 1
    }

    rating = number_in(ask("a", "rating"), "rating_n")
    expect (rating == 15.0) == replies[0].starts_with("ok ")
    for _ in 0..20 {
      status = ask("a", "status")
      (speed, angle) = (tenths_in(status, "speed"), tenths_in(status, "angle"))
      expect pattern.true_loads(speed, angle).force_newtons() <= rating
      wait(1s)
    }
  })
}
