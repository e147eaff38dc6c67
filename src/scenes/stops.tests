// A stop, and the bar that it puts on the other scripts.
import tasks
import server/scenarios { close, wait }
import /src/main { with_server }
import /src/model { tenths }
import /src/strength
import /src/units
import ./steps {
  ask, connect, expect_ok, interrupted, next_reply, replies_within, send_and_leave, stopped,
}

type Who = a | b | c

type Step =
  | stop(Who)
  | speed(Who, units.Speed)
  | angle(Who, units.Angle)
  | rating(Who, strength.Rating)
  | reconnect(Who)

type Steps = List<Step> where it.size <= 24

data Asked { speed: units.Speed = 0, angle: units.Angle = 0, rating: strength.Rating = 30 }

// Leaves a steady wind of 10 m/s and a fresh zero, with "a" and "b" connected.
fn start_wind_from_a() {
  connect(["a", "b"])
  expect_ok("a", ["zero", "speed 10", "wait"])
}

test "a stop in still air interrupts nothing, and bars the others for good" with scenarios {
  with_server(() => {
    connect(["a", "b"])
    expect replies_within(5s, "a", "zero\nrecord 10\nspeed 20\n") == ["ok zero_expires_in=600.0"]
    expect ask("b", "speed 0") == "ok speed=0.0 angle=0.0 settles_in=0.0"
    [recorded, refused] = replies_within(10s, "a") else panic("each line gets a reply")
    expect recorded.starts_with("ok speed=0.0 angle=0.0 force_n=")
    expect refused == stopped

    // The bar comes before an overload, leaves the zero and the taps free, and outlasts the fan's
    // next start.
    expect ask("a", "speed 25") == stopped
    expect ask("a", "speed 31").starts_with("error bad_argument ")
    expect ask("a", "angle 90") == stopped
    expect_ok("a", ["zero", "block W1A"])
    expect_ok("b", ["speed 10"])
    expect ask("a", "speed 10") == stopped

    // A barred script can stop the fan too, but that doesn't lift its own bar.
    expect_ok("a", ["speed 0"])
    expect ask("a", "speed 10") == stopped
    expect ask("b", "speed 10") == stopped
    expect_ok("c", ["speed 10"])
  })
}

test "a turn that was accepted before a stop still finishes" with scenarios {
  with_server(() => {
    connect(["a", "b"])
    expect ask("a", "angle 180") == "ok speed=0.0 angle=180.0 settles_in=21.0"
    wait(5s)
    expect ask("b", "speed 0").starts_with("ok speed=0.0 angle=180.0 ")
    expect ask("a", "angle 180") == stopped
    expect ask("b", "wait") == "ok speed=0.0 angle=180.0"
  })
}

test "a barred script can't sweep again, but can still read its results" with scenarios {
  with_server(() => {
    connect(["a", "b"])
    (summary, recorded) = (ask("a", "sweep 10 0 90 90 1"), ask("a", "result 1 90"))
    expect summary.starts_with("ok sweep=1 state=done ")
    expect recorded.starts_with("ok speed=10.0 angle=90.0 ")
    expect_ok("b", ["speed 0"])
    expect ask("a", "sweep 10 0 90 90 1") == stopped
    expect (ask("a", "summary"), ask("a", "result 1 90")) == (summary, recorded)
    expect ask("a", "limit 90") == "ok angle=90.0 limit=30.0"
    expect ask("b", "sweep 10 0 0 10 1").starts_with("ok sweep=2 state=done ")
  })
}

test "a script's own stop doesn't bar it" with scenarios {
  with_server(() => {
    connect(["a", "b"])
    lines = "zero\nspeed 20\nrecord 1\nspeed 0\nwait\nzero\nspeed 20\nrecord 1\n"
    var replies = replies_within(1s, "a", lines)
    for _ in 0..9 {
      expect_ok("b", ["status"])
      replies += replies_within(5s, "a")
    }

    expect replies.size == 8
    expect replies.all(reply => reply.starts_with("ok "))
  })
}

test "a rating neither lifts a bar nor bars anyone" with scenarios {
  with_server(() => {
    connect(["a", "b"])
    expect_ok("b", ["speed 0"])
    expect ask("a", "rating 40") == stopped
    expect ask("c", "rating 40") == "ok rating_n=40"
    expect ask("a", "speed 25") == stopped
    expect_ok("b", ["speed 25"])
  })
}

// This lists who is barred, as README.md words the rule, where the server only keeps counts.
test "a script is refused as stopped just if another has stopped the fan since it connected" (
  steps: Steps,
) with scenarios {
  with_server(() => {
    connect(["a", "b", "c"])
    var barred = List<Who>(), target = Asked {}
    for step in steps + Who.all.map(who => Step.speed(who, 1)) {
      (who, line, wanted) = match step {
        :stop(who) => (who, "speed 0", Asked { ..target, speed: 0 })
        :speed(who, speed) => (who, "speed {tenths(speed)}", Asked { ..target, speed })
        :angle(who, angle) => (who, "angle {tenths(angle)}", Asked { ..target, angle })
        :rating(who, rating) => (who, "rating {rating}", Asked { ..target, rating })
        :reconnect(who) => {
          close(who.name)
          connect([who.name])
          barred.retain(other => other != who)
          continue
        }
      }

      is_stop = step is :stop(_) | :speed(_, 0)
      if step is :rating(_, _) { _ = ask(who.name, "wait") }  // The actual wind counts too.
      reply = ask(who.name, line)
      if barred.has(who) and not is_stop {
        expect reply == stopped
      } else if wanted.speed > strength.speed_limit(wanted.rating, wanted.angle) {
        expect reply.starts_with("refused overload ")
      } else {
        expect reply.starts_with("ok ")
        target = wanted
      }

      if is_stop { barred += Who.all.filter(other => other != who) }
      expect ask(who.name, "status")
        .contains(" target_speed={tenths(target.speed)} target_angle={tenths(target.angle)} ")
      expect ask(who.name, "rating") == "ok rating_n={target.rating}"
    }
  })
}

test "a stop holds against a speed that's queued behind a wait" with scenarios {
  with_server(() => {
    connect(["a", "b"])
    expect replies_within(2s, "a", "speed 20\nwait\nspeed 21\n")
      == ["ok speed=20.0 angle=0.0 settles_in=13.0"]
    expect_ok("b", ["speed 0"])
    expect replies_within(10s, "a") == ["ok speed=0.0 angle=0.0", stopped]
  })
}

test "a stop holds against the speed that a killed script left queued" with scenarios {
  with_server(() => {
    connect(["a", "b"])
    expect_ok("a", ["zero", "speed 10", "wait"])
    expect replies_within(10ms, "a", "record 300\nspeed 20\n") == []
    close("a")
    wait(3s)
    expect ask("b", "speed 0") == "ok speed=0.0 angle=0.0 settles_in=8.0"
    wait(20s)
    expect ask("b", "status").starts_with(
      "ok speed=0.0 angle=0.0 target_speed=0.0 target_angle=0.0 settles_in=0.0 air=still "
    )
  })
}

test "a stop holds against a queued turn, and a barred script's refusals interrupt nothing"
    with scenarios {
  with_server(() => {
    start_wind_from_a()
    expect replies_within(3s, "a", "record 300\nangle 180\n") == []
    expect ask("b", "speed 0") == "ok speed=0.0 angle=0.0 settles_in=8.0"
    expect replies_within(10ms, "a") == [interrupted, stopped]
    expect ask("b", "wait") == "ok speed=0.0 angle=0.0"
    expect ask("b", "angle 90") == "ok speed=0.0 angle=90.0 settles_in=12.0"

    expect_ok("b", ["speed 25", "wait"])
    expect replies_within(1s, "b", "record 60\n") == []
    for line in ["angle 90", "angle 0", "rating 30", "rating 1", "rating 40"] {
      expect ask("a", line) == stopped
    }

    for line in ["angle 360", "rating 61"] {
      expect ask("a", line).starts_with("error bad_argument ")
    }

    expect ask("a", "rating") == "ok rating_n=30"
    expect ask("a", "record 1").starts_with("ok speed=25.0 angle=90.0 ")
    expect next_reply("b").starts_with("ok speed=25.0 angle=90.0 ")
    expect_ok("c", ["rating 40", "angle 0"])
  })
}

test "a stop holds against the rating that a script left queued" with scenarios {
  with_server(() => {
    start_wind_from_a()
    expect replies_within(10ms, "a", "record 300\nrecord 200\nrating 40\n") == []
    close("a")
    wait(3s)
    expect_ok("b", ["speed 0", "wait", "rating 15"])
    wait(10s)
    expect ask("b", "rating") == "ok rating_n=15"
    expect ask("b", "speed 25")
      == "refused overload 25.0 m/s is over the limit of 15.8 m/s at 0.0 degrees"
  })
}

test "a stop holds against the sweep that a script left queued" with scenarios {
  with_server(() => {
    connect(["b"])
    send_and_leave("sweep 10 0 0 10 60\nsweep 15 90 90 10 1\n", 0s)
    wait(30s)
    expect ask("b", "speed 0") == "ok speed=0.0 angle=0.0 settles_in=8.0"
    wait(1m)
    expect ask("b", "summary")
      == "ok sweep=1 state=stopped speed=10.0 from=0.0 step=10.0 seconds=60 recorded=0"
        + " directions=1 zeros=1"
    expect ask("b", "status")
      .starts_with("ok speed=0.0 angle=0.0 target_speed=0.0 target_angle=0.0 ")
  })
}

test "a stop that a script left queued runs in its turn, and bars the others" with scenarios {
  padding = "status\n".repeat(each(0, 1000))
  with_server(() => {
    connect(["a"])
    send_and_leave("zero\nspeed 20\nrecord 60\n{padding}speed 0\n", 20s)
    for _ in 0..2 {
      wait(20s)
      expect ask("a", "status").contains(" target_speed=20.0 ")
    }

    wait(40s)
    expect ask("a", "status").starts_with(
      "ok speed=0.0 angle=0.0 target_speed=0.0 target_angle=0.0 settles_in=0.0 air=still "
    )
    expect ask("a", "speed 10") == stopped
  })
}

test "the fan stays off after a stop, whatever the scripts that race with it send" with scenarios {
  with_server(() => {
    expect_ok("a", ["zero", "speed 5"])
    connect(["script-0", "script-1", "script-2"])
    ahead = each("", "wait\n", "record 1\n", "speed 0\n", "angle 90\n")
    lines: List<Text> = ["{ahead}speed 10\n", "speed 0\n", "speed 12\nwait\nspeed 14\n"]
    replies =
      simulate(only: [], () => tasks.map_index(3, i => replies_within(30s, "script-{i}", lines[i])))
    expect replies.map(each_reply => each_reply.size) == lines.map(text => text.count("\n"))
    expect replies[1][0].starts_with("ok ")
    expect ask("a", "status").contains(" target_speed=0.0 ")
    expect_ok("a", ["zero"])
  })
}
