import ./pattern

fn settled_on(speed: Speed, angle: Angle) -> Motion {
  Motion.at_rest().redirected(0, Setting { speed, angle })
}

const later = 100_000

test "the table turns before the fan speeds up" {
  motion = settled_on(200, 900)
  expect motion.at(4500) == Setting { speed: 0, angle: 450 }
  expect motion.at(14_000) == Setting { speed: 100, angle: 900 }
  expect motion.settled_at() == 9000 + 10_000 + 3000
}

test "a turn goes the shorter way, through north if need be" {
  motion = settled_on(100, 3500).redirected(later, Setting { speed: 100, angle: 100 })
  expect motion.at(later + 1000) == Setting { speed: 100, angle: 0 }
  expect motion.settled_at() == later + 2000 + 3000
}

test "the fan slows for a turn through a weaker angle, and no more than it has to" {
  motion = settled_on(300, 900).redirected(later, Setting { speed: 300, angle: 2700 })
  slowed = later + (300 - 223) * 50
  expect motion.at(slowed) == Setting { speed: 223, angle: 900 }
  expect motion.at(slowed + 9000) == Setting { speed: 223, angle: 1800 }
  expect motion.at(2 * later) == Setting { speed: 300, angle: 2700 }
}

test "a turn waits for a fan that is still slowing" {
  slowing = settled_on(300, 900).redirected(later, Setting { speed: 100, angle: 900 })
  motion = slowing.redirected(later + 50, Setting { speed: 100, angle: 0 })
  expect motion.at(later + 5000) == Setting { speed: 200, angle: 900 }
}

test "the limit itself is accepted, and one step more isn't" {
  expect settled_on(223, 0).target.speed == 223
  expect settled_on(224, 0) fails Overload { .. }
}

test "repeating a request changes nothing" {
  motion = settled_on(100, 300)
  expect motion.redirected(each(0, 1234, later), motion.target) == motion
}

test "the air is still three seconds after the fan stops, even if the table then turns" {
  var motion = settled_on(100, 0).redirected(later, Setting { speed: 0, angle: 0 })
  motion = motion.redirected(later + each(0, 1000, 5000, 7999), Setting { speed: 0, angle: 1800 })
  expect not motion.is_air_still(later + 7999)
  expect motion.is_air_still(later + 8000)
}

test "a rating is refused while the requested or the actual speed is over its limit" {
  expect settled_on(200, 0).rerated(each(0, later), 15) fails Overload {
    setting: Setting { speed: 200, angle: 0 },
    rating: 15,
  }

  slowing = settled_on(200, 0).redirected(later, Setting { speed: 0, angle: 0 })
  expect slowing.rerated(later + 2099, 15) fails Overload {
    setting: Setting { speed: 159, angle: 0 },
    rating: 15,
  }

  expect slowing.rerated(later + 2100, 15).still_at == slowing.still_at
}

test "a lower rating halts a turn until the fan has slowed for the angles that are left" {
  turning = settled_on(200, 900).redirected(later, Setting { speed: 200, angle: 2700 })
  motion = turning.rerated(later + 1000, 15)
  slowed = later + 1000 + (200 - 158) * 50
  expect motion.at(slowed) == Setting { speed: 158, angle: 1000 }
  expect motion.at(slowed + 8000) == Setting { speed: 158, angle: 1800 }
  expect motion.at(2 * later) == Setting { speed: 200, angle: 2700 }

  // It's too late in the middle of the turn, and there's no need near its end.
  expect turning.rerated(later + 9000, 15) fails Overload { .. }
  expect turning.rerated(later + 17_000, 15).settled_at() == turning.settled_at()
}

test "after a higher rating, the fan slows no further than that needs" {
  slowing = settled_on(300, 900).redirected(later, Setting { speed: 300, angle: 2700 })
  expect slowing.rerated(later + 1000, 60).at(later + 10_000) == Setting { speed: 280, angle: 1800 }
}

test "a rating leaves the settling alone once a move has ended" {
  motion = settled_on(100, 0)
  expect motion.rerated(each(5000, 6000, later), each(15, 60)).settled_at() == 8000
}

type Request = move(Setting) | rate(Rating)

// Makes each request in turn, with a pause in milliseconds after it. This goes by the pattern's own
// force, and not by the table of limits that the claims use.
fn expect_no_overload(start: Motion, requests: [(Request, Int)]) {
  var motion = start, rating = 30, now: Time = start.started_at
  for (request, pause_ms) in requests {
    match request {
      :move(target) => if target.speed <= speed_limit(rating, target.angle) {
        motion = motion.redirected(now, target)
      } else {
        expect motion.redirected(now, target) fails Overload { .. }
      }
      :rate(wanted) => {
        {
          motion = motion.rerated(now, wanted)
          rating = wanted
        } catch _ {}  // A refusal leaves the move and the rating as they were.
      }
    }

    // Each move is watched to its end, even if the next request comes sooner.
    for time in now..now + max(pause_ms, 50_000) by 500 {
      actual = motion.at(time)
      expect pattern.true_loads(actual.speed, actual.angle).force_newtons() <= F64(rating)
    }

    now += pause_ms
  }
}

test "no run of requests puts more than the rating on the model" (
  moves: List<(Setting, u16)>,
  requests: List<(Request, u8)>,
) {
  expect_no_overload(
    Motion.at_rest(),
    moves.first_items(5).map(((target, pause_ms)) => (Request.move(target), Int(pause_ms))),
  )

  // Drawn ratings seldom come during a fast turn, so this run begins with one.
  expect_no_overload(
    settled_on(200, 900).redirected(later, Setting { speed: 200, angle: 2700 }),
    requests.first_items(8).map(((request, ticks)) => (request, 100 * Int(ticks))),
  )
}

// This watches the fan from outside, across moves, and ignores what a Motion remembers.
test "still air has had no fan for three seconds, and settling at zero always gives it" (
  requests: List<(Bool, u8, u8)>,
) {
  var motion = Motion.at_rest(), now = 0, fan_ran_at: Time? = none
  for (is_on, angle, ticks) in requests {
    motion = motion.redirected(now, Setting { speed: if is_on { 20 } else { 0 }, angle })
    for _ in 0..ticks {
      if motion.at(now).speed > 0 { fan_ran_at = now }
      if motion.is_air_still(now) and fan_ran_at is some(time) { expect now - time > 3000 }
      if not is_on and now >= motion.settled_at() { expect motion.is_air_still(now) }
      now += 35
    }
  }
}

// Each detour is taken back in the same millisecond, so any difference is travel that was lost.
test "a move loses none of its way, however often it's redirected" (
  first: Setting,
  second: Setting,
  detours: List<(Setting, u8)>,
) {
  start = Motion.at_rest().redirected(0, within_limit(first))
  undisturbed = start.redirected(later, within_limit(second))
  var motion = undisturbed, now = later + each(0, 5000, 15_000)
  for (detour, pause_ms) in detours {
    now += pause_ms
    motion = motion.redirected(now, within_limit(detour)).redirected(now, undisturbed.target)
    expect motion.at(now) == undisturbed.at(now)
  }

  for time in now..now + 48_000 by 37 { expect motion.at(time) == undisturbed.at(time) }
}

fn within_limit(setting: Setting) -> Setting {
  Setting { ..setting, speed: min(setting.speed, speed_limit(30, setting.angle)) }
}
