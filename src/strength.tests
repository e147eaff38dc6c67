test "at every rating and angle, the limit is the last speed that keeps the force within it" {
  rating = each(1..=60)
  for angle in 0..full_turn {
    limit = speed_limit(rating, angle)
    expect pattern.true_loads(limit, angle).force_newtons() <= F64(rating)
    if limit < top_speed {
      expect pattern.true_loads(limit + 1, angle).force_newtons() > F64(rating)
    }
  }
}

test "the narrow side takes more wind than the broad one" {
  expect speed_limit(30, 900) > speed_limit(30, 0)
}

// The limits are worked out from the top speed, as if a slower wind could never push harder.
test "no speed under the limit overloads the model either" {
  angle = each(0..24) * 150
  for speed in 0..=top_speed {
    force = pattern.true_loads(speed, angle).force_newtons()
    for rating in 1..=60 {
      if speed <= speed_limit(rating, angle) { expect force <= F64(rating) }
    }
  }
}

test "a higher rating never lowers a limit" {
  for rating in 1..60 {
    for angle in 0..full_turn {
      expect speed_limit(rating + 1, angle) >= speed_limit(rating, angle)
    }
  }
}

test "force grows with the square of the speed" (speed: Speed, angle: Angle) {
  share = F64(speed) / F64(top_speed)
  expected = pattern.true_loads(top_speed, angle).force_newtons() * share * share
  expect (pattern.true_loads(speed, angle).force_newtons() - expected).abs() < 0.001
}
