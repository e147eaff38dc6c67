test "at every angle, the limit is the last speed that keeps the force within 30 N" {
  for angle in 0..full_turn {
    limit = speed_limit(angle)
    expect pattern.true_loads(limit, angle).force_newtons() <= 30.0
    if limit < top_speed {
      expect pattern.true_loads(limit + 1, angle).force_newtons() > 30.0
    }
  }
}

test "the narrow side takes more wind than the broad one" {
  expect speed_limit(900) > speed_limit(0)
}
