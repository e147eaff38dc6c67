import ./helpers { tap_named }

fn one_pascal_at(name: Str) -> Loads {
  var pressures: [Pressure; tap_count] = [0; tap_count]
  pressures[tap_named(name)] = 1000
  sum(pressures)
}

test "one tap pushes inward, and twists the tower about its axis" {
  // N6D is the 24 by 50 mm panel at the east end of the north face. Pushing it south is clockwise.
  expect one_pascal_at("N6D") == Loads { east_nn: 0, north_nn: -1_200_000, twist_nn_mm: 81_600_000 }

  // W1B is 28 by 140 mm, and 14 mm south of the axis. Pushing it east is counterclockwise.
  expect one_pascal_at("W1B") == Loads { east_nn: 3_920_000, north_nn: 0, twist_nn_mm: -54_880_000 }
}

test "the same pressure all around is no load" (pressure: Pressure) {
  expect sum([pressure; tap_count]) == Loads { east_nn: 0, north_nn: 0, twist_nn_mm: 0 }
}

expect Loads { east_nn: 3_000_000_000, north_nn: -4_000_000_000, twist_nn_mm: 7 }.force_newtons()
  == 5.0
