test "the wind pushes the tower away from where it comes from" {
  for angle in 0..units.full_turn by 5 {
    total = true_loads(200, angle)
    bearing = (F64(angle) / 10.0).to_radians()
    downwind = -(F64(total.east_nn) * bearing.sin() + F64(total.north_nn) * bearing.cos()) / 1e9
    expect downwind > 0.7 * total.force_newtons() > 0.0
  }
}

test "a wind that's square to a face gives no twist, and no force across it" {
  total = true_loads(200, each(0, 900, 1800, 2700))
  expect total.twist_nn_mm == 0
  expect total.east_nn == 0 or total.north_nn == 0
}

test "a mirrored wind gives mirrored loads" (speed: Speed, angle: Angle) {
  total = true_loads(speed, angle)
  mirrored = true_loads(speed, (units.full_turn - angle) % units.full_turn)
  expect mirrored.north_nn == total.north_nn
  expect mirrored.east_nn == -total.east_nn
  expect mirrored.twist_nn_mm == -total.twist_nn_mm
}

test "still air presses on nothing" (tap: Tap, angle: Angle) {
  expect wind_at(tap, 0, angle) == Wind { mean: 0.0, deviation: 0.0 }
}
