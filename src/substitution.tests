import ./helpers { tap_named }

// Every tap reads 9000, apart from the ones that are listed.
fn measured_with(changes: [(Str, Pressure?)]) -> Measured {
  var measured: Measured = [9000; tap_count]
  for (name, pressure) in changes { measured[tap_named(name)] = pressure }
  measured
}

test "a blocked tap gets the mean of its four neighbors" {
  filled =
    fill_in(measured_with([("E3B", none), ("E2B", 100), ("E4B", 200), ("E3A", -300), ("E3C", 800)]))
  expect filled.pressures[tap_named("E3B")] == 200
  expect filled.substituted == [tap_named("E3B")]
}

test "blocked neighbors and taps around the corner are left out" {
  filled =
    fill_in(measured_with([("N6D", none), ("N6C", none), ("N5D", -50), ("N5C", 10), ("N6B", 30)]))
  expect filled.pressures[tap_named("N6D")] == -50
  expect filled.pressures[tap_named("N6C")] == 20
  expect filled.substituted == [tap_named("N6C"), tap_named("N6D")]
}

test "a tap with no measured neighbor isn't guessed" {
  expect fill_in(measured_with([("N6D", none), ("N6C", none), ("N5D", none)])) fails IsolatedTap {
    tap: 23,
  }
}
