fn neighbor_names(wanted: Str) -> List<Text> {
  neighbors(find_tap(wanted) else panic("no such tap")).map(tap => name(tap))
}

test "every tap is found by its name" {
  for tap in 0..tap_count { expect find_tap(name(tap)) == tap }
  expect find_tap(each("", "N", "N0A", "N7A", "N1E", "X1A", "n1a", "N1AA")) is none
}

test "the panels cover each face exactly, and balance about its middle" {
  side = each(Face.all)
  taps = taps_where(tap => face(tap) == side)
  area = side.width_mm * 600
  expect taps.size == 24
  expect taps.sum(tap => area_mm2(tap)) == area
  expect taps.sum(tap => area_mm2(tap) * offset_mm(tap)) == 0
  expect taps.sum(tap => area_mm2(tap) * height_mm(tap)) == area * 300
}

test "neighbors stop at the ground, the roof and the corners" {
  expect neighbor_names("E3B") == ["E2B", "E3A", "E3C", "E4B"]
  expect neighbor_names("E3D") == ["E2D", "E3C", "E4D"]
  expect neighbor_names("N6D") == ["N5D", "N6C"]
  expect neighbor_names("E1A") == ["E1B", "E2A"]
}
