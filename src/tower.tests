import ./helpers { tap_named }

fn neighbor_names(wanted: Str) -> List<Text> { neighbors(tap_named(wanted)).map(tap => name(tap)) }

test "every tap is found by its name" {
  for tap in 0..tap_count { expect find_tap(name(tap)) == tap }
  expect find_tap(each("", "N", "N0A", "N7A", "N1E", "X1A", "n1a", "N1AA")) is none
}

test "the panels cover each face exactly, and balance about its middle" {
  side = each(Face.all)
  taps = taps_where(tap => face(tap) == side)
  area = side.width_mm * 600
  expect taps.size == 24
  expect taps.sum(tap => area_mm2(tap)) == area
  expect taps.sum(tap => area_mm2(tap) * offset_mm(tap)) == 0
  expect taps.sum(tap => area_mm2(tap) * height_mm(tap)) == area * 300
}

test "neighbors stop at the ground, the roof and the corners" {
  expect neighbor_names("E3B") == ["E2B", "E3A", "E3C", "E4B"]
  expect neighbor_names("E3D") == ["E2D", "E3C", "E4D"]
  expect neighbor_names("N6D") == ["N5D", "N6C"]
  expect neighbor_names("E1A") == ["E1B", "E2A"]
}

test "taps are neighbors just when their names are one row or one column apart" {
  for a in 0..tap_count {
    for b in 0..tap_count {
      apart = [0, 1, 2].map(at => (Int(name(a)[at]) - Int(name(b)[at])).abs())
      expect are_neighbors(a, b) == (apart == [0, 1, 0] or apart == [0, 0, 1])
    }
  }
}

// Each panel starts where the last one ended and has its tap in the middle, which gives its size.
test "each tap's area is that of the panel around it" {
  side = each(Face.all)
  var bottom = 0
  for number in 1..=6 {
    taps = ["A", "B", "C", "D"].map(letter => tap_named("{side.letter}{number}{letter}"))
    height = 2 * (height_mm(taps[0]) - bottom)
    var edge = -side.width_mm / 2
    for tap in taps {
      width = 2 * (offset_mm(tap) - edge)
      expect face(tap) == side and height_mm(tap) == height_mm(taps[0])
      expect width > 0 and height > 0 and area_mm2(tap) == width * height
      edge += width
    }

    expect edge == side.width_mm / 2
    bottom += height
  }

  expect bottom == 600
}
