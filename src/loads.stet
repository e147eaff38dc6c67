// Sums the pressures at the taps into the loads on the whole tower.
import ./tower { Face, Tap, area_mm2, face, offset_mm, tap_count }
import ./units { Pressure }

// A millipascal on a square millimeter is a nanonewton.
pub data Loads {
  east_nn: Int,
  north_nn: Int,
  twist_nn_mm: Int,  // about the tower's axis, with clockwise from above positive
}

pub fn sum(pressures: [Pressure; tap_count]) -> Loads {
  // Pressure pushes each face inward, over the area of each tap's panel.
  claim result.east_nn == net_push(:west, :east, pressures, tap_count)
  claim result.north_nn == net_push(:south, :north, pressures, tap_count)
  claim result.twist_nn_mm == twist_of(pressures)

  var loads = Loads { east_nn: 0, north_nn: 0, twist_nn_mm: 0 }
  for tap, pressure in pressures {
    invariant loads.east_nn == net_push(:west, :east, pressures, tap)
    invariant loads.north_nn == net_push(:south, :north, pressures, tap)

    push = pressure * area_mm2(tap)
    loads.east_nn -= push * face(tap).to_east
    loads.north_nn -= push * face(tap).to_north
    loads.twist_nn_mm += push * offset_mm(tap)
  }

  loads
}

// The size of the sideways force, whatever its direction.
pub fn Loads.force_newtons(self) -> F64 { F64(@east_nn).hypot(F64(@north_nn)) / 1e9 }

// The push on one face less the push on the opposite one, from the taps before `end`.
spec fn net_push(front: Face, back: Face, pressures: [Pressure; tap_count], end: Int) -> Int {
  range_list(0, end).sum(tap => {
    push = pressures[tap] * area_mm2(tap)
    if face(tap) == front { push } else if face(tap) == back { -push } else { 0 }
  })
}

spec fn twist_of(pressures: [Pressure; tap_count]) -> Int {
  range_list(0, tap_count).sum(tap => pressures[tap] * area_mm2(tap) * offset_mm(tap))
}
