// Fills in the pressure at each blocked tap from its neighbors.
import ./tower { Tap, are_neighbors, tap_count }
import ./units { Pressure }

// What each tap measured, which is none if it's blocked.
pub type Measured = [Pressure?; tap_count]

pub data Filled { pressures: [Pressure; tap_count], substituted: List<Tap> }

// A blocked tap whose neighbors are all blocked too.
pub data IsolatedTap { tap: Tap }

pub fn fill_in(measured: Measured) -> Filled fails IsolatedTap {
  claim fails == any tap in 0..tap_count {
    measured[tap] is none and has_no_measured_neighbor(measured, tap)
  }

  // Exactly the blocked taps are named.
  claim if succeeds {
    every tap in 0..tap_count { result.substituted.has(tap) == (measured[tap] is none) }
  }

  // A measurement is never altered, and one estimate never feeds another.
  claim if succeeds {
    every tap in 0..tap_count {
      result.pressures[tap] == (measured[tap] else estimate(measured, tap))
    }
  }

  var filled = Filled { pressures: [0; tap_count], substituted: [] }
  for tap in 0..tap_count {
    if measured[tap] is some(pressure) {
      filled.pressures[tap] = pressure
    } else {
      filled.pressures[tap] = estimate(measured, tap) else fail IsolatedTap { tap }
      filled.substituted.push(tap)
    }
  }

  filled
}

// The mean of the neighbors that were measured, rounded toward zero.
fn estimate(measured: Measured, tap: Tap) -> Pressure? {
  claim (result is none) == has_no_measured_neighbor(measured, tap)

  claim if result is some(mean) {
    mean == neighbor_total(measured, tap, tap_count) / neighbor_count(measured, tap, tap_count)
  }

  // An estimate is no higher than some measured neighbor, and no lower than another.
  claim if result is some(mean) {
    any other in 0..tap_count {
      are_neighbors(tap, other) and measured[other] is some(p) and p >= mean
    }
  }

  claim if result is some(mean) {
    any other in 0..tap_count {
      are_neighbors(tap, other) and measured[other] is some(p) and p <= mean
    }
  }

  var total = 0, count = 0
  spec var highest: Tap = 0
  spec var lowest: Tap = 0
  for other in 0..tap_count {
    invariant total == neighbor_total(measured, tap, other)
    invariant count == neighbor_count(measured, tap, other)
    invariant if count == 0 {
      total == 0
    } else {
      are_neighbors(tap, highest)
        and measured[highest] is some(high)
        and total <= high * count
        and are_neighbors(tap, lowest)
        and measured[lowest] is some(low)
        and total >= low * count
    }

    if are_neighbors(tap, other) and measured[other] is some(pressure) {
      spec highest = if count > 0 and measured[highest] is some(high) and high > pressure {
        highest
      } else {
        other
      }

      spec lowest = if count > 0 and measured[lowest] is some(low) and low < pressure {
        lowest
      } else {
        other
      }

      total += pressure
      count += 1
    }
  }

  if count == 0 { none } else { total / count }
}

spec fn has_no_measured_neighbor(measured: Measured, tap: Tap) -> Bool {
  every other in 0..tap_count {
    if are_neighbors(tap, other) { measured[other] is none }
  }
}

// The total and the number of a tap's measured neighbors, among the taps before `end`.
spec fn neighbor_total(measured: Measured, tap: Tap, end: Int) -> Int {
  range_list(0, end)
    .sum(other => if are_neighbors(tap, other) { measured[other] else 0 } else { 0 })
}

spec fn neighbor_count(measured: Measured, tap: Tap, end: Int) -> Int {
  range_list(0, end).count(other => are_neighbors(tap, other) and measured[other] is not none)
}
