// The made-up pressure pattern on the model. It has the usual features of a tall box: a push on the
// windward face, suction on the others, and sharp suction just behind a corner that the wind
// grazes.
import ./loads
import ./tower { Tap }
import ./units { Angle, Speed }

const air_density = 1.225  // kg/m³

// A face's pressure coefficients when the wind is `incidence` degrees from head on.
data Knot {
  incidence: F64,
  middle: F64,      // at the middle of the face
  skew: F64,        // what's added at the upwind edge, and taken away at the other
  turbulence: F64,  // the standard deviation at the middle of the face
}

const knots: List<Knot> = [
  Knot { incidence: 0.0, middle: 0.9, skew: 0.0, turbulence: 0.08 },
  Knot { incidence: 30.0, middle: 0.7, skew: 0.3, turbulence: 0.08 },
  Knot { incidence: 60.0, middle: 0.05, skew: 0.25, turbulence: 0.1 },
  Knot { incidence: 80.0, middle: -0.75, skew: -0.55, turbulence: 0.25 },
  Knot { incidence: 90.0, middle: -0.8, skew: -0.2, turbulence: 0.2 },
  Knot { incidence: 135.0, middle: -0.55, skew: -0.05, turbulence: 0.1 },
  Knot { incidence: 180.0, middle: -0.5, skew: 0.0, turbulence: 0.08 },
]

// The pressure at one tap, in pascals.
pub data Wind { mean: F64, deviation: F64 }

pub fn wind_at(tap: Tap, speed: Speed, angle: Angle) -> Wind {
  face = tower.face(tap)
  turn = units.turn_between(face.bearing * 10, angle)
  knot = interpolate(F64(turn.abs()) / 10.0)

  // This runs from -1 at the downwind edge of the face to 1 at the upwind edge.
  across = 2.0 * F64(tower.offset_mm(tap)) / F64(face.width_mm)
  upwind = if turn < 0 { -across } else { across }

  // A push fades toward the edges, and everything fades toward the ground, where the wind is
  // slower.
  coefficient = knot.middle + knot.skew * upwind - 0.3 * max(knot.middle, 0.0) * across * across
  profile = 0.55 + 0.45 * F64(tower.height_mm(tap)) / F64(tower.tower_height_mm)
  meters_per_second = F64(speed) / 10.0
  scale = 0.5 * air_density * meters_per_second * meters_per_second * profile
  Wind {
    mean: scale * coefficient,
    deviation: scale * knot.turbulence * (1.0 + 0.5 * across * across),
  }
}

fn interpolate(incidence: F64) -> Knot {
  at = knots[1..].find_where(knot => incidence <= knot.incidence)
    else panic("the knots reach 180 degrees")
  low = knots[at]
  high = knots[at + 1]
  share = (incidence - low.incidence) / (high.incidence - low.incidence)
  Knot {
    incidence,
    middle: low.middle + share * (high.middle - low.middle),
    skew: low.skew + share * (high.skew - low.skew),
    turbulence: low.turbulence + share * (high.turbulence - low.turbulence),
  }
}

// The loads that perfect sensors would find over a very long recording.
pub fn true_loads(speed: Speed, angle: Angle) -> loads.Loads {
  var pressures: [units.Pressure; tower.tap_count] = [0; tower.tap_count]
  for tap in 0..tower.tap_count {
    pressures[tap] = units.from_pascals(wind_at(tap, speed, angle).mean)
  }

  loads.sum(pressures)
}
