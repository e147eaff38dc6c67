// How fast a wind the model can take at each angle, for each rating that it may be given.
import ./pattern
import ./units { Angle, Speed, full_turn, top_speed }

const top_rating = 60

// The most mean sideways force that the model is built for, in newtons.
pub type Rating = Int where 1 <= it <= top_rating

pub const default_rating = 30

const top_speed_forces: List<F64> =
  List.filled_by(full_turn, angle => pattern.true_loads(top_speed, angle).force_newtons())

// A turn looks up thousands of limits, so each rating has a row of them.
const limits: List<Speed> = List.filled_by(
  top_rating * full_turn,
  index => work_out_limit(index / full_turn + 1, index % full_turn),
)

// The highest speed that doesn't overload the model.
pub fn speed_limit(rating: Rating, angle: Angle) -> Speed {
  limits[(rating - 1) * full_turn + angle]
}

// Force grows with the square of the speed.
fn work_out_limit(rating: Rating, angle: Angle) -> Speed {
  force = top_speed_forces[angle]
  if force <= F64(rating) { return top_speed }
  estimate = F64(top_speed) * (F64(rating) / force).sqrt()
  nearest = estimate.round().to_int(1, top_speed) else panic("any model can take a light wind")

  // The pressures are rounded, so a close call has to be tried at that very speed.
  is_within_rating = if (estimate - F64(nearest)).abs() < 0.001 {
    pattern.true_loads(nearest, angle).force_newtons() <= F64(rating)
  } else {
    F64(nearest) < estimate
  }

  if is_within_rating { nearest } else { nearest - 1 }
}
