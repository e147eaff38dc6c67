// How fast a wind the model can take at each angle.
import ./pattern
import ./units { Angle, Speed, full_turn, top_speed }

// The most mean sideways force that the model is built for.
const rated_newtons = 30.0

const limits: List<Speed> = List.filled_by(full_turn, angle => work_out_limit(angle))

// The highest speed that doesn't overload the model.
pub fn speed_limit(angle: Angle) -> Speed { limits[angle] }

// Force grows with the square of the speed.
fn work_out_limit(angle: Angle) -> Speed {
  force = pattern.true_loads(top_speed, angle).force_newtons()
  if force <= rated_newtons { return top_speed }
  (F64(top_speed) * (rated_newtons / force).sqrt()).floor().to_int(0, top_speed)
    else panic("a share of the top speed is a speed")
}
