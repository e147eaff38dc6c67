// What a sweep was asked to record.
import ./motion { Overload, Setting, is_safe }
import ./recording { Seconds }
import ./strength { Rating }
import ./units { Angle, Speed, full_turn }

const max_directions = 360

pub type Plan {
  pub readonly speed: Speed,
  pub readonly from: Angle,
  pub readonly step: Angle,
  pub readonly seconds: Seconds,
  pub readonly directions: Int,  // how many there are
} where speed > 0 and step > 0 and 1 <= directions <= max_directions
  claim (@directions - 1) * @step < full_turn

// Returns none if the speed or the step is 0, or if there would be too many directions.
pub fn Plan.between(speed: Speed, from: Angle, to: Angle, step: Angle, seconds: Seconds) -> Plan? {
  spec span = (to - from).floor_mod(3600)
  claim (result is none) == (speed == 0 or step == 0 or 360 * step <= span)
  claim if result is some(plan) {
    (plan.speed, plan.from, plan.step, plan.seconds) == (speed, from, step, seconds)
  }

  // The last direction isn't past `to`, and one more would be.
  claim if result is some(plan) {
    (plan.directions - 1) * step <= span < plan.directions * step
  }

  if speed == 0 or step == 0 { return none }
  directions = (to - from).floor_mod(full_turn) / step + 1
  if directions > max_directions { return none }
  Plan { speed, from, step, seconds, directions }
}

// The speed and angle for a direction, counting from 0.
pub fn Plan.setting(self, index: Int) -> Setting {
  require 0 <= index < @directions

  Setting { speed: @speed, angle: (@from + index * @step) % full_turn }
}

pub fn Plan.first_overload(self, rating: Rating) -> Overload? {
  claim (result is none) == @is_safe_before(rating, @directions)
  claim if result is some(Overload { setting, rating: named }) {
    named == rating and not is_safe(rating, setting) and any index in 0..@directions {
      @setting(index) == setting and @is_safe_before(rating, index)
    }
  }

  for index in 0..@directions {
    if @setting(index).overload(rating) is some(overload) { return overload }
  }

  none
}

pub spec fn Plan.is_safe_before(self, rating: Rating, end: Int) -> Bool {
  every index in 0..min(end, @directions) { is_safe(rating, @setting(index)) }
}

pub proof fn repeats_no_direction(plan: Plan, earlier: Int, later: Int) {
  require 0 <= earlier < later < plan.directions

  claim plan.setting(earlier).angle != plan.setting(later).angle
}

pub proof fn is_safe_at(plan: Plan, rating: Rating, index: Int) {
  require plan.is_safe_before(rating, plan.directions), 0 <= index < plan.directions

  claim is_safe(rating, plan.setting(index))
}
