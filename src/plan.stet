// What a sweep was asked to record.
import ./motion { Setting }
import ./recording { Seconds }
import ./strength
import ./units { Angle, Speed, full_turn }

const max_directions = 360

pub type Plan {
  pub readonly speed: Speed,
  pub readonly from: Angle,
  pub readonly step: Angle,
  pub readonly seconds: Seconds,
  pub readonly directions: Int,  // how many there are
} where speed > 0 and step > 0 and 1 <= directions <= max_directions

// Returns none if the speed or the step is 0, or if there would be too many directions.
pub fn Plan.between(speed: Speed, from: Angle, to: Angle, step: Angle, seconds: Seconds) -> Plan? {
  if speed == 0 or step == 0 { return none }
  directions = (to - from).floor_mod(full_turn) / step + 1
  if directions > max_directions { return none }
  Plan { speed, from, step, seconds, directions }
}

// The speed and angle for a direction, counting from 0.
pub fn Plan.setting(self, index: Int) -> Setting {
  require 0 <= index < @directions

  Setting { speed: @speed, angle: (@from + index * @step) % full_turn }
}

pub fn Plan.first_overload(self) -> Setting? {
  for index in 0..@directions {
    setting = @setting(index)
    if setting.speed > strength.speed_limit(setting.angle) { return setting }
  }

  none
}
