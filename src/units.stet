// The quantities that modules share. They're whole numbers of small units, so that sums and
// comparisons are exact.

// In millipascals above the tunnel's static pressure, so a suction is negative. The scanner's range
// is 2 kPa either way.
pub type Pressure = Int where -2_000_000 <= it <= 2_000_000

pub fn from_pascals(pascals: F64) -> Pressure {
  (pascals * 1000.0).round().to_int(-2_000_000, 2_000_000)
    else panic("the tunnel can't make a pressure that's beyond the scanner's range")
}

pub const top_speed = 300
pub const full_turn = 3600

// In tenths of a meter per second, up to what the fan can do.
pub type Speed = Int where 0 <= it <= top_speed

// The compass bearing that the wind comes from as the model sees it, in tenths of a degree.
pub type Angle = Int where 0 <= it < full_turn

// How speeds and angles are written in commands and replies.
pub type Tenths = Decimal(1)

// The shorter way from one angle to another, with clockwise positive.
pub fn turn_between(from: Angle, to: Angle) -> Int {
  claim -full_turn / 2 < result <= full_turn / 2
  claim (from + result).floor_mod(full_turn) == to

  clockwise = (to - from).floor_mod(full_turn)
  if clockwise <= full_turn / 2 { clockwise } else { clockwise - full_turn }
}

// Milliseconds on the tunnel's clock, which starts with the server.
pub type Time = Int where it >= 0
