// The quantities that modules share. They're whole numbers of small units, so that sums and
// comparisons are exact.

// In millipascals above the tunnel's static pressure, so a suction is negative. The scanner's range
// is 2 kPa either way.
pub type Pressure = Int where -2_000_000 <= it <= 2_000_000
