// Bearings as whole tenths of a degree, and the angle at which two of them cross.

const full_turn = 3600
const half_turn = 1800

pub type Tenths = Int where 0 <= it <= 3599

// The acute or right angle between two lines, in tenths of a degree.
pub type CrossingAngle = Int where 0 <= it <= 900

pub fn to_radians(tenths: Int) -> F64 { (F64(tenths) / 10.0).to_radians() }

// A direction, clockwise from north.
pub type Bearing { pub readonly tenths: Tenths }

// Returns none for a reading outside 0 to 3599, which in a field log is likely to be a slip.
pub fn Bearing.of(tenths: Int) -> Bearing? {
  claim never panics
  claim (result is not none) == (0 <= tenths <= 3599)
  claim if result is some(bearing) { bearing.tenths == tenths }

  Bearing { tenths: try Tenths.of(tenths) }
}

// Takes any angle, and drops its whole turns, so 3600 is north and -900 is west.
pub fn Bearing.wrap(tenths: Int) -> Bearing {
  claim never panics
  claim 0 <= result.tenths <= 3599 and (result.tenths - tenths) % 3600 == 0

  Bearing { tenths: tenths.floor_mod(full_turn) }
}

// Turns the bearing clockwise, or counterclockwise if the correction is negative. Use it for
// magnetic declination, an antenna's bias or a back bearing.
pub fn Bearing.adjusted(self, correction: Int) -> Bearing {
  claim never panics
  claim 0 <= result.tenths <= 3599 and (result.tenths - @tenths - correction) % 3600 == 0

  // The correction is wrapped first, so that the sum can't overflow.
  Bearing.wrap(@tenths + correction.floor_mod(full_turn))
}

// The angle between the two bearings' lines. Opposite bearings are parallel, and so give 0.
pub fn Bearing.crossing_angle(self, other: Bearing) -> CrossingAngle {
  claim never panics
  claim 0 <= result <= 900

  // Turning one line by this much, one way or the other, lays it along the other line.
  claim (@tenths + result - other.tenths) % 1800 == 0
    or (@tenths - result - other.tenths) % 1800 == 0

  apart = (@tenths - other.tenths).floor_mod(half_turn)
  min(apart, half_turn - apart)
}

pub proof fn crossing_angle_ignores_order(a: Bearing, b: Bearing) {
  claim a.crossing_angle(b) == b.crossing_angle(a)
}

pub proof fn shared_correction_keeps_crossing_angle(a: Bearing, b: Bearing, correction: Int) {
  claim a.adjusted(correction).crossing_angle(b.adjusted(correction)) == a.crossing_angle(b)
}

pub Bearing is Shown {
  fn text(self) -> Text { "{(@tenths / 10).zero_pad(3)}.{@tenths % 10}°" }
}
