// The error ellipse of a position.
import ./compass { Bearing }
import ./plane { EastNorth, cross, dot }

// A normal scatter in a plane has 95% of its points within this many standard deviations.
pub const deviations = (-2.0 * (1.0 - 0.95).ln()).sqrt()

pub data Ellipse {
  // Half the length and half the width, in meters.
  semi_major: F64,
  semi_minor: F64,
  // The direction of the long axis, from 0 to 1799 tenths.
  orientation: Bearing,
}

// The 95% ellipse of a sum of independent errors. Each is given as the shift that one standard
// deviation of it causes.
pub fn from_errors(shifts: [EastNorth]) -> Ellipse {
  var north_excess = 0.0, covariance = 0.0
  for shift in shifts {
    north_excess += shift.north * shift.north - shift.east * shift.east
    covariance += shift.east * shift.north
  }

  radians = (2.0 * covariance).atan2(north_excess) / 2.0
  axis = EastNorth { east: radians.sin(), north: radians.cos() }

  // The usual formula for the short axis subtracts, and for a thin ellipse can round to below zero.
  var along = 0.0, across = 0.0
  for shift in shifts {
    along += dot(axis, shift).powi(2)
    across += cross(axis, shift).powi(2)
  }

  tenths = (radians.to_degrees() * 10.0).round().to_int() else panic("the shifts are finite")
  Ellipse {
    // In a circle, rounding may leave either sum the larger.
    semi_major: deviations * max(along, across).sqrt(),
    semi_minor: deviations * min(along, across).sqrt(),
    orientation: Bearing.wrap(tenths.floor_mod(1800)),
  }
}
