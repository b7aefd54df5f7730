// Positions on a flat map grid, and where two bearing lines meet on it.
import ./compass { Bearing }

// A position on a grid such as UTM, or the offset between two positions, in meters.
pub data EastNorth { east: F64, north: F64 }
pub EastNorth is vector

// Far beyond any grid on Earth. Within it, rounding moves a crossing near a station by less than
// least_range, and nothing overflows.
const largest_coordinate = 1e9

// A crossing that's less than this many meters ahead of a station is at the station. Without the
// margin, rounding would decide about a line that passes right through the other's station.
const least_range = 0.001

// The offset of one meter along a bearing.
pub fn EastNorth.toward(bearing: Bearing) -> EastNorth {
  radians = compass.to_radians(bearing.tenths)
  EastNorth { east: radians.sin(), north: radians.cos() }
}

pub fn EastNorth.length(self) -> F64 { @east.hypot(@north) }

// False for a coordinate that's NaN, infinite or more than a billion meters from the origin.
pub fn EastNorth.is_on_grid(self) -> Bool {
  claim result == (-1e9 <= @east <= 1e9 and -1e9 <= @north <= 1e9)

  @east.abs() <= largest_coordinate and @north.abs() <= largest_coordinate
}

// For two offsets of length 1, this is the sine of the counterclockwise angle from a to b.
pub fn cross(a: EastNorth, b: EastNorth) -> F64 { a.east * b.north - a.north * b.east }

// For two offsets of length 1, this is the cosine of the angle between them.
pub fn dot(a: EastNorth, b: EastNorth) -> F64 { a.east * b.east + a.north * b.north }

// The angle between a bearing and an offset, from 0 to 1800 tenths of a degree, unrounded.
pub fn tenths_between(bearing: Bearing, offset: EastNorth) -> F64 {
  direction = EastNorth.toward(bearing)
  cross(direction, offset).abs().atan2(dot(direction, offset)).to_degrees() * 10.0
}

// Where two lines meet, and how many meters that is along each from its station.
pub data Meeting { point: EastNorth, first_range: F64, second_range: F64 }

// Returns none unless the lines meet ahead of both stations.
pub fn meet(
  first_station: EastNorth,
  first_bearing: Bearing,
  second_station: EastNorth,
  second_bearing: Bearing,
) -> Meeting? {
  claim if result is some(meeting) {
    meeting.first_range >= 0.001 and meeting.second_range >= 0.001
  }

  // Parallel lines never meet, and nor do two that start at one station.
  claim if (first_bearing.tenths - second_bearing.tenths) % 1800 == 0 { result is none }
  claim if first_station == second_station { result is none }

  // This is asked of the whole tenths, since the sine for opposite bearings isn't exactly 0.
  if first_bearing.crossing_angle(second_bearing) == 0 { return none }

  first_direction = EastNorth.toward(first_bearing)
  second_direction = EastNorth.toward(second_bearing)
  baseline = second_station - first_station
  sine = cross(first_direction, second_direction)
  first_range = cross(baseline, second_direction) / sine
  second_range = cross(baseline, first_direction) / sine
  if not (first_range >= least_range and second_range >= least_range) { return none }

  Meeting { point: first_station + first_direction * first_range, first_range, second_range }
}
