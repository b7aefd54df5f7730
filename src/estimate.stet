// Works out a position and its error from crossings. It's given no other sightings, so what
// screening refused can't sway the answer.
//
// The position is a weighted mean of the crossings. With these weights it's close to the weighted
// least-squares fit to the lines when no pair was refused. Fitting the lines directly would be
// shorter, but would quietly bring each shallow pair back in.
//
// The weights go by how the stations stand around a rough position that all the crossings share. A
// crossing mustn't be weighed by its own ranges and angle alone, since a bearing's error changes
// those too. A stray crossing beside a station would outweigh all the others, and the errors that
// bring a crossing nearer would count for more than those that push it away.
import ./compass
import ./ellipse { Ellipse }
import ./lines { Line, Lines, RoughPosition, line_of, lines_of, slide }
import ./plane { EastNorth, cross }
import ./screening { Crossing }
import ./stretch

const zero = EastNorth { east: 0.0, north: 0.0 }

// The sine of a tenth of a degree, which is the least angle that two bearings can tell apart.
const least_sine = compass.to_radians(1).sin()

// The standard deviation of one bearing, in tenths of a degree.
pub type BearingError = Int where it >= 1

pub data Estimate { position: EastNorth, ellipse: Ellipse }

pub fn from_crossings(crossings: [Crossing], bearing_error: BearingError) -> Estimate {
  require not crossings.is_empty()

  // One round is enough. With more, a stray crossing could draw the position in to its station.
  lines = lines_of(crossings, rough_position(crossings))
  weights = crossings.map(crossing => {
    weight_of(line_of(crossing.first, lines), line_of(crossing.second, lines))
  })

  position = mean_point(crossings, weights)

  // A few bearings often agree by luck, so their scatter may widen the ellipse but never shrink it.
  stated_error = compass.to_radians(bearing_error)
  error = max(stated_error, scatter(lines, position))
  var shifts = sensitivities(crossings, weights, lines).map(sensitivity => sensitivity * error)

  // Beside a near station the mean is lopsided, so the ellipse is stretched to allow for that.
  pushes = stretch.pushes(crossings, weights, lines, position, stated_error)
  if stretch.extra_shift(shifts, pushes) is some(shift) { shifts.push(shift) }

  Estimate { position, ellipse: ellipse.from_errors(shifts) }
}

fn rough_position(crossings: [Crossing]) -> RoughPosition {
  // A crossing counts for less if it's more remote than usual, but for no more if it's nearer.
  usual = usual_remoteness(crossings)
  weights = crossings.map(crossing => {
    squareness(crossing) / max(remoteness(crossing), usual).powi(2)
  })

  center = mean_point(crossings, weights)
  var squares = 0.0
  for i, crossing in crossings {
    squares += weights[i] * (crossing.point - center).length().powi(2)
  }

  RoughPosition { center, uncertainty: (squares / weights.sum()).sqrt() }
}

fn squareness(crossing: Crossing) -> F64 { compass.to_radians(crossing.angle).sin().powi(2) }

fn remoteness(crossing: Crossing) -> F64 { crossing.first.range * crossing.second.range }

// The median remoteness, by number or by squareness, whichever is the greater. Strays beside a
// station may be one square crossing from an echo, or many narrow ones from repeated bearings.
fn usual_remoteness(crossings: [Crossing]) -> F64 {
  var ranked = crossings.map(crossing => (remoteness(crossing), squareness(crossing)))
  ranked.sort_by(entry => entry.0)

  half = ranked.sum(entry => entry.1) / 2.0
  var passed = 0.0
  for rank, entry in ranked {
    passed += entry.1
    if rank >= ranked.size / 2 and passed > half { return entry.0 }
  }

  panic("the last crossing is past both medians")
}

// A crossing counts for more the nearer its stations are, and the squarer it both is and should be.
// Two stations that stand together should give parallel lines, so theirs counts for almost nothing.
fn weight_of(first: Line, second: Line) -> F64 {
  measured = cross(first.direction, second.direction).abs()

  // The rough position may be in line with all the stations, and the weights can't all be zero.
  expected = max(cross(first.view, second.view).abs(), least_sine)
  measured * expected / (first.range * second.range).powi(2)
}

fn mean_point(crossings: [Crossing], weights: [F64]) -> EastNorth {
  // Summing offsets from one crossing keeps a grid's large coordinates from costing precision.
  anchor = crossings[0].point
  var offsets = zero
  for i, crossing in crossings { offsets += (crossing.point - anchor) * weights[i] }

  anchor + offsets / weights.sum()
}

// The bearing error, in radians, that's shown by how far the lines miss the position.
fn scatter(lines: Lines, position: EastNorth) -> F64 {
  // Two lines always meet, so they show nothing.
  if lines.size <= 2 { return 0.0 }

  var squares = 0.0
  for _, line in lines {
    squares += (cross(line.direction, position - line.station) / line.range).powi(2)
  }

  (squares / F64(lines.size - 2)).sqrt()
}

// For each line, how far the position moves for each radian that its bearing turns.
fn sensitivities(crossings: [Crossing], weights: [F64], lines: Lines) -> List<EastNorth> {
  var slides = Map<Int, EastNorth>()
  for i, crossing in crossings {
    first = line_of(crossing.first, lines)
    second = line_of(crossing.second, lines)
    slides.get_or_insert(crossing.first.index, zero) += slide(first, second) * weights[i]
    slides.get_or_insert(crossing.second.index, zero) += slide(second, first) * weights[i]
  }

  total_weight = weights.sum()
  slides.map((_, total) => total / total_weight)
}
