// Works out a position and its error from crossings. It's given no other sightings, so what
// screening refused can't sway the answer.
//
// The position is a weighted mean of the crossings. With these weights it equals the weighted
// least-squares fit to the lines when no pair was refused. Fitting the lines directly would be
// shorter, but would quietly bring each shallow pair back in.
import ./ellipse { Ellipse }
import ./plane { EastNorth, cross }
import ./screening { Crossing, Leg }

const zero = EastNorth { east: 0.0, north: 0.0 }

// A sighting that's in some crossing. Its range stands for the distance to the animal. An error in
// the bearing moves the line sideways in proportion to that.
type Line { station: EastNorth, direction: EastNorth, range: F64 }

// The key is the sighting's index.
type Lines = Map<Int, Line>

// The standard deviation of one bearing, in tenths of a degree.
pub type BearingError = Int where it >= 1

pub data Estimate { position: EastNorth, ellipse: Ellipse }

pub fn from_crossings(crossings: [Crossing], bearing_error: BearingError) -> Estimate {
  require not crossings.is_empty()

  lines = lines_of(crossings)
  position = mean_point(crossings, lines)

  // A few bearings often agree by luck, so their scatter may widen the ellipse but never shrink it.
  error = max((F64(bearing_error) / 10.0).to_radians(), scatter(lines, position))
  shifts = sensitivities(crossings, lines).map(sensitivity => sensitivity * error)
  Estimate { position, ellipse: ellipse.from_errors(shifts) }
}

// A line's range is the mean over its crossings, favoring the square ones. If each crossing used
// its own ranges, a stray one that fell near a station would outweigh all the others.
fn lines_of(crossings: [Crossing]) -> Lines {
  var tallies = Map<Int, RangeTally>()
  for crossing in crossings {
    weight = (F64(crossing.angle) / 10.0).to_radians().sin().powi(2)
    for leg in [crossing.first, crossing.second] {
      edit tally = tallies.get_or_insert(leg.index, RangeTally { leg })
      tally.weighted_ranges += weight * leg.range
      tally.weights += weight
    }
  }

  Map.of_pairs(tallies.map((index, tally) => (index, tally.line())))
}

type RangeTally { leg: Leg, weighted_ranges: F64 = 0.0, weights: F64 = 0.0 }

fn RangeTally.line(self) -> Line {
  Line {
    station: @leg.sighting.station,
    direction: EastNorth.toward(@leg.sighting.bearing),
    range: @weighted_ranges / @weights,
  }
}

fn line_of(leg: Leg, lines: Lines) -> Line {
  lines.get(leg.index) else panic("every leg has a line")
}

// A crossing counts for more the squarer it is, and the nearer its stations are.
fn weight_of(first: Line, second: Line) -> F64 {
  (cross(first.direction, second.direction) / (first.range * second.range)).powi(2)
}

fn mean_point(crossings: [Crossing], lines: Lines) -> EastNorth {
  // Summing offsets from one crossing keeps a grid's large coordinates from costing precision.
  anchor = crossings[0].point
  var offsets = zero, weights = 0.0
  for crossing in crossings {
    weight = weight_of(line_of(crossing.first, lines), line_of(crossing.second, lines))
    offsets += (crossing.point - anchor) * weight
    weights += weight
  }

  anchor + offsets / weights
}

// The bearing error, in radians, that's shown by how far the lines miss the position.
fn scatter(lines: Lines, position: EastNorth) -> F64 {
  // Two lines always meet, so they show nothing.
  if lines.size <= 2 { return 0.0 }

  var squares = 0.0
  for _, line in lines {
    squares += (cross(line.direction, position - line.station) / line.range).powi(2)
  }

  (squares / F64(lines.size - 2)).sqrt()
}

// For each line, how far the position moves for each radian that its bearing turns. Turning a line
// slides each of its crossings along the other line, and the shallower the crossing, the further.
fn sensitivities(crossings: [Crossing], lines: Lines) -> List<EastNorth> {
  var slides = Map<Int, EastNorth>(), weights = 0.0
  for crossing in crossings {
    first = line_of(crossing.first, lines)
    second = line_of(crossing.second, lines)
    weight = weight_of(first, second)
    slides.get_or_insert(crossing.first.index, zero) += slide(first, second) * weight
    slides.get_or_insert(crossing.second.index, zero) += slide(second, first) * weight
    weights += weight
  }

  slides.map((_, total) => total / weights)
}

fn slide(turning: Line, other: Line) -> EastNorth {
  other.direction * (turning.range / cross(turning.direction, other.direction))
}
