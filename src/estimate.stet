// Works out a position from crossings. It's given nothing else, so what screening refused can't
// sway the answer.
//
// The position is a weighted mean of the crossings. With these weights it equals the weighted
// least-squares fit to the lines when no pair was refused. Fitting the lines directly would be
// shorter, but would quietly bring each shallow pair back in.
import ./plane { EastNorth, cross }
import ./screening { Crossing, Leg }

const zero = EastNorth { east: 0.0, north: 0.0 }

// A sighting that's in some crossing. Its range stands for the distance to the animal. An error in
// the bearing moves the line sideways in proportion to that.
type Line { station: EastNorth, direction: EastNorth, range: F64 }

// The key is the sighting's index.
type Lines = Map<Int, Line>

pub fn position(crossings: [Crossing]) -> EastNorth {
  require not crossings.is_empty()

  mean_point(crossings, lines_of(crossings))
}

// A line's range is the mean over its crossings, favoring the square ones. If each crossing used
// its own ranges, a stray one that fell near a station would outweigh all the others.
fn lines_of(crossings: [Crossing]) -> Lines {
  var tallies = Map<Int, RangeTally>()
  for crossing in crossings {
    weight = (F64(crossing.angle) / 10.0).to_radians().sin().powi(2)
    for leg in [crossing.first, crossing.second] {
      edit tally = tallies.get_or_insert(leg.index, RangeTally { leg })
      tally.weighted_ranges += weight * leg.range
      tally.weights += weight
    }
  }

  Map.of_pairs(tallies.map((index, tally) => (index, tally.line())))
}

type RangeTally { leg: Leg, weighted_ranges: F64 = 0.0, weights: F64 = 0.0 }

fn RangeTally.line(self) -> Line {
  Line {
    station: @leg.sighting.station,
    direction: EastNorth.toward(@leg.sighting.bearing),
    range: @weighted_ranges / @weights,
  }
}

fn line_of(leg: Leg, lines: Lines) -> Line {
  lines.get(leg.index) else panic("every leg has a line")
}

// A crossing counts for more the squarer it is, and the nearer its stations are.
fn weight_of(first: Line, second: Line) -> F64 {
  (cross(first.direction, second.direction) / (first.range * second.range)).powi(2)
}

fn mean_point(crossings: [Crossing], lines: Lines) -> EastNorth {
  // Summing offsets from one crossing keeps a grid's large coordinates from costing precision.
  anchor = crossings[0].point
  var offsets = zero, weights = 0.0
  for crossing in crossings {
    weight = weight_of(line_of(crossing.first, lines), line_of(crossing.second, lines))
    offsets += (crossing.point - anchor) * weight
    weights += weight
  }

  anchor + offsets / weights
}
