// Works out a position and its error from crossings. It's given no other sightings, so what
// screening refused can't sway the answer.
//
// The position is a weighted mean of the crossings. With these weights it's close to the weighted
// least-squares fit to the lines when no pair was refused. Fitting the lines directly would be
// shorter, but would quietly bring each shallow pair back in.
//
// The weights go by how the stations stand around a rough position that all the crossings share. A
// crossing mustn't be weighed by its own ranges and angle alone, since a bearing's error changes
// those too. A stray crossing beside a station would outweigh all the others, and the errors that
// bring a crossing nearer would count for more than those that push it away.
//
// Beside a near station the mean is lopsided. A far bearing that errs toward that station crosses
// behind it and is refused, while one that errs the other way is kept. More bearings don't average
// that out, so the ellipse is stretched to allow for it.
import ./compass
import ./ellipse { Ellipse }
import ./plane { EastNorth, cross, dot }
import ./screening { Crossing, Leg, Sighting }

const zero = EastNorth { east: 0.0, north: 0.0 }

// The sine of a tenth of a degree, which is the least angle that two bearings can tell apart.
const least_sine = compass.to_radians(1).sin()

// A station is near the animal if one that it crosses may be more than this many times as far away.
const far_ratio = 6.0

// A line has to cross this many far ones before the ellipse can shrink enough for a push to matter.
const least_far_crossings = 5

// A sighting that's in some crossing.
type Line {
  station: EastNorth,
  direction: EastNorth,
  // This stands for the distance to the animal. An error in the bearing moves the line sideways in
  // proportion to it.
  range: F64,
  // The offset from the station to the rough position, divided by the range.
  view: EastNorth,
}

// The key is the sighting's index.
type Lines = Map<Int, Line>

// The spread is the root mean square of the crossings' distances from the center, in meters.
type RoughPosition { center: EastNorth, spread: F64 }

// How far a line's crossings with far ones may have pushed the position along it, in meters.
type Push { crossings: Int = 0, meters: F64 = 0.0 }

// The standard deviation of one bearing, in tenths of a degree.
pub type BearingError = Int where it >= 1

pub data Estimate { position: EastNorth, ellipse: Ellipse }

pub fn from_crossings(crossings: [Crossing], bearing_error: BearingError) -> Estimate {
  require not crossings.is_empty()

  // One round is enough. With more, a stray crossing could draw the position in to its station.
  lines = lines_of(crossings, rough_position(crossings))
  weights = crossings.map(crossing => {
    weight_of(line_of(crossing.first, lines), line_of(crossing.second, lines))
  })

  position = mean_point(crossings, weights)

  // A few bearings often agree by luck, so their scatter may widen the ellipse but never shrink it.
  stated_error = compass.to_radians(bearing_error)
  error = max(stated_error, scatter(lines, position))
  var shifts = sensitivities(crossings, weights, lines).map(sensitivity => sensitivity * error)
  pushed = pushes(crossings, weights, lines, position, stated_error)
  if stretch(shifts, pushed) is some(shift) { shifts.push(shift) }

  Estimate { position, ellipse: ellipse.from_errors(shifts) }
}

fn rough_position(crossings: [Crossing]) -> RoughPosition {
  // A crossing counts for less if it's more remote than usual, but for no more if it's nearer.
  usual = usual_remoteness(crossings)
  weights = crossings.map(crossing => {
    squareness(crossing) / max(remoteness(crossing), usual).powi(2)
  })

  center = mean_point(crossings, weights)
  var squares = 0.0
  for i, crossing in crossings {
    squares += weights[i] * (crossing.point - center).length().powi(2)
  }

  RoughPosition { center, spread: (squares / weights.sum()).sqrt() }
}

fn squareness(crossing: Crossing) -> F64 { compass.to_radians(crossing.angle).sin().powi(2) }

fn remoteness(crossing: Crossing) -> F64 { crossing.first.range * crossing.second.range }

// The median remoteness, by number or by squareness, whichever is the greater. Strays beside a
// station may be one square crossing from an echo, or many narrow ones from repeated bearings.
fn usual_remoteness(crossings: [Crossing]) -> F64 {
  var ranked = crossings.map(crossing => (remoteness(crossing), squareness(crossing)))
  ranked.sort_by(entry => entry.0)

  half = ranked.sum(entry => entry.1) / 2.0
  var passed = 0.0
  for rank, entry in ranked {
    passed += entry.1
    if rank >= ranked.size / 2 and passed > half { return entry.0 }
  }

  panic("the last crossing is past both medians")
}

fn lines_of(crossings: [Crossing], rough: RoughPosition) -> Lines {
  var lines = Lines()
  for crossing in crossings {
    for leg in [crossing.first, crossing.second] {
      if not lines.has(leg.index) { lines[leg.index] = Line(leg.sighting, rough) }
    }
  }

  lines
}

fn Line.new(sighting: Sighting, rough: RoughPosition) -> Line {
  offset = rough.center - sighting.station

  // The center may fall right on a station, but it's only known to within the spread.
  range = max(offset.length(), rough.spread)
  Line {
    station: sighting.station,
    direction: EastNorth.toward(sighting.bearing),
    range,
    view: offset / range,
  }
}

fn line_of(leg: Leg, lines: Lines) -> Line {
  lines.get(leg.index) else panic("every leg has a line")
}

// A crossing counts for more the nearer its stations are, and the squarer it both is and should be.
// Two stations that stand together should give parallel lines, so theirs counts for almost nothing.
fn weight_of(first: Line, second: Line) -> F64 {
  measured = cross(first.direction, second.direction).abs()

  // The rough position may be in line with all the stations, and the weights can't all be zero.
  expected = max(cross(first.view, second.view).abs(), least_sine)
  measured * expected / (first.range * second.range).powi(2)
}

fn mean_point(crossings: [Crossing], weights: [F64]) -> EastNorth {
  // Summing offsets from one crossing keeps a grid's large coordinates from costing precision.
  anchor = crossings[0].point
  var offsets = zero
  for i, crossing in crossings { offsets += (crossing.point - anchor) * weights[i] }

  anchor + offsets / weights.sum()
}

// The bearing error, in radians, that's shown by how far the lines miss the position.
fn scatter(lines: Lines, position: EastNorth) -> F64 {
  // Two lines always meet, so they show nothing.
  if lines.size <= 2 { return 0.0 }

  var squares = 0.0
  for _, line in lines {
    squares += (cross(line.direction, position - line.station) / line.range).powi(2)
  }

  (squares / F64(lines.size - 2)).sqrt()
}

// For each line, how far the position moves for each radian that its bearing turns. Turning a line
// slides each of its crossings along the other line, and the shallower the crossing, the further.
fn sensitivities(crossings: [Crossing], weights: [F64], lines: Lines) -> List<EastNorth> {
  var slides = Map<Int, EastNorth>()
  for i, crossing in crossings {
    first = line_of(crossing.first, lines)
    second = line_of(crossing.second, lines)
    slides.get_or_insert(crossing.first.index, zero) += slide(first, second) * weights[i]
    slides.get_or_insert(crossing.second.index, zero) += slide(second, first) * weights[i]
  }

  total_weight = weights.sum()
  slides.map((_, total) => total / total_weight)
}

fn slide(turning: Line, other: Line) -> EastNorth {
  other.direction * (turning.range / cross(turning.direction, other.direction))
}

// For each line that crosses many far ones, how far they may have pushed the position along it.
fn pushes(
  crossings: [Crossing],
  weights: [F64],
  lines: Lines,
  position: EastNorth,
  error: F64,
) -> List<EastNorth> {
  var by_line = Map<Int, Push>()
  for i, crossing in crossings {
    for (near, far) in [(crossing.first, crossing.second), (crossing.second, crossing.first)] {
      if not is_much_nearer(near, far, position) { continue }
      meters = push_of(line_of(near, lines), line_of(far, lines), position, error) else continue
      edit push = by_line.get_or_insert(near.index, Push {})
      push.crossings += 1
      push.meters += meters * weights[i]
    }
  }

  by_line.retain((_, push) => push.crossings >= least_far_crossings)
  total_weight = weights.sum()
  by_line.map((index, push) => lines[index].direction * (push.meters / total_weight))
}

// True if one station is less than half as far from the position as the other.
fn is_much_nearer(near: Leg, far: Leg, position: EastNorth) -> Bool {
  to_near = near.sighting.station - position
  to_far = far.sighting.station - position
  4.0 * dot(to_near, to_near) < dot(to_far, to_far)
}

// How far such crossings may lie beyond the animal on average, as seen from the near station. It's
// none if the animal is well away from that station even so.
fn push_of(near: Line, far: Line, position: EastNorth, error: F64) -> F64? {
  near_distance = (position - near.station).length()
  far_distance = (position - far.station).length()

  // The far bearing's error moves the crossing this much, or more if it's toward a near station
  // that stands beyond the position.
  beyond = max((near.station - far.station).length() / far_distance, 1.0)
  wander = slide(far, near).length() * error * beyond.powi(2)

  // Cutting one tail off a normal scatter moves its mean, by an amount that fades like the normal
  // curve as the cut gets farther away. These factors err on the large side, and are from
  // simulation.
  push = 1.25 * wander * (-0.4 * (near_distance / wander).powi(2)).exp()
  if (near_distance - push) * far_ratio < far_distance { push } else { none }
}

// The further shift that makes the ellipse reach past the pushes by half as far as it did reach.
// There's none if it does already, so a small push leaves the ellipse just as it was.
fn stretch(shifts: [EastNorth], pushed: [EastNorth]) -> EastNorth? {
  if pushed.is_empty() { return none }

  // Pushes from opposite sides can't be relied on to cancel, so their lengths are added.
  axis = EastNorth.toward(ellipse.from_errors(pushed).orientation)
  deviation = shifts.sum(shift => dot(axis, shift).powi(2)).sqrt()
  wanted = pushed.sum(push => push.length()) / ellipse.deviations + deviation / 2.0
  if wanted > deviation { axis * (wanted.powi(2) - deviation.powi(2)).sqrt() } else { none }
}
