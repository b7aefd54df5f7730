// Works out how much to stretch the ellipse for a station that's near the animal.
//
// A far bearing that errs toward that station crosses behind it and is refused, while one that errs
// the other way is kept. So the crossings that are left push the position away from the station,
// along its line. More bearings don't average that out, but they do shrink the ellipse.
import ./ellipse
import ./lines { Line, Lines, line_of, slide }
import ./plane { EastNorth, dot }
import ./screening { Crossing, Leg }

// One station is far, and another is near, if their distances pass two tests. The first is from the
// position. Its ratio is low, since a push leaves the near station looking farther than it is.
const far_ratio_from_position = 2.0

// The second is from where the animal may really be, which is the position with the push taken off.
const far_ratio_from_animal = 6.0

// A line has to cross this many far ones before the ellipse can shrink enough for a push to matter.
const least_far_crossings = 5

// The share of its own reach that the ellipse keeps beyond the pushes, for the ordinary errors that
// come on top of them. With none, it holds the animal less than 90 times in 100. With all of it,
// even the least push would stretch it, and many bearings could leave it longer than one does.
const kept_reach = 0.5

// How far a line's crossings with far ones may have pushed the position along it, in meters.
type Push { crossings: Int = 0, meters: F64 = 0.0 }

// For each line that crosses many far ones, how far they may have pushed the position along it. The
// weights are the crossings' weights in the position, and the error is a bearing's, in radians.
pub fn pushes(
  crossings: [Crossing],
  weights: [F64],
  lines: Lines,
  position: EastNorth,
  error: F64,
) -> List<EastNorth> {
  var by_line = Map<Int, Push>()
  for i, crossing in crossings {
    for (near, far) in [(crossing.first, crossing.second), (crossing.second, crossing.first)] {
      if not is_far_from_position(near, far, position) { continue }
      meters = push_of(line_of(near, lines), line_of(far, lines), position, error) else continue
      edit push = by_line.get_or_insert(near.index, Push {})
      push.crossings += 1
      push.meters += meters * weights[i]
    }
  }

  by_line.retain((_, push) => push.crossings >= least_far_crossings)
  total_weight = weights.sum()
  by_line.map((index, push) => lines[index].direction * (push.meters / total_weight))
}

// This is asked twice of every crossing, so it compares squares and takes no roots.
fn is_far_from_position(near: Leg, far: Leg, position: EastNorth) -> Bool {
  to_near = near.sighting.station - position
  to_far = far.sighting.station - position
  far_ratio_from_position.powi(2) * dot(to_near, to_near) < dot(to_far, to_far)
}

// How far such crossings may lie beyond the animal on average, as seen from the near station. It's
// none if the animal is well away from that station even so.
fn push_of(near: Line, far: Line, position: EastNorth, error: F64) -> F64? {
  near_distance = (position - near.station).length()
  far_distance = (position - far.station).length()

  // The far bearing's error moves the crossing this much, or more if it's toward a near station
  // that stands beyond the position. The ratio is squared because it counts twice there. The far
  // line is longer by that ratio, and the sine of its crossing angle is smaller by it.
  beyond = max((near.station - far.station).length() / far_distance, 1.0)
  wander = slide(far, near).length() * error * beyond.powi(2)

  // Cutting one tail off a normal scatter moves its mean, by an amount that fades like the normal
  // curve as the cut gets farther away. These factors err on the large side, and are from
  // simulation.
  push = 1.25 * wander * (-0.4 * (near_distance / wander).powi(2)).exp()
  if (near_distance - push) * far_ratio_from_animal < far_distance { push } else { none }
}

// The shift to add to an ellipse's own, so that it reaches past the pushes by its kept reach.
// There's none if it does already, so a small push leaves the ellipse just as it was.
pub fn extra_shift(shifts: [EastNorth], pushed: [EastNorth]) -> EastNorth? {
  if pushed.is_empty() { return none }

  // Pushes from opposite sides can't be relied on to cancel, so their lengths are added.
  axis = EastNorth.toward(ellipse.from_errors(pushed).orientation)
  deviation = shifts.sum(shift => dot(axis, shift).powi(2)).sqrt()
  wanted = pushed.sum(push => push.length()) / ellipse.deviations + deviation * kept_reach
  if wanted > deviation { axis * (wanted.powi(2) - deviation.powi(2)).sqrt() } else { none }
}
