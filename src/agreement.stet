// The two things that a check asks: whether a sighting fits a position, and whether the crossings
// come from enough places for a bounce to show.
import bitset { BitSet }
import ./plane { EastNorth }
import ./screening { Crossing, Miss, Sighting }

// A position has been rounded on the way, so a fit allows this much more, in meters or in tenths.
// Without the margin, rounding would decide about a sighting that's right on a limit.
const margin = 1e-6

// How far a bearing may point from a position and still fit it, in tenths of a degree.
pub type Tolerance = Int where 1 <= it <= 900

// A station that's right by the position could hear the collar from any direction.
pub fn fits(
  sighting: Sighting,
  position: EastNorth,
  tolerance: Tolerance,
  least_separation: Int,
) -> Bool {
  offset = position - sighting.station
  plane.tenths_between(sighting.bearing, offset) <= F64(tolerance) + margin
    or offset.length() <= F64(least_separation) + margin
}

// How far the sighting points from the position, to the nearest tenth.
pub fn miss(sighting: Sighting, position: EastNorth) -> Miss {
  tenths = plane.tenths_between(sighting.bearing, position - sighting.station)
  tenths.round().to_int(0, 1800) else panic("the position is finite")
}

// True if the crossings use three different stations, each far enough from the other two.
pub fn is_spread(crossings: [Crossing], least_separation: Int) -> Bool {
  stations = stations_of(crossings)

  // For each station, the earlier ones that are apart from it. Trying every three in turn would
  // take many seconds over a long log from two spots.
  var earlier_apart = List<BitSet>()
  for i, station in stations {
    var apart = BitSet()
    for j in 0..i {
      if not are_apart(stations[j], station, least_separation) { continue }
      if earlier_apart[j].has_any(apart) { return true }
      apart.add(j)
    }

    earlier_apart.push(apart)
  }

  false
}

fn are_apart(a: EastNorth, b: EastNorth, least_separation: Int) -> Bool {
  a != b and (b - a).length() >= F64(least_separation)
}

// The station of each sighting that's in some crossing.
fn stations_of(crossings: [Crossing]) -> List<EastNorth> {
  var seen = BitSet(), stations = List<EastNorth>()
  for crossing in crossings {
    if seen.add(crossing.first.index) { stations.push(crossing.first.sighting.station) }
    if seen.add(crossing.second.index) { stations.push(crossing.second.sighting.station) }
  }

  stations
}
