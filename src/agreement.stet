// The two things that a check asks: whether a sighting fits a position, and whether the crossings
// come from enough places for a bounce to show.
import bitset { BitSet }
import ./plane { EastNorth }
import ./screening { Crossing, Miss, Sighting }

// A position has been rounded on the way, so a fit allows this much more, in meters or in tenths.
// Without the margin, rounding would decide about a sighting that's right on a limit.
const margin = 1e-6

// How far a bearing may point from a position and still fit it, in tenths of a degree.
pub type Tolerance = Int where 1 <= it <= 900

// A station that's right by the position could hear the collar from any direction.
pub fn fits(
  sighting: Sighting,
  position: EastNorth,
  tolerance: Tolerance,
  least_separation: Int,
) -> Bool {
  offset = position - sighting.station
  plane.tenths_between(sighting.bearing, offset) <= F64(tolerance) + margin
    or offset.length() <= F64(least_separation) + margin
}

// How far the sighting points from the position, to the nearest tenth.
pub fn miss(sighting: Sighting, position: EastNorth) -> Miss {
  tenths = plane.tenths_between(sighting.bearing, position - sighting.station)
  tenths.round().to_int(0, 1800) else panic("the position is finite")
}

// True if the crossings use three different stations, each far enough from the other two.
pub fn is_spread(crossings: [Crossing], least_separation: Int) -> Bool {
  claim if result { has_three_stations(crossings, least_separation) }

  stations = stations_of(crossings)

  // For each station, the earlier ones that are apart from it. Trying every three in turn would
  // take many seconds over a long log from two spots.
  var earlier_apart = List<BitSet>()
  for i, station in stations {
    invariant earlier_apart.size == i
    invariant every k, set in earlier_apart { is_apart_from(set, stations, k, least_separation) }

    var apart = BitSet()
    for j in 0..i {
      invariant is_apart_from(apart, stations, i, least_separation)

      if not are_apart(stations[j], station, least_separation) { continue }
      if earlier_apart[j].has_any(apart) { return true }
      apart.add(j)
    }

    earlier_apart.push(apart)
  }

  false
}

pub fn are_apart(a: EastNorth, b: EastNorth, least_separation: Int) -> Bool {
  a != b and (b - a).length() >= F64(least_separation)
}

// The station of each sighting that's in some crossing.
fn stations_of(crossings: [Crossing]) -> List<EastNorth> {
  claim every station in result { is_used(station, crossings) }

  var seen = BitSet(), stations = List<EastNorth>()
  for crossing in crossings {
    if seen.add(crossing.first.index) { stations.push(crossing.first.sighting.station) }
    if seen.add(crossing.second.index) { stations.push(crossing.second.sighting.station) }
  }

  stations
}

spec fn is_used(station: EastNorth, crossings: [Crossing]) -> Bool {
  any crossing in crossings {
    identical(station, crossing.first.sighting.station)
      or identical(station, crossing.second.sighting.station)
  }
}

spec fn is_two_places(a: EastNorth, b: EastNorth, least_separation: Int) -> Bool {
  a != b and (b - a).length() >= F64(least_separation)
}

pub spec fn has_three_stations(crossings: [Crossing], least_separation: Int) -> Bool {
  any a: EastNorth {
    any b: EastNorth {
      any c: EastNorth {
        is_used(a, crossings)
          and is_used(b, crossings)
          and is_used(c, crossings)
          and is_two_places(a, b, least_separation)
          and is_two_places(a, c, least_separation)
          and is_two_places(b, c, least_separation)
      }
    }
  }
}

// The set only has the indexes of earlier stations that are apart from the one at `i`.
spec fn is_apart_from(set: BitSet, stations: [EastNorth], i: Int, least_separation: Int) -> Bool {
  every j: Int {
    if set.has(j) {
      0 <= j < i < stations.size and is_two_places(stations[j], stations[i], least_separation)
    }
  }
}
