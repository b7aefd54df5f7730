// Compares two fixes.
part of bearings

// A refused station may be NaN, so a fix that was compared part by part might not equal itself.
Fix is Equal {
  fn equals(self, other: Fix) -> Bool {
    @position == other.position
      and @ellipse == other.ellipse
      and @crossings == other.crossings
      and @refusals == other.refusals
      and @waiver == other.waiver
      and @verdict == other.verdict
      and @time == other.time
      and is_same_list(@sightings, other.sightings)
      and @settings == other.settings
  }
}

fn is_same_list(a: [Sighting], b: [Sighting]) -> Bool {
  if a.size != b.size { return false }
  for i, sighting in a {
    is_same = is_same_coordinate(sighting.station.east, b[i].station.east)
      and is_same_coordinate(sighting.station.north, b[i].station.north)
      and sighting.bearing == b[i].bearing
      and sighting.taken == b[i].taken
    if not is_same { return false }
  }

  true
}

fn is_same_coordinate(a: F64, b: F64) -> Bool { a == b or (a.is_nan() and b.is_nan()) }
