// The sightings that are in some crossing, as lines that stand around a rough position.
import ./plane { EastNorth, cross }
import ./screening { Crossing, Leg, Sighting }

// The uncertainty is the root mean square of the crossings' distances from the center, in meters.
pub data RoughPosition { center: EastNorth, uncertainty: F64 }

pub data Line {
  station: EastNorth,
  direction: EastNorth,
  // This stands for the distance to the animal. An error in the bearing moves the line sideways in
  // proportion to it.
  range: F64,
  // The offset from the station to the rough position, divided by the range.
  view: EastNorth,
}

// The key is the sighting's index.
pub type Lines = Map<Int, Line>

pub fn lines_of(crossings: [Crossing], rough: RoughPosition) -> Lines {
  var lines = Lines()
  for crossing in crossings {
    for leg in [crossing.first, crossing.second] {
      if not lines.has(leg.index) { lines[leg.index] = Line(leg.sighting, rough) }
    }
  }

  lines
}

fn Line.new(sighting: Sighting, rough: RoughPosition) -> Line {
  offset = rough.center - sighting.station

  // The center may fall right on a station, but it's only known to within its uncertainty.
  range = max(offset.length(), rough.uncertainty)
  Line {
    station: sighting.station,
    direction: EastNorth.toward(sighting.bearing),
    range,
    view: offset / range,
  }
}

pub fn line_of(leg: Leg, lines: Lines) -> Line {
  lines.get(leg.index) else panic("every leg has a line")
}

// How far two lines' crossing slides along the other line for each radian that one of them turns.
// The shallower the crossing, the further.
pub fn slide(turning: Line, other: Line) -> EastNorth {
  other.direction * (turning.range / cross(turning.direction, other.direction))
}
