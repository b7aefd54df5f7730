// Sightings for the other tests to use.
import ./compass { Bearing }
import ./plane { EastNorth }
import ./screening { Sighting }

pub const noon = Moment.from_seconds(1_799_323_200)
pub const animal = EastNorth { east: 512_300.0, north: 5_204_100.0 }

// A sighting that points right at the animal.
pub fn aimed(tenths: Int, range: F64 = 1000.0, age: Duration = 0s) -> Sighting {
  bearing = Bearing.wrap(tenths)
  Sighting { station: animal - EastNorth.toward(bearing) * range, bearing, taken: noon - age }
}

// A sighting as it would stand in a log.
pub fn logged(east: F64, north: F64, tenths: Int, age: Duration = 0s) -> Sighting {
  Sighting { station: EastNorth { east, north }, bearing: Bearing.wrap(tenths), taken: noon - age }
}

// The same sighting, with its antenna turned away by some tenths.
pub fn turned(sighting: Sighting, tenths: Int) -> Sighting {
  Sighting { ..sighting, bearing: sighting.bearing.adjusted(tenths) }
}
