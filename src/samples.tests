// Sightings and helpers for the other tests to use.
import random
import ./compass { Bearing }
import ./ellipse { Ellipse }
import ./plane { EastNorth }
import ./screening { Sighting }

pub const noon = Moment.from_seconds(1_799_323_200)
pub const animal = EastNorth { east: 512_300.0, north: 5_204_100.0 }

// A sighting that points right at the animal.
pub fn aimed(tenths: Int, range: F64 = 1000.0, age: Duration = 0s) -> Sighting {
  bearing = Bearing.wrap(tenths)
  Sighting { station: animal - EastNorth.toward(bearing) * range, bearing, taken: noon - age }
}

// A sighting as it would stand in a log.
pub fn logged(east: F64, north: F64, tenths: Int, age: Duration = 0s) -> Sighting {
  Sighting { station: EastNorth { east, north }, bearing: Bearing.wrap(tenths), taken: noon - age }
}

// The same sighting, with its antenna turned away by some tenths.
pub fn turned(sighting: Sighting, tenths: Int) -> Sighting {
  Sighting { ..sighting, bearing: sighting.bearing.adjusted(tenths) }
}

// The same sightings, each with a normal error of this deviation.
pub fn noisy(stations: [Sighting], error: Int, edit rng: random.Rng) -> List<Sighting> {
  stations.map(sighting => {
    turned(sighting, (rng.normal() * F64(error)).round().to_int() else panic("it's finite"))
  })
}

// The offset is from the ellipse's center.
pub fn is_inside(offset: EastNorth, ellipse: Ellipse) -> Bool {
  radians = (F64(ellipse.orientation.tenths) / 10.0).to_radians()
  along = offset.east * radians.sin() + offset.north * radians.cos()
  across = offset.east * radians.cos() - offset.north * radians.sin()
  (along / ellipse.semi_major).hypot(across / ellipse.semi_minor) <= 1.0
}
