// The sightings, settings and helpers that the tests share, both here and beside each module.
import bearings {
  Bearing, BearingError, Crossing, EastNorth, Ellipse, Fix, Settings, Sighting, locate,
}
import random

pub const noon = Moment.from_seconds(1_799_323_200)
pub const animal = EastNorth { east: 512_300.0, north: 5_204_100.0 }

pub const unchecked = Settings { window: 10m, bearing_error: 20 }
pub const checked = Settings { ..unchecked, tolerance: 60 }

// In the worked cases, the animal is at the origin instead. E and X bounced, and should have been
// 900 and 450.
pub const a = logged(0.0, -1000.0, 0)
pub const b = logged(1000.0, 0.0, 2700)
pub const c = logged(-1000.0, 1000.0, 1350)
pub const d = logged(0.0, 1000.0, 1800)
pub const e = logged(-1000.0, 0.0, 600)
pub const x = logged(-1000.0, -1000.0, 850)
pub const beside_a = logged(5.0, -1000.0, 0)

// A sighting that points right at the animal.
pub fn aimed(tenths: Int, range: F64 = 1000.0, age: Duration = 0s) -> Sighting {
  bearing = Bearing.wrap(tenths)
  Sighting { station: animal - EastNorth.toward(bearing) * range, bearing, taken: noon - age }
}

// A sighting as it would stand in a log.
pub fn logged(east: F64, north: F64, tenths: Int, age: Duration = 0s) -> Sighting {
  Sighting { station: EastNorth { east, north }, bearing: Bearing.wrap(tenths), taken: noon - age }
}

// The same sighting, with its antenna turned away by some tenths.
pub fn turned(sighting: Sighting, tenths: Int) -> Sighting {
  Sighting { ..sighting, bearing: sighting.bearing.adjusted(tenths) }
}

// The same sightings, each with a normal error of this deviation.
pub fn noisy(stations: [Sighting], error: Int, edit rng: random.Rng) -> List<Sighting> {
  stations.map(sighting => {
    turned(sighting, (rng.normal() * F64(error)).round().to_int() else panic("it's finite"))
  })
}

// This isn't the package's own conversion, so that a slip there can't hide in the tests too.
pub fn radians_of(tenths: Int) -> F64 { (F64(tenths) / 10.0).to_radians() }

// The offset is from the ellipse's center.
pub fn is_inside(offset: EastNorth, ellipse: Ellipse) -> Bool {
  radians = radians_of(ellipse.orientation.tenths)
  along = offset.east * radians.sin() + offset.north * radians.cos()
  across = offset.east * radians.cos() - offset.north * radians.sin()
  (along / ellipse.semi_major).hypot(across / ellipse.semi_minor) <= 1.0
}

pub fn is_at(fix: Fix, east: F64, north: F64) -> Bool {
  fix.position.east.is_near(east, 0.05) and fix.position.north.is_near(north, 0.05)
}

pub fn has_axes(fix: Fix, semi_major: F64, semi_minor: F64) -> Bool {
  fix.ellipse.semi_major.is_near(semi_major, 0.05)
    and fix.ellipse.semi_minor.is_near(semi_minor, 0.05)
}

// The indexes of each crossing's two sightings.
pub fn pairs(crossings: [Crossing]) -> List<(Int, Int)> {
  crossings.map(crossing => (Int(crossing.first.index), Int(crossing.second.index)))
}

// How many of so many fixes hold the animal, when the bearings are as noisy as they're said to be.
// Noise that leaves no fix fails the test, unless it asks for that to be drawn again.
pub fn hits(
  sightings: [Sighting],
  bearing_error: BearingError,
  out_of: Int,
  redraws_no_fix: Bool = false,
) -> Int {
  settings = Settings { ..unchecked, bearing_error }
  var rng = random.new(1), fixes = 0, total = 0
  while fixes < out_of {
    fix = locate(noisy(sightings, bearing_error, edit rng), noon, settings) catch problem {
      if redraws_no_fix { continue }
      fail problem
    }

    fixes += 1
    if is_inside(animal - fix.position, fix.ellipse) { total += 1 }
  }

  total
}
