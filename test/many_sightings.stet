// Fixes an animal from 2,000 noisy sightings, which make about two million pairs. Then it
// gets the same fix by following up the first 1,000.
import bearings { Bearing, EastNorth, Settings, Sighting }
import random

const count = 2000
const settings = Settings { window: 10m, bearing_error: 20 }
const animal = EastNorth { east: 512_300.0, north: 5_204_100.0 }

fn main() -> u8 {
  var rng = random.new(7), sightings = List<Sighting>()
  for _ in 0..count {
    bearing = Bearing.wrap(rng.below(3600))
    station = animal - EastNorth.toward(bearing) * F64(rng.between(500, 3000))
    error = (rng.normal() * 20.0).round().to_int() else panic("it's finite")
    sightings.push(Sighting { station, bearing: bearing.adjusted(error), taken: Moment.epoch() })
  }

  fix = bearings.locate(sightings, Moment.epoch(), settings)
  miss = (fix.position - animal).length()
  Console.print("{fix.crossings.size} crossings, {fix.refusals.size} refusals")
  Console.print("missed by {miss} m, with a semi-major axis of {fix.ellipse.semi_major} m")

  first = bearings.locate(sightings[..count / 2], Moment.epoch() + 1m, settings)
  is_same = first.follow_up(sightings[count / 2..], Moment.epoch()) == fix
  Console.print("the follow-up is the same: {is_same}")

  has_every_pair = fix.crossings.size + fix.refusals.size == count * (count - 1) / 2
  if has_every_pair and is_same and miss < fix.ellipse.semi_major < 5.0 { 0 } else { 1 }
}
