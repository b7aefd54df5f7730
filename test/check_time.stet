// Times the check on the lists that give it the most work.
import bearings { Bearing, EastNorth, Settings, Sighting, Verdict }
import random

const settings = Settings { window: 10m, bearing_error: 20, tolerance: 60 }
const animal = EastNorth { east: 512_300.0, north: 5_204_100.0 }

fn aimed(tenths: Int, error: Int = 0) -> Sighting {
  bearing = Bearing.wrap(tenths)
  Sighting {
    station: animal - EastNorth.toward(bearing) * 1000.0,
    bearing: bearing.adjusted(error),
    taken: Moment.epoch(),
  }
}

fn is_in_time(title: Str, sightings: [Sighting], verdict: Verdict, limit: Duration) -> Bool {
  start = Clock.monotonic()
  fix = bearings.locate(sightings, Moment.epoch(), settings)
  took = Clock.monotonic() - start
  Console.print("{title}: {fix.verdict} in {took}")
  fix.verdict == verdict and took < limit
}

fn main() -> u8 {
  // No way leaves out just one, so all 780 pairs are tried.
  forty = List.filled_by(40, i => aimed(i * 90, if i % 25 == 0 { 200 } else { 0 }))
  stale = Sighting { ..aimed(0), taken: Moment.epoch() - 1h }

  // There are no three stations to find, so the search for them runs to its end.
  var rng = random.new(7)
  two_spots = List.filled_by(2000, i => {
    sighting = aimed(i % 2 * 900)
    wander = EastNorth { east: rng.float(), north: rng.float() } * 14.0
    Sighting { ..sighting, station: sighting.station + wander }
  })

  passed = [
    is_in_time("40 with two bounces", forty, :corrected, 1s),
    is_in_time(
      "The same after 100,000 stale ones",
      List.filled(100_000, stale) + forty,
      :corrected,
      1s,
    ),
    is_in_time("2,000 from two spots", two_spots, :unconfirmed, 10s),
  ]

  if passed.has(false) { 1 } else { 0 }
}
