import ./samples { aimed, animal, noon, turned }
import ./screening { Rules, Sighting, screen }

fn crossings_of(sightings: [Sighting]) -> List<Crossing> {
  screen(sightings, Rules { at: noon, window: 10m }).crossings
}

// The textbook fit, by its normal equations: the point that's nearest to all the lines, where each
// line's distance is divided by its station's true range.
fn least_squares(sightings: [Sighting]) -> EastNorth {
  var ee = 0.0, en = 0.0, nn = 0.0, e = 0.0, n = 0.0
  for sighting in sightings {
    radians = (F64(sighting.bearing.tenths) / 10.0).to_radians()
    station = sighting.station - animal
    a = radians.cos() / station.length()
    b = -radians.sin() / station.length()
    c = a * station.east + b * station.north
    ee += a * a
    en += a * b
    nn += b * b
    e += a * c
    n += b * c
  }

  animal + EastNorth { east: nn * e - en * n, north: ee * n - en * e } / (ee * nn - en * en)
}

type Slip = Int where -5 <= it <= 5

test "with no pair refused, the position is the least-squares fit" (start: u16, slips: [Slip; 4]) {
  sightings = [
    turned(aimed(Int(start), 600.0), slips[0]),
    turned(aimed(Int(start) + 500, 2000.0), slips[1]),
    turned(aimed(Int(start) + 1350, 1000.0), slips[2]),
    turned(aimed(Int(start) + 2750, 1400.0), slips[3]),
  ]

  // The two differ a little, since the code has to estimate the ranges.
  expect (position(crossings_of(sightings)) - least_squares(sightings)).length() < 0.3
}

test "a near station is trusted over a far one" {
  // The lines from the south pass about 3 m and 52 m east of the animal.
  sightings = [turned(aimed(0, 200.0), 10), turned(aimed(0, 3000.0), 10), aimed(900)]
  expect (position(crossings_of(sightings)).east - animal.east).is_near(3.7, 0.05)
}
