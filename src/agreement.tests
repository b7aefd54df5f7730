import ./compass { Bearing }
import /tests/helpers { aimed, animal, logged, noon, turned }
import ./screening { Rules, screen }

test "a bearing fits up to the very edge of the tolerance, all round the compass" {
  tolerance = each<Tolerance>(1, 60, 900)
  for tenths in 0..3600 {
    for side in [1, -1] {
      expect fits(turned(aimed(tenths), side * tolerance), animal, tolerance, 20)
      expect not fits(turned(aimed(tenths), side * (tolerance + 1)), animal, tolerance, 20)
    }
  }
}

test "a bearing's angle isn't rounded before its fit is judged" {
  // From 1 km south, these are 60.3 and 59.7 tenths east of north.
  expect not fits(aimed(0), animal + EastNorth { east: 105.63, north: 0.0 }, 60, 20)
  expect fits(aimed(0), animal + EastNorth { east: 104.57, north: 0.0 }, 60, 20)
}

test "a miss is rounded to the nearest tenth" {
  expect miss(aimed(0), animal + EastNorth { east: each(105.63, 104.57, -104.57), north: 0.0 })
    == 60
  for tenths in 0..3600 { expect miss(turned(aimed(tenths), 1800), animal) == 1800 }
}

test "a bearing that's read off the back of the antenna never fits" {
  expect not fits(turned(aimed(each(0, 450, 2700)), 1800), animal, 900, 20)
}

test "a station that's within the least separation fits, wherever it points" {
  meters = each(0, 20, 300)
  for tenths in 0..3600 {
    expect fits(turned(aimed(tenths, F64(meters)), 1800), animal, 1, meters)
    expect not fits(turned(aimed(tenths, F64(meters) + 0.001), 1800), animal, 1, meters)
  }
}

fn crossings_of(sightings: [Sighting], least_separation: Int) -> List<Crossing> {
  screen(sightings, Rules { at: noon, window: 10m, least_separation }).crossings
}

fn makes_spread(sightings: [Sighting], least_separation: Int) -> Bool {
  is_spread(crossings_of(sightings, least_separation), least_separation)
}

const south = logged(0.0, -1000.0, 0)
const east = logged(1000.0, 0.0, 2700)

test "three stations are spread if each is the least separation from the others" {
  expect not makes_spread([south, east], each(0, 20))
  expect makes_spread([south, east, logged(20.0, -1000.0, 0)], 20)
  expect not makes_spread([south, east, logged(19.99, -1000.0, 0)], 20)
}

test "one station doesn't count twice toward being spread, even with no least separation" {
  expect not makes_spread([south, east, logged(each(0.0, -0.0), -1000.0, 10)], 0)
}

test "a station that's in no crossing doesn't make a group spread" {
  expect not makes_spread([south, east, logged(-1000.0, -1000.0, 2250)], 20)
}

test "a station between two others doesn't hide that they're apart" {
  expect makes_spread([south, logged(-12.0, -1000.0, 0), logged(12.0, -1000.0, 0), east], 20)
}

// With so few places, ties and shared stations are common.
type Place = Int where 0 <= it <= 6

test "the test for being spread agrees with trying every three stations" (
  taken: List<(Place, Place, Bearing)>,
) {
  least = each(0, 2, 5)
  sightings = taken.map(((x, y, bearing)) => logged(F64(x), F64(y), bearing.tenths))
  crossings = crossings_of(sightings, least)
  used = crossings.flat_map(crossing => [taken[crossing.first.index], taken[crossing.second.index]])
  places = Set.of(used.map(((x, y, _)) => (Int(x), Int(y)))).keys()

  var has_three = false
  for a in places {
    for b in places {
      for c in places {
        squares = [(a, b), (a, c), (b, c)].map(((p, q)) => (p.0 - q.0).pow(2) + (p.1 - q.1).pow(2))
        if squares.all(square => square > 0 and square >= least * least) { has_three = true }
      }
    }
  }

  expect is_spread(crossings, least) == has_three
}
