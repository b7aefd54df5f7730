import random
import ./compass { Bearing }
import /tests/helpers { aimed, animal, hits, is_inside, noisy, noon, radians_of, turned }
import ./screening { Rules, Sighting, screen }

// Unless a test says otherwise, the bearings are said to be good to 2 degrees.
fn estimate_of(
  sightings: [Sighting],
  bearing_error: BearingError = 20,
  least_separation: Int = 20,
) -> Estimate {
  crossings = screen(sightings, Rules { at: noon, window: 10m, least_separation }).crossings
  from_crossings(crossings, bearing_error)
}

// 95% of a normal scatter in a plane is within this many standard deviations, by a chi-square
// table.
const table_deviations = 5.991464547.sqrt()

// The textbook fit, by its normal equations: the point that's nearest to all the lines, where each
// line's distance is divided by its station's true range.
fn least_squares(sightings: [Sighting]) -> EastNorth {
  var ee = 0.0, en = 0.0, nn = 0.0, e = 0.0, n = 0.0
  for sighting in sightings {
    radians = radians_of(sighting.bearing.tenths)
    station = sighting.station - animal
    a = radians.cos() / station.length()
    b = -radians.sin() / station.length()
    c = a * station.east + b * station.north
    ee += a * a
    en += a * b
    nn += b * b
    e += a * c
    n += b * c
  }

  animal + EastNorth { east: nn * e - en * n, north: ee * n - en * e } / (ee * nn - en * en)
}

type Slip = Int where -5 <= it <= 5

test "with no pair refused, the position is the least-squares fit" (start: u16, slips: [Slip; 4]) {
  sightings = [
    turned(aimed(Int(start), 600.0), slips[0]),
    turned(aimed(Int(start) + 500, 2000.0), slips[1]),
    turned(aimed(Int(start) + 1350, 1000.0), slips[2]),
    turned(aimed(Int(start) + 2750, 1400.0), slips[3]),
  ]

  // The two differ a little, since the code has to estimate the ranges.
  expect (estimate_of(sightings).position - least_squares(sightings)).length() < 0.3
}

test "a near station is trusted over a far one" {
  // The lines from the south pass about 3 m and 52 m east of the animal.
  sightings = [turned(aimed(0, 200.0), 10), turned(aimed(0, 3000.0), 10), aimed(900)]
  expect (estimate_of(sightings).position.east - animal.east).is_near(3.7, 0.05)
}

// Two degrees is 34.907 m at 1 km, and 95% of a normal scatter is within 2.4477 deviations.
test "two square bearings give the ellipse that's worked out by hand" {
  found = estimate_of([aimed(300, 1000.0), aimed(1200, 2000.0)]).ellipse
  expect found.semi_major.is_near(170.88, 0.01) and found.semi_minor.is_near(85.44, 0.01)
  expect found.orientation.tenths == 300
}

// The axes are 85.44 m divided by the square root of 2, and by the sine or cosine of half the
// angle.
test "a narrow crossing gives a long ellipse between its bearings" {
  found = estimate_of([aimed(3100), aimed(3300)]).ellipse
  expect found.semi_major.is_near(347.93, 0.01) and found.semi_minor.is_near(61.35, 0.01)
  expect found.orientation.tenths == 1400
}

test "bearings that disagree widen the ellipse" {
  agreeing = estimate_of([aimed(0), aimed(1200), aimed(2400)]).ellipse
  expect agreeing.semi_major.is_near(69.76, 0.01)

  // Each misses by 5 degrees, which with one line to spare shows an error of 8.66 degrees.
  apart = estimate_of([0, 1200, 2400].map(tenths => turned(aimed(tenths), 50))).ellipse
  expect (apart.semi_major / agreeing.semi_major).is_near(8.66 / 2.0, 0.1)
}

test "the ellipse is in proportion to the bearing error, however large" (error: BearingError) {
  sightings = each<List<Sighting>>(
    [aimed(300), aimed(1200, 2000.0)],
    [aimed(0, 400.0), aimed(1100, 2500.0), aimed(2300), aimed(2350)],
  )

  least = estimate_of(sightings, 1)
  for tenths in [error, 31, 50, 100, 450, 3600, Int.max_value()] {
    found = estimate_of(sightings, tenths)
    expect (found.ellipse.semi_major / F64(tenths)).is_near(least.ellipse.semi_major, 1e-9)
    expect (found.ellipse.semi_minor / F64(tenths)).is_near(least.ellipse.semi_minor, 1e-9)
    expect found.ellipse.orientation == least.ellipse.orientation
    expect found.position == least.position
  }
}

// The stations stand evenly on a ring, and every antenna is turned the same way. So the lines touch
// a small circle around the animal, and the ellipse is a circle that can be worked out by hand.
test "any number of bearings that disagree widen the ellipse, and never shrink it" {
  count = each(3, 4, 5, 6, 9, 16, 60)

  // With more stations, so wild a slip would put some crossings behind them.
  slip = if count <= 4 { each(0, 5, -30, 60, 250) } else { each(0, 5, -30, 60) }
  bearing_error = each(1, 20, 80)
  sightings = List.filled_by(count, i => turned(aimed(i * 3600 / count), slip))

  stated_miss = 1000.0 * radians_of(bearing_error)
  shown_miss = 1000.0 * radians_of(slip.abs()).sin() * (F64(count) / F64(count - 2)).sqrt()
  radius = table_deviations * max(stated_miss, shown_miss) * (2.0 / F64(count)).sqrt()

  found = estimate_of(sightings, bearing_error)
  expect (found.position - animal).length() < 1e-6
  expect found.ellipse.semi_major.is_near(radius, 1e-6)
  expect found.ellipse.semi_minor.is_near(radius, 1e-6)
}

// It's turned clockwise about the animal, scaled, and moved so that the animal is at the origin.
fn redrawn(point: EastNorth, turn: Bearing, scale: F64) -> EastNorth {
  offset = (point - animal) * scale
  EastNorth.toward(turn) * offset.north + EastNorth.toward(turn.adjusted(900)) * offset.east
}

test "the fix is the same on a map that's moved, turned and scaled" (turn: Bearing) {
  scale = each(1e-4, 1.0, 1e5)
  sightings = [
    turned(aimed(0, 300.0), 70),
    turned(aimed(80, 2500.0), -15),
    turned(aimed(1100, 2000.0), -45),
    turned(aimed(2300, 900.0), 60),
  ]

  before = estimate_of(sightings)
  moved = sightings.map(sighting => Sighting {
    ..turned(sighting, turn.tenths),
    station: redrawn(sighting.station, turn, scale),
  })

  after = estimate_of(moved, least_separation: 0)
  expect (after.position - redrawn(before.position, turn, scale)).length() < 1e-6 * scale
  expect (after.ellipse.semi_major / scale).is_near(before.ellipse.semi_major, 1e-6)
  expect (after.ellipse.semi_minor / scale).is_near(before.ellipse.semi_minor, 1e-6)
  expect after.ellipse.orientation.tenths
    == (before.ellipse.orientation.tenths + turn.tenths) % 1800
}

fn holds_animal(found: Estimate) -> Bool { is_inside(animal - found.position, found.ellipse) }

test "one wild bearing, as from an echo, widens the ellipse enough to hold the animal" {
  good = [aimed(0), aimed(700, 1500.0), aimed(1400, 800.0), aimed(2200, 1200.0), aimed(2900)]
  var sightings = copy good
  wild = each(0..5)
  sightings[wild] = turned(good[wild], each(-300, -150, 150, 300))

  found = estimate_of(sightings)
  expect found.ellipse.semi_major > 2.0 * estimate_of(good).ellipse.semi_major
  expect holds_animal(found)
}

// From 2 mm to 66 m, by doublings, so that every scale is as likely to be drawn.
type Nearby = Int where 0 <= it <= 15
fn meters_of(nearby: Nearby) -> F64 { 0.002 * F64(2.pow(nearby)) }

test "a stray bearing that crosses a good one near its station leaves the animal in the ellipse" (
  stray: Bearing,
  along_good: Nearby,
  along_stray: Nearby,
) {
  good = each<List<Sighting>>(
    [aimed(0), aimed(900)],
    [aimed(450, 1414.0), aimed(0), aimed(3150, 1414.0)],
    [aimed(0), aimed(1200), aimed(2400)],
    [aimed(0), aimed(700, 1500.0), aimed(1400, 800.0), aimed(2200, 1200.0), aimed(2900)],
  )

  least_separation = each(0, 20)
  for crossed in good {
    point = crossed.station + EastNorth.toward(crossed.bearing) * meters_of(along_good)
    station = point - EastNorth.toward(stray) * meters_of(along_stray)
    sightings = good + [Sighting { station, bearing: stray, taken: noon }]
    expect holds_animal(estimate_of(sightings, least_separation: least_separation))
  }
}

test "an echo beside a station doesn't win by crossing more squarely than the true bearings" {
  station = aimed(0).station + EastNorth { east: 3.0, north: 2.0 }
  echo = Sighting { station, bearing: Bearing.wrap(2700), taken: noon }
  found = estimate_of([aimed(0), aimed(450), echo], least_separation: each(0, 20))
  expect (found.position - animal).length() < 100.0 and holds_animal(found)
}

// The crossings' mean is then on the road, in line with every station and right on the middle one.
test "bearings to both sides of a road give an ellipse that holds both places" {
  west = animal - EastNorth { east: 1000.0, north: 0.0 }
  east = animal + EastNorth { east: 1000.0, north: 0.0 }
  taken = [(west, 450), (west, 1350), (east, 3150), (east, 2250), (animal, 0), (animal, 1800)]
  found = estimate_of(taken.map(((station, tenths)) => {
    Sighting { station, bearing: Bearing.wrap(tenths), taken: noon }
  }))

  expect (found.position - animal).length() < 1e-6
  expect found.ellipse.orientation.tenths == 0 and found.ellipse.semi_major > 1000.0
}

// A receiver with no satellites logs its position as 0, 0, which is 5,000 km from the others.
test "a station that's logged far from the rest doesn't drag the fix away" (stray: Bearing) {
  good = [aimed(0), aimed(700, 1500.0), aimed(1400, 800.0), aimed(2200, 1200.0), aimed(2900)]
  found = estimate_of(good + [Sighting { station: zero, bearing: stray, taken: noon }])
  expect (found.position - animal).length() < 1.0
}

test "the ellipse holds the animal about 95 times in 100" {
  stations = each<List<Sighting>>(
    [aimed(0), aimed(900)],
    [aimed(200, 500.0), aimed(650, 1500.0)],
    [aimed(0, 400.0), aimed(1100, 2500.0), aimed(2300)],
    [aimed(0), aimed(1780, 700.0), aimed(800)],  // The first two are refused as a pair.
    [aimed(0), aimed(50), aimed(700, 3000.0), aimed(1500), aimed(2000, 600.0), aimed(2900)],
  )

  expect 1860 <= hits(stations, 20, out_of: 2000) <= 1960
}

// The ellipse is a linear approximation, so it falls a little short as the errors grow.
test "with a hand-held antenna's errors, the ellipse holds the animal at least 90 times in 100" {
  stations = each<List<Sighting>>(
    [aimed(0), aimed(900)],
    [aimed(0, 400.0), aimed(1100, 2500.0), aimed(2300)],
    [aimed(0), aimed(1780, 700.0), aimed(800)],
    [aimed(0), aimed(50), aimed(700, 3000.0), aimed(1500), aimed(2000, 600.0), aimed(2900)],
  )

  error = each(50, 100)
  expect 1800 <= hits(stations, error, out_of: 2000) <= 1960
}

test "thirty bearings from one side leave the animal in the ellipse about 90 times in 100" {
  arc = List.filled_by(30, i => aimed(i * 20))
  expect hits(arc, 50, out_of: 2000) >= 1740
}

// Some of these bearings cross each other a few meters out, and that can be most of the crossings.
test "many bearings from a receiver whose position wanders don't put the animal beside it" {
  count = each(5, 15, 30)
  least_separation = each(0, 20)
  var rng = random.new(1)
  for _ in 0..200 {
    repeats = List.filled_by(count, _ => {
      wander = EastNorth { east: rng.normal(), north: rng.normal() } * 3.0
      Sighting { ..aimed(0), station: aimed(0).station + wander }
    })

    found = estimate_of(noisy(repeats, 100, edit rng) + [aimed(900)], 100, least_separation)
    expect (found.position - animal).length() < 500.0
  }
}

// The ellipse shrinks with each bearing, so any steady pull on the position shows up in the end.
// Shallow pairs are let in, since refusing them has a pull of its own, which README.md describes.
test "the ellipse holds the animal however many bearings there are, and wherever they're from" {
  count = each(6, 20, 60)
  error = each(20, 50)
  stations = each<List<Sighting>>(
    List.filled_by(count, i => aimed(i * 600 / count)),  // Along an arc.
    List.filled_by(count, i => aimed(i % 2 * 300, age: i * 1s)),  // Often, from two towers.
    List.filled_by(count, i => aimed(i * 900 / count, F64(500 + i % 4 * 600))),  // Near and far.
    List.filled_by(count, i => aimed(i * 3600 / count)),  // All round.
  )

  rules = Rules { at: noon, window: 10m, least_separation: each(0, 20), waiver: :shallow }
  var rng = random.new(1), total = 0
  for _ in 0..200 {
    crossings = screen(noisy(stations, error, edit rng), rules).crossings
    if holds_animal(from_crossings(crossings, error)) { total += 1 }
  }

  expect total >= 180
}
