// A far tower takes many bearings, while a tracker stands near the animal and takes one.
import bearings { BearingError, Fix, Settings, Sighting, locate }
import random
import /src/samples { aimed, animal, is_inside, logged, noisy, noon }
import ./cases { is_at }

// The animal is at the origin. The tower's bearings average due north, and the tracker's is true.
fn worked_fix(tracker_east: F64) -> Fix {
  tower = List.filled_by(30, i => logged(0.0, -2000.0, [3530, 3565, 0, 35, 70][i % 5], i * 1s))
  locate(tower + [logged(tracker_east, 0.0, 2700)], noon, Settings {
    window: 10m,
    bearing_error: 50,
  })
}

test "the ellipse holds the animal, though some of the tower's bearings pass behind the tracker" {
  fix = worked_fix(100.0)
  expect is_inside(fix.position * -1.0, fix.ellipse) and fix.ellipse.semi_major < 427.0
  expect fix.refusals.count(refusal => refusal is :behind(_, _)) == 12 and fix.crossings.size == 18
}

test "a tracker that's well away doesn't widen it" {
  fix = worked_fix(1000.0)
  expect is_at(fix, 0.0, 0.0)
  expect fix.ellipse.semi_major.is_near(209.0, 0.5) and fix.ellipse.semi_minor.is_near(79.0, 0.5)
}

// True bearings from one place, a second apart.
fn tower(tenths: Int, range: F64, count: Size) -> List<Sighting> {
  List.filled_by(count, i => aimed(tenths, range, i * 1s))
}

// How many of 1,000 fixes hold the animal, when the bearings are as noisy as they're said to be.
fn hits(sightings: [Sighting], bearing_error: BearingError) -> Int {
  settings = Settings { window: 10m, bearing_error }
  var rng = random.new(1), fixes = 0, total = 0
  while fixes < 1000 {
    fix = locate(noisy(sightings, bearing_error, edit rng), noon, settings) catch _ { continue }
    fixes += 1
    if is_inside(animal - fix.position, fix.ellipse) { total += 1 }
  }

  total
}

test "the ellipse holds the animal 90 times in 100, from 10 tower bearings or from 60" {
  count = each(10, 30, 60)
  (far, near, error) = each((2000.0, 100.0, 50), (2000.0, 50.0, 50), (3000.0, 100.0, 20))
  expect hits(tower(0, far, count) + [aimed(2700, near)], error) >= 900
}
