// A far tower takes many bearings, while a tracker stands near the animal and takes one.
import bearings { Fix, Settings, Sighting, locate, locate_unguarded }
import random
import ./helpers { aimed, has_axes, hits, is_at, is_inside, logged, noon, radians_of }

// The animal is at the origin. A tower that's 2 km south of it reads these tenths, a second apart.
fn tower_fix(tenths: [Int], trackers: [Sighting]) -> Fix {
  tower = List.filled_by(tenths.size, i => logged(0.0, -2000.0, tenths[i], i * 1s))
  locate(tower + trackers, noon, Settings { window: 10m, bearing_error: 50 })
}

// The tower's bearings average due north, and the tracker's is true.
fn worked_fix(tracker_east: F64) -> Fix {
  tenths = List.filled_by(30, i => [3530, 3565, 0, 35, 70][i % 5])
  tower_fix(tenths, [logged(tracker_east, 0.0, 2700)])
}

test "the ellipse holds the animal, though some of the tower's bearings pass behind the tracker" {
  fix = worked_fix(100.0)
  expect is_inside(fix.position * -1.0, fix.ellipse) and fix.ellipse.semi_major < 427.0
  expect fix.refusals.count(refusal => refusal is :behind(_, _)) == 12 and fix.crossings.size == 18
  expect is_at(fix, -122.3, 0.0) and has_axes(fix, 165.7, 41.0)
}

test "a tracker that's well away doesn't widen the ellipse" {
  fix = worked_fix(1000.0)
  expect is_at(fix, 0.0, 0.0)
  expect fix.ellipse.semi_major.is_near(209.0, 0.5) and fix.ellipse.semi_minor.is_near(79.0, 0.5)
}

test "the stretch begins with the tower's fifth bearing, which can lengthen the ellipse" {
  tracker = logged(50.0, 0.0, 2700)
  four = tower_fix([0; 4], [tracker])
  expect is_at(four, 0.0, 0.0) and has_axes(four, 213.6, 10.7)

  five = tower_fix([0; 5], [tracker])
  expect is_at(five, 0.0, 0.0) and has_axes(five, 306.8, 10.7)
}

test "the ellipse is stretched further for a tracker that stands beyond the animal" {
  short = tower_fix([0; 30], [logged(100.0, -100.0, 3150)])
  expect is_at(short, 0.0, 0.0) and has_axes(short, 327.8, 30.1)

  beyond = tower_fix([0; 30], [logged(100.0, 100.0, 2250)])
  expect is_at(beyond, 0.0, 0.0) and has_axes(beyond, 363.4, 30.1)
}

test "the stretches for two trackers that face each other don't cancel" {
  east = logged(100.0, 0.0, 2700)
  one = tower_fix([0; 30], [east])
  expect is_at(one, 0.0, 0.0) and has_axes(one, 230.9, 21.4)

  two = tower_fix([0; 30], [east, logged(-100.0, 0.0, 900)])
  expect is_at(two, 0.0, 0.0) and has_axes(two, 230.9, 15.1)
}

// True bearings from one place, a second apart.
fn readings(tenths: Int, range: F64, count: Size) -> List<Sighting> {
  List.filled_by(count, i => aimed(tenths, range, i * 1s))
}

test "the ellipse holds the animal 90 times in 100, from 10 tower bearings or from 60" {
  count = each(10, 30, 60)
  (far, near, error) = each((2000.0, 100.0, 50), (2000.0, 50.0, 50), (3000.0, 100.0, 20))
  sightings = readings(0, far, count) + [aimed(2700, near)]
  expect hits(sightings, error, out_of: 1000, redraws_no_fix: true) >= 900
}

// The tracker stands 5 to 300 m out, on either side, where its line and the tower's are 45 to 135
// degrees apart. Sometimes it takes a few bearings, and sometimes there's a second tower.
fn tower_and_tracker(edit rng: random.Rng) -> List<Sighting> {
  toward = rng.below(3600)
  across = toward + rng.between(450, 1350) * if rng.chance(0.5) { 1 } else { -1 }
  count = [10, 20, 40, 60][rng.below(4)]
  var sightings = readings(toward, F64(rng.between(1500, 5000)), count)
  if rng.chance(0.2) {
    sightings += readings(toward + 1800, F64(rng.between(1500, 5000)), 10)
  }

  sightings += readings(across, F64(rng.between(5, 300)), if rng.chance(0.2) { 3 } else { 1 })
  rng.shuffle(edit sightings)
  sightings
}

test "the ellipse holds the animal 90 times in 100, over drawn layouts and errors" {
  var rng = random.new(each(0..60))
  sightings = tower_and_tracker(edit rng)
  error = [10, 20, 50, 100][rng.below(4)]
  expect hits(sightings, error, out_of: 1000, redraws_no_fix: true) >= 900
}

// An ellipse could hold the animal just by being huge.
test "more true bearings from the tower never make the ellipse longer than one does" {
  settings = Settings { window: 10m, bearing_error: each(10, 50, 100) }
  tracker = aimed(each(450, 900, 1350, 2700), each(5.0, 50.0, 300.0))
  one = locate([aimed(0, 2000.0), tracker], noon, settings).ellipse
  for count in [2, 5, 10, 60] {
    many = locate(readings(0, 2000.0, count) + [tracker], noon, settings).ellipse
    expect many.semi_major < one.semi_major
  }
}

test "the stretch is finite in the most extreme geometry, and the same in any order" {
  settings = Settings {
    window: 10m,
    bearing_error: each(1, 50, Int.max_value()),
    least_separation: 0,
  }

  sightings = readings(0, each(2000.0, 9e8), 20) + [aimed(each(1, 900, 1799), each(0.01, 100.0))]
  found = locate_unguarded(sightings, noon, settings, :shallow).ellipse
  expect 0.0 < found.semi_minor <= found.semi_major < F64.infinity()

  reversed = locate_unguarded(sightings.reversed(), noon, settings, :shallow).ellipse
  expect (reversed.semi_major / found.semi_major).is_near(1.0, 1e-3)
}

// Each axis is a station's range times the error, times 2.4477, over the root of its count.
test "with every station well away, the ellipse shrinks with each bearing as in a textbook" {
  count = each(1, 10, 60, 200)
  bearing_error = each(20, 50, 100)

  // With 10 degree errors, one of the tower's bearings in 14 would pass behind a tracker at 500 m.
  range = each(if bearing_error < 100 { 500.0 } else { 600.0 }, 1000.0, 3000.0)
  sightings = readings(0, 1900.0, count) + [aimed(900, range)]
  found = locate(sightings, noon, Settings { window: 10m, bearing_error }).ellipse

  spread = 2.44775 * radians_of(bearing_error)
  (along, across) = (spread * 1900.0 / F64(count).sqrt(), spread * range)
  expect found.semi_major.is_near(max(along, across), 0.01)
  expect found.semi_minor.is_near(min(along, across), 0.01)
}
