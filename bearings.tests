import ./tests/helpers { aimed, animal, is_at, logged, noon, pairs, turned }

const settings = Settings { window: 10m, bearing_error: 20 }

test "three true bearings fix the animal" {
  fix = locate([aimed(100, 800.0), aimed(1300, 2500.0), aimed(2500, 1200.0)], noon, settings)
  expect (fix.position - animal).length() < 1e-6
  expect fix.crossings.size == 3 and fix.refusals.is_empty()
}

test "there's no fix from fewer than two sightings" {
  expect locate([], noon, settings) fails NoFix { refusals: [] }
  expect locate([aimed(0)], noon, settings) fails NoFix { refusals: [] }
}

test "there's no fix from just a shallow crossing or a stale bearing" {
  expect locate([aimed(0), aimed(149)], noon, settings) fails NoFix { refusals: [:shallow(0, 1)] }
  expect locate([aimed(0), aimed(900, age: 11m)], noon, settings) fails NoFix {
    refusals: [:stale(1)],
  }
}

test "a third station makes good two that face each other" {
  fix = locate([aimed(0), aimed(1790), aimed(900)], noon, settings)
  expect (fix.position - animal).length() < 1e-6 and fix.refusals == [:shallow(0, 1)]
}

test "a shallow crossing doesn't pull the fix toward it" {
  // The first two cross 5 degrees apart, far off the third's line. The two good crossings are on
  // it.
  fix = locate([aimed(0), turned(aimed(100), -50), aimed(900)], noon, settings)
  expect fix.refusals == [:shallow(0, 1)]
  expect fix.position.north.is_near(animal.north, 1e-6)
}

test "an echo that's heard a few steps from a station doesn't put the animal there" {
  road = [aimed(450, 1414.0), aimed(0), aimed(3150, 1414.0)]
  echo = Sighting {
    station: road[1].station + EastNorth { east: 3.0, north: 2.0 },
    bearing: Bearing.wrap(2500),
    taken: noon,
  }

  fix = locate(road + [echo], noon, Settings { ..settings, least_separation: each(0, 20) })
  miss = (fix.position - animal).length()
  expect miss < 50.0 and miss < fix.ellipse.semi_minor
}

test "a wild bearing can shrink the ellipse, if the lines nearly meet at the wrong place" {
  good = [logged(-800.0, -1200.0, 337), logged(300.0, 1000.0, 1967)]
  before = locate(good, noon, settings).ellipse
  expect before.semi_major.is_near(515.1, 0.05) and before.semi_minor.is_near(73.0, 0.05)

  fix = locate(good + [logged(-200.0, -800.0, 3140)], noon, settings)
  expect is_at(fix, -382.8, -622.5)
  expect fix.ellipse.semi_major.is_near(184.7, 0.05) and fix.ellipse.semi_minor.is_near(47.6, 0.05)
}

test "a stale bearing changes nothing, wherever it points" (bearing: Bearing, error: i16) {
  good = [turned(aimed(0), 20), aimed(1200), aimed(2400)]
  stale = turned(aimed(bearing.tenths, age: 11m), error)
  without = locate(good, noon, settings)
  fix = locate([stale, good[0], good[1], good[2]], noon, settings)
  expect fix.position == without.position and fix.ellipse == without.ellipse
  expect fix.refusals == [:stale(0)]
}

test "the order of the sightings doesn't matter" {
  a = turned(aimed(0, 300.0), 40)
  b = turned(aimed(1100, 2000.0), -25)
  c = turned(aimed(2300, 900.0), 10)
  other = locate(each([a, c, b], [b, a, c], [b, c, a], [c, a, b], [c, b, a]), noon, settings)
  fix = locate([a, b, c], noon, settings)
  expect (other.position - fix.position).length() < 1e-6
  expect other.ellipse.semi_major.is_near(fix.ellipse.semi_major, 1e-6)
  expect other.ellipse.semi_minor.is_near(fix.ellipse.semi_minor, 1e-6)
  expect other.ellipse.orientation == fix.ellipse.orientation
}

test "a failure gives its first reason" {
  expect "{NoFix { refusals: [] }}" == "no fix: it takes at least two sightings"
  expect "{NoFix { refusals: [:stale(0)] }}" == "no fix: sighting 0 is older than the fix window"
  expect "{NoFix { refusals: [:parallel(0, 1), :stale(2)] }}"
    == "no fix: sightings 0 and 1 are parallel (and 1 more)"
}

test "the opt-out accepts a shallow crossing, and the ellipse shows what it costs" {
  sightings = [aimed(0), aimed(20)]
  fix = locate_unguarded(sightings, noon, settings, :shallow)
  expect (fix.position - animal).length() < 1e-6 and fix.waiver == :shallow
  expect fix.ellipse.semi_major.is_near(3461.8, 0.1)
  expect locate_unguarded(sightings, noon, settings, each(Waiver.nothing, :stale)) fails NoFix {
    refusals: [:shallow(0, 1)],
  }
}

test "the opt-out accepts a stale bearing" {
  sightings = [aimed(0), aimed(900, age: 48h)]
  fix = locate_unguarded(sightings, noon, settings, :stale)
  expect (fix.position - animal).length() < 1e-6 and fix.waiver == :stale
  expect locate_unguarded(sightings, noon, settings, each(Waiver.nothing, :shallow)) fails NoFix {
    refusals: [:stale(1)],
  }
}

test "the opt-out doesn't accept what can't give a position" {
  sightings = [aimed(0), aimed(1800), turned(aimed(900), 1800), aimed(450, age: -1s)]
  expect locate_unguarded(sightings, noon, settings, :shallow_and_stale) fails NoFix {
    refusals: [:parallel(0, 1), :behind(0, 2), :behind(1, 2), :after_fix(3)],
  }
}

fn is_well_formed(fix: Fix) -> Bool {
  fix.position.length().is_finite()
    and 0.0 < fix.ellipse.semi_minor <= fix.ellipse.semi_major < F64.infinity()
    and fix.ellipse.orientation.tenths < 1800
}

test "any stations give a finite fix or none" (
  taken: List<(EastNorth, Bearing)>,
  bearing_error: BearingError,
) {
  sightings = taken.map(((station, bearing)) => Sighting { station, bearing, taken: noon })
  fix = locate_unguarded(
    sightings,
    noon,
    Settings { ..settings, bearing_error, least_separation: each(0, 20) },
    :shallow,
  ) catch _ {
    return
  }

  expect is_well_formed(fix)
}

test "any stations give a finite fix or none when they're checked" (
  taken: List<(EastNorth, Bearing)>,
  tolerance: Tolerance,
) {
  strays = taken.map(((station, bearing)) => Sighting { station, bearing, taken: noon })
  good = each<List<Sighting>>([], [aimed(0), aimed(1200), aimed(2400)])
  checked = Settings { ..settings, tolerance, least_separation: each(0, 20) }
  fix = locate_unguarded(good + strays, noon, checked, :shallow) catch _ { return }
  expect is_well_formed(fix)
}

test "the most extreme geometry gives a finite fix" {
  extreme = Settings { ..settings, bearing_error: each(1, Int.max_value()), least_separation: 0 }
  sightings = [aimed(0, each(0.01, 9e8)), aimed(each(1, 900, 1799), each(0.01, 9e8))]
  fix = locate_unguarded(sightings, noon, extreme, :shallow)
  expect is_well_formed(fix) and (fix.position - animal).length() < 0.001
}

const from_one_spot = [logged(0.0, 0.0, 100), logged(3.0, 0.0, 3500)]

test "two bearings from one spot give no fix, though the logged position wandered" {
  expect locate(from_one_spot, noon, settings) fails NoFix { refusals: [:too_close(0, 1)] }
  expect locate_unguarded(from_one_spot, noon, settings, each(Waiver.all)) fails NoFix {
    refusals: [:too_close(0, 1)],
  }
}

test "the caller can state a smaller separation" {
  fix = locate(from_one_spot, noon, Settings { ..settings, least_separation: each(3, 0) })
  expect is_at(fix, 1.5, 8.5)
}

test "stations have to be 20 m apart, unless the caller says otherwise" {
  fix = locate([logged(0.0, 0.0, 100), logged(20.0, 0.0, 3500)], noon, settings)
  expect is_at(fix, 10.0, 56.7) and fix.refusals.is_empty()
  expect locate([logged(0.0, 0.0, 100), logged(19.99, 0.0, 3500)], noon, settings) fails NoFix {
    refusals: [:too_close(0, 1)],
  }
}

test "two bearings from one spot each still pair with a third" {
  fix = locate(from_one_spot + [logged(1000.0, 1000.0, 2700)], noon, settings)
  expect pairs(fix.crossings) == [(0, 2), (1, 2)] and fix.refusals == [:too_close(0, 1)]
  expect (fix.position - EastNorth { east: 1.5, north: 1000.0 }).length() < 5.0
}

test "two bearings from one station make no crossing, even with no least separation" {
  sightings = [logged(0.0, 0.0, 100), logged(0.0, 0.0, 900)]
  expect locate(sightings, noon, settings) fails NoFix { refusals: [:too_close(0, 1)] }
  expect locate(sightings, noon, Settings { ..settings, least_separation: 0 }) fails NoFix {
    refusals: [:behind(0, 1)],
  }
}

// Two positions that wander this many centimeters each way are never 20 m apart.
type Wander = Int where -700 <= it <= 700

test "no bearings from one spot give a fix, even under the opt-out" (
  taken: List<(Wander, Wander, Bearing)>,
  waiver: Waiver,
) {
  sightings = taken.map(((east, north, bearing)) => {
    logged(animal.east + F64(east) / 100.0, animal.north + F64(north) / 100.0, bearing.tenths)
  })

  expect locate(sightings, noon, settings) fails NoFix { .. }
  expect locate_unguarded(sightings, noon, settings, waiver) fails NoFix { .. }
}

const square: List<Sighting> = [logged(0.0, 0.0, 450), logged(1000.0, 0.0, 3150)]

test "a log that's imported twice doesn't shrink the ellipse" {
  expect locate(square, noon, settings).ellipse.semi_major.is_near(60.4, 0.05)
  expect locate(square + square, noon, settings).ellipse.semi_major.is_near(60.4, 0.05)
}

test "each repeat is refused, and names the first sighting that it repeats" {
  thrice = square + square + square
  for fix in [
    locate(thrice, noon, settings),
    locate_unguarded(thrice, noon, settings, each(Waiver.all)),
  ] {
    expect is_at(fix, 500.0, 500.0) and pairs(fix.crossings) == [(0, 1)]
    expect fix.ellipse.semi_major.is_near(60.4, 0.05) and fix.ellipse.semi_minor.is_near(60.4, 0.05)
    expect fix.refusals == [:repeat(2, 0), :repeat(3, 1), :repeat(4, 0), :repeat(5, 1)]
  }
}

test "the same bearing a second earlier is a reading of its own" {
  fix = locate(square + [logged(0.0, 0.0, 450, age: 1s)], noon, settings)
  expect pairs(fix.crossings) == [(0, 1), (1, 2)] and fix.refusals == [:too_close(0, 2)]
  expect fix.ellipse.semi_major.is_near(60.4, 0.05) and fix.ellipse.semi_minor.is_near(42.7, 0.05)
}

test "a stale copy is called stale, and a repeat once that's waived" {
  stale = logged(0.0, 0.0, 450, age: 11m)
  sightings = [stale, square[1], stale]
  expect locate(sightings, noon, settings) fails NoFix { refusals: [:stale(0), :stale(2)] }

  fix = locate_unguarded(sightings, noon, settings, :stale)
  expect pairs(fix.crossings) == [(0, 1)] and fix.refusals == [:repeat(2, 0)]
}

type Slip = Int where -100 <= it <= 100
type Minutes = Int where -1 <= it <= 12

test "copies at the end of a list change nothing but the refusals" (
  taken: List<(Bearing, Slip, Minutes)>,
  picks: List<Size>,
  waiver: Waiver,
) {
  log = [aimed(0), aimed(900)]
    + taken.map(((bearing, slip, age)) => { turned(aimed(bearing.tenths, age: age * 1m), slip) })

  copies = picks.map(pick => log[pick % log.size])
  before = locate_unguarded(log, noon, settings, waiver)
  after = locate_unguarded(log + copies, noon, settings, waiver)
  expect after.position == before.position and after.ellipse == before.ellipse
  expect after.crossings == before.crossings
  expect after.refusals.size == before.refusals.size + copies.size
}

test "a fix tells its time and its whole list, with what was refused" {
  sightings = [aimed(450, age: 11m), aimed(0), aimed(900), aimed(0), aimed(2000, age: -2m)]
  for fix in [
    locate(sightings, noon + 1m, Settings { ..settings, tolerance: each<Tolerance?>(none, 60) }),
    locate_unguarded(sightings, noon + 1m, settings, each(Waiver.all)),
  ] {
    expect fix.time == noon + 1m and fix.sightings == sightings
  }
}

test "fixes are equal if they were made alike, even with a station that isn't a number" {
  nan = F64.nan()
  sightings = square + [each(logged(nan, 0.0, 0), logged(0.0, nan, 0))]
  expect locate(sightings, noon, settings) == locate(sightings, noon, settings)
}

test "fixes differ if their times, settings, waivers or refused sightings do" {
  nan = F64.nan()
  sightings = square + [logged(nan, 0.0, 0)]
  fix = locate(sightings, noon, settings)
  expect fix != locate(sightings, noon + 1s, settings)
  expect fix != locate(sightings, noon, Settings { ..settings, window: 11m })
  expect fix != locate_unguarded(sightings, noon, settings, :stale)

  other = each(
    logged(2e9, 0.0, 0),
    logged(nan, 1.0, 0),
    logged(nan, 0.0, 1),
    logged(nan, 0.0, 0, age: 1s),
  )

  expect fix != locate(square + [other], noon, settings)
}
