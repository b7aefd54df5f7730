import /tests/helpers { aimed, animal, logged, noon, pairs, turned }

const rules = Rules { at: noon, window: 10m, least_separation: 20 }

test "a crossing says which pair crossed, where, and at what angle" {
  screened = screen([aimed(3500, 400.0), aimed(500, 900.0)], rules)
  expect pairs(screened.crossings) == [(0, 1)] and screened.refusals.is_empty()

  crossing = screened.crossings[0]
  expect crossing.angle == 600 and (crossing.point - animal).length() < 1e-6
  expect crossing.first.range.is_near(400.0, 1e-6) and crossing.second.range.is_near(900.0, 1e-6)
}

test "15 degrees is accepted and 14.9 is refused, all round the compass" {
  for start in 0..3600 {
    for apart in [150, 1650, -150, -1650] {
      expect pairs(screen([aimed(start), aimed(start + apart)], rules).crossings) == [(0, 1)]
    }

    for apart in [149, 1651, -149, -1651] {
      screened = screen([aimed(start), aimed(start + apart)], rules)
      expect screened.crossings.is_empty() and screened.refusals == [:shallow(0, 1)]
    }
  }
}

test "a bearing is fresh from the time of the fix back to the very edge of the window" {
  sightings = [
    aimed(0, age: 10m + 1us),
    aimed(400, age: 10m),
    aimed(800, age: -1us),
    aimed(1200, age: 0s),
  ]

  screened = screen(sightings, rules)
  expect pairs(screened.crossings) == [(1, 3)] and screened.refusals == [:stale(0), :after_fix(2)]
}

test "times at the ends of the calendar are refused" {
  sightings = [aimed(0, age: 200_000_000h), aimed(900, age: -200_000_000h)]
  expect screen(sightings, rules).refusals == [:stale(0), :after_fix(1)]
}

test "a station with no position is refused" {
  lost = Sighting { ..aimed(450), station: EastNorth { east: F64.nan(), north: 0.0 } }
  screened = screen([aimed(0), lost, aimed(900)], rules)
  expect pairs(screened.crossings) == [(0, 2)] and screened.refusals == [:off_grid(1)]
}

test "a pair that doesn't meet says why" {
  expect screen([aimed(0), aimed(1800)], rules).refusals == [:parallel(0, 1)]
  expect screen([aimed(0), turned(aimed(each(100, 900)), 1800)], rules).refusals == [:behind(0, 1)]
}

test "too close is reported ahead of parallel, behind and shallow" {
  (tenths, otherwise) =
    each<(Int, Refusal)>((0, :parallel(0, 1)), (900, :behind(0, 1)), (3590, :shallow(0, 1)))

  sightings = [logged(0.0, 0.0, 0), logged(3.0, 0.0, tenths)]
  expect screen(sightings, rules).refusals == [:too_close(0, 1)]
  expect screen(sightings, Rules { ..rules, least_separation: 3 }).refusals == [otherwise]
}

// Whole meters can be squared exactly, so this shows that rounding never decides a tie.
test "stations are too close just when the straight line between them is too short" {
  least_separation = each(0, 1, 5, 20, 65, 85, Int.max_value())
  for east in -85..=85 {
    for north in -85..=85 {
      sightings = [aimed(0, 0.0), logged(animal.east + F64(east), animal.north + F64(north), 900)]
      refusals = screen(sightings, Rules { ..rules, least_separation }).refusals
      whole_meters = (east * east + north * north).isqrt()
      expect refusals.has(:too_close(0, 1)) == (whole_meters < least_separation)
    }
  }
}

test "the least difference makes a reading of its own" {
  other = each(
    logged(1e-300, 0.0, 450),
    logged(0.0, 1e-300, 450),
    logged(0.0, 0.0, 451),
    logged(0.0, 0.0, 450, age: 1us),
  )

  expect screen([logged(0.0, 0.0, 450), other], rules).refusals == [:too_close(0, 1)]
}

test "a coordinate of minus zero is the same station as zero" {
  expect screen([logged(0.0, 0.0, 450), logged(-0.0, -0.0, 450)], rules).refusals == [:repeat(1, 0)]
}

test "off the grid, after the fix and stale are reported ahead of a repeat" {
  lost = logged(each(2e9, F64.nan()), 0.0, 0)
  expect screen([lost, lost], rules).refusals == [:off_grid(0), :off_grid(1)]
  expect screen([aimed(0, age: -1s); 2], rules).refusals == [:after_fix(0), :after_fix(1)]
  expect screen([aimed(0, age: 11m); 2], rules).refusals == [:stale(0), :stale(1)]
}

test "a sighting that bounced is refused in place of its pairs, and its copies are still repeats" {
  sightings = [aimed(0), aimed(100), aimed(900), aimed(1800), aimed(900), aimed(2750)]
  screened = screen(sightings, Rules { ..rules, bounced: Map.of_pairs([(2, Miss(400))]) })
  expect pairs(screened.crossings) == [(0, 5), (1, 5), (3, 5)]
  expect screened.refusals
    == [:shallow(0, 1), :parallel(0, 3), :shallow(1, 3), :bounced(2, 400), :repeat(4, 2)]
}

type Minutes = Int where -2 <= it <= 13
data Plan { bearing: Bearing, age: Minutes, is_backward: Bool }

// The model goes by how each sighting was laid out, and works out no geometry.
test "screening agrees with a plain model of the rules" (
  drawn: List<Plan>,
  copies: List<(Size, Size)>,
  waiver: Waiver,
) {
  var plans = copy drawn
  for (from, to) in copies {
    if not drawn.is_empty() {
      plans.insert(to % (plans.size + 1), drawn[from % drawn.size])
    }
  }

  // The stations are on a ring of 1 km, where it takes this many tenths to be that far apart.
  (least_separation, least_arc) = each((0, 0), (1, 1), (20, 12), (300, 173))
  oldest = if waiver is :stale | :shallow_and_stale { 13 } else { 10 }
  takes_shallow = waiver is :shallow | :shallow_and_stale
  sightings = plans.map(plan => {
    turned(aimed(plan.bearing.tenths, age: plan.age * 1m), if plan.is_backward { 1800 } else { 0 })
  })

  var used = List<(Int, Int)>(), refused = List<Refusal>()
  for i, a in plans {
    if a.age < 0 { refused.push(:after_fix(i)) }
    if a.age > oldest { refused.push(:stale(i)) }
    if 0 <= a.age <= oldest and plans[..i].find(a) is some(first) {
      refused.push(:repeat(i, first))
    }

    for j, b in plans {
      if j <= i or not (0 <= a.age <= oldest and 0 <= b.age <= oldest) { continue }
      if plans[..i].has(a) or plans[..j].has(b) { continue }
      apart = (a.bearing.tenths - b.bearing.tenths).abs()
      if min(apart, 3600 - apart) < least_arc {
        refused.push(:too_close(i, j))
      } else if apart == 0 or apart == 1800 {
        refused.push(:parallel(i, j))
      } else if a.is_backward or b.is_backward {
        refused.push(:behind(i, j))
      } else if takes_shallow or 150 <= apart <= 1650 or 1950 <= apart <= 3450 {
        used.push((i, j))
      } else {
        refused.push(:shallow(i, j))
      }
    }
  }

  screened = screen(sightings, Rules { ..rules, least_separation, waiver })
  expect pairs(screened.crossings) == used and screened.refusals == refused
}

test "each refusal names its sightings" {
  refusals: List<Refusal> = [
    :off_grid(1),
    :after_fix(2),
    :stale(3),
    :parallel(0, 4),
    :behind(0, 5),
    :shallow(0, 6),
    :too_close(0, 7),
    :repeat(8, 0),
    :bounced(9, 405),
  ]

  expect refusals.map(refusal => "{refusal}") == [
    "sighting 1 has a station that's off the grid",
    "sighting 2 was taken after the time of the fix",
    "sighting 3 is older than the fix window",
    "sightings 0 and 4 are parallel",
    "sightings 0 and 5 cross at or behind a station",
    "sightings 0 and 6 cross at less than 15°",
    "sightings 0 and 7 were taken too close together",
    "sighting 8 repeats sighting 0",
    "sighting 9 bounced, and points 40.5° from the fix",
  ]
}
