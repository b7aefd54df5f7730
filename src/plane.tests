const origin = EastNorth { east: 0.0, north: 0.0 }
const to_the_east = EastNorth { east: 1000.0, north: 0.0 }

fn meet_across_baseline(first: Int, second: Int) -> Meeting? {
  meet(origin, Bearing.wrap(first), to_the_east, Bearing.wrap(second))
}

test "north and northwest meet due north of the first station" {
  meeting = meet_across_baseline(0, 3150) else panic("they meet")
  expect (meeting.point - EastNorth { east: 0.0, north: 1000.0 }).length() < 1e-9
  expect meeting.first_range.is_near(1000.0, 1e-9)
  expect meeting.second_range.is_near(1414.213562, 1e-6)
}

test "parallel and opposite bearings don't meet" {
  for tenths in 0..3600 {
    expect meet_across_baseline(tenths, tenths) is none
    expect meet_across_baseline(tenths, tenths + 1800) is none
  }
}

test "lines that cross behind either station don't meet" {
  expect meet_across_baseline(450, 3150) is not none
  expect meet_across_baseline(2250, 3150) is none
  expect meet_across_baseline(450, 1350) is none
  expect meet_across_baseline(2250, 1350) is none
}

test "lines that cross at a station don't meet, however they round" {
  for tenths in 0..3600 {
    expect meet_across_baseline(900, tenths) is none
    expect meet_across_baseline(tenths, 2700) is none
    expect meet(origin, Bearing.wrap(123), origin, Bearing.wrap(tenths)) is none
  }
}

test "a crossing counts from a millimeter ahead of either station" {
  far = each(1.0, 1000.0)
  for tenths in 0..3600 {
    a = Bearing.wrap(tenths)
    b = a.adjusted(700)
    there = origin - EastNorth.toward(b) * far
    for (range, meets) in [(-0.001001, false), (0.000999, false), (0.001001, true)] {
      here = origin - EastNorth.toward(a) * range
      expect (meet(here, a, there, b) is not none) == meets
      expect (meet(there, b, here, a) is not none) == meets
    }
  }
}

// Rounding is at its worst here, so this is what the millimeter has to allow for.
test "a line from across the whole grid doesn't meet another at its station" {
  (tenths, east, north) =
    each((450, 1e9, 1e9), (1350, 1e9, -1e9), (2250, -1e9, -1e9), (3150, -1e9, 1e9))

  corner = EastNorth { east, north }
  for other in 0..3600 {
    expect meet(origin - corner, Bearing.wrap(tenths), corner, Bearing.wrap(other)) is none
    expect meet(corner, Bearing.wrap(other), origin - corner, Bearing.wrap(tenths)) is none
  }
}

test "lines meet however far away that is" {
  // A tenth of a degree is 1 in 572.957.
  meeting = meet(origin, Bearing.wrap(0), EastNorth { east: 1e9, north: 0.0 }, Bearing.wrap(-1))
    else panic("they meet")
  expect meeting.point.east == 0.0 and meeting.point.north.is_near(572.957e9, 1e6)
}

// The difference in degrees between a bearing and the true direction from a station to a point.
fn miss(station: EastNorth, bearing: Bearing, point: EastNorth) -> F64 {
  degrees = (point.east - station.east).atan2(point.north - station.north).to_degrees()
  ((degrees - F64(bearing.tenths) / 10.0 + 180.0).floor_mod(360.0) - 180.0).abs()
}

test "both bearings point at their meeting" (first: Bearing, second: Bearing) {
  // Of the two ways round that the stations can stand, at most one gives a meeting.
  for (here, there) in [(origin, to_the_east), (to_the_east, origin)] {
    if meet(here, first, there, second) is some(meeting) {
      expect miss(here, first, meeting.point) < 1e-6 and miss(there, second, meeting.point) < 1e-6
    }
  }
}

type Range = Int where 1 <= it <= 50_000

test "bearings on an animal meet at the animal" (a: Bearing, b: Bearing, to_a: Range, to_b: Range) {
  if a.crossing_angle(b) == 0 { return }

  animal = EastNorth { east: 512_300.0, north: 5_204_100.0 }
  first_station = animal - EastNorth.toward(a) * F64(to_a)
  second_station = animal - EastNorth.toward(b) * F64(to_b)
  expect meet(first_station, a, second_station, b) is some(meeting)
    and (meeting.point - animal).length() < 1e-5
}

test "a coordinate that can't be worked with is off the grid" {
  bad = each(F64.nan(), F64.infinity(), -1.1e9, 1_000_000_000.001, -1_000_000_000.001)
  expect not EastNorth { east: bad, north: 0.0 }.is_on_grid()
  expect not EastNorth { east: 0.0, north: bad }.is_on_grid()
  expect EastNorth { east: 1e9, north: -1e9 }.is_on_grid()
}

test "the angle between a bearing and an offset goes the short way round, from any direction" {
  meters = each(0.001, 1000.0, 2e9)
  for tenths in 0..3600 {
    offset = EastNorth.toward(Bearing.wrap(tenths)) * meters
    for turn in [0, 1, -1, 400, -400, 900, -901, 1799, -1799, 1800] {
      expect tenths_between(Bearing.wrap(tenths + turn), offset).is_near(F64(turn.abs()), 1e-9)
    }
  }
}
