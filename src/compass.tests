fn adjusted(tenths: Int, correction: Int) -> Int {
  Bearing.wrap(tenths).adjusted(correction).tenths
}

test adjusted {
  0, 0                  => 0
  3599, 1               => 0
  0, -1                 => 3599
  2700, 1800            => 900
  100, -7300            => 0
  3600, 0               => 0
  -900, 0               => 2700
  3599, Int.max_value() => 1806
  0, Int.min_value()    => 1792
}

fn angle(a: Int, b: Int) -> Int { Bearing.wrap(a).crossing_angle(Bearing.wrap(b)) }

test angle {
  0, 0      => 0
  0, 1800   => 0
  0, 900    => 900
  0, 901    => 899
  0, 2700   => 900
  3550, 100 => 150
  100, 3550 => 150
  0, 1651   => 149
}

test "a reading outside the circle isn't taken as a bearing" {
  expect Bearing.of(each(-1, 3600, 9999)) is none
  expect Bearing.of(0)?.tenths == 0 and Bearing.of(3599)?.tenths == 3599
}

test "many corrections come to the same as their sum" (start: Bearing, corrections: List<i32>) {
  var bearing = start, total = start.tenths
  for correction in corrections {
    bearing = bearing.adjusted(correction)
    total += correction
  }

  expect bearing == Bearing.wrap(total)
}

expect "{Bearing.wrap(455)} {Bearing.wrap(0)} {Bearing.wrap(-1)}" == "045.5° 000.0° 359.9°"
