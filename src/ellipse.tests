test "two errors at right angles are the axes" (long: Bearing) {
  found = from_errors([EastNorth.toward(long.adjusted(900)) * 10.0, EastNorth.toward(long) * 100.0])
  expect found.semi_major.is_near(244.775, 0.001) and found.semi_minor.is_near(24.477, 0.001)
  expect found.orientation.tenths == long.tenths % 1800
}

test "a very thin ellipse keeps its width" (long: Bearing) {
  found = from_errors([EastNorth.toward(long) * 1e6, EastNorth.toward(long.adjusted(900)) * 1e-4])
  expect found.semi_minor.is_near(2.44775e-4, 1e-8)
}

test "a circle is never wider than it's long, however it rounds" {
  for tenths in 0..3600 {
    found =
      from_errors([0, 1200, 2400].map(apart => EastNorth.toward(Bearing.wrap(tenths + apart))))
    expect found.semi_minor <= found.semi_major and found.semi_major.is_near(found.semi_minor, 1e-9)
  }
}
