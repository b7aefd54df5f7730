import system { FakeLog, FakeStdout }

test "Monday has a guarded fix, and Tuesday only a rough one" {
  var stdout = FakeStdout.new()
  code = with Console = edit stdout, Log = FakeLog.new() { main() }
  expect code == 0
  expect stdout.out.utf8_lossy() == """
    Monday
      fix: 512278 E, 5204074 N
      95% ellipse: 211 m by 186 m, along 019.4°
      Ridge and Ford cross by 76.5° at 512290 E, 5204074 N
      Ridge and Tower cross by 51.0° at 512265 E, 5204057 N
      Ford and Tower cross by 52.5° at 512269 E, 5204094 N
      refused: sighting 3 is older than the fix window
    Tuesday
      no fix: sightings 0 and 1 cross at less than 15°, so this is only a rough guide:
      fix: 512304 E, 5204103 N
      95% ellipse: 2836 m by 175 m, along 059.4°
      Ridge and Barn cross by 7.1° at 512304 E, 5204103 N

    """
}
