// Follow-ups, on cases that were worked out beforehand.
import bearings { Fix, NoFix, Settings, Sighting, Waiver, locate, locate_unguarded }
import ./helpers { a, b, beside_a, c, checked, d, e, has_axes, is_at, logged, noon, unchecked, x }

// The same sighting, taken this long after noon.
fn taken(sighting: Sighting, after: Duration) -> Sighting {
  Sighting { ..sighting, taken: noon + after }
}

fn is_as_from_abc(fix: Fix) -> Bool { is_at(fix, 0.0, 0.0) and has_axes(fix, 85.4, 69.8) }

test "a third bearing confirms a fix, and the first fix stays as it was" {
  first = locate([a, b], noon, checked)
  fix = first.follow_up([taken(c, 2m)], noon + 2m)
  expect fix.verdict == :confirmed and is_as_from_abc(fix)
  expect fix.time == noon + 2m and fix.sightings == [a, b, taken(c, 2m)]
  expect first.verdict == :unconfirmed and is_at(first, 0.0, 0.0)
  expect first.time == noon and first.sightings == [a, b]
}

test "a follow-up of an unchecked fix is unchecked" {
  fix = locate([a, b], noon, unchecked).follow_up([taken(c, 2m)], noon + 2m)
  expect fix.verdict == :unchecked and is_as_from_abc(fix)
}

test "a suspect that comes out true the next time settles a dispute" {
  first = locate([a, d, b, e], noon, checked)
  expect first.verdict == :disputed([2, 3]) and first.sightings[3] == e

  fix = first.follow_up([taken(logged(-1000.0, 0.0, 900), 3m)], noon + 3m)
  expect fix.verdict == :corrected and is_at(fix, 0.0, 0.0) and has_axes(fix, 60.4, 60.4)
  expect fix.refusals == [:parallel(0, 1), :parallel(2, 4), :bounced(3, 300)]
}

test "a follow-up can change the time alone, either way" {
  first = locate([a, b, taken(c, 1m)], noon, checked)
  expect first.verdict == :unconfirmed and first.refusals == [:after_fix(2)]

  later = first.follow_up([], noon + 1m)
  expect later.verdict == :confirmed and later.refusals.is_empty()
  expect later.follow_up([], noon) == first
}

test "a bounce stays in the list, so its copy is a repeat" {
  first = locate([a, b, c, x], noon, checked)
  expect first.verdict == :corrected and first.sightings == [a, b, c, x]

  fix = first.follow_up([x], noon + 1m)
  expect fix.verdict == :corrected and is_as_from_abc(fix)
  expect fix.refusals == [:bounced(3, 400), :repeat(4, 3)]
}

test "a follow-up keeps the least separation" {
  more = [taken(beside_a, 1m)]
  usual = locate([a, b], noon, checked).follow_up(more, noon + 1m)
  expect usual.verdict == :unconfirmed and is_at(usual, 2.5, 0.0)
  expect usual.refusals == [:too_close(0, 2)]

  fix = locate([a, b], noon, Settings { ..checked, least_separation: 0 }).follow_up(more, noon + 1m)
  expect fix.verdict == :confirmed and is_at(fix, 2.5, 0.0) and fix.refusals == [:parallel(0, 2)]
}

test "a sighting that was used goes stale, by the first fix's window" {
  sightings = [taken(a, -8m), b]
  more = [taken(c, 3m)]
  first = locate(sightings, noon, checked)
  expect first.verdict == :unconfirmed

  fix = first.follow_up(more, noon + 3m)
  expect fix.verdict == :unconfirmed and is_at(fix, 0.0, 0.0) and has_axes(fix, 195.5, 74.7)
  expect fix.refusals == [:stale(0)]
  expect first.follow_up(more, noon + 11m) fails NoFix { refusals: [:stale(0), :stale(1)] }

  patient = locate(sightings, noon, Settings { ..checked, window: 15m })
  expect patient.follow_up(more, noon + 3m).verdict == :confirmed
}

test "a bounce that's radioed in is found by the next bearing, in one step or two" {
  first = locate([a, b], noon, checked)
  second = first.follow_up([taken(x, 1m)], noon + 1m)
  expect second.verdict == :disputed([]) and is_at(second, 0.0, -430.5)

  third = second.follow_up([taken(c, 2m)], noon + 2m)
  expect third.verdict == :corrected and is_as_from_abc(third)
  expect third.refusals == [:bounced(2, 400)]
  expect first.follow_up([taken(x, 1m), taken(c, 2m)], noon + 2m) == third
}

test "a sighting that bounced is used again if it can no longer be singled out" {
  first = locate([a, b, taken(c, -10m), x], noon, checked)
  expect first.refusals == [:bounced(3, 400)]

  fix = first.follow_up([], noon + 1us)
  expect fix.verdict == :disputed([]) and fix.refusals == [:behind(1, 3), :stale(2)]
}

test "a spot of three bounces is left out once one of them goes stale" {
  spot = [taken(e, -10m), logged(-1000.0, 0.0, 605), logged(-1000.0, 0.0, 595)]
  first = locate([a, d, b, c] + spot, noon, checked)
  expect first.verdict == :disputed([4, 5, 6]) and is_at(first, -65.5, 385.3)

  fix = first.follow_up([], noon + 1m)
  expect fix.verdict == :corrected and is_at(fix, 0.0, 0.0) and has_axes(fix, 78.3, 56.2)
  expect fix.refusals == [:parallel(0, 1), :stale(4), :bounced(5, 295), :bounced(6, 305)]
}

test "there's no fix for a time that's far from every sighting" {
  first = locate([a, b], noon, checked)
  ages = 80_000_000h
  expect first.follow_up([c], noon + ages) fails NoFix {
    refusals: [:stale(0), :stale(1), :stale(2)],
  }

  expect first.follow_up([], noon - ages) fails NoFix { refusals: [:after_fix(0), :after_fix(1)] }
}

// It crosses A at 5 degrees.
const near_a = logged(-87.5, -1000.0, 50)

test "a plain follow-up of a rough fix has both guards on" {
  rough = locate_unguarded([a, near_a, taken(b, -11m)], noon, checked, :shallow_and_stale)
  expect rough.follow_up([], noon) fails NoFix { refusals: [:shallow(0, 1), :stale(2)] }

  fix = rough.follow_up([c], noon)
  expect fix.waiver == :nothing and fix.refusals == [:shallow(0, 1), :stale(2)]
}

test "the opt-out's follow-up keeps the waiver, for old sightings and new" {
  shallow = locate_unguarded([a, near_a], noon, checked, :shallow)
  expect shallow.follow_up_unguarded([], noon) == shallow

  fix = shallow.follow_up_unguarded([logged(87.5, -1000.0, 3550), taken(b, -11m)], noon)
  expect fix.waiver == :shallow and fix.crossings.size == 3 and fix.refusals == [:stale(3)]

  stale = locate_unguarded([a, b], noon, checked, :stale).follow_up_unguarded([near_a], noon + 1h)
  expect stale.waiver == :stale and stale.refusals == [:shallow(0, 2)]
}

test "the opt-out's follow-up waives nothing for a fix that had no waiver, or has lost it" {
  rough = locate_unguarded([a, b], noon, checked, each(Waiver.all))
  for first in [locate([a, b], noon, checked), rough.follow_up([], noon)] {
    fix = first.follow_up_unguarded([near_a, taken(c, -11m)], noon)
    expect fix.waiver == :nothing and fix.refusals == [:shallow(0, 2), :stale(3)]
  }
}
