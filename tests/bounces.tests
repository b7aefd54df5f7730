// The check for bounced bearings, on cases that were worked out beforehand.
import bearings { Fix, NoFix, Settings, Sighting, locate, locate_unguarded }
import ./helpers {
  a, b, beside_a, c, checked, d, e, has_axes, is_at, logged, noon, pairs, unchecked, x,
}

fn is_as_unchecked(fix: Fix, sightings: [Sighting], least_separation: Size = 20) -> Bool {
  plain = locate(sightings, noon, Settings { ..unchecked, least_separation })
  plain.verdict == :unchecked
    and fix.position == plain.position
    and fix.ellipse == plain.ellipse
    and fix.crossings == plain.crossings
    and fix.refusals == plain.refusals
}

test "three bearings that agree are confirmed" {
  fix = locate([a, b, c], noon, checked)
  expect fix.verdict == :confirmed and fix.refusals.is_empty()
  expect is_at(fix, 0.0, 0.0) and has_axes(fix, 85.4, 69.8) and is_as_unchecked(fix, [a, b, c])
}

test "bearings from only two places are unconfirmed" {
  two = locate([a, b], noon, checked)
  expect two.verdict == :unconfirmed and is_at(two, 0.0, 0.0)

  three = locate([a, b, beside_a], noon, checked)
  expect three.verdict == :unconfirmed and is_at(three, 2.5, 0.0)
  expect three.refusals == [:too_close(0, 2)]

  no_separation = Settings { ..checked, least_separation: 0 }
  expect locate([a, b, beside_a], noon, no_separation).verdict == :confirmed
}

test "a bounce sways a fix that's unchecked, or whose tolerance is wide enough for it" {
  fix = locate([a, b, c, x], noon, unchecked)
  expect fix.verdict == :unchecked and is_at(fix, 41.3, -318.1)
  expect fix.ellipse.semi_major.is_near(768.0, 0.05) and fix.refusals == [:behind(1, 3)]

  wide = locate([a, b, c, x], noon, Settings { ..checked, tolerance: 450 })
  expect wide.verdict == :confirmed and is_as_unchecked(wide, [a, b, c, x])
}

test "three bearings that disagree can't say which one bounced" {
  stale_c = Sighting { ..c, taken: noon - 11m }
  fix = locate([a, b, stale_c, x], noon, checked)
  expect fix.verdict == :disputed([]) and is_at(fix, 0.0, -430.5)
  expect fix.refusals == [:behind(1, 3), :stale(2)] and is_as_unchecked(fix, [a, b, stale_c, x])
}

test "a sighting that's in no crossing has to fit too" {
  fix = locate([a, b, logged(-1000.0, -1000.0, 2250)], noon, checked)
  expect fix.crossings.size == 1 and fix.verdict == :disputed([])
}

test "a sighting that's refused for another reason needn't fit" {
  refused = each(
    Sighting { ..x, taken: noon - 11m },
    Sighting { ..x, taken: noon + 1s },
    logged(F64.nan(), 0.0, 0),
  )

  expect locate([a, refused, b, c], noon, checked).verdict == :confirmed
}

test "the opt-out checks what it lets in" {
  shallow = [a, logged(-87.5, -1000.0, 50), logged(87.5, -1000.0, 3550)]
  expect locate_unguarded(shallow, noon, checked, :shallow).verdict == :confirmed

  stale = [a, b, Sighting { ..c, taken: noon - 11m }]
  expect locate_unguarded(stale, noon, checked, :shallow).verdict == :unconfirmed
  expect locate_unguarded(stale, noon, checked, :stale).verdict == :confirmed
}

test "a check makes no fix where there was none" {
  expect locate([], noon, checked) fails NoFix { refusals: [] }
  expect locate([b, x, x], noon, checked) fails NoFix { refusals: [:behind(0, 1), :repeat(2, 1)] }
}

fn is_corrected_to_abc(fix: Fix) -> Bool {
  good = locate([a, b, c], noon, unchecked)
  fix.verdict == :corrected and fix.position == good.position and fix.ellipse == good.ellipse
}

test "one bounce among four bearings is left out" {
  fix = locate([a, b, c, x], noon, checked)
  expect is_corrected_to_abc(fix) and pairs(fix.crossings) == [(0, 1), (0, 2), (1, 2)]
  expect fix.refusals == [:bounced(3, 400)]
}

test "the copies of a bounce are still its repeats, and indexes are the caller's" {
  fix = locate([x, a, x, b, c, x], noon, checked)
  expect is_corrected_to_abc(fix) and pairs(fix.crossings) == [(1, 3), (1, 4), (3, 4)]
  expect fix.refusals == [:bounced(0, 400), :repeat(2, 0), :repeat(5, 0)]
}

// The last was read off the back of the antenna.
const two_bounces: List<Sighting> = [
  a,
  b,
  c,
  x,
  logged(1000.0, 1000.0, 2250),
  logged(1000.0, -1000.0, 1350),
]

test "two bounces are left out" {
  fix = locate(two_bounces, noon, checked)
  expect fix.verdict == :corrected and is_at(fix, 0.0, 0.0) and has_axes(fix, 69.8, 69.8)
  expect fix.refusals == [:bounced(3, 400), :bounced(5, 1800)]
}

test "three bounces are too many to leave out" {
  sightings = two_bounces + [logged(0.0, 1000.0, 2500)]
  fix = locate(sightings, noon, checked)
  expect fix.verdict == :disputed([]) and is_at(fix, -204.8, -136.3)
  expect is_as_unchecked(fix, sightings)
}

test "if leaving out either of two would do, both are suspects and neither is refused" {
  sightings = [a, d, b, e]
  fix = locate(sightings, noon, checked)
  expect fix.verdict == :disputed([2, 3]) and is_at(fix, 0.0, 267.9)
  expect is_as_unchecked(fix, sightings)
}

test "a large bounce is confirmed by two stations in line with the animal, but not by more" {
  three = locate([a, d, x], noon, checked)
  expect three.verdict == :confirmed and is_at(three, 0.0, -912.5)
  expect locate([a, d, x, b], noon, checked).verdict == :disputed([2, 3])

  five = locate([a, d, x, b, c], noon, checked)
  expect five.verdict == :corrected and is_at(five, 0.0, 0.0)
  expect five.refusals == [:parallel(0, 1), :bounced(2, 400)]
}

// The cliff that turned E is still there.
const e_again = logged(-1000.0, 0.0, 605)
const e_yet_again = logged(-1000.0, 0.0, 595)

test "a bounce that's read again from the same spot doesn't get a good bearing blamed" {
  least_separation = each(20, 0)
  twice = [a, d, b, e, e_again]
  fix = locate(twice, noon, Settings { ..checked, least_separation })
  expect fix.verdict == :disputed([2, 3, 4]) and is_at(fix, 0.0, 362.7)
  expect is_as_unchecked(fix, twice, least_separation)

  thrice = locate(twice + [e_yet_again], noon, Settings { ..checked, least_separation })
  expect thrice.verdict == :disputed([2, 3, 4, 5]) and is_at(thrice, 0.0, 416.9)
}

test "stations are one spot only if they're closer than the least separation" {
  one_spot = locate([a, d, b, e, logged(-1000.0, 19.0, 605)], noon, checked)
  expect one_spot.verdict == :disputed([2, 3, 4])

  two_spots = locate([a, d, b, e, logged(-1000.0, 20.0, 605)], noon, checked)
  expect two_spots.verdict == :corrected and is_at(two_spots, 0.0, 581.6)
  expect two_spots.refusals.any(refusal => refusal is :bounced(2, _))
}

test "reading the good suspect again doesn't settle a dispute" {
  fix = locate([a, d, b, e, Sighting { ..b, taken: noon - 1m }], noon, checked)
  expect fix.verdict == :disputed([2, 3, 4]) and is_at(fix, 0.0, 174.5)
}

test "a spot's bounce is left out alone if its other reading is good" {
  fix = locate([a, d, b, e, logged(-1000.0, 0.0, 900)], noon, checked)
  expect fix.verdict == :corrected and is_at(fix, 0.0, 0.0)
  expect fix.refusals == [:parallel(0, 1), :parallel(2, 4), :bounced(3, 300)]
}

test "a bearing from a new place shows which spot bounced" {
  fix = locate([a, d, b, e, e_again, c], noon, checked)
  expect fix.verdict == :corrected and is_at(fix, 0.0, 0.0) and has_axes(fix, 78.3, 56.2)
  expect fix.refusals == [:parallel(0, 1), :bounced(3, 300), :bounced(4, 295)]
}

test "a spot of three is too many to leave out, but they're the suspects" {
  sightings = [a, d, b, e, e_again, e_yet_again, c]
  fix = locate(sightings, noon, checked)
  expect fix.verdict == :disputed([3, 4, 5]) and is_at(fix, -65.5, 385.3)
  expect is_as_unchecked(fix, sightings)
}

test "of three stations in a row, only the middle one's spot has all three" {
  first_six = [a, d, b, c, logged(-1000.0, -15.0, 600), e]
  all_bounced = locate(first_six + [logged(-1000.0, 15.0, 600)], noon, checked)
  expect all_bounced.verdict == :disputed([4, 5, 6]) and is_at(all_bounced, -87.8, 382.8)

  // The spot at the south end leaves out the two that bounced, and keeps the good one.
  fix = locate(first_six + [logged(-1000.0, 15.0, 909)], noon, checked)
  expect fix.verdict == :corrected and is_at(fix, 0.0, -0.3)
  expect fix.refusals.filter(refusal => refusal is :bounced(_, _))
    == [:bounced(4, 292), :bounced(5, 300)]
}

test "a sighting that's in no crossing is still in its spot" {
  fix = locate([a, d, b, c, e, e_again, logged(-1000.0, 0.0, 2700)], noon, checked)
  expect pairs(fix.crossings).all(((_, second)) => second != 6)
  expect fix.verdict == :disputed([4, 5, 6]) and is_at(fix, -55.1, 341.0)
}

test "a bearing that's 60.4 off doesn't fit a tolerance of 60, though its miss is given as 60" {
  near = [logged(0.0, -100.0, 0), logged(100.0, 0.0, 2700), logged(-100.0, 100.0, 1350)]
  fix = locate(near + [logged(-3.0, -3000.0, 61)], noon, checked)
  expect fix.verdict == :corrected and is_at(fix, 0.0, 0.0) and fix.refusals == [:bounced(3, 60)]
}

test "leaving a sighting out isn't a way if the rest aren't spread" {
  sightings = [a, b, beside_a, x]
  fix = locate(sightings, noon, checked)
  expect fix.verdict == :disputed([]) and is_at(fix, 2.5, -429.4)

  closer = locate(sightings, noon, Settings { ..checked, least_separation: 5 })
  expect closer.verdict == :disputed([1, 3]) and is_as_unchecked(closer, sightings, 5)
}

test "a stale bearing that the opt-out lets in helps to find a bounce" {
  fix = locate_unguarded([a, b, Sighting { ..c, taken: noon - 11m }, x], noon, checked, :stale)
  expect is_corrected_to_abc(fix) and pairs(fix.crossings) == [(0, 1), (0, 2), (1, 2)]
  expect fix.refusals == [:bounced(3, 400)] and fix.waiver == :stale
}

// A, B, C and X, and then A, B and C in turn, each a second older than the last.
fn long_log(more: Size) -> List<Sighting> {
  [a, b, c, x]
    + List.filled_by(more, i => Sighting { ..[a, b, c][i % 3], taken: noon - (i + 1) * 1s })
}

test "a way is looked for among 40 kept sightings, however many others there are" {
  others = each<List<Sighting>>([], [a, x, Sighting { ..b, taken: noon - 11m }])
  fix = locate(long_log(36) + others, noon, checked)
  expect fix.verdict == :corrected and is_at(fix, 0.0, 0.0)
  expect fix.refusals.filter(refusal => refusal is :bounced(_, _)) == [:bounced(3, 400)]
}

test "no way is looked for among 41 kept sightings, but they can still be confirmed" {
  fix = locate(long_log(37), noon, checked)
  expect fix.verdict == :disputed([]) and is_at(fix, 7.1, -24.5)
  expect is_as_unchecked(fix, long_log(37))
  expect locate(long_log(38).filter(sighting => sighting != x), noon, checked).verdict == :confirmed
}
