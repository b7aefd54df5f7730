// Decides which bearings, and which pairs of them, a fix may use.
import ./compass { Bearing, CrossingAngle }
import ./plane { EastNorth }

const least_crossing_angle = 150

// One bearing, with where and when it was taken.
pub data Sighting { station: EastNorth, bearing: Bearing, taken: Moment }

// One side of a crossing: a sighting, its index in the caller's list, and the distance in meters
// from its station to the crossing.
pub data Leg { index: Size, sighting: Sighting, range: F64 }

pub data Crossing { first: Leg, second: Leg, angle: CrossingAngle, point: EastNorth }

// How far a bearing points from a position, in tenths of a degree.
pub type Miss = Int where 0 <= it <= 1800

// Some sightings that a check leaves out, or tries leaving out. The key is a sighting's index, and
// the value is how far it points from the position that the rest give.
pub type LeftOut = Map<Int, Miss>

// Why a sighting or a pair was left out. Each Size is an index in the caller's list.
pub type Refusal =
  | off_grid(Size)
  | after_fix(Size)
  | stale(Size)
  | repeat(Size, Size)  // The copy, and then the first sighting that it repeats.
  | bounced(Size, Miss)
  | too_close(Size, Size)
  | parallel(Size, Size)
  | behind(Size, Size)
  | shallow(Size, Size)

pub Refusal is Shown {
  fn text(self) -> Text {
    match self {
      :off_grid(i) => "sighting {i} has a station that's off the grid"
      :after_fix(i) => "sighting {i} was taken after the time of the fix"
      :stale(i) => "sighting {i} is older than the fix window"
      :repeat(i, first) => "sighting {i} repeats sighting {first}"
      :bounced(i, miss) => "sighting {i} bounced, and points {miss / 10}.{miss % 10}° from the fix"
      :too_close(i, j) => "sightings {i} and {j} were taken too close together"
      :parallel(i, j) => "sightings {i} and {j} are parallel"
      :behind(i, j) => "sightings {i} and {j} cross at or behind a station"
      :shallow(i, j) => "sightings {i} and {j} cross at less than 15°"
    }
  }
}

// Which of the two guards a caller gives up.
pub table Waiver    | accepts_shallow: Bool | accepts_stale: Bool {
  nothing           | false                 | false
  shallow           | true                  | false
  stale             | false                 | true
  shallow_and_stale | true                  | true
}

// What a fix is held to.
pub data Rules {
  at: Moment,
  window: Duration,
  least_separation: Int,
  waiver: Waiver = :nothing,
  // The sightings that a check has found to have bounced.
  bounced: LeftOut = LeftOut(),
}

pub data Screened { crossings: List<Crossing>, refusals: List<Refusal> }

// A pair that has a refused sighting in it gets no refusal of its own.
pub fn screen(sightings: [Sighting], rules: Rules) -> Screened {
  claim never panics
  claim every crossing in result.crossings { is_sound(crossing, sightings, rules) }
  claim every refusal in result.refusals { is_justified(refusal, sightings, rules) }

  // Every good pair is used, and whatever isn't used is reported.
  claim every i in 0..sightings.size { is_accounted_for(result, sightings, rules, i) }

  // Both lists are in order of their indexes, and neither names anything twice.
  claim is_in_order(result.crossings, result.refusals)

  // Nothing is both used and refused.
  claim every crossing in result.crossings {
    every refusal in result.refusals { not rules_out(refusal, crossing) }
  }

  reasons = judge_sightings(sightings, rules)
  var crossings = List<Crossing>(), refusals = List<Refusal>()
  for i, reason in reasons {
    invariant is_in_order(crossings, refusals) and is_all_before(crossings, refusals, (i, i))

    // This is found unaided too, but only by a long search.
    invariant is_reported_up_to(Screened { crossings, refusals }, sightings, rules, i)

    if reason is some(refusal) {
      refusals.push(refusal)
      continue
    }

    for j in i + 1..sightings.size {
      invariant is_in_order(crossings, refusals) and is_all_before(crossings, refusals, (i, j))

      // These are found unaided too, but only by a long search.
      invariant is_reported_up_to(Screened { crossings, refusals }, sightings, rules, i)
      invariant every k in i + 1..j {
        is_pair_accounted_for(Screened { crossings, refusals }, sightings, rules, i, k)
      }

      if reasons[j] is not none { continue }
      match judge_pair(sightings, i, j, rules) {
        :used(crossing) => crossings.push(crossing)
        :refused(refusal) => refusals.push(refusal)
      }
    }
  }

  Screened { crossings, refusals }
}

// A sighting that isn't off the grid, after the fix, stale or a repeat, with its index.
pub data Kept { index: Size, sighting: Sighting }

pub fn kept_sightings(sightings: [Sighting], rules: Rules) -> List<Kept> {
  claim is_rising(result)
  claim every member in result {
    is_kept(sightings, rules, member.index) and identical(member.sighting, sightings[member.index])
  }

  claim every i in 0..sightings.size {
    if is_kept(sightings, rules, i) {
      any member in result { member.index == i }
    }
  }

  var kept = List<Kept>()
  for index, reason in judge_sightings(sightings, rules) {
    if reason is none | some(:bounced(_, _)) {
      kept.push(Kept { index, sighting: sightings[index] })
    }
  }

  kept
}

// Returns each sighting's refusal, or none if it may be paired.
fn judge_sightings(sightings: [Sighting], rules: Rules) -> List<Refusal?> {
  claim result.size == sightings.size
  claim every i, reason in result { is_judged_rightly(reason, sightings, rules, i) }

  // Only the kept sightings are searched for a repeat, so a long log of stale ones costs little.
  var reasons = List<Refusal?>(), kept = List<Size>()
  reasons.reserve(sightings.size)
  for i, sighting in sightings {
    invariant every k in kept { k < i and is_kept(sightings, rules, k) }
    invariant every earlier in 0..i {
      if is_usable(sightings[earlier], rules) {
        any k in kept { is_same_reading(sightings[k], sightings[earlier]) }
      }
    }

    if rules.refusal(i, sighting) is some(refusal) {
      reasons.push(refusal)
    } else if kept.first_where(k => sightings[k] == sighting) is some(first) {
      reasons.push(:repeat(i, first))
    } else {
      // One that bounced is still kept, so that its copies can't take its place.
      reasons.push(if rules.bounced.get(i) is some(miss) { :bounced(i, miss) } else { none })
      kept.push(i)
    }
  }

  reasons
}

fn Rules.refusal(self, index: Size, sighting: Sighting) -> Refusal? {
  if not sighting.station.is_on_grid() { return :off_grid(index) }
  if sighting.taken > @at { return :after_fix(index) }
  if @at - sighting.taken > @window and not @waiver.accepts_stale { return :stale(index) }
  none
}

type PairOutcome = used(Crossing) | refused(Refusal)

// The angle is tested last, so that a pair is only called shallow if nothing else is wrong with it.
fn judge_pair(sightings: [Sighting], i: Size, j: Size, rules: Rules) -> PairOutcome {
  first = sightings[i]
  second = sightings[j]
  separation = (second.station - first.station).length()
  if not (separation >= F64(rules.least_separation)) { return :refused(:too_close(i, j)) }

  angle = first.bearing.crossing_angle(second.bearing)
  meeting = plane.meet(first.station, first.bearing, second.station, second.bearing)
    else return :refused(if angle == 0 { :parallel(i, j) } else { :behind(i, j) })

  if angle < least_crossing_angle and not rules.waiver.accepts_shallow {
    return :refused(:shallow(i, j))
  }

  :used(Crossing {
    first: Leg { index: i, sighting: first, range: meeting.first_range },
    second: Leg { index: j, sighting: second, range: meeting.second_range },
    angle,
    point: meeting.point,
  })
}

// The claims are written in these terms, which take their numbers from SPEC.md and not the code.

spec fn age_of(sighting: Sighting, rules: Rules) -> Int {
  rules.at.micros() - sighting.taken.micros()
}

spec fn is_fresh_enough(sighting: Sighting, rules: Rules) -> Bool {
  age_of(sighting, rules) <= rules.window.micros() or rules.waiver is :stale | :shallow_and_stale
}

pub spec fn is_usable(sighting: Sighting, rules: Rules) -> Bool {
  sighting.station.is_on_grid()
    and age_of(sighting, rules) >= 0
    and is_fresh_enough(sighting, rules)
}

spec fn is_same_reading(a: Sighting, b: Sighting) -> Bool {
  a.station == b.station and a.bearing.tenths == b.bearing.tenths and a.taken == b.taken
}

// The sighting at this index is usable, and repeats no earlier one.
pub spec fn is_kept(sightings: [Sighting], rules: Rules, i: Int) -> Bool {
  0 <= i < sightings.size
    and is_usable(sightings[i], rules)
    and every earlier in 0..i { not is_same_reading(sightings[earlier], sightings[i]) }
}

// The sighting at this index is kept, and didn't bounce.
pub spec fn may_pair(sightings: [Sighting], rules: Rules, i: Int) -> Bool {
  is_kept(sightings, rules, i) and not rules.bounced.has(i)
}

pub spec fn is_far_enough(a: Sighting, b: Sighting, rules: Rules) -> Bool {
  (b.station - a.station).length() >= F64(rules.least_separation)
}

pub spec fn is_wide_enough(a: Sighting, b: Sighting, rules: Rules) -> Bool {
  a.bearing.crossing_angle(b.bearing) >= 150 or rules.waiver is :shallow | :shallow_and_stale
}

spec fn meeting_of(a: Sighting, b: Sighting) -> plane.Meeting? {
  plane.meet(a.station, a.bearing, b.station, b.bearing)
}

// The crossing is of two of the caller's own sightings, and breaks no rule.
pub spec fn is_sound(crossing: Crossing, sightings: [Sighting], rules: Rules) -> Bool {
  first = crossing.first
  second = crossing.second
  first.index < second.index < sightings.size
    and identical(first.sighting, sightings[first.index])
    and identical(second.sighting, sightings[second.index])
    and may_pair(sightings, rules, first.index)
    and may_pair(sightings, rules, second.index)
    and is_far_enough(first.sighting, second.sighting, rules)
    and is_wide_enough(first.sighting, second.sighting, rules)
    and crossing.angle == first.sighting.bearing.crossing_angle(second.sighting.bearing)
    and meeting_of(first.sighting, second.sighting) is some(meeting)
    and identical(crossing.point, meeting.point)
    and identical(first.range, meeting.first_range)
    and identical(second.range, meeting.second_range)
    and first.range >= 0.001
    and second.range >= 0.001
}

// The reason is true of what it names. No two reasons are true of the same sighting or pair, and
// none is true of a pair that has a refused sighting in it.
pub spec fn is_justified(refusal: Refusal, sightings: [Sighting], rules: Rules) -> Bool {
  (i, j) = subject_of(refusal)
  if not (0 <= i <= j < sightings.size) { return false }
  a = sightings[i]
  b = sightings[j]
  is_pair = i < j and may_pair(sightings, rules, i) and may_pair(sightings, rules, j)
  is_apart_pair = is_pair and is_far_enough(a, b, rules)
  is_parallel = a.bearing.crossing_angle(b.bearing) == 0
  match refusal {
    :off_grid(_) => not a.station.is_on_grid()
    :after_fix(_) => a.station.is_on_grid() and age_of(a, rules) < 0
    :stale(_) => a.station.is_on_grid() and age_of(a, rules) >= 0 and not is_fresh_enough(a, rules)
    :repeat(_, first) => is_usable(a, rules)
      and first < i
      and is_kept(sightings, rules, first)
      and is_same_reading(sightings[first], a)
    :bounced(_, miss) => is_kept(sightings, rules, i) and rules.bounced.get(i) == miss
    :too_close(_, _) => is_pair and not is_far_enough(a, b, rules)
    :parallel(_, _) => is_apart_pair and is_parallel
    :behind(_, _) => is_apart_pair and not is_parallel and meeting_of(a, b) is none
    :shallow(_, _) => is_apart_pair
      and not is_parallel
      and meeting_of(a, b) is not none
      and not is_wide_enough(a, b, rules)
  }
}

spec fn is_judged_rightly(reason: Refusal?, sightings: [Sighting], rules: Rules, i: Int) -> Bool {
  refusal = reason else return may_pair(sightings, rules, i)
  subject_of(refusal) == (i, i)
    and is_justified(refusal, sightings, rules)
    and not may_pair(sightings, rules, i)
}

// The indexes of what's refused. For a single sighting, they're the same.
spec fn subject_of(refusal: Refusal) -> (Int, Int) {
  match refusal {
    :off_grid(i) | :after_fix(i) | :stale(i) | :repeat(i, _) | :bounced(i, _) => (i, i)
    :too_close(i, j) | :parallel(i, j) | :behind(i, j) | :shallow(i, j) => (i, j)
  }
}

spec fn pair_of(crossing: Crossing) -> (Int, Int) { (crossing.first.index, crossing.second.index) }

// The order is strict, so no two entries of a list have the same indexes.
pub spec fn is_in_order(crossings: [Crossing], refusals: [Refusal]) -> Bool {
  crossings_rise = every k, crossing in crossings {
    every earlier in 0..k { pair_of(crossings[earlier]) < pair_of(crossing) }
  }

  refusals_rise = every k, refusal in refusals {
    every earlier in 0..k { subject_of(refusals[earlier]) < subject_of(refusal) }
  }

  crossings_rise and refusals_rise
}

spec fn is_rising(kept: [Kept]) -> Bool {
  every k, member in kept {
    every earlier in 0..k { kept[earlier].index < member.index }
  }
}

spec fn is_all_before(crossings: [Crossing], refusals: [Refusal], next: (Int, Int)) -> Bool {
  crossings.all(crossing => pair_of(crossing) < next)
    and refusals.all(refusal => subject_of(refusal) < next)
}

// The refusal is of the crossing's pair, or of one of its sightings.
spec fn rules_out(refusal: Refusal, crossing: Crossing) -> Bool {
  (i, j) = pair_of(crossing)
  subject = subject_of(refusal)
  subject == (i, j) or subject == (i, i) or subject == (j, j)
}

spec fn is_reported_up_to(
  screened: Screened,
  sightings: [Sighting],
  rules: Rules,
  end: Size,
) -> Bool {
  screened.refusals.all(refusal => is_justified(refusal, sightings, rules))
    and every i in 0..end { is_accounted_for(screened, sightings, rules, i) }
}

pub spec fn is_accounted_for(
  screened: Screened,
  sightings: [Sighting],
  rules: Rules,
  i: Size,
) -> Bool {
  if i >= sightings.size { return false }
  if not may_pair(sightings, rules, i) {
    return screened.refusals.any(refusal => subject_of(refusal) == (i, i))
  }

  every j in i + 1..sightings.size { is_pair_accounted_for(screened, sightings, rules, i, j) }
}

pub spec fn is_pair_accounted_for(
  screened: Screened,
  sightings: [Sighting],
  rules: Rules,
  i: Size,
  j: Size,
) -> Bool {
  if i >= sightings.size or j >= sightings.size { return false }
  a = sightings[i]
  b = sightings[j]
  if not may_pair(sightings, rules, j) {
    true
  } else if not is_far_enough(a, b, rules) {
    screened.refusals.has(:too_close(i, j))
  } else if meeting_of(a, b) is none {
    screened.refusals.has(:parallel(i, j)) or screened.refusals.has(:behind(i, j))
  } else if not is_wide_enough(a, b, rules) {
    screened.refusals.has(:shallow(i, j))
  } else {
    any crossing in screened.crossings { crossing.first.index == i and crossing.second.index == j }
  }
}
