// Adding copies of its sightings to the end of a list never changes the answer.
import /bearings {
  Fix, NoFix, Settings, Sighting, Waiver, finding_for, locate, locate_unguarded, rules_for,
}
import /src/lemmas { is_subset, ordered_lists_match }
import /src/screening { Rules, is_kept, kept_sightings, screen }

// The longer list is the log, followed by any copies of its sightings, in any order.
spec fn adds_only_copies(log: [Sighting], longer: [Sighting]) -> Bool {
  log.size <= longer.size
    and (every i, sighting in log { identical(longer[i], sighting) })
    and every k in log.size..longer.size {
      any sighting in log { identical(longer[k], sighting) }
    }
}

spec fn is_same_answer(a: Fix, b: Fix) -> Bool {
  identical(a.position, b.position)
    and identical(a.ellipse, b.ellipse)
    and identical(a.crossings, b.crossings)
    and a.verdict == b.verdict
}

// Copies neither make a fix nor spoil one, and they leave it just as it was.
pub proof fn copies_change_no_fix(
  log: [Sighting],
  longer: [Sighting],
  at: Moment,
  settings: Settings,
) {
  require adds_only_copies(log, longer)

  claim not (locate(log, at, settings) succeeds and locate(longer, at, settings) fails NoFix { .. })
  claim not (locate(longer, at, settings) succeeds and locate(log, at, settings) fails NoFix { .. })
  claim if locate(log, at, settings) returns before and locate(longer, at, settings) returns after {
    is_same_answer(before, after)
  }

  copies_change_no_check(log, longer, rules_for(at, settings, :nothing), settings)
}

pub proof fn copies_change_no_unguarded_fix(
  log: [Sighting],
  longer: [Sighting],
  at: Moment,
  settings: Settings,
  waiver: Waiver,
) {
  require adds_only_copies(log, longer)

  claim not (locate_unguarded(log, at, settings, waiver) succeeds
    and locate_unguarded(longer, at, settings, waiver) fails NoFix { .. })
  claim not (locate_unguarded(longer, at, settings, waiver) succeeds
    and locate_unguarded(log, at, settings, waiver) fails NoFix { .. })
  claim if locate_unguarded(log, at, settings, waiver) returns before
      and locate_unguarded(longer, at, settings, waiver) returns after {
    is_same_answer(before, after)
  }

  copies_change_no_check(log, longer, rules_for(at, settings, waiver), settings)
}

proof fn copies_change_no_check(
  log: [Sighting],
  longer: [Sighting],
  rules: Rules,
  settings: Settings,
) {
  require adds_only_copies(log, longer)

  claim identical(screen(log, rules).crossings, screen(longer, rules).crossings)
  claim if finding_for(log, rules, settings) is some(before)
      and finding_for(longer, rules, settings) is some(after) {
    corrected = Rules { ..rules, bounced: before.bounced }
    identical(before, after)
      and identical(screen(log, corrected).crossings, screen(longer, corrected).crossings)
  }

  // The check is given the same crossings and the same kept sightings.
  copies_change_no_crossings(log, longer, rules)
  copies_change_no_kept_sightings(log, longer, rules)

  // So the same sightings are left out of both lists.
  if finding_for(log, rules, settings) is some(finding) {
    copies_change_no_crossings(log, longer, Rules { ..rules, bounced: finding.bounced })
  }
}

proof fn copies_change_no_kept_sightings(log: [Sighting], longer: [Sighting], rules: Rules) {
  require adds_only_copies(log, longer)

  claim identical(kept_sightings(log, rules), kept_sightings(longer, rules))
}

proof fn copies_change_no_crossings(log: [Sighting], longer: [Sighting], rules: Rules) {
  require adds_only_copies(log, longer)

  claim identical(screen(log, rules).crossings, screen(longer, rules).crossings)

  // Both lists keep the same sightings.
  copies_are_not_kept(log, longer, rules)

  // So each has all of the other's crossings, and in the same order.
  kept_sightings_keep_crossings(log, longer, rules)
  kept_sightings_keep_crossings(longer, log, rules)

  ordered_lists_match(screen(log, rules).crossings, screen(longer, rules).crossings)
}

// Each sighting that's kept in `a` is kept at the same index in `b`.
spec fn keeps_all(a: [Sighting], b: [Sighting], rules: Rules) -> Bool {
  every i in 0..a.size {
    if is_kept(a, rules, i) { is_kept(b, rules, i) and identical(a[i], b[i]) }
  }
}

proof fn copies_are_not_kept(log: [Sighting], longer: [Sighting], rules: Rules) {
  require adds_only_copies(log, longer)

  claim keeps_all(log, longer, rules) and keeps_all(longer, log, rules)
}

proof fn kept_sightings_keep_crossings(a: [Sighting], b: [Sighting], rules: Rules) {
  require keeps_all(a, b, rules)

  claim is_subset(screen(a, rules).crossings, screen(b, rules).crossings)
}
