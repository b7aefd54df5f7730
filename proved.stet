// Laws about what a check promises, about copies and about follow-ups. This isn't a pub module, so
// importers don't see it.
import ./bearings {
  Fix, NoFix, Settings, Sighting, Waiver, finding_for, is_made_from, locate, locate_unguarded,
  rules_for,
}
import ./src/agreement
import ./src/checking { Check }
import ./src/lemmas { is_bounced, is_subset, ordered_lists_match }
import ./src/screening { Crossing, Kept, LeftOut, Refusal, Rules, is_kept, kept_sightings, screen }

// What the verdict promises of the fix that the caller gets, whatever the search did.
spec fn is_rightly_checked(
  fix: Fix,
  sightings: [Sighting],
  rules: Rules,
  settings: Settings,
) -> Bool {
  screened = screen(sightings, rules)
  is_unchanged = identical(fix.crossings, screened.crossings) and fix.refusals == screened.refusals
  tolerance = settings.tolerance else return fix.verdict is :unchecked and is_unchanged

  separation = settings.least_separation
  check = Check { tolerance, least_separation: separation, bearing_error: settings.bearing_error }
  is_spread = agreement.has_three_stations(fix.crossings, separation)

  // A kept sighting is refused as bounced just if it doesn't fit.
  blames_misfits = every i, sighting in sightings {
    if is_kept(sightings, rules, i) {
      is_bounced(fix.refusals, i) != agreement.fits(sighting, fix.position, tolerance, separation)
    }
  }

  match fix.verdict {
    :unchecked => false
    :confirmed => is_unchanged and blames_misfits and is_spread
    :unconfirmed => is_unchanged and blames_misfits
    :corrected => blames_misfits
      and is_spread
      and leaves_out_one_or_two(fix, sightings, screened.crossings)
      and overlooks_no_spot(fix, check, kept_sightings(sightings, rules), screened.crossings)
    :disputed(_) => is_unchanged and not blames_misfits
  }
}

spec fn leaves_out_one_or_two(fix: Fix, sightings: [Sighting], all: [Crossing]) -> Bool {
  gives_misses = every refusal in fix.refusals {
    if refusal is :bounced(i, miss) {
      i < sightings.size and miss == agreement.miss(sightings[i], fix.position)
    }
  }

  gives_misses
    and has_one_or_two_bounces(fix.refusals)
    and identical(fix.crossings, all.filter(crossing => {
      not is_bounced(fix.refusals, crossing.first.index)
        and not is_bounced(fix.refusals, crossing.second.index)
    }))
}

// If some whole spot explains the disagreement, it's just that spot's sightings that are blamed.
spec fn overlooks_no_spot(fix: Fix, check: Check, kept: [Kept], all: [Crossing]) -> Bool {
  every center in kept {
    if check.can_blame_spot(center, kept, all) {
      every member in kept {
        is_bounced(fix.refusals, member.index) == check.is_in_spot(member.index, center, kept)
      }
    }
  }
}

spec fn has_one_or_two_bounces(refusals: [Refusal]) -> Bool {
  has_three = any i: Int {
    any j: Int {
      any k: Int {
        i < j < k
          and is_bounced(refusals, i)
          and is_bounced(refusals, j)
          and is_bounced(refusals, k)
      }
    }
  }

  not has_three and any i: Int { is_bounced(refusals, i) }
}

pub proof fn verdicts_are_true(
  sightings: [Sighting],
  at: Moment,
  settings: Settings,
  waiver: Waiver,
) {
  claim if locate(sightings, at, settings) returns fix {
    is_rightly_checked(fix, sightings, rules_for(at, settings, :nothing), settings)
  }

  claim if locate_unguarded(sightings, at, settings, waiver) returns fix {
    is_rightly_checked(fix, sightings, rules_for(at, settings, waiver), settings)
  }

  // Both follow from what each function claims of its fix.
  if locate(sightings, at, settings) returns guarded {
    verdict_is_true(guarded, sightings, rules_for(at, settings, :nothing), settings)
  }

  // The opt-out differs only in its waiver.
  if locate_unguarded(sightings, at, settings, waiver) returns unguarded {
    verdict_is_true(unguarded, sightings, rules_for(at, settings, waiver), settings)
  }
}

proof fn verdict_is_true(fix: Fix, sightings: [Sighting], rules: Rules, settings: Settings) {
  require identical(rules, rules_for(rules.at, settings, rules.waiver)),
    is_made_from(fix, sightings, rules, settings)

  claim is_rightly_checked(fix, sightings, rules, settings)

  finding = finding_for(sightings, rules, settings) else return
  bounced = finding.bounced
  all = screen(sightings, rules).crossings
  final_rules = Rules { ..rules, bounced }

  // The fix's refusals name just the sightings that the check left out.
  prove screen(sightings, final_rules) returns _
  prove fix.refusals == screen(sightings, final_rules).refusals
  lemmas.bounces_are_reported(sightings, final_rules)
  prove every i: Int {
    is_bounced(fix.refusals, i) == (is_kept(sightings, final_rules, i) and bounced.has(i))
  }

  // Its crossings, and so its position, are the ones that the check tried.
  lemmas.bounces_drop_their_crossings(sightings, rules, bounced)
  prove every i: Int { is_bounced(fix.refusals, i) == bounced.has(i) }
  if fix.verdict is :corrected and settings.tolerance is some(tolerance) {
    check = Check {
      tolerance,
      least_separation: settings.least_separation,
      bearing_error: settings.bearing_error,
    }

    prove check.can_blame(bounced, kept_sightings(sightings, rules), all)

    // So those are the only ones that don't fit it.
    prove every member in kept_sightings(sightings, rules) {
      agreement.fits(member.sighting, fix.position, tolerance, settings.least_separation)
        != bounced.has(member.index)
    }

    prove every index, miss in bounced {
      0 <= index < sightings.size and miss == agreement.miss(sightings[index], fix.position)
    }

    one_or_two_are_refused(fix.refusals, bounced)
    prove leaves_out_one_or_two(fix, sightings, all)
  } else {
    // Nothing was left out, so it's the unchecked fix.
    prove bounced.is_empty()
    prove identical(Rules { ..rules, bounced }, rules)
  }
}

proof fn one_or_two_are_refused(refusals: [Refusal], bounced: LeftOut) {
  require 1 <= bounced.size <= 2
  require every i: Int { is_bounced(refusals, i) == bounced.has(i) }

  claim has_one_or_two_bounces(refusals)
}

// The longer list is the log, followed by any copies of its sightings, in any order.
spec fn adds_only_copies(log: [Sighting], longer: [Sighting]) -> Bool {
  log.size <= longer.size
    and (every i, sighting in log { identical(longer[i], sighting) })
    and every k in log.size..longer.size {
      any sighting in log { identical(longer[k], sighting) }
    }
}

spec fn is_same_answer(a: Fix, b: Fix) -> Bool {
  identical(a.position, b.position)
    and identical(a.ellipse, b.ellipse)
    and identical(a.crossings, b.crossings)
    and a.verdict == b.verdict
}

// Copies neither make a fix nor spoil one, and they leave it just as it was.
pub proof fn copies_change_no_fix(
  log: [Sighting],
  longer: [Sighting],
  at: Moment,
  settings: Settings,
) {
  require adds_only_copies(log, longer)

  claim not (locate(log, at, settings) succeeds and locate(longer, at, settings) fails NoFix { .. })
  claim not (locate(longer, at, settings) succeeds and locate(log, at, settings) fails NoFix { .. })
  claim if locate(log, at, settings) returns before and locate(longer, at, settings) returns after {
    is_same_answer(before, after)
  }

  copies_change_no_check(log, longer, rules_for(at, settings, :nothing), settings)
}

pub proof fn copies_change_no_unguarded_fix(
  log: [Sighting],
  longer: [Sighting],
  at: Moment,
  settings: Settings,
  waiver: Waiver,
) {
  require adds_only_copies(log, longer)

  claim not (locate_unguarded(log, at, settings, waiver) succeeds
    and locate_unguarded(longer, at, settings, waiver) fails NoFix { .. })
  claim not (locate_unguarded(longer, at, settings, waiver) succeeds
    and locate_unguarded(log, at, settings, waiver) fails NoFix { .. })
  claim if locate_unguarded(log, at, settings, waiver) returns before
      and locate_unguarded(longer, at, settings, waiver) returns after {
    is_same_answer(before, after)
  }

  copies_change_no_check(log, longer, rules_for(at, settings, waiver), settings)
}

proof fn copies_change_no_check(
  log: [Sighting],
  longer: [Sighting],
  rules: Rules,
  settings: Settings,
) {
  require adds_only_copies(log, longer)

  claim identical(screen(log, rules).crossings, screen(longer, rules).crossings)
  claim if finding_for(log, rules, settings) is some(before)
      and finding_for(longer, rules, settings) is some(after) {
    corrected = Rules { ..rules, bounced: before.bounced }
    identical(before, after)
      and identical(screen(log, corrected).crossings, screen(longer, corrected).crossings)
  }

  // The check is given the same crossings and the same kept sightings.
  copies_change_no_crossings(log, longer, rules)
  copies_change_no_kept_sightings(log, longer, rules)

  // So the same sightings are left out of both lists.
  if finding_for(log, rules, settings) is some(finding) {
    copies_change_no_crossings(log, longer, Rules { ..rules, bounced: finding.bounced })
  }
}

proof fn copies_change_no_kept_sightings(log: [Sighting], longer: [Sighting], rules: Rules) {
  require adds_only_copies(log, longer)

  claim identical(kept_sightings(log, rules), kept_sightings(longer, rules))
}

proof fn copies_change_no_crossings(log: [Sighting], longer: [Sighting], rules: Rules) {
  require adds_only_copies(log, longer)

  claim identical(screen(log, rules).crossings, screen(longer, rules).crossings)

  // Both lists keep the same sightings.
  copies_are_not_kept(log, longer, rules)

  // So each has all of the other's crossings, and in the same order.
  kept_sightings_keep_crossings(log, longer, rules)
  kept_sightings_keep_crossings(longer, log, rules)

  ordered_lists_match(screen(log, rules).crossings, screen(longer, rules).crossings)
}

// Each sighting that's kept in `a` is kept at the same index in `b`.
spec fn keeps_all(a: [Sighting], b: [Sighting], rules: Rules) -> Bool {
  every i in 0..a.size {
    if is_kept(a, rules, i) { is_kept(b, rules, i) and identical(a[i], b[i]) }
  }
}

proof fn copies_are_not_kept(log: [Sighting], longer: [Sighting], rules: Rules) {
  require adds_only_copies(log, longer)

  claim keeps_all(log, longer, rules) and keeps_all(longer, log, rules)
}

proof fn kept_sightings_keep_crossings(a: [Sighting], b: [Sighting], rules: Rules) {
  require keeps_all(a, b, rules)

  claim is_subset(screen(a, rules).crossings, screen(b, rules).crossings)
}

// A follow-up ends just as locate does on the whole list, with the same fix or the same refusals.
// The claims of each call that makes a fix say that it keeps the list and settings that it was
// given.
pub proof fn follow_up_is_whole_fix(fix: Fix, more: [Sighting], at: Moment, whole: [Sighting]) {
  require identical(whole, fix.sightings + more)

  claim if fix.follow_up(more, at) returns followed {
    locate(whole, at, fix.settings) returns afresh and identical(followed, afresh)
  }

  claim if fix.follow_up(more, at) fails NoFix { refusals } {
    locate(whole, at, fix.settings) fails NoFix { refusals: afresh } and refusals == afresh
  }
}

pub proof fn unguarded_follow_up_is_whole_fix(
  fix: Fix,
  more: [Sighting],
  at: Moment,
  whole: [Sighting],
) {
  require identical(whole, fix.sightings + more)

  claim if fix.follow_up_unguarded(more, at) returns followed {
    locate_unguarded(whole, at, fix.settings, fix.waiver) returns afresh
      and identical(followed, afresh)
  }

  claim if fix.follow_up_unguarded(more, at) fails NoFix { refusals } {
    locate_unguarded(whole, at, fix.settings, fix.waiver) fails NoFix { refusals: afresh }
      and refusals == afresh
  }
}

// Follows up with each sighting in turn, for its own time. If each step makes a fix, the last is
// the one that all the sightings give at once.
pub fn follow_up_in_steps(fix: Fix, more: [Sighting], times: [Moment]) -> Fix fails NoFix {
  require more.size == times.size, more.size > 0

  claim if succeeds {
    fix.follow_up(more, times[times.size - 1]) returns at_once and identical(result, at_once)
  }

  var latest = fix
  for i, at in times {
    invariant identical(latest.sightings, fix.sightings + more[..i])
    invariant identical(latest.settings, fix.settings)
    invariant if i > 0 {
      fix.follow_up(more[..i], times[i - 1]) returns at_once and identical(latest, at_once)
    }

    latest = latest.follow_up(more[i..i + 1], at)
  }

  latest
}

// The same holds for the opt-out, which carries the waiver from each step to the next.
pub fn follow_up_unguarded_in_steps(fix: Fix, more: [Sighting], times: [Moment]) -> Fix
    fails NoFix {
  require more.size == times.size, more.size > 0

  claim if succeeds {
    fix.follow_up_unguarded(more, times[times.size - 1]) returns at_once
      and identical(result, at_once)
  }

  var latest = fix
  for i, at in times {
    invariant identical(latest.sightings, fix.sightings + more[..i])
    invariant identical(latest.settings, fix.settings) and latest.waiver == fix.waiver
    invariant if i > 0 {
      fix.follow_up_unguarded(more[..i], times[i - 1]) returns at_once
        and identical(latest, at_once)
    }

    latest = latest.follow_up_unguarded(more[i..i + 1], at)
  }

  latest
}
