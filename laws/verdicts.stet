// What each verdict promises of the fix that the caller gets.
import /bearings {
  Fix, Settings, Sighting, Waiver, check_for, finding_for, is_made_from, locate, locate_unguarded,
  rules_for,
}
import /src/agreement
import /src/checking { Check }
import /src/lemmas { is_bounced }
import /src/screening { Crossing, Kept, LeftOut, Refusal, Rules, is_kept, kept_sightings, screen }

// What the verdict promises of the fix that the caller gets, whatever the search did.
spec fn is_rightly_checked(
  fix: Fix,
  sightings: [Sighting],
  rules: Rules,
  settings: Settings,
) -> Bool {
  screened = screen(sightings, rules)
  is_unchanged = identical(fix.crossings, screened.crossings) and fix.refusals == screened.refusals
  tolerance = settings.tolerance else return fix.verdict is :unchecked and is_unchanged

  separation = settings.least_separation
  check = check_for(settings, tolerance)
  is_spread = agreement.has_three_stations(fix.crossings, separation)

  // A kept sighting is refused as bounced just if it doesn't fit.
  blames_misfits = every i, sighting in sightings {
    if is_kept(sightings, rules, i) {
      is_bounced(fix.refusals, i) != agreement.fits(sighting, fix.position, tolerance, separation)
    }
  }

  match fix.verdict {
    :unchecked => false
    :confirmed => is_unchanged and blames_misfits and is_spread
    :unconfirmed => is_unchanged and blames_misfits
    :corrected => blames_misfits
      and is_spread
      and leaves_out_one_or_two(fix, sightings, screened.crossings)
      and overlooks_no_spot(fix, check, kept_sightings(sightings, rules), screened.crossings)
    :disputed(_) => is_unchanged and not blames_misfits
  }
}

spec fn leaves_out_one_or_two(fix: Fix, sightings: [Sighting], all: [Crossing]) -> Bool {
  gives_misses = every refusal in fix.refusals {
    if refusal is :bounced(i, miss) {
      i < sightings.size and miss == agreement.miss(sightings[i], fix.position)
    }
  }

  gives_misses
    and has_one_or_two_bounces(fix.refusals)
    and identical(fix.crossings, all.filter(crossing => {
      not is_bounced(fix.refusals, crossing.first.index)
        and not is_bounced(fix.refusals, crossing.second.index)
    }))
}

// If some whole spot explains the disagreement, it's just that spot's sightings that are blamed.
spec fn overlooks_no_spot(fix: Fix, check: Check, kept: [Kept], all: [Crossing]) -> Bool {
  every center in kept {
    if check.can_blame_spot(center, kept, all) {
      every member in kept {
        is_bounced(fix.refusals, member.index) == check.is_in_spot(member.index, center, kept)
      }
    }
  }
}

spec fn has_one_or_two_bounces(refusals: [Refusal]) -> Bool {
  has_three = any i: Int {
    any j: Int {
      any k: Int {
        i < j < k
          and is_bounced(refusals, i)
          and is_bounced(refusals, j)
          and is_bounced(refusals, k)
      }
    }
  }

  not has_three and any i: Int { is_bounced(refusals, i) }
}

// This is the law, for both calls. The lemmas below it are its steps.
pub proof fn verdicts_are_true(
  sightings: [Sighting],
  at: Moment,
  settings: Settings,
  waiver: Waiver,
) {
  claim if locate(sightings, at, settings) returns fix {
    is_rightly_checked(fix, sightings, rules_for(at, settings, :nothing), settings)
  }

  claim if locate_unguarded(sightings, at, settings, waiver) returns fix {
    is_rightly_checked(fix, sightings, rules_for(at, settings, waiver), settings)
  }

  // Both follow from what each function claims of its fix.
  if locate(sightings, at, settings) returns guarded {
    finding_carries_over(guarded, sightings, rules_for(at, settings, :nothing), settings)
  }

  // The opt-out differs only in its waiver.
  if locate_unguarded(sightings, at, settings, waiver) returns unguarded {
    finding_carries_over(unguarded, sightings, rules_for(at, settings, waiver), settings)
  }
}

// What the check claims of its finding is also true of the fix that's made from that finding.
proof fn finding_carries_over(fix: Fix, sightings: [Sighting], rules: Rules, settings: Settings) {
  require identical(rules, rules_for(rules.at, settings, rules.waiver)),
    is_made_from(fix, sightings, rules, settings)

  claim is_rightly_checked(fix, sightings, rules, settings)

  finding = finding_for(sightings, rules, settings) else return
  bounced = finding.bounced
  all = screen(sightings, rules).crossings
  final_rules = Rules { ..rules, bounced }

  // The fix's refusals name just the sightings that the check left out.
  prove screen(sightings, final_rules) returns _
  prove fix.refusals == screen(sightings, final_rules).refusals
  lemmas.bounces_are_reported(sightings, final_rules)
  prove every i: Int {
    is_bounced(fix.refusals, i) == (is_kept(sightings, final_rules, i) and bounced.has(i))
  }

  // Its crossings, and so its position, are the ones that the check tried.
  lemmas.bounces_drop_their_crossings(sightings, rules, bounced)
  prove every i: Int { is_bounced(fix.refusals, i) == bounced.has(i) }
  if fix.verdict is :corrected and settings.tolerance is some(tolerance) {
    check = check_for(settings, tolerance)
    prove check.can_blame(bounced, kept_sightings(sightings, rules), all)

    // So those are the only ones that don't fit it.
    prove every member in kept_sightings(sightings, rules) {
      agreement.fits(member.sighting, fix.position, tolerance, settings.least_separation)
        != bounced.has(member.index)
    }

    prove every index, miss in bounced {
      0 <= index < sightings.size and miss == agreement.miss(sightings[index], fix.position)
    }

    one_or_two_are_refused(fix.refusals, bounced)
    prove leaves_out_one_or_two(fix, sightings, all)
  } else {
    // Nothing was left out, so it's the unchecked fix.
    prove bounced.is_empty()
    prove identical(Rules { ..rules, bounced }, rules)
  }
}

proof fn one_or_two_are_refused(refusals: [Refusal], bounced: LeftOut) {
  require 1 <= bounced.size <= 2
  require every i: Int { is_bounced(refusals, i) == bounced.has(i) }

  claim has_one_or_two_bounces(refusals)
}
