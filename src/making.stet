// Makes the fix for all four calls: it screens the sightings, estimates, and checks if asked.
part of bearings

import ./lemmas

fn make_fix(sightings: [Sighting], at: Moment, settings: Settings, waiver: Waiver) -> Fix {
  claim if succeeds {
    is_made_from(result, sightings, rules_for(at, settings, waiver), settings)
  }

  rules = Rules { at, window: settings.window, least_separation: settings.least_separation, waiver }
  bearing_error = settings.bearing_error
  var answer = answer_for(sightings, rules, bearing_error), verdict = Verdict.unchecked
  if settings.tolerance is some(tolerance) {
    check = Check { tolerance, least_separation: settings.least_separation, bearing_error }
    kept = screening.kept_sightings(sightings, rules)
    finding = check.judge(kept, answer.crossings, answer.position)
    if finding.verdict is :corrected {
      // The rest are spread, so they do make a fix.
      proof lemmas.bounces_drop_their_crossings(sightings, rules, finding.bounced)
      answer = answer_for(sightings, Rules { ..rules, bounced: finding.bounced }, bearing_error)
    }

    verdict = finding.verdict
  }

  Answer { position, ellipse, crossings, refusals } = take answer
  Fix { position, ellipse, crossings, refusals, waiver, verdict, time: at, sightings, settings }
}

// The part of a fix that a correction works out again. The caller's list isn't in it, so that a
// long one is only copied once.
data Answer {
  position: EastNorth,
  ellipse: Ellipse,
  crossings: List<Crossing>,
  refusals: List<Refusal>,
}

fn answer_for(sightings: [Sighting], rules: Rules, bearing_error: BearingError) -> Answer {
  screened = screening.screen(sightings, rules)
  if screened.crossings.is_empty() { fail NoFix { refusals: screened.refusals } }

  found = estimate.from_crossings(screened.crossings, bearing_error)
  Answer {
    position: found.position,
    ellipse: found.ellipse,
    crossings: screened.crossings,
    refusals: screened.refusals,
  }
}
