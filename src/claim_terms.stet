// The terms that the claims in bearings.stet are written in. None of this runs, and it's kept apart
// from src/making.stet so that one slip can't change both.
part of bearings

internal spec fn rules_for(at: Moment, settings: Settings, waiver: Waiver) -> Rules {
  Rules { at, window: settings.window, least_separation: settings.least_separation, waiver }
}

internal spec fn check_for(settings: Settings, tolerance: Tolerance) -> Check {
  Check {
    tolerance,
    least_separation: settings.least_separation,
    bearing_error: settings.bearing_error,
  }
}

spec fn keeps_stations_apart(fix: Fix, settings: Settings) -> Bool {
  every crossing in fix.crossings {
    baseline = crossing.second.sighting.station - crossing.first.sighting.station
    baseline.length() >= F64(settings.least_separation)
  }
}

// What the check finds in the fix that all the kept sightings give. A proof can only use the claims
// of a call that's known to return, so this is none unless each of them does.
internal spec fn finding_for(sightings: [Sighting], rules: Rules, settings: Settings) -> Finding? {
  if not (screening.screen(sightings, rules) returns _) { return none }
  tolerance = settings.tolerance else return Finding { verdict: :unchecked }

  crossings = screening.screen(sightings, rules).crossings
  bearing_error = settings.bearing_error
  if crossings.is_empty() { return none }
  if not (estimate.from_crossings(crossings, bearing_error) returns _) { return none }
  if not (screening.kept_sightings(sightings, rules) returns _) { return none }

  check = check_for(settings, tolerance)
  position = estimate.from_crossings(crossings, bearing_error).position
  kept = screening.kept_sightings(sightings, rules)
  if not (check.judge(kept, crossings, position) returns _) { return none }
  check.judge(kept, crossings, position)
}

// The fix lists all that screening found once any bounces were left out, and its position and
// ellipse come from its listed crossings alone. It keeps what it was made from.
internal spec fn is_made_from(
  fix: Fix,
  sightings: [Sighting],
  rules: Rules,
  settings: Settings,
) -> Bool {
  finding = finding_for(sightings, rules, settings) else return false
  final_rules = Rules { ..rules, bounced: finding.bounced }
  if not (screening.screen(sightings, final_rules) returns _) { return false }

  screened = screening.screen(sightings, final_rules)
  bearing_error = settings.bearing_error
  identical(fix.crossings, screened.crossings)
    and fix.refusals == screened.refusals
    and fix.waiver == rules.waiver
    and fix.verdict == finding.verdict
    and fix.time == rules.at
    and identical(fix.sightings, sightings)
    and identical(fix.settings, settings)
    and not fix.crossings.is_empty()
    and identical(fix.position, estimate.from_crossings(fix.crossings, bearing_error).position)
    and identical(fix.ellipse, estimate.from_crossings(fix.crossings, bearing_error).ellipse)
}
