// A follow-up is the fix that the whole list gives, whether it's made at once or in steps.
import /bearings { Fix, NoFix, Sighting, locate, locate_unguarded }

// A follow-up ends just as locate does on the whole list, with the same fix or the same refusals.
// The claims of each call that makes a fix say that it keeps the list and settings that it was
// given.
pub proof fn follow_up_is_whole_fix(fix: Fix, more: [Sighting], at: Moment, whole: [Sighting]) {
  require identical(whole, fix.sightings + more)

  claim if fix.follow_up(more, at) returns followed {
    locate(whole, at, fix.settings) returns afresh and identical(followed, afresh)
  }

  claim if fix.follow_up(more, at) fails NoFix { refusals } {
    locate(whole, at, fix.settings) fails NoFix { refusals: afresh } and refusals == afresh
  }
}

pub proof fn unguarded_follow_up_is_whole_fix(
  fix: Fix,
  more: [Sighting],
  at: Moment,
  whole: [Sighting],
) {
  require identical(whole, fix.sightings + more)

  claim if fix.follow_up_unguarded(more, at) returns followed {
    locate_unguarded(whole, at, fix.settings, fix.waiver) returns afresh
      and identical(followed, afresh)
  }

  claim if fix.follow_up_unguarded(more, at) fails NoFix { refusals } {
    locate_unguarded(whole, at, fix.settings, fix.waiver) fails NoFix { refusals: afresh }
      and refusals == afresh
  }
}

// The last two laws are ordinary functions, since a lemma can't loop. They're only here for their
// claims, and no importer can call them.

// Follow up with each sighting in turn, for its own time. If each step makes a fix, the last is the
// one that all the sightings give at once.
pub fn steps_end_as_all_at_once(fix: Fix, more: [Sighting], times: [Moment]) -> Fix fails NoFix {
  require more.size == times.size, more.size > 0

  claim if succeeds {
    fix.follow_up(more, times[times.size - 1]) returns at_once and identical(result, at_once)
  }

  var latest = fix
  for i, at in times {
    invariant identical(latest.sightings, fix.sightings + more[..i])
    invariant identical(latest.settings, fix.settings)
    invariant if i > 0 {
      fix.follow_up(more[..i], times[i - 1]) returns at_once and identical(latest, at_once)
    }

    latest = latest.follow_up(more[i..i + 1], at)
  }

  latest
}

// The same holds for the opt-out, which carries the waiver from each step to the next.
pub fn unguarded_steps_end_as_all_at_once(fix: Fix, more: [Sighting], times: [Moment]) -> Fix
    fails NoFix {
  require more.size == times.size, more.size > 0

  claim if succeeds {
    fix.follow_up_unguarded(more, times[times.size - 1]) returns at_once
      and identical(result, at_once)
  }

  var latest = fix
  for i, at in times {
    invariant identical(latest.sightings, fix.sightings + more[..i])
    invariant identical(latest.settings, fix.settings) and latest.waiver == fix.waiver
    invariant if i > 0 {
      fix.follow_up_unguarded(more[..i], times[i - 1]) returns at_once
        and identical(latest, at_once)
    }

    latest = latest.follow_up_unguarded(more[i..i + 1], at)
  }

  latest
}
