// Laws that compare two calls. This isn't a pub module, so importers don't see it.
import ./bearings { Fix, Settings, Sighting, Waiver, locate, locate_unguarded }

// The longer list is the log, followed by any copies of its sightings, in any order.
spec fn adds_only_copies(log: [Sighting], longer: [Sighting]) -> Bool {
  log.size <= longer.size
    and (every i, sighting in log { identical(longer[i], sighting) })
    and every k in log.size..longer.size {
      any sighting in log { identical(longer[k], sighting) }
    }
}

spec fn is_same_answer(a: Fix, b: Fix) -> Bool {
  identical(a.position, b.position)
    and identical(a.ellipse, b.ellipse)
    and identical(a.crossings, b.crossings)
}

pub proof fn copies_change_no_fix(
  log: [Sighting],
  longer: [Sighting],
  at: Moment,
  settings: Settings,
) {
  require adds_only_copies(log, longer)

  claim if locate(log, at, settings) returns fix {
    is_same_answer(fix, locate(longer, at, settings))
  }

  claim if locate(longer, at, settings) returns fix {
    is_same_answer(fix, locate(log, at, settings))
  }
}

pub proof fn copies_change_no_unguarded_fix(
  log: [Sighting],
  longer: [Sighting],
  at: Moment,
  settings: Settings,
  waiver: Waiver,
) {
  require adds_only_copies(log, longer)

  claim if locate_unguarded(log, at, settings, waiver) returns fix {
    is_same_answer(fix, locate_unguarded(longer, at, settings, waiver))
  }

  claim if locate_unguarded(longer, at, settings, waiver) returns fix {
    is_same_answer(fix, locate_unguarded(log, at, settings, waiver))
  }
}
