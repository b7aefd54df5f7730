// Combines bearings on a radio collar, taken from several stations, into a fix.
//
// There are four calls. locate makes a fix, and Fix.follow_up makes another from it with more
// bearings. Each has an opt-out, whose name ends in _unguarded. README.md has examples.

pub module

// The workings are parts of this module, since no other may build a fix.
part src/claim_terms, src/equality, src/making

import ./src/agreement
import ./src/checking { Check, Finding }
import ./src/compass
import ./src/ellipse
import ./src/estimate
import ./src/plane
import ./src/screening { Rules }

pub type Bearing = compass.Bearing
pub type Tenths = compass.Tenths
pub type CrossingAngle = compass.CrossingAngle
pub type EastNorth = plane.EastNorth
pub type Sighting = screening.Sighting
pub type Crossing = screening.Crossing
pub type Leg = screening.Leg
pub type Refusal = screening.Refusal
pub type Miss = screening.Miss
pub type Waiver = screening.Waiver
pub type Ellipse = ellipse.Ellipse
pub type BearingError = estimate.BearingError
pub type Tolerance = agreement.Tolerance
pub type Verdict = checking.Verdict

pub type Window = Duration where it >= 0s

// A distance between stations, in whole meters.
pub type Separation = Int where it >= 0

// The first two depend on the animal and the equipment, so they have no defaults.
pub data Settings {
  // A bearing that was taken longer than this before the fix is stale.
  window: Window,
  // The standard deviation of one bearing, in tenths of a degree, as found on test collars.
  bearing_error: BearingError,
  // Two stations that are closer together than this count as one spot, and make no crossing.
  least_separation: Separation = 20,
  // Stating one asks for a check for bounced bearings. It's how far a bearing may point from the
  // position, in tenths of a degree, and three times the bearing error is a good choice.
  tolerance: Tolerance? = none,
}

pub type Fix {
  pub readonly position: EastNorth,
  // The 95% error ellipse, which is centered on the position.
  pub readonly ellipse: Ellipse,
  // The pairs that the fix was made from, in order of their indexes.
  pub readonly crossings: List<Crossing>,
  // The sightings and pairs that were left out.
  pub readonly refusals: List<Refusal>,
  // The guards that were off when the fix was made, whether or not that let anything in.
  pub readonly waiver: Waiver,
  // What the check for bounced bearings found, if the settings asked for one.
  pub readonly verdict: Verdict,
  // The time that the fix is for.
  pub readonly time: Moment,
  // The whole list that it was given, in order, with the refused sightings in it too.
  pub readonly sightings: List<Sighting>,
  internal settings: Settings,
}
  // Whichever function makes a fix, it rests on two places at least, and can't hide a shallow
  // crossing behind a waiver that doesn't name one.
  claim not @crossings.is_empty()
  claim every crossing in @crossings {
    first = crossing.first.sighting
    second = crossing.second.sighting
    first.station != second.station
      and (first.bearing.crossing_angle(second.bearing) >= 150
        or @waiver is :shallow | :shallow_and_stale)
  }

// No two sightings made a crossing that could be used.
pub data NoFix { refusals: List<Refusal> }

NoFix is Shown {
  fn text(self) -> Text {
    first = @refusals.first() else return "no fix: it takes at least two sightings"
    more = if @refusals.size > 1 { " (and {@refusals.size - 1} more)" } else { "" }
    "no fix: {first}{more}"
  }
}

// Estimates where the animal was at the given time. It leaves out every bearing that's older than
// the window or repeats an earlier one, and every pair that's from one spot or crosses at less than
// 15 degrees. If the settings state a tolerance, it also checks for bearings that bounced.
pub fn locate(sightings: [Sighting], at: Moment, settings: Settings) -> Fix fails NoFix {
  claim if succeeds {
    every crossing in result.crossings {
      first = sightings[crossing.first.index]
      second = sightings[crossing.second.index]
      first.bearing.crossing_angle(second.bearing) >= 150
        and 0s <= at - first.taken <= settings.window
        and 0s <= at - second.taken <= settings.window
    }
  }

  claim if succeeds { keeps_stations_apart(result, settings) }

  spec rules = rules_for(at, settings, :nothing)
  claim fails == screening.screen(sightings, rules).crossings.is_empty()
  claim if fails NoFix { refusals } { refusals == screening.screen(sightings, rules).refusals }
  claim if succeeds { is_made_from(result, sightings, rules, settings) }

  make_fix(sightings, at, settings, :nothing)
}

// The opt-out, for a caller that has no better data. It's like locate, but accepts what the waiver
// names. Everything else is still refused, such as lines that don't meet ahead of their stations.
pub restricted fn locate_unguarded(
  sightings: [Sighting],
  at: Moment,
  settings: Settings,
  waiver: Waiver,
) -> Fix fails NoFix {
  weakens "The fix may be wildly wrong from a shallow crossing, or show where the animal used to be."

  claim if succeeds { keeps_stations_apart(result, settings) }

  spec rules = rules_for(at, settings, waiver)
  claim fails == screening.screen(sightings, rules).crossings.is_empty()
  claim if fails NoFix { refusals } { refusals == screening.screen(sightings, rules).refusals }
  claim if succeeds { is_made_from(result, sightings, rules, settings) }

  make_fix(sightings, at, settings, waiver)
}

// Makes a new fix for the given time with this one's settings, from its sightings and then the new
// ones. The whole list is judged afresh, as by locate. So both guards are on, whatever waiver this
// fix had, since only a marked call may turn them off.
pub fn Fix.follow_up(self, more: [Sighting], at: Moment) -> Fix fails NoFix {
  // Whatever fix it starts from, it's no way past the guards.
  claim if succeeds {
    result.waiver is :nothing and every crossing in result.crossings {
      first = crossing.first.sighting
      second = crossing.second.sighting
      first.bearing.crossing_angle(second.bearing) >= 150
        and 0s <= at - first.taken <= @settings.window
        and 0s <= at - second.taken <= @settings.window
    }
  }

  locate((copy @sightings) + more, at, @settings)
}

// The opt-out for a follow-up. It's like follow_up, but keeps this fix's waiver, if it has one.
pub restricted fn Fix.follow_up_unguarded(self, more: [Sighting], at: Moment) -> Fix fails NoFix {
  weakens "A rough fix's follow-up may also rest on a shallow crossing or a stale bearing."

  // If this called locate_unguarded, an importer would have to grant the package that call.
  make_fix((copy @sightings) + more, at, @settings, @waiver)
}
