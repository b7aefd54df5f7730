// The two laws of follow-ups, on any settings, and times that go forward and back.
import bearings {
  Bearing, Fix, NoFix, Refusal, Settings, Sighting, Waiver, locate, locate_unguarded,
}
import random
import ./helpers { aimed, logged, noon, turned }

// A fix's first sightings and time, and then each sighting that's radioed in, with its fix's time.
data RadioLog {
  settings: Settings,
  first: List<Sighting>,
  start: Moment,
  steps: List<(Sighting, Moment)>,
}

// Among the sightings are bounces, copies and stations that are off the grid.
fn RadioLog.new(seed: Int) -> RadioLog {
  var rng = random.new(seed), heard = List<Sighting>()
  for _ in 0..rng.between(4, 10) {
    error = if rng.chance(0.2) { rng.below(3600) } else { rng.between(-20, 20) }
    range = F64(rng.between(10, 3000))
    heard.push(turned(aimed(rng.below(3600), range, rng.between(0, 8) * 1m), error))
    if rng.chance(0.1) { heard.push(heard[rng.below(heard.size)]) }
    if rng.chance(0.05) { heard.push(logged(F64.nan(), 0.0, 0)) }
  }

  RadioLog {
    settings: Settings {
      window: rng.between(5, 15) * 1m,
      bearing_error: rng.between(1, 50),
      least_separation: [0, 20, 500][rng.below(3)],
      tolerance: if rng.chance(0.2) { none } else { rng.between(20, 200) },
    },
    first: heard[..3],
    start: noon + rng.between(-2, 4) * 1m,
    steps: heard[3..].map(sighting => (sighting, noon + rng.between(-3, 8) * 1m)),
  }
}

type Outcome = fix(Fix) | no_fix(List<Refusal>)

fn outcome(make: fn() -> Fix fails NoFix) -> Outcome {
  Outcome.fix(make()) catch problem { :no_fix(problem.refusals) }
}

// Returns the kind of answer that the follow-up had.
fn expect_as_whole_list(log: RadioLog, waiver: Waiver) -> Text {
  RadioLog { settings, first, start, steps } = log
  fix = locate_unguarded(first, start, settings, waiver) catch _ { return "no first fix" }
  more = steps.map(step => step.0)
  at = steps[steps.size - 1].1
  guarded = outcome(() => fix.follow_up(more, at))
  expect guarded == outcome(() => locate(first + more, at, settings))
  expect outcome(() => fix.follow_up_unguarded(more, at))
    == outcome(() => locate_unguarded(first + more, at, settings, waiver))

  match guarded {
    :no_fix(_) => "no fix"
    :fix(found) => if found.verdict is :disputed(_) { "disputed" } else { "{found.verdict}" }
  }
}

test "a follow-up is the fix that the whole list gives" (seed: Int, waiver: Waiver) {
  _ = expect_as_whole_list(RadioLog(seed), waiver)
}

test "a follow-up is the whole list's fix over 2,000 logs, which have every kind of answer" {
  var kinds = Map<Text, Int>()
  for seed in 0..2000 {
    kinds.increment(expect_as_whole_list(RadioLog(seed), Waiver.all[seed % 4]))
  }

  expect kinds.size == 7 and kinds.all((_, count) => count >= 20)
}

test "following up one sighting at a time ends as all at once does" (seed: Int, waiver: Waiver) {
  log = RadioLog(seed)
  first = locate_unguarded(log.first, log.start, log.settings, waiver) catch _ { return }
  var guarded = first, unguarded = first, more = List<Sighting>()
  for (sighting, at) in log.steps {
    more.push(sighting)
    unguarded = unguarded.follow_up_unguarded([sighting], at) catch _ { return }
    expect unguarded == first.follow_up_unguarded(more, at)
    guarded = guarded.follow_up([sighting], at) catch _ { return }
    expect guarded == first.follow_up(more, at)
  }
}
