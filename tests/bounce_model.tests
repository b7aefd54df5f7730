// Compares the check with a slow model, which makes an unchecked fix from each group alone. It
// shares none of the check's code.
import bearings { EastNorth, Fix, Refusal, Settings, Sighting, Verdict, Waiver, locate_unguarded }
import random
import ./helpers { aimed, noon, turned }

data Scene {
  sightings: List<Sighting>,
  tolerance: bearings.Tolerance,
  least_separation: Size,
  waiver: Waiver,
}

// A few sightings with small errors, among them bounces, copies, stale ones and shared stations.
fn Scene.new(seed: Int) -> Scene {
  var rng = random.new(seed), sightings = List<Sighting>()
  for _ in 0..rng.between(2, 9) {
    range = if rng.chance(0.1) { rng.between(0, 40) } else { rng.between(200, 3000) }
    age = if rng.chance(0.1) { rng.between(-1, 20) * 1m } else { 0s }
    var sighting = aimed(rng.below(3600), F64(range), age)
    if rng.chance(0.15) and rng.choice(sightings) is some(earlier) {
      wander = EastNorth { east: F64(rng.below(3) * 10), north: 0.0 }
      sighting = Sighting { ..earlier, station: earlier.station + wander }
    }

    error = if rng.chance(0.2) { rng.below(3600) } else { rng.between(-20, 20) }
    sightings.push(turned(sighting, error))
    if rng.chance(0.15) {
      sightings.insert(rng.below(sightings.size), sightings[sightings.size - 1])
    }
  }

  Scene {
    sightings,
    tolerance: [1, 20, 60, 60, 60, 200, 900][rng.below(7)],
    least_separation: [0, 20, 20, 500][rng.below(4)],
    waiver: Waiver.all[rng.below(4)],
  }
}

fn Scene.fix(self, sightings: [Sighting], tolerance: bearings.Tolerance? = none) -> Fix? {
  settings = Settings {
    window: 10m,
    bearing_error: 20,
    least_separation: @least_separation,
    tolerance,
  }

  locate_unguarded(sightings, noon, settings, @waiver) catch _ { none }
}

fn Scene.kept(self) -> List<Size> {
  List.filled_by(@sightings.size, i => Size(i)).filter(i => {
    age = noon - @sightings[i].taken
    age >= 0s
      and (age <= 10m or @waiver is :stale | :shallow_and_stale)
      and not @sightings[..i].has(@sightings[i])
  })
}

fn Scene.miss(self, i: Size, fix: Fix) -> F64 {
  offset = fix.position - @sightings[i].station
  apart =
    (offset.east.atan2(offset.north).to_degrees() * 10.0 - F64(@sightings[i].bearing.tenths)).abs()
  min(apart, (apart - 3600.0).abs())
}

fn Scene.fits(self, i: Size, fix: Fix) -> Bool {
  @miss(i, fix) <= F64(@tolerance) + 1e-6
    or (fix.position - @sightings[i].station).length() <= F64(@least_separation) + 1e-6
}

fn Scene.is_spread(self, fix: Fix) -> Bool {
  stations = fix.crossings.flat_map(crossing => [
    crossing.first.sighting.station,
    crossing.second.sighting.station,
  ])
  stations.any(a => stations.any(b => stations.any(c => {
    [(a, b), (a, c), (b, c)].all(((p, q)) => p != q and (p - q).length() >= F64(@least_separation))
  })))
}

// Returns the group's fix if the group agrees.
fn Scene.agreed_fix(self, group: [Size]) -> Fix? {
  fix = try @fix(group.map(i => @sightings[i]))
  if group.all(i => @fits(i, fix)) { fix } else { none }
}

fn Scene.is_way(self, left_out: [Size]) -> Bool {
  fix = @agreed_fix(@kept().filter(i => not left_out.has(i))) else return false
  @is_spread(fix) and not left_out.any(i => @fits(i, fix))
}

fn Scene.spot(self, i: Size) -> List<Size> {
  here = @sightings[i].station
  @kept().filter(j => {
    there = @sightings[j].station
    there == here or (there - here).length() < F64(@least_separation)
  })
}

// Returns the verdict, and the indexes that bounced.
fn Scene.model(self) -> (Verdict, List<Size>) {
  kept = @kept()
  if @agreed_fix(kept) is some(fix) {
    return (if @is_spread(fix) { :confirmed } else { :unconfirmed }, [])
  }

  var ones = List<List<Size>>(), twos = List<List<Size>>()
  for i in kept {
    if @is_way([i]) { ones.push([i]) }
    if @is_way(@spot(i)) { ones.push(@spot(i)) }
    for j in kept {
      if i < j and @is_way([i, j]) { twos.push([i, j]) }
    }
  }

  ways = Set.of(if ones.is_empty() { twos } else { ones }).keys()
  if ways.size == 1 and ways[0].size <= 2 { return (:corrected, ways[0]) }
  (:disputed(Set.of(ways.flat_map(way => way)).keys().sorted()), [])
}

// The fix's refusals, with each bounce in place of its pairs.
fn Scene.refusals(self, unchecked: Fix, bounced: [Size], fix: Fix) -> List<Refusal> {
  var refusals = unchecked.refusals.filter(refusal => not indexes(refusal).any(i => bounced.has(i)))
  for i in bounced {
    refusals.push(:bounced(i, @miss(i, fix).round().to_int() else panic("it's finite")))
  }

  refusals.sorted_by(indexes)
}

fn indexes(refusal: Refusal) -> List<Size> {
  match refusal {
    :off_grid(i) | :after_fix(i) | :stale(i) | :repeat(i, _) | :bounced(i, _) => [i]
    :too_close(i, j) | :parallel(i, j) | :behind(i, j) | :shallow(i, j) => [i, j]
  }
}

// Returns the kind of answer that the scene had.
fn expect_as_modeled(scene: Scene) -> Text {
  checked = scene.fix(scene.sightings, scene.tolerance)
  unchecked = scene.fix(scene.sightings) else {
    expect checked is none
    return "no fix"
  }

  fix = checked else panic("a check never loses a fix")
  (verdict, bounced) = scene.model()
  expect fix.verdict == verdict and fix.waiver == scene.waiver
  expect fix.refusals == scene.refusals(unchecked, bounced, fix)
  expect fix.crossings == unchecked.crossings.filter(crossing => {
    not bounced.has(crossing.first.index) and not bounced.has(crossing.second.index)
  })

  // A bounced sighting has no say, down to the last bit.
  others = scene.sightings.filter(sighting => not bounced.any(i => scene.sightings[i] == sighting))
  without = scene.fix(others) else panic("the rest make a fix")
  expect fix.position == without.position and fix.ellipse == without.ellipse

  match verdict {
    :disputed(suspects) => "disputed, with {if suspects.is_empty() { "no " } else { "" }}suspects"
    :corrected => "corrected, without {bounced.size}"
    else => "{verdict}"
  }
}

test "the check agrees with the model" (seed: Int) { _ = expect_as_modeled(Scene(seed)) }

test "the check agrees with the model over 2,000 scenes, which have every kind of answer" {
  var kinds = Map<Text, Int>()
  for seed in 0..2000 { kinds.increment(expect_as_modeled(Scene(seed))) }
  expect kinds.size == 7 and kinds.all((_, count) => count >= 20)
}

// Takes one to three more readings like one of the scene's. Each is from a few steps farther on, so
// that their spots may overlap without being the same.
fn Scene.with_retakes(self, seed: Int) -> Scene {
  var rng = random.new(seed), sightings = @sightings
  var retake = sightings[rng.below(sightings.size)]
  for _ in 0..rng.between(1, 3) {
    step = EastNorth { east: 0.0, north: F64(rng.below(3) * 10) }
    retake = Sighting { ..turned(retake, rng.between(-20, 20)), station: retake.station + step }
    sightings.insert(rng.below(sightings.size + 1), retake)
  }

  Scene { ..self, sightings }
}

test "the check agrees with the model when a bearing is taken again" {
  var kinds = Map<Text, Int>()
  for seed in 0..2000 {
    kinds.increment(expect_as_modeled(Scene(seed).with_retakes(-seed)))
  }

  expect kinds.size == 7 and kinds.all((_, count) => count >= 20)
}

test "copies at the end of a list change nothing in a checked fix but the refusals" (
  seed: Int,
  picks: List<Size>,
) {
  scene = Scene(seed)
  copies = picks.map(pick => scene.sightings[pick % scene.sightings.size])
  before = scene.fix(scene.sightings, scene.tolerance) else return
  after = scene.fix(scene.sightings + copies, scene.tolerance) else panic("there's still a fix")
  expect after.position == before.position and after.ellipse == before.ellipse
  expect after.crossings == before.crossings and after.verdict == before.verdict
}
