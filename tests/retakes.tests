// What a tracker relies on when a fix is disputed, said without the rule for ways.
import bearings { EastNorth, Sighting, locate }
import random
import ./helpers { aimed, checked, noon, turned }

// Four stations all round the animal. The first bounced by 20 to 90 degrees, and the rest are true.
fn four_with_one_bounce(edit rng: random.Rng) -> List<Sighting> {
  var sightings =
    List.filled_by(4, i => { aimed(i * 900 + rng.below(900), F64(rng.between(500, 1500))) })

  sightings[0] = turned(sightings[0], rng.between(200, 900) * if rng.chance(0.5) { 1 } else { -1 })
  sightings
}

// Nearly the same reading a little earlier, from within a few steps.
fn retaken(sighting: Sighting, age: Duration, edit rng: random.Rng) -> Sighting {
  wander = EastNorth { east: rng.float(), north: rng.float() } * 10.0
  Sighting {
    ..turned(sighting, rng.between(-10, 10)),
    station: sighting.station + wander,
    taken: noon - age,
  }
}

test "however often a bounced suspect is read again, no good bearing is blamed" {
  var rng = random.new(1), disputes = 0
  for _ in 0..2000 {
    var fix = locate(four_with_one_bounce(edit rng), noon, checked) catch _ { continue }
    if not (fix.verdict is :disputed(suspects) and suspects.has(0)) { continue }

    disputes += 1
    for again in 1..=4 {
      fix = fix.follow_up([retaken(fix.sightings[0], again * 1s, edit rng)], noon)
      expect not fix.refusals.any(refusal => refusal is :bounced(1..=3, _))
    }
  }

  expect disputes >= 200
}
