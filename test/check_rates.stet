// Simulates how often the check finds a bounce, and how often it blames a good bearing. It prints
// the rows of the table in README.md, and fails if that file doesn't have them.
import bearings { Bearing, EastNorth, Settings, Sighting }
import io
import random

const runs = 10_000
const animal = EastNorth { east: 512_300.0, north: 5_204_100.0 }
const settings = Settings { window: 10m, bearing_error: 30, tolerance: 90 }

// Sighting 0 is the one that bounces, by this many tenths either way, or is close by.
data Trial { title: Text, stations: Size, bounce: (Int, Int)?, close_range: F64? = none }

const trials: List<Trial> = [
  Trial { title: "3, none bounced", stations: 3, bounce: none },
  Trial { title: "4, none bounced", stations: 4, bounce: none },
  Trial { title: "5, none bounced", stations: 5, bounce: none },
  Trial { title: "8, none bounced", stations: 8, bounce: none },
  Trial { title: "40, none bounced", stations: 40, bounce: none },
  Trial { title: "3, one bounced", stations: 3, bounce: (200, 900) },
  Trial { title: "4, one bounced", stations: 4, bounce: (200, 900) },
  Trial { title: "5, one bounced", stations: 5, bounce: (200, 900) },
  Trial { title: "8, one bounced", stations: 8, bounce: (200, 900) },
  Trial { title: "5, one bounced by only 10° to 20°", stations: 5, bounce: (100, 200) },
  Trial { title: "5, none bounced, one at 50 m", stations: 5, bounce: none, close_range: 50.0 },
  Trial { title: "5, the one at 50 m bounced", stations: 5, bounce: (200, 900), close_range: 50.0 },
]

// The stations stand all round the animal, each somewhere in its own sector.
fn Trial.sightings(self, edit rng: random.Rng) -> List<Sighting> {
  sector = 3600 / @stations
  List.filled_by(@stations, i => {
    bearing = Bearing.wrap(i * sector + rng.below(sector))
    var range = F64(rng.between(500, 1500))
    var error = (rng.normal() * 30.0).round().to_int() else panic("it's finite")
    if i == 0 and @close_range is some(close) { range = close }
    if i == 0 and @bounce is some((least, most)) {
      error = rng.between(least, most) * if rng.chance(0.5) { 1 } else { -1 }
    }

    Sighting {
      station: animal - EastNorth.toward(bearing) * range,
      bearing: bearing.adjusted(error),
      taken: Moment.epoch(),
    }
  })
}

fn median(take misses: List<F64>) -> Text {
  misses.sort_by(miss => miss)
  "{misses[misses.size / 2].to_fixed(0)} m"
}

fn Trial.row(self) -> Text {
  var rng = random.new(1), before = List<F64>(), after = List<F64>()
  var agreed = 0, found = 0, blamed = 0, disputed = 0
  while after.size < runs {
    sightings = @sightings(edit rng)
    unchecked = bearings.locate(sightings, Moment.epoch(), Settings {
      ..settings,
      tolerance: none,
    }) catch _ {
      continue
    }

    fix = bearings.locate(sightings, Moment.epoch(), settings)
    before.push((unchecked.position - animal).length())
    after.push((fix.position - animal).length())

    blames_good =
      fix.refusals.any(refusal => refusal is :bounced(i, _) and (i != 0 or @bounce is none))
    match fix.verdict {
      :unchecked => panic("a tolerance was stated")
      :confirmed | :unconfirmed => agreed += 1
      :corrected => if blames_good { blamed += 1 } else { found += 1 }
      :disputed(_) => disputed += 1
    }
  }

  shares =
    [found, blamed, disputed, agreed].map(count => (F64(count) * 100.0 / F64(runs)).to_fixed(1))
  "| {@title} | {shares.join(" | ")} | {median(before)} | {median(after)} |"
}

fn main() -> u8 {
  readme = io.read("README.md").utf8_lossy()
  rows = trials.map(trial => trial.row())
  for row in rows { Console.print(row) }
  if rows.all(row => readme.contains(row)) { 0 } else { 1 }
}
