#!/bin/sh
# Shows that a program that imports the package can compare fixes, but can't alter one.
. test/support/importer.sh

echo "Fixes can be compared."
cat > src/main.stet <<'END'
import wildlife/bearings { Bearing, EastNorth, Fix, Settings, Sighting }

fn fix_at(at: Moment) -> Fix {
  sightings = [(0.0, 450), (1000.0, 3150)].map(((east, tenths)) => Sighting {
    station: EastNorth { east, north: 0.0 },
    bearing: Bearing.wrap(tenths),
    taken: Moment.epoch(),
  })

  bearings.locate(sightings, at, Settings { window: 10m, bearing_error: 20 })
}

fn main() {
  first = fix_at(Moment.epoch())
  for later in [0s, 1s] { Console.print("{first == fix_at(first.time + later)}") }
}
END
expect_printed "true
false"

echo "A fix can't be altered, as to hide its waiver."
for field in position ellipse crossings refusals waiver verdict time sightings; do
  cat > src/main.stet <<END
import wildlife/bearings { Fix }

pub fn alter(edit fix: Fix, other: Fix) { fix.$field = other.$field }

fn main() {}
END
  expect_refused private-field Fix
done
