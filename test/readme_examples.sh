#!/bin/sh
# Runs README.md's examples from a program that imports the package.
. test/support/importer.sh

# Prints README.md's example number $1.
readme_example() {
  awk -v wanted="$1" '/^```/ { inside = /stet/ && ++seen == wanted; next } inside' \
    "$package/README.md"
}

for example in 1 2 3; do
  echo "Example $example in README.md prints what its comment says."
  readme_example $example > src/main.stet
  promised=$(sed -n 's|.*// This prints "\(.*\)"\.$|\1|p' src/main.stet)
  expect_printed "${promised:?the example should say what it prints}"

  echo "Example $example prints the same when opt-outs are banned."
  limit_to "nobody may use other opt-outs"
  expect_printed "$promised"
  cp unlimited package.stet
done

echo "The follow-up example keeps the newest bearings when a report comes late."
readme_example 3 | sed '/^fn main/,$d' > radioed_in
cat radioed_in - > src/main.stet <<'END'
fn main() {
  noon = Moment.epoch() + 12h
  sightings = [
    sighting(0.0, -1000.0, 0, noon - 3m),
    sighting(1000.0, 0.0, 2700, noon),
    sighting(-1000.0, 1000.0, 1350, noon),
  ]

  first = bearings.locate(sightings, noon, Settings { window: 10m, bearing_error: 20, tolerance: 60 })
  fix = radioed_in(first, sighting(-1000.0, -1000.0, 850, noon - 1m))
  Console.print("{fix.verdict} at {fix.time}, {fix.position.length().to_fixed(1)} m off")
  for refusal in fix.refusals { Console.print("{refusal}") }
}
END
expect_printed "corrected at 1970-01-01T12:00:00.000Z, 0.0 m off
sighting 3 bounced, and points 40.0° from the fix"

echo "Whenever each report was taken, the example ends in the whole list's fix for the newest."
{ echo "import random"; cat radioed_in -; } > src/main.stet <<'END'
fn main() {
  settings = Settings { window: 10m, bearing_error: 20, tolerance: 60 }
  var rng = random.new(1), wrong = 0
  for _ in 0..500 {
    start = Moment.epoch() + rng.below(10) * 1m
    first = [sighting(0.0, -1000.0, 0, start), sighting(1000.0, 0.0, 2700, start)]
    reports = List.filled_by(rng.between(1, 5), _ => {
      taken = Moment.epoch() + rng.below(10) * 1m
      sighting(F64(rng.between(-2000, 2000)), 1000.0, rng.below(3600), taken)
    })

    var fix = bearings.locate(first, start, settings)
    for heard in reports { fix = radioed_in(fix, heard) catch _ { break } }

    whole = first + reports
    newest = whole.map(one => one.taken).max() else panic("there are sightings")
    if fix != bearings.locate(whole, newest, settings) { wrong += 1 }
  }

  Console.print("{wrong} wrong")
}
END
expect_printed "0 wrong"
