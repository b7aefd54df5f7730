#!/bin/sh
# Adds the package to a new project, as README.md says to, and tries it from there.
set -eu

package=$PWD
project=$(mktemp -d)
trap 'rm -rf "$project"' EXIT
cd "$project"
mkdir src
head -n 1 "$package/package.stet" > package.stet
stet add "$package" wildlife/bearings
cp package.stet unlimited

# Shows the last command's output, and fails the script.
fail() {
  cat output
  echo "importer.sh: $1"
  exit 1
}

# Expects src/main.stet to run, and print exactly $1.
expect_printed() {
  stet run src/main.stet > printed 2> output || fail "the program didn't run"
  [ "$(cat printed)" = "$1" ] || fail "it printed '$(cat printed)', and not '$1'"
}

# Expects src/main.stet to panic on a type's `where`, when it's given the argument $1.
expect_stopped() {
  status=0
  stet run src/main.stet -- "$1" > output 2>&1 || status=$?
  [ $status = 101 ] && grep -q '^stopped: Where' output || fail "the bad $1 wasn't stopped"
}

# Expects the compiler to refuse the project with the error code $1, in words that include $2.
expect_refused() {
  if stet check > output 2>&1; then fail "the program should have been refused"; fi
  grep "error: $1:" output | grep -qF "$2" || fail "it should have been refused with $1, for $2"
}

# Makes $1 the project's only limit. It has to be a line that README.md gives.
limit_to() {
  grep -qF "\`$1\`" "$package/README.md" || fail "README.md doesn't give the line '$1'"
  { cat unlimited; printf '\nlimits src/main.stet\n  %s\n' "$1"; } > package.stet
}

# Prints README.md's example number $1.
readme_example() {
  awk -v wanted="$1" '/^```/ { inside = /stet/ && ++seen == wanted; next } inside' \
    "$package/README.md"
}

for example in 1 2 3; do
  echo "Example $example in README.md prints what its comment says."
  readme_example $example > src/main.stet
  promised=$(sed -n 's|.*// This prints "\(.*\)"\.$|\1|p' src/main.stet)
  expect_printed "${promised:?the example should say what it prints}"

  echo "It still does when opt-outs are banned."
  limit_to "nobody may use other opt-outs"
  expect_printed "$promised"
  cp unlimited package.stet
done

echo "The follow-up example keeps the newest bearings when a report comes late."
readme_example 3 | sed '/^fn main/,$d' > radioed_in
cat radioed_in - > src/main.stet <<'END'
fn main() {
  noon = Moment.epoch() + 12h
  sightings = [
    sighting(0.0, -1000.0, 0, noon - 3m),
    sighting(1000.0, 0.0, 2700, noon),
    sighting(-1000.0, 1000.0, 1350, noon),
  ]

  first = bearings.locate(sightings, noon, Settings { window: 10m, bearing_error: 20, tolerance: 60 })
  fix = radioed_in(first, sighting(-1000.0, -1000.0, 850, noon - 1m))
  Console.print("{fix.verdict} at {fix.time}, {fix.position.length().to_fixed(1)} m off")
  for refusal in fix.refusals { Console.print("{refusal}") }
}
END
expect_printed "corrected at 1970-01-01T12:00:00.000Z, 0.0 m off
sighting 3 bounced, and points 40.0° from the fix"

echo "Whenever each report was taken, the example ends in the whole list's fix for the newest."
{ echo "import random"; cat radioed_in -; } > src/main.stet <<'END'
fn main() {
  settings = Settings { window: 10m, bearing_error: 20, tolerance: 60 }
  var rng = random.new(1), wrong = 0
  for _ in 0..500 {
    start = Moment.epoch() + rng.below(10) * 1m
    first = [sighting(0.0, -1000.0, 0, start), sighting(1000.0, 0.0, 2700, start)]
    reports = List.filled_by(rng.between(1, 5), _ => {
      taken = Moment.epoch() + rng.below(10) * 1m
      sighting(F64(rng.between(-2000, 2000)), 1000.0, rng.below(3600), taken)
    })

    var fix = bearings.locate(first, start, settings)
    for heard in reports { fix = radioed_in(fix, heard) catch _ { break } }

    whole = first + reports
    newest = whole.map(one => one.taken).max() else panic("there are sightings")
    if fix != bearings.locate(whole, newest, settings) { wrong += 1 }
  }

  Console.print("{wrong} wrong")
}
END
expect_printed "0 wrong"

echo "Window.of and BearingError.of take just the valid settings."
cat > src/main.stet <<'END'
import wildlife/bearings { BearingError, Settings, Window }

fn describe(window: Duration, tenths: Int) -> Text {
  settings = Settings {
    window: Window.of(window) else return "bad window",
    bearing_error: BearingError.of(tenths) else return "bad error",
  }

  "{settings.window.micros()} {settings.bearing_error}"
}

fn main() {
  for window in [-1us, 0s, 100_000h] { Console.print(describe(window, 20)) }
  for tenths in [-1, 0, 1, 3600] { Console.print(describe(1s, tenths)) }
}
END
expect_printed "bad window
0 20
360000000000000 20
bad error
bad error
1000000 1
1000000 3600"

echo "So does Separation.of, and the separation is 20 unless it's stated."
cat > src/main.stet <<'END'
import wildlife/bearings { Separation, Settings }

fn main() {
  for meters in [-1, 0, 1] { Console.print("{Separation.of(meters) is not none}") }
  settings = Settings { window: 10m, bearing_error: 20 }
  Console.print("{settings.least_separation}")
}
END
expect_printed "false
true
true
20"

echo "So does Tolerance.of, and there's no tolerance unless it's stated."
cat > src/main.stet <<'END'
import wildlife/bearings { Settings, Tolerance }

fn main() {
  for tenths in [0, 1, 900, 901] { Console.print("{Tolerance.of(tenths) is not none}") }
  settings = Settings { window: 10m, bearing_error: 20 }
  Console.print("{settings.tolerance is none}")
}
END
expect_printed "false
true
true
false
true"

echo "An invalid setting that's passed without them stops the program."
cat > src/main.stet <<'END'
import wildlife/bearings { Settings }

fn main() {
  [bad] = Env.args() else panic("it takes one argument")
  window = if bad == "window" { -1us } else { 10m }
  bearing_error = if bad == "error" { 0 } else { 20 }
  least_separation = if bad == "separation" { -1 } else { 20 }
  tolerance = if bad == "narrow" { 0 } else if bad == "wide" { 901 } else { 60 }
  settings = Settings { window, bearing_error, least_separation, tolerance }
  _ = bearings.locate([], Clock.now(), settings)
}
END
expect_stopped window
expect_stopped error
expect_stopped separation
expect_stopped narrow
expect_stopped wide

echo "The caller has to state the window."
cat > src/main.stet <<'END'
import wildlife/bearings { Settings }

fn main() { _ = bearings.locate([], Clock.now(), Settings { bearing_error: 20 }) }
END
expect_refused missing-field Settings

echo "The opt-out needs no grant, and can be banned."
cat > src/rough.stet <<'END'
import wildlife/bearings { Settings }

pub fn report() -> Text {
  settings = Settings { window: 10m, bearing_error: 20 }
  fix = bearings.locate_unguarded([], Moment.epoch(), settings, :stale) catch e { return "{e}" }
  "{fix.position}"
}
END
cat > src/main.stet <<'END'
import ./rough

fn main() { Console.print(rough.report()) }
END
expect_printed "no fix: it takes at least two sightings"
limit_to "nobody may use other opt-outs"
expect_refused over-limits locate_unguarded

echo "It can be kept to one module."
limit_to "only src/rough may use wildlife/bearings.locate_unguarded"
expect_printed "no fix: it takes at least two sightings"
cp src/rough.stet src/other.stet
cat > src/main.stet <<'END'
import ./other
import ./rough

fn main() { Console.print(rough.report() + other.report()) }
END
expect_refused over-limits "./src/other uses wildlife/bearings.locate_unguarded"
rm src/rough.stet src/other.stet
cp unlimited package.stet

# The limits above rest on the `weakens` clause, and this rests on `restricted`.
echo "A function that lists what it uses has to name the opt-out."
cat > src/main.stet <<'END'
import wildlife/bearings { Fix, Settings }

pub fn rough(settings: Settings) -> Fix uses nothing {
  bearings.locate_unguarded([], Moment.epoch(), settings, :stale)
}

fn main() {}
END
expect_refused missing-uses locate_unguarded

echo "A follow-up that keeps a waiver is an opt-out in the same three ways."
cat > src/main.stet <<'END'
import wildlife/bearings { Fix }

fn follow_up(fix: Fix) -> Fix { fix.follow_up_unguarded([], fix.time) }

fn main() {
  settings = bearings.Settings { window: 10m, bearing_error: 20 }
  _ = follow_up(bearings.locate([], Moment.epoch(), settings))
}
END
stet check > output 2>&1 || fail "it should need no grant"
limit_to "nobody may use other opt-outs"
expect_refused over-limits follow_up_unguarded
echo 'pub const name = "rough"' > src/rough.stet
limit_to "only src/rough may use wildlife/bearings.Fix.follow_up_unguarded"
expect_refused over-limits "./src/main uses wildlife/bearings.Fix.follow_up_unguarded"
rm src/rough.stet
cp unlimited package.stet
cat > src/main.stet <<'END'
import wildlife/bearings { Fix }

pub fn rough(fix: Fix) -> Fix uses nothing { fix.follow_up_unguarded([], fix.time) }

fn main() {}
END
expect_refused missing-uses follow_up_unguarded

echo "There's no unmarked way to a waiver."
cat > src/main.stet <<'END'
import wildlife/bearings/src/screening

fn main() {}
END
expect_refused unknown-module "isn't public"
cat > src/main.stet <<'END'
import wildlife/bearings { Settings }

fn main() { _ = bearings.make_fix([], Clock.now(), Settings { window: 10m, bearing_error: 20 }) }
END
expect_refused not-public make_fix

echo "Fixes can be compared."
cat > src/main.stet <<'END'
import wildlife/bearings { Bearing, EastNorth, Fix, Settings, Sighting }

fn fix_at(at: Moment) -> Fix {
  sightings = [(0.0, 450), (1000.0, 3150)].map(((east, tenths)) => Sighting {
    station: EastNorth { east, north: 0.0 },
    bearing: Bearing.wrap(tenths),
    taken: Moment.epoch(),
  })

  bearings.locate(sightings, at, Settings { window: 10m, bearing_error: 20 })
}

fn main() {
  first = fix_at(Moment.epoch())
  for later in [0s, 1s] { Console.print("{first == fix_at(first.time + later)}") }
}
END
expect_printed "true
false"

echo "A fix can't be altered, as to hide its waiver."
for field in position ellipse crossings refusals waiver verdict time sightings; do
  cat > src/main.stet <<END
import wildlife/bearings { Fix }

pub fn alter(edit fix: Fix, other: Fix) { fix.$field = other.$field }

fn main() {}
END
  expect_refused private-field Fix
done
