#!/bin/sh
# Adds the package to a new project, as README.md says to, and tries it from there.
set -eu

package=$PWD
project=$(mktemp -d)
trap 'rm -rf "$project"' EXIT
cd "$project"
mkdir src
head -n 1 "$package/package.stet" > package.stet
stet add "$package" wildlife/bearings

# Shows the last command's output, and fails the script.
fail() {
  cat output
  echo "importer.sh: $1"
  exit 1
}

# Expects src/main.stet to run, and print exactly $1.
expect_printed() {
  stet run src/main.stet > printed 2> output || fail "the program didn't run"
  [ "$(cat printed)" = "$1" ] || fail "it printed '$(cat printed)', and not '$1'"
}

# Expects src/main.stet to panic on a type's `where`, when it's given the argument $1.
expect_stopped() {
  status=0
  stet run src/main.stet -- "$1" > output 2>&1 || status=$?
  [ $status = 101 ] && grep -q '^stopped: Where' output || fail "the bad $1 wasn't stopped"
}

echo "The example in README.md prints what its comment says."
sed -n '/^```stet$/,/^```$/p' "$package/README.md" | grep -v '^```' > src/main.stet
promised=$(sed -n 's|.*// This prints "\(.*\)"\.$|\1|p' src/main.stet)
expect_printed "${promised:?the example should say what it prints}"

echo "Window.of and BearingError.of take just the valid settings."
cat > src/main.stet <<'END'
import wildlife/bearings { BearingError, Settings, Window }

fn describe(window: Duration, tenths: Int) -> Text {
  settings = Settings {
    window: Window.of(window) else return "bad window",
    bearing_error: BearingError.of(tenths) else return "bad error",
  }

  "{settings.window.micros()} {settings.bearing_error}"
}

fn main() {
  for window in [-1us, 0s, 100_000h] { Console.print(describe(window, 20)) }
  for tenths in [-1, 0, 1, 3600] { Console.print(describe(1s, tenths)) }
}
END
expect_printed "bad window
0 20
360000000000000 20
bad error
bad error
1000000 1
1000000 3600"

echo "An invalid setting that's passed without them stops the program."
cat > src/main.stet <<'END'
import wildlife/bearings { Settings }

fn main() {
  [bad] = Env.args() else panic("it takes one argument")
  window = if bad == "window" { -1us } else { 10m }
  bearing_error = if bad == "error" { 0 } else { 20 }
  _ = bearings.locate([], Clock.now(), Settings { window, bearing_error })
}
END
expect_stopped window
expect_stopped error
