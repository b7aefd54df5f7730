#!/bin/sh
# Tries valid and invalid settings from a program that imports the package.
. test/support/importer.sh

# Expects src/main.stet to panic on a type's `where`, when it's given the argument $1.
expect_stopped() {
  status=0
  stet run src/main.stet -- "$1" > output 2>&1 || status=$?
  [ $status = 101 ] && grep -q '^stopped: Where' output || fail "the bad $1 wasn't stopped"
}

echo "Window.of and BearingError.of take just the valid settings."
cat > src/main.stet <<'END'
import wildlife/bearings { BearingError, Settings, Window }

fn describe(window: Duration, tenths: Int) -> Text {
  settings = Settings {
    window: Window.of(window) else return "bad window",
    bearing_error: BearingError.of(tenths) else return "bad error",
  }

  "{settings.window.micros()} {settings.bearing_error}"
}

fn main() {
  for window in [-1us, 0s, 100_000h] { Console.print(describe(window, 20)) }
  for tenths in [-1, 0, 1, 3600] { Console.print(describe(1s, tenths)) }
}
END
expect_printed "bad window
0 20
360000000000000 20
bad error
bad error
1000000 1
1000000 3600"

echo "Separation.of takes just the valid ones, and the separation is 20 unless it's stated."
cat > src/main.stet <<'END'
import wildlife/bearings { Separation, Settings }

fn main() {
  for meters in [-1, 0, 1] { Console.print("{Separation.of(meters) is not none}") }
  settings = Settings { window: 10m, bearing_error: 20 }
  Console.print("{settings.least_separation}")
}
END
expect_printed "false
true
true
20"

echo "Tolerance.of takes just the valid ones, and there's no tolerance unless it's stated."
cat > src/main.stet <<'END'
import wildlife/bearings { Settings, Tolerance }

fn main() {
  for tenths in [0, 1, 900, 901] { Console.print("{Tolerance.of(tenths) is not none}") }
  settings = Settings { window: 10m, bearing_error: 20 }
  Console.print("{settings.tolerance is none}")
}
END
expect_printed "false
true
true
false
true"

echo "An invalid setting that's passed directly stops the program."
cat > src/main.stet <<'END'
import wildlife/bearings { Settings }

fn main() {
  [bad] = Env.args() else panic("it takes one argument")
  window = if bad == "window" { -1us } else { 10m }
  bearing_error = if bad == "error" { 0 } else { 20 }
  least_separation = if bad == "separation" { -1 } else { 20 }
  tolerance = if bad == "narrow" { 0 } else if bad == "wide" { 901 } else { 60 }
  settings = Settings { window, bearing_error, least_separation, tolerance }
  _ = bearings.locate([], Clock.now(), settings)
}
END
expect_stopped window
expect_stopped error
expect_stopped separation
expect_stopped narrow
expect_stopped wide

echo "The caller has to state the window."
cat > src/main.stet <<'END'
import wildlife/bearings { Settings }

fn main() { _ = bearings.locate([], Clock.now(), Settings { bearing_error: 20 }) }
END
expect_refused missing-field Settings
