#!/bin/sh
# Shows that a program that imports the package can limit the opt-outs, and can't get round them.
. test/support/importer.sh

echo "The opt-out needs no grant, and can be banned."
cat > src/rough.stet <<'END'
import wildlife/bearings { Settings }

pub fn report() -> Text {
  settings = Settings { window: 10m, bearing_error: 20 }
  fix = bearings.locate_unguarded([], Moment.epoch(), settings, :stale) catch e { return "{e}" }
  "{fix.position}"
}
END
cat > src/main.stet <<'END'
import ./rough

fn main() { Console.print(rough.report()) }
END
expect_printed "no fix: it takes at least two sightings"
limit_to "nobody may use other opt-outs"
expect_refused over-limits locate_unguarded

echo "The opt-out can be kept to one module."
limit_to "only src/rough may use wildlife/bearings.locate_unguarded"
expect_printed "no fix: it takes at least two sightings"
cp src/rough.stet src/other.stet
cat > src/main.stet <<'END'
import ./other
import ./rough

fn main() { Console.print(rough.report() + other.report()) }
END
expect_refused over-limits "./src/other uses wildlife/bearings.locate_unguarded"
rm src/rough.stet src/other.stet
cp unlimited package.stet

# The limits above rest on the `weakens` clause, and this rests on `restricted`.
echo "A function that lists what it uses has to name the opt-out."
cat > src/main.stet <<'END'
import wildlife/bearings { Fix, Settings }

pub fn rough(settings: Settings) -> Fix uses nothing {
  bearings.locate_unguarded([], Moment.epoch(), settings, :stale)
}

fn main() {}
END
expect_refused missing-uses locate_unguarded

echo "A follow-up that keeps a waiver is an opt-out in the same three ways."
cat > src/main.stet <<'END'
import wildlife/bearings { Fix }

fn follow_up(fix: Fix) -> Fix { fix.follow_up_unguarded([], fix.time) }

fn main() {
  settings = bearings.Settings { window: 10m, bearing_error: 20 }
  _ = follow_up(bearings.locate([], Moment.epoch(), settings))
}
END
stet check > output 2>&1 || fail "it should need no grant"
limit_to "nobody may use other opt-outs"
expect_refused over-limits follow_up_unguarded
echo 'pub const name = "rough"' > src/rough.stet
limit_to "only src/rough may use wildlife/bearings.Fix.follow_up_unguarded"
expect_refused over-limits "./src/main uses wildlife/bearings.Fix.follow_up_unguarded"
rm src/rough.stet
cp unlimited package.stet
cat > src/main.stet <<'END'
import wildlife/bearings { Fix }

pub fn rough(fix: Fix) -> Fix uses nothing { fix.follow_up_unguarded([], fix.time) }

fn main() {}
END
expect_refused missing-uses follow_up_unguarded

echo "There's no unmarked way to a waiver."
cat > src/main.stet <<'END'
import wildlife/bearings/src/screening

fn main() {}
END
expect_refused unknown-module "isn't public"
cat > src/main.stet <<'END'
import wildlife/bearings { Settings }

fn main() { _ = bearings.make_fix([], Clock.now(), Settings { window: 10m, bearing_error: 20 }) }
END
expect_refused not-public make_fix
