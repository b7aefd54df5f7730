# bearings

A Stet package for radio tracking. It combines bearings on a collar into a fix: a position, a 95% error ellipse, and a list of which pairs of bearings crossed where. Unless you opt out, it refuses any pair that crosses at less than 15°, and any bearing that's older than the fix window.

## Using it
Add it to your project with `stet add PATH/TO/THIS/FOLDER wildlife/bearings`. It needs no grants.

```stet
import wildlife/bearings { Bearing, EastNorth, Settings, Sighting }

fn main() {
  now = Clock.now()
  west = EastNorth { east: 0.0, north: 0.0 }
  east = EastNorth { east: 1000.0, north: 0.0 }
  sightings = [
    Sighting { station: west, bearing: Bearing.wrap(450), taken: now - 3m },
    Sighting { station: east, bearing: Bearing.wrap(3150), taken: now - 1m },
  ]

  // Bearings go stale after ten minutes, and have a standard deviation of 2.0 degrees.
  fix = bearings.locate(sightings, now, Settings { window: 10m, bearing_error: 20 })

  // This prints "500 E, 500 N, within 60 m".
  place = "{fix.position.east.to_fixed(0)} E, {fix.position.north.to_fixed(0)} N"
  Console.print("{place}, within {fix.ellipse.semi_major.to_fixed(0)} m")
  for refusal in fix.refusals { Console.print("refused: {refusal}") }
}
```

Positions are in meters on a flat grid, such as one UTM zone. Angles are whole tenths of a degree, and bearings run clockwise from the grid's north. demo/main.stet is a longer example, which `stet run demo/main.stet` builds and runs.

| Call | What it does |
|-|-|
| `Bearing.of(tenths)` | Makes a bearing, or returns none outside 0 to 3599. Use it for readings from a log. |
| `Bearing.wrap(tenths)` | Makes a bearing from any angle, by dropping whole turns. |
| `bearing.adjusted(tenths)` | Corrects a bearing, as for magnetic declination. |
| `a.crossing_angle(b)` | Returns the angle between two bearings' lines, from 0 to 900. |
| `locate(sightings, at, settings)` | Returns a `Fix` for the time `at`, with its `position`, `ellipse`, `crossings` and `refusals`. |
| `locate_unguarded(sightings, at, settings, waiver)` | **The opt-out.** The waiver is `:shallow`, `:stale` or `:shallow_and_stale`, and is kept in `fix.waiver`. |

What's refused is left out of the fix, and listed by its index in your list. If no crossing is left, the call fails with `NoFix`, which has the same list. Even the opt-out refuses parallel lines, lines that cross behind a station, a bearing taken after `at`, and a station with no usable position.

To ban the opt-out in a program, put `nobody may use other opt-outs` in its limits in package.stet. To keep it to one module, write `only src/rough may use wildlife/bearings.locate_unguarded`.

## How far to trust a fix
The position is a weighted mean of the accepted crossings, favoring square crossings and near stations. The ellipse comes from your `bearing_error`, and grows if three or more bearings disagree by more than that.

Its 95% is a linear approximation. In simulations of well-spread stations it holds the animal 95 to 97 times in 100. It's too hopeful when every crossing is narrow, since then the errors themselves decide which pairs pass. With two stations 20° apart and 5° errors, it held 87 in 100. If the true angle is under 15° and only an error lifted it over, it usually misses. Take a third bearing from the side.

Time and memory grow with the number of pairs. 2,000 sightings take about 0.3 s and 200 MB.

## What's proved
- Every bearing is between 0 and 3599 tenths, and any correction turns it by exactly that much, apart from whole turns.
- The crossing angle is the angle between the two lines. It's the same in either order, never exceeds 900 tenths, and doesn't change when both bearings get the same correction.
- Every crossing in a fix from `locate` is between two of your sightings, at 15° or more, and both were taken within the window and not after `at`.
- A fix's position and ellipse are worked out from its listed crossings and your `bearing_error` alone.
- The opt-out lets in only what its waiver names.
- Every pair that passes the rules, and whose lines were found to meet, is used. The call fails only if there's no such pair. Every other pair is listed as refused, or one of its sightings is.

## What's only tested
- The floating-point geometry: whether two lines meet ahead of their stations and where, which stations are on the grid, the position and the ellipse. They're compared with cases worked by hand, a textbook least-squares fit and simulated noisy bearings.
- That a refusal gives the right reason, and that nothing is listed twice, or as both used and refused. That's compared with a plain model.
- That making a fix never panics.

A negative window, or a `bearing_error` under 1, is the caller's bug and is checked at run time. `Window.of` and `BearingError.of` return none for one instead.
