# bearings

A Stet package for radio tracking. It combines bearings on a collar into a fix: a position, a 95% error ellipse, and a list of which pairs of bearings crossed where. Unless you opt out, it refuses any pair that crosses at less than 15°, and any bearing that's older than the fix window.

## Using it
Add it to your project with `stet add PATH/TO/THIS/FOLDER wildlife/bearings`. It needs no grants.

```stet
import wildlife/bearings { Bearing, EastNorth, Settings, Sighting }

fn main() {
  now = Clock.now()
  west = EastNorth { east: 0.0, north: 0.0 }
  east = EastNorth { east: 1000.0, north: 0.0 }
  sightings = [
    Sighting { station: west, bearing: Bearing.wrap(450), taken: now - 3m },
    Sighting { station: east, bearing: Bearing.wrap(3150), taken: now - 1m },
  ]

  // Bearings go stale after ten minutes, and have a standard deviation of 2.0 degrees.
  fix = bearings.locate(sightings, now, Settings { window: 10m, bearing_error: 20 })

  // This prints "500 E, 500 N, within 60 m".
  place = "{fix.position.east.to_fixed(0)} E, {fix.position.north.to_fixed(0)} N"
  Console.print("{place}, within {fix.ellipse.semi_major.to_fixed(0)} m")
  for refusal in fix.refusals { Console.print("refused: {refusal}") }
}
```

Positions are in meters on a flat grid, such as one UTM zone. Angles are whole tenths of a degree, and bearings run clockwise from the grid's north. demo/main.stet is a longer example, which `stet run demo/main.stet` builds and runs.

| Call | What it does |
|-|-|
| `Bearing.of(tenths)` | Makes a bearing, or returns none outside 0 to 3599. Use it for readings from a log. |
| `Bearing.wrap(tenths)` | Makes a bearing from any angle, by dropping whole turns. |
| `bearing.adjusted(tenths)` | Corrects a bearing, as for magnetic declination. |
| `a.crossing_angle(b)` | Returns the angle between two bearings' lines, from 0 to 900. |
| `locate(sightings, at, settings)` | Returns a `Fix` for the time `at`, with its `position`, `ellipse`, `crossings` and `refusals`. |
| `locate_unguarded(sightings, at, settings, waiver)` | **The opt-out.** The waiver is `:shallow`, `:stale` or `:shallow_and_stale`, and is kept in `fix.waiver`. |

What's refused is left out of the fix, and listed by its index in your list. If no crossing is left, the call fails with `NoFix`, which has the same list. Even the opt-out refuses parallel lines, lines that cross behind a station, a bearing taken after `at`, a station with no usable position, and these:
- **A pair from one spot,** as `:too_close(i, j)`. That's two stations that are closer together than the settings' `least_separation`, in whole meters. It's 20 unless you state another, and 0 refuses no pair for this reason. Each of the two sightings still pairs with the others.
- **A repeat,** as `:repeat(i, first)`. That's a sighting with exactly the same station, bearing and time as an earlier one, as from a log that was imported twice. The first is used as usual. A true second reading that your log can't tell from a copy is refused too, which can happen if you only keep times to the minute.

To ban the opt-out in a program, put `nobody may use other opt-outs` in its limits in package.stet. To keep it to one module, write `only src/rough may use wildlife/bearings.locate_unguarded`.

## How far to trust a fix
The position is a weighted mean of the accepted crossings, favoring square crossings and near stations. The ellipse comes from your `bearing_error`, and grows if three or more bearings disagree by more than that.

Its 95% is a linear approximation. In simulations of well-spread stations it held the animal 95 or 96 times in 100 with 2° errors, and 92 to 96 with 5° or 10°. With one station at 100 m and the others at 2 and 3 km, it held 93 with 2° errors. It's too hopeful in these cases:
- **Many pairs cross at close to 15°.** The errors then decide which pairs pass, and the fix falls short of the animal. With two stations 20° apart and 5° errors, it held 87 in 100. If the true angle is under 15° and only an error lifted it over, it usually misses. More bearings from the same side make this worse. From a 60° arc with 5° errors, 30 bearings held 89 and 200 held 68, and with 10° errors they held 69 and 5. Take a bearing from another side instead.
- **One of a few bearings is wild,** as from an echo. It widens the ellipse, but not always enough, above all if its station is the nearest. With one bearing up to 60° out, it held 64 in 100 from three stations and 79 from five.
- **Your logged position wanders as far as `least_separation`.** Stations' positions are taken as exact, so two bearings from one spot can then cross just ahead of it, and give a small ellipse there. With the usual 20 m, three bearings with 10° errors from one spot never gave a fix when the position's standard deviation was 3 m each way. They gave one once in 100 at 5 m, and 12 times in 100 at 10 m, and it always missed. State a separation of about seven times that deviation.
- **A copy of a sighting was altered,** as by rounding its time. Any difference makes it a reading of its own, so it counts twice and shrinks the ellipse.

Time and memory grow with the number of pairs. 2,000 sightings take about 0.6 s and 250 MB.

## What's proved
- Every bearing is between 0 and 3599 tenths, and any correction turns it by exactly that much, apart from whole turns.
- The crossing angle is the angle between the two lines. It's the same in either order, never exceeds 900 tenths, and doesn't change when both bearings get the same correction.
- Every crossing in a fix from `locate` is between two of your sightings, at 15° or more, and both were taken within the window and not after `at`.
- The opt-out lets in only what its waiver names, and the fix records that waiver.
- Even with the opt-out, a crossing is never of parallel lines, of two bearings from one station, or from a station that's off the grid.
- Even with the opt-out, a crossing's two stations are at least `least_separation` apart.
- Even with the opt-out, no crossing uses a repeat. Adding copies of its sightings to the end of a list never changes the position, the ellipse, the crossings or whether there's a fix.
- A crossing's point and its two ranges are the ones that were found for that pair, and each range is at least a millimeter.
- Every pair that passes the rules, and whose lines were found to meet, is used. The call fails just when there's no such pair. Every other pair is listed as refused, or one of its sightings is.
- Each refusal's reason is true. Crossings and refusals are in order of their indexes, nothing is listed twice, and nothing is both used and refused.
- A fix's position and ellipse are worked out from its listed crossings and your `bearing_error` alone.
- Making, correcting and comparing bearings never panics, and nor does choosing the crossings.

The proofs stop at the floating-point geometry. Apart from parallel lines and a shared station, they take its word for whether two lines meet ahead of their stations and where, and so for whether a pair is refused as `behind`. They also take its word for the distance between two stations. They don't say that the position or the ellipse is right.

## What's only tested
- Whether two lines meet ahead of their stations, and where. That's tried all round the compass, on both sides of the millimeter, and across the whole grid.
- The distance between two stations. It's tried at every offset of whole meters up to 85 each way, ties included.
- The position and the ellipse. They're compared with cases worked by hand, of up to 60 bearings that disagree, with a textbook least-squares fit, and with simulated bearings that have errors of 2°, 5° and 10°. They're also tried with up to 60 bearings from one side, and with a stray bearing from beside a station or from far away.
- That working out the position and the ellipse never panics, and gives finite numbers.
- How the package looks to a program that imports it. test/importer.sh adds it to a new project, runs the example above, and tries `Window.of`, `Separation.of`, `BearingError.of` and both ways to limit the opt-out. It also checks that the program can't alter a fix or import the private modules.

## What's checked at run time
A negative window or `least_separation`, or a `bearing_error` under 1, is the caller's bug and panics. `Window.of`, `Separation.of` and `BearingError.of` return none for one instead.
