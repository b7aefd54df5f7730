# bearings

This is a Stet package for radio tracking. You give it bearings on an animal's collar, taken from several stations, and it gives you a *fix*: a position, a 95% error ellipse, and a list of which pairs of bearings crossed where.

It has two guards. Unless you opt out, it refuses any pair that crosses at less than 15°, and any bearing that's older than the fix window. If you ask, it also checks for a bearing that bounced off a cliff, and leaves it out. Any fix can be followed up with more bearings.

## Getting a fix
Add the package to your project with `stet add PATH/TO/THIS/FOLDER wildlife/bearings`. It needs no grants. Then save this as src/main.stet, and run it with `stet run src/main.stet`.

```stet
import wildlife/bearings { Bearing, EastNorth, Settings, Sighting }

fn main() {
  now = Clock.now()
  west = EastNorth { east: 0.0, north: 0.0 }
  east = EastNorth { east: 1000.0, north: 0.0 }
  sightings = [
    Sighting { station: west, bearing: Bearing.wrap(450), taken: now - 3m },
    Sighting { station: east, bearing: Bearing.wrap(3150), taken: now - 1m },
  ]

  // Bearings go stale after ten minutes, and have a standard deviation of 2.0 degrees.
  fix = bearings.locate(sightings, now, Settings { window: 10m, bearing_error: 20 })

  // This prints "500 E, 500 N, within 60 m".
  place = "{fix.position.east.to_fixed(0)} E, {fix.position.north.to_fixed(0)} N"
  Console.print("{place}, within {fix.ellipse.semi_major.to_fixed(0)} m")
  for refusal in fix.refusals { Console.print("refused: {refusal}") }
}
```

A *sighting* is one bearing, with where and when it was taken. Positions are in meters on a flat grid, such as one UTM zone. Angles are whole tenths of a degree, and bearings run clockwise from the grid's north.

What can't be used is left out of the fix, and is listed in `fix.refusals` by its index in your list. If no crossing is left, the call fails with `NoFix`, which has the same list. There's a longer example in demo/main.stet.

## What's proved
The proofs are mainly about which bearings a fix uses. **The position and the ellipse aren't proved to be right, whatever the verdict,** so read [How far to trust a fix](#how-far-to-trust-a-fix) too. The proofs also rely on some geometry that's only tested: whether and where two lines meet ahead of their stations, how far apart two stations are, whether a sighting fits, and how far it misses. A mistake there could use or refuse the wrong pair, or blame the wrong bearing.

**Corrections and angles are exact.**
- Every bearing is between 0 and 3599 tenths, and a correction turns it by exactly that much, apart from whole turns.
- The crossing angle is the angle between the two lines. It's the same in either order, never exceeds 900 tenths, and doesn't change when both bearings get the same correction.
- Making, correcting and comparing bearings never panics, and nor does choosing the crossings.

**A fix rests only on pairs that pass the rules,** whether or not it's checked.
- Every crossing from `locate` is between two of your sightings, at 15° or more, and both were taken within the window and not after the fix's time.
- The opt-out lets in only what its waiver names, and the fix records that waiver.
- Even with the opt-out, a crossing's stations are different, on the grid and at least `least_separation` apart. Its lines aren't parallel, and it uses no repeat.
- A crossing has the point and distances that were worked out for its pair, and each distance is at least a millimeter.
- The position and ellipse are worked out from the listed crossings and your `bearing_error` alone.
- Adding copies of its sightings to the end of a list never changes the position, the ellipse, the crossings, the verdict or whether there's a fix.

**You're told what was left out, and why.**
- Every pair that passes those rules and meets ahead of both stations is used, unless one of its sightings is refused as bounced. Every other pair is listed as refused, or one of its sightings is.
- A call fails with `NoFix` just when no pair passes the rules and meets, checked or not.
- Each refusal's reason is true. But "bounced" only means that the sighting doesn't fit the fix, so a good bearing can be refused that way.
- Crossings and refusals are in order of their indexes, nothing is listed twice, and nothing is both used and refused.

**A verdict tells you whether the sightings fit.** [Checking for a bounce](#checking-for-a-bounce) explains these words.
- A fix is unchecked just when no tolerance was stated.
- In a confirmed or unconfirmed fix, every kept sighting fits. In a disputed one, some kept sighting doesn't. A confirmed fix is spread.
- Only a corrected fix refuses anything as bounced, and it refuses one or two, with their misses from its position. Those don't fit, while all the other kept sightings do, and are spread.
- A fix is never corrected when leaving out a different whole spot is also a way. That rests on the check's own judgment of whether the rest fit and are spread, which is only tested.
- A corrected fix has just the unchecked one's crossings that have no bounced sighting in them. Any other has the unchecked one's position, ellipse, crossings and refusals.

**A follow-up is the same as starting again,** so all of the above holds for it.
- A fix keeps the time, the whole list and the settings that it was made from.
- `follow_up` gives just the fix or the failure that `locate` does, from the old sightings and then the new, at the new time and with the old settings. So both guards are on, whatever fix it starts from.
- `follow_up_unguarded` matches `locate_unguarded` in the same way, with the old waiver.
- With either call, following up one sighting at a time ends in the same fix as with all at once, if each step makes a fix and the last time is the same.

## What's only tested
- **The position and the ellipse** are compared with cases worked by hand, with a textbook least-squares fit, and with simulated errors of 2°, 5° and 10°. They're also tried with many bearings from one side, with stray bearings, and over 60 layouts of a far tower and a near tracker.
- **The geometry that the proofs rely on** is tried all round the compass, and on both sides of each limit.
- **The check's search** is compared with a slow model over 2,000 scenes, and again with bearings retaken. That tests who the suspects are, that a corrected fix had only one way, and that no spread group is overlooked, nor any way but a whole spot.
- **Reading a bounced suspect again** from its spot gets no good bearing blamed, in the disputes among 2,000 layouts of four stations.
- **A corrected fix** has, to the last bit, the position and ellipse of the list without the bounced sightings and their copies.
- **Panics** in working out the position and the ellipse, or in a check, are only ruled out by tests, and so are numbers that aren't finite.
- **The rest** is comparing fixes with `==`, the check's rates and speed, the examples on this page, and that a program that imports the package can limit the opt-outs but can't alter a fix.

## The calls
| Call | What it does |
|-|-|
| `Bearing.of(tenths)` | Makes a bearing, or returns none outside 0 to 3599. Use it for readings from a log. |
| `Bearing.wrap(tenths)` | Makes a bearing from any angle, by dropping whole turns. |
| `bearing.adjusted(tenths)` | Corrects a bearing, as for magnetic declination. |
| `a.crossing_angle(b)` | Returns the angle between two bearings' lines, from 0 to 900. |
| `locate(sightings, at, settings)` | Returns a `Fix` for the time `at`, with its `position`, `ellipse`, `crossings`, `refusals`, `verdict`, `time` and `sightings`. |
| `locate_unguarded(sightings, at, settings, waiver)` | **The opt-out.** The waiver is `:shallow`, `:stale` or `:shallow_and_stale`, and is kept in `fix.waiver`. |
| `fix.follow_up(more, at)` | Returns a new `Fix` for the time `at`, from the fix's sightings and then `more`, with the same settings. Both guards are on. |
| `fix.follow_up_unguarded(more, at)` | **The opt-out for a follow-up.** It keeps the fix's waiver too. |

### Refusals and the opt-out
Even the opt-out refuses parallel lines, lines that cross behind a station, a bearing taken after `at`, a station with no usable position, and these:
- **A pair from one spot,** as `:too_close(i, j)`. That's two stations that are closer together than the settings' `least_separation`, in whole meters. It's 20 unless you state another, and 0 refuses no pair for this reason. Each of the two sightings still pairs with the others.
- **A repeat,** as `:repeat(i, first)`. That's a sighting with exactly the same station, bearing and time as an earlier one, as from a log that was imported twice. The first is used as usual. A true second reading that your log can't tell from a copy is refused too, which can happen if you only keep times to the minute.

To ban the opt-out in a program, put `nobody may use other opt-outs` in its limits in package.stet. To keep it to one module, write `only src/rough may use wildlife/bearings.locate_unguarded`, and for follow-ups `only src/rough may use wildlife/bearings.Fix.follow_up_unguarded`.

### Invalid settings
A negative window or `least_separation`, a `bearing_error` under 1, or a `tolerance` outside 1 to 900, is the caller's bug and panics. `Window.of`, `Separation.of`, `BearingError.of` and `Tolerance.of` return none for one instead.

### Speed
Time and memory grow with the number of pairs. 2,000 sightings take about 0.6 s and 250 MB. A check of 40 takes about 0.1 s at most. A fix also holds a copy of its list, which for 100,000 sightings takes about 0.2 ms and 3 MB.

## Checking for a bounce
A signal that bounces off a cliff turns the antenna toward the cliff. To look for such a bearing, state a `tolerance` in the settings, from 1 to 900 tenths. Three times the bearing error is a good choice. It works with `locate` and with the opt-out.

```stet
import wildlife/bearings { Bearing, EastNorth, Settings, Sighting }

fn main() {
  now = Clock.now()
  log = [(0.0, -1000.0, 0), (1000.0, 0.0, 2700), (-1000.0, 1000.0, 1350), (-1000.0, -1000.0, 850)]
  sightings = log.map(((east, north, tenths)) => {
    Sighting { station: EastNorth { east, north }, bearing: Bearing.wrap(tenths), taken: now }
  })

  fix = bearings.locate(sightings, now, Settings { window: 10m, bearing_error: 20, tolerance: 60 })

  // This prints "corrected: sighting 3 bounced, and points 40.0° from the fix".
  match fix.verdict {
    :unchecked | :confirmed => Console.print("{fix.verdict}")
    :unconfirmed => Console.print("unconfirmed: take a bearing from a third place")
    :corrected => for refusal in fix.refusals { Console.print("corrected: {refusal}") }
    :disputed(_) => Console.print("{fix.verdict}: take a bearing from a new place")
  }
}
```

The check looks at the *kept* sightings, which are those that aren't off the grid, after the fix, stale or repeats.
- A sighting *fits* a position if its bearing is within the tolerance of the direction to there, or if its station is no farther from there than `least_separation`.
- A group *agrees* if it makes a fix alone, and every member fits that fix, even one that's in no crossing.
- A group is *spread* if its crossings use three different stations, each at least `least_separation` from the other two.
- A sighting's *spot* is all the kept sightings whose station is the same as its own, or closer to its own than `least_separation`.
- A *way* leaves out one or two kept sightings, or a whole spot of any size, so that the rest agree and are spread, and none of those left out fits the rest's position. A whole spot counts as one, and other ways that leave out two count only if no way leaves out one. Ways that leave out the same sightings are one way. With more than 40 kept sightings, no way is looked for.

| `fix.verdict` | What it means |
|-|-|
| `:unchecked` | You stated no tolerance. |
| `:confirmed` | The kept sightings agree, and are spread. |
| `:unconfirmed` | They agree, but aren't spread, so a bounce could go unseen. |
| `:corrected` | They don't agree, and there's exactly one way, which leaves out two sightings at most. The fix is made from the rest. |
| `:disputed(suspects)` | They don't agree, and there's no way, or more than one, or the only one leaves out three or more. The suspects are the indexes that any way leaves out, in order, and there may be none. |

A corrected fix refuses each sighting that it leaves out as `:bounced(i, miss)`, where `miss` is how far it points from the position, from 0 to 1800 tenths. Its pairs aren't listed, and its copies are still refused as repeats of it. Under any other verdict the fix is the one that you'd get unchecked, so **a disputed fix still has any bounce in it**.

**To settle a dispute, take a bearing from a new place.** Whatever turned a suspect's bearing is likely to turn it again, and more readings from one spot don't show which spot is wrong. The new place should be well away, since a bounce that's read again from just outside its spot can still get a good bearing blamed.

### How often it's right
Each row is 10,000 simulated fixes with 3° errors and a tolerance of 9°. The stations stood all round the animal, 500 to 1,500 m from it, and a bounce turned one bearing by 20° to 90°, unless the row says otherwise. The first four columns of numbers are percentages, and the last two are the median miss.

| Stations | Found the bounce | Blamed a good bearing | Disputed | Agreed | Unchecked | Checked |
|-|-:|-:|-:|-:|-:|-:|
| 3, none bounced | 0.0 | 0.0 | 0.1 | 99.9 | 54 m | 54 m |
| 4, none bounced | 0.0 | 0.0 | 0.1 | 99.9 | 42 m | 42 m |
| 5, none bounced | 0.0 | 0.1 | 0.1 | 99.8 | 36 m | 36 m |
| 8, none bounced | 0.0 | 0.5 | 0.2 | 99.3 | 28 m | 28 m |
| 40, none bounced | 0.0 | 7.7 | 0.1 | 92.2 | 12 m | 12 m |
| 3, one bounced | 0.0 | 0.0 | 87.1 | 12.9 | 459 m | 459 m |
| 4, one bounced | 71.2 | 0.3 | 25.3 | 3.2 | 295 m | 72 m |
| 5, one bounced | 90.8 | 0.0 | 7.8 | 1.3 | 209 m | 45 m |
| 8, one bounced | 98.6 | 0.2 | 1.0 | 0.2 | 107 m | 30 m |
| 5, one bounced by only 10° to 20° | 17.6 | 0.1 | 33.9 | 48.4 | 100 m | 95 m |
| 5, none bounced, one at 50 m | 0.0 | 2.4 | 3.3 | 94.4 | 23 m | 24 m |
| 5, the one at 50 m bounced | 9.4 | 0.3 | 10.6 | 79.7 | 57 m | 57 m |

- **Three bearings can't say which one bounced.** At best the fix is disputed, with no suspects. Take four, or better five.
- **A station that's close to the animal is hard to judge.** A small shift in the position is a large angle from there, so its good bearing is blamed more often. It also draws the position onto its own line, so its bounce is usually missed. Within `least_separation` of the position, it fits wherever it points.
- **Many far bearings can outvote near ones.** With two stations at 50 m, ten at 3 km and 5° errors, a good bearing is blamed half the time.
- **A small bounce often passes,** so even a confirmed fix may have one.
- **A large bounce can be confirmed too,** as when the other two stations are in line with the animal. They then agree with a bearing that crosses their line anywhere, so a bounce of 40° has been confirmed 913 m from the animal. Don't rely on a fix from three stations if two of their bearings are nearly the same or opposite. Take another from a new place, well off that line. That shows the disagreement, and one more can show which bearing bounced.
- **The more bearings there are, the likelier that a good one is past the tolerance** by chance, and is blamed. Leaving it out then costs little.
- **Past 40 kept sightings, good data is often disputed,** about one time in four from 100, and more bearings don't help.

## Following up a fix
A fix keeps its `time`, its settings and its `sightings`, which are the whole list that it was given, with the refused ones too. So when the crew radios in another bearing, the fix is all that you need.

```stet
import wildlife/bearings { Bearing, EastNorth, Fix, Settings, Sighting }

fn sighting(east: F64, north: F64, tenths: Int, taken: Moment) -> Sighting {
  Sighting { station: EastNorth { east, north }, bearing: Bearing.wrap(tenths), taken }
}

// This part of the program has neither the first list nor the settings. A report may come late, so
// it asks for the later of the two times.
fn radioed_in(fix: Fix, heard: Sighting) -> Fix {
  fix.follow_up([heard], max(fix.time, heard.taken))
}

fn main() {
  start = Clock.now() - 2m
  sightings = [sighting(0.0, -1000.0, 0, start), sighting(1000.0, 0.0, 2700, start)]
  settings = Settings { window: 10m, bearing_error: 20, tolerance: 60 }
  first = bearings.locate(sightings, start, settings)
  second = radioed_in(first, sighting(-1000.0, 1000.0, 1350, start + 2m))

  // This prints "unconfirmed, then confirmed from 3 sightings".
  Console.print("{first.verdict}, then {second.verdict} from {second.sightings.size} sightings")
}
```

- The new sightings go after the old ones, so each old index keeps its meaning. Suspect 3 is `fix.sightings[3]`, in the old fix and the new.
- The whole list is judged afresh at the new time, which may be before the old one. A sighting that was used may now be stale or after the fix, and one that was refused may now be used. To change just the time, pass `[]`.
- If no crossing is left, it fails with `NoFix`, which has the refusals of the whole list.
- The old fix stays as it was, and the new one can be followed up in its turn. Each follow-up takes as long as `locate` does on the whole list.
- **`follow_up` doesn't keep a waiver,** so that handing someone a rough fix gives them no unmarked way past the guards. It fails if only shallow or stale crossings are there to use. To follow up a fix just as it was made, waiver and all, call `follow_up_unguarded`. For a fix with no waiver, the two give the same answer.

## How far to trust a fix
The position is a weighted mean of the accepted crossings, favoring square crossings and near stations. The ellipse comes from your `bearing_error`, and grows if three or more bearings disagree by more than that. Every sighting that isn't a repeat counts as independent of the others, and all have the same error.

If a far tower takes many bearings while a tracker stands near the animal, those that err toward the tracker cross behind it, and are refused. The rest put the position too far from the tracker, however many there are, so the ellipse is stretched along the tracker's line to allow for that. With a tower at 2 or 3 km, a tracker at 50 or 100 m and 2° or 5° errors, it held the animal 93 to 99 times in 100, from 10 to 60 bearings. The stretch begins with the tower's fifth bearing, which can therefore lengthen the ellipse. With a tracker at 50 m, a tower at 2 km and 5° errors, it takes the semi-major axis from 214 m to 307 m.

An ellipse is sometimes stretched though every station is well away, since a fix only knows its own position. With 30 bearings from one station, and all the stations 500 to 3,000 m out, that happens to about 1 ellipse in 1,000 with 2° errors, 4 in 100 with 5°, and 15 in 100 with 10°.

The ellipse's 95% is a linear approximation. In simulations of well-spread stations it held the animal 95 or 96 times in 100 with 2° errors, and 92 to 96 with 5° or 10°. With one station at 100 m and the others at 2 and 3 km, it held 93 with 2° errors. It's too hopeful in these cases:
- **The animal moves.** One that walks at 0.25 m/s during five bearings over nine minutes is in the ellipse only 57 times in 100, though nearly every fix is confirmed.
- **A station's error stays the same,** as when a tower is misaligned. Each reading still shrinks the ellipse. From ten readings at each of two such stations, it holds the animal about one time in four.
- **One tower takes most of the bearings.** They can hide a disagreement between the other stations, unless the fix is checked.
- **Many pairs cross at close to 15°.** The errors then decide which pairs pass, and the fix falls short of the animal. With two stations 20° apart and 5° errors, it held 87 in 100. If the true angle is under 15° and only an error lifted it over, it usually misses. More bearings from the same side make this worse. From a 60° arc with 5° errors, 30 bearings held 89 and 200 held 68, and with 10° errors they held 69 and 5. Take a bearing from another side instead.
- **One of a few bearings is wild,** as from an echo. It usually widens the ellipse, but not always enough, above all if its station is the nearest. It can even shrink it, if the lines then nearly meet at the wrong place, so **a smaller ellipse doesn't show that a new bearing was good**. With one bearing up to 60° out, it held 64 in 100 from three stations and 79 from five. That's without the check for a bounce.
- **A near tracker has too little to go on.** With one bearing from it and one from a far tower, the ellipse is a sliver, and held 86 to 92 in 100. With 60 from the tower and two trackers that face each other, it held 86. With 10° errors it held 88 with the tracker at 300 m and the tower at 1,500 m, and as few as 68 when their lines were only 30° apart. Stand square to the tower's line.
- **Your logged position wanders as far as `least_separation`.** Stations' positions are taken as exact, so two bearings from one spot can then cross just ahead of it, and give a small ellipse there. With the usual 20 m, three bearings with 10° errors from one spot never gave a fix when the position's standard deviation was 3 m each way. They gave one once in 100 at 5 m, and 12 times in 100 at 10 m, and it always missed. State a separation of about seven times that deviation.
- **A copy of a sighting was altered,** as by rounding its time. Any difference makes it a reading of its own, so it counts twice and shrinks the ellipse.

## Working on the package
| Where | What's there |
|-|-|
| bearings.stet | This has the four calls and their types. |
| src/ | This is the private code. |
| laws/ | These are the laws about verdicts, copies and follow-ups, which proved.stet imports. |
| X.tests | These test the module X.stet beside them. |
| tests/ | These are ordinary tests of the whole package, by subject. Helpers that tests share go in tests/helpers.tests. |
| test/ | These are scripts, which only `stet test --scripts` runs. They time the built package, make the table of rates, or add the package to a new project. |
| NOTES.md | This has the rules that must always hold, and the finer ones that this page leaves out. |

A change has to pass `stet prove --thorough`, and then `stet test --thorough --scripts`.
