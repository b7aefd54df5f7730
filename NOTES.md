# Notes

## Rules that must always hold
These hold for every fix, whether or not it's checked. README.md says what kept, fit, spread, spot and way mean.

1. Every stored bearing is between 0 and 3599 tenths, however often it's adjusted or corrected.
2. The crossing angle of two bearings is the same in either order, and never exceeds 900 tenths.
3. Without the opt-out, no fix uses a bearing older than the fix window, or a crossing under fifteen degrees, whatever the bearing error and even to widen its ellipse. The only way past those two guards is marked as an opt-out, so that a program can ban it.
4. Even under the opt-out, a crossing is where both antennas pointed, and never behind one of them, and its stations are never closer together than the least separation.
5. A good pair of bearings is never thrown away. A pair whose stations are too close together, or that has a repeat or a bounced sighting in it, isn't a good one.
6. The caller is told of everything that was refused, each refusal's reason is true, and nothing is both used and refused.
7. No crossing counts twice, and adding copies of its sightings to the end of a list never changes the position, the ellipse or the crossings.
8. A sighting is refused as bounced only if it doesn't fit the fix, while all the other kept ones do, and are spread. At most two are refused so, and none is when leaving out a different whole spot is also a way.
9. A bounced sighting has no say. The position and ellipse are just what the list gives unchecked, without that sighting and its copies.
10. A follow-up is just the fix that the whole list gives at the new time, with the old fix's settings. It has the old fix's waiver only if it's made through the opt-out, so a waiver that a plain follow-up drops never comes back. Following up one sighting at a time ends in the same fix as with all of them at once, so long as each step makes a fix and the last time is the same.
11. With a far tower and a near tracker, the ellipse holds the animal at least 90 times in 100, from 10 tower bearings or from 60. That's for a tracker within 300 m, a tower beyond 1,500 m, lines that cross at 45° or more, and errors of up to 5°.

## Other rules
- The caller states the window, and it may be of any length. So a long one lets old bearings in without the opt-out.
- The opt-out uses all that its waiver names, even when there's better data in the same list.
- A sighting whose station isn't a finite position within a billion meters of the origin is refused.
- Lines that cross less than a millimeter ahead of a station count as crossing behind it. So two bearings from one station never make a crossing, even with a least separation of 0.
- A tie is accepted: exactly fifteen degrees, a bearing that's exactly as old as the window, and stations that are exactly the least separation apart. That distance is a straight line in floating point, with no margin, so its tie can round either way unless the coordinates are whole meters.
- Each sighting or pair is refused for one reason, and a pair that has a refused sighting in it isn't listed as well. A sighting's refusal, even as bounced, stands where its pairs would have. A station that's off the grid is reported ahead of a bad time, and both ahead of a repeat. A pair that's too close together is reported as that, ahead of parallel, behind and shallow. A pair is only called shallow if nothing else is wrong with it.
- An outlier that isn't refused is used, but gains no weight by crossing another line close to a station.
- The ellipse is only stretched for a near station if one of its sightings crosses five or more from far stations. Far means over twice as far from the position, and over six times as far once the position's likely push is taken off. The stretch never moves the position, and goes by the stated bearing error.
- A bearing that's off by exactly the tolerance fits, and so does a station that's exactly the least separation from the position. Both allow a millionth, of a tenth or of a meter, so that rounding in the position doesn't decide a tie. The angle is judged before it's rounded to a tenth, so with a tolerance of 60, a bearing that's 60.3 off doesn't fit, and may be refused as bounced by 60.
- The three stations that make a group spread may be in any of its crossings, and needn't cross each other. The station of a sighting that's in no crossing doesn't count.
- Spots aren't chained. With the usual separation and three stations 15 m apart in a row, the middle one's spot has all three, and each end's has two. A sighting that's in no crossing is still in its spot.
- Two fixes are equal only if their times, sightings and settings are too. A coordinate that isn't a number counts as equal to another such, so a fix always equals itself.
