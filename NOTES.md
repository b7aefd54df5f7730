# Notes

## Open questions
- **How near is near, and how far is well away?** Rule 17 is for a near tracker, and a fix whose stations are all well away gets no stretch, but the ticket gives no distances. A fix only knows its own position, so the line is drawn from there, as below. In simulations, rule 17 was met with a tracker within 300 m, a tower beyond 1,500 m, lines that cross at 45° or more, and errors of up to 5°. With 10° errors it fell to 88 at the edge of that range, and lower at 30°, as README.md says. The other way, with 30 bearings from one station and all the stations 500 to 3,000 m out, about 1 ellipse in 1,000 is stretched with 2° errors, 4 in 100 with 5°, and 15 in 100 with 10°. Is that the right balance?

## Rules that must always hold
1. Every stored bearing is between 0 and 3599 tenths, however often it's adjusted or corrected.
2. The crossing angle of two bearings is the same in either order, and never exceeds 900 tenths.
3. Without the opt-out, no fix uses a crossing under fifteen degrees.
4. Without the opt-out, no fix uses a bearing older than the fix window.
5. A good pair of bearings is never thrown away, and I'm told of everything that was refused. A pair whose stations are too close together, or that has a repeat or a bounced sighting in it, isn't a good one.
6. A crossing is where both antennas pointed, and never behind one of them.
7. No crossing counts twice, nothing is both used and refused, and each refusal's reason is true.
8. The only way past rules 3 and 4 is marked as an opt-out, so that a program can ban it.
9. No fix uses a crossing of two stations that are closer together than the least separation, even under the opt-out.
10. Adding copies of its sightings to the end of a list never changes the position, the ellipse or the crossings.
11. A sighting is refused as bounced only if it doesn't fit the fix, while all the other kept ones do, and are spread. At most two are refused so.
12. A bounced sighting has no say. The position and ellipse are just what the list gives unchecked, without that sighting and its copies.
13. Rules 1 to 10 hold for a checked fix too.
14. A follow-up is just the fix that the whole list gives at the new time, with the old fix's settings. It has the old fix's waiver only if it's made through the opt-out.
15. Following up with sightings one at a time ends in the same fix as with all of them at once, so long as each step makes a fix and the last time is the same.
16. A fix is never corrected when leaving out a different whole spot is also a way.
17. With a far tower and a near tracker, the ellipse holds the animal at least 90 times in 100, from 10 tower bearings or from 60.

README.md says what kept, fit, spread, spot and way mean.

## Other rules
- The caller states the window, and it may be of any length. So a long one lets old bearings in without the opt-out.
- Lines that cross less than a millimeter ahead of a station count as crossing behind it. So two bearings from one station never make a crossing, even with a least separation of 0.
- Exactly fifteen degrees is accepted, and so is a bearing that's exactly as old as the window.
- Stations that are exactly the least separation apart are accepted. The distance is a straight line in floating point, with no margin, so a tie can round either way unless the coordinates are whole meters.
- A sighting whose station isn't a finite position within a billion meters of the origin is refused.
- Each sighting or pair is refused for one reason, and a pair that has a refused sighting in it isn't listed as well. A station that's off the grid is reported ahead of a bad time, and both ahead of a repeat. A pair that's too close together is reported as that, ahead of parallel, behind and shallow. A pair is only called shallow if nothing else is wrong with it.
- Every sighting that isn't a repeat counts as independent of the others, and all have the same bearing error. Only a corrected fix drops an outlier for disagreeing with the rest. In any other it's used, but gains no weight by crossing another line close to a station. A wild bearing usually widens the ellipse, but can shrink it, so a smaller ellipse doesn't show that a bearing was good.
- The ellipse is only stretched for a near station if one of its sightings crosses five or more from far stations. Far means over twice as far from the position, and over six times as far once the position's likely push is taken off. The stretch never moves the position, and goes by the stated bearing error.
- The ellipse doesn't use refused shallow pairs, even to widen itself, and the line stays at fifteen degrees whatever the bearing error.
- The opt-out uses all that its waiver names, even when there's better data in the same list.
- A bearing that's off by exactly the tolerance fits, and so does a station that's exactly the least separation from the position. Both allow a millionth, of a tenth or of a meter, so that rounding in the position doesn't decide a tie.
- A fit is judged before the angle is rounded to a tenth. So with a tolerance of 60, a bearing that's 60.3 off doesn't fit, and may be refused as bounced by 60.
- The three stations that make a group spread may be in any of its crossings, and needn't cross each other. The station of a sighting that's in no crossing doesn't count.
- Spots aren't chained. With the usual separation and three stations 15 m apart in a row, the middle one's spot has all three, and each end's has two. A sighting that's in no crossing is still in its spot.
- A bounced sighting's refusal stands where its pairs would have, in order of its index.
- A plain follow-up of a fix that had a waiver has none, so its own follow-ups have none either, even through the opt-out.
- Two fixes are equal only if their times, sightings and settings are too. A coordinate that isn't a number counts as equal to another such, so a fix always equals itself.
