# Reviews

## 2027-01-07, after follow-ups
One bug, in the ellipse, and none in the guards, the check or follow-ups. Stations are (east, north) in meters, and bearings are in tenths. Unless it says otherwise, the window is 10 minutes, the bearing error is 20, the tolerance is 60, and the time is 12:00. A is (0, -1000) at 0, B is (1000, 0) at 2700, C is (-1000, 1000) at 1350, and X is (-1000, -1000) at 850.

### Tried, from a program that imports the package
- The main path of each of the ticket's seven cases, and the demo.
- 60,000 scenes of exact bearings on a known animal, with stations 5 m to 8 km from it, and 22 layouts with 2° and 5° errors.
- 60,000 odd lists, with ties, copies, NaN, extreme settings, each waiver, and times on the window's edges. None panicked. Where following up one sighting at a time made a fix at every step (6,826), it ended in the whole list's answer.
- 80,000 lists reversed, moved to UTM coordinates and turned by 90°. The position, the ellipse's length and the kind of verdict stayed the same.
- The verdicts and suspects of 5,000 scenes, against a model that was written from the ticket on bounces. All matched.
- Ten ways to alter a fix, read its settings or get round the ban on opt-outs. The compiler refused each.
- Time: a check of 40 took 0.05 s, 6,000 sightings from two spots took 2.7 s, and 500,000 copies took 0.06 s.

### Bug: many far bearings and one near station give an ellipse that misses the animal
A tower takes a bearing every few seconds, while a tracker stands close to the animal and off to one side.

- **Input.** The animal is at (0, 0), the bearing error is 50, and there's no tolerance. There are 30 sightings from (0, -2000), a second apart, at 3530, 3565, 0, 35 and 70, six times over. Then there's one from (100, 0) at 2700.
- **Right answer.** An ellipse that holds (0, 0). The tower's bearings average exactly north and scatter by no more than the stated error, and the tracker's is exact, so (0, 0) is the best fit. README.md promises a 95% ellipse and lists the cases where it's too hopeful. This is none of them: every crossing is at 83° or more, and nothing is wild, copied or from a wandering position.
- **What it did.** It gave (-122.3, 0), with semi-axes of 101.2 m east to west and 41.0 m, so the animal is outside. Twelve pairs are refused as behind, as rule 6 asks, but nothing says that the ellipse is then unsafe. With a tolerance of 150 it's the same fix, unconfirmed.

With normal errors, more good bearings make it worse. This is how often in 100 the ellipse held the animal, over 3,000 scenes each:

| Tower | Tracker | Errors | 10 bearings | 30 | 60 |
|-|-|-|-:|-:|-:|
| (0, -2000) | (100, 0) | 5° | 92 | 59 | 14 |
| (0, -3000) | (100, 0) | 5° | 92 | 44 | 4 |
| (0, -3000) | (100, 0) | 2° | 93 | 80 | 54 |

In the first row the median miss stays at 81 to 84 m, while that of a best fit to the same bearings falls from 35 to 18 m. With the tracker at (1000, 0) instead, 30 bearings held 96.

### For the owner to decide
Each of these follows the rules as they're written, but could hurt a user.
1. **README.md's follow-up example sets the fix back in time when a report comes late.** Its `radioed_in` asks for the time at which the new bearing was taken. Follow up A and B that way with C, taken at 11:59, and there's no fix. A (taken at 11:57), B and C are confirmed at (0, 0). Follow that up with X, taken at 11:59, and B and C are refused as after the fix. It's then unconfirmed at (0, -912.5), with semi-axes of 86 m and 7 m. For 12:00 it's corrected at (0, 0). Callers will copy the example, so should it use the later of the two times?
2. **A large bounce can be confirmed.** A, (0, 1000) at 1800, and X are confirmed at (0, -912.5), with semi-axes of 86 m and 7 m, though X bounced by 40°. The first two are in line with the animal, so they can't check X. With (20, -1000) at 3589 as the second, it's confirmed at (9.2, -911.7). README.md only warns that a *small* bounce may be confirmed. Should such stations count as spread?
3. **Far bearings can outvote exact near ones.** With a bearing error of 50, (0, -50) at 0 and (50, 0) at 2700 give (0, 0), within 11 m. Add (-3000, 0) at 950, (-2000, -2000) at 500 and (2000, -2000) at 3100, each 5° off, and a tolerance of 150. It's corrected to (-372.8, -8.2), and exact sighting 0 "bounced" by 83.6°. With those two stations, ten more at 3 km and 5° errors, a good bearing was blamed in 50 scenes of 100. The median miss was 117 m checked, 76 m unchecked, and 5 m from the near two alone. The ellipse does widen to match. README.md names this gap, but its table's rate for one near station is 2.4 in 100.
4. **A plain follow-up drops the waiver,** though the ticket says that any fix is followed up the way it was made. (0, 0) at 50 and (100, 0) at 3550 make a fix with `:shallow`. `follow_up([], fix.time)` then fails, and `follow_up_unguarded` works. This is the open question in NOTES.md.
5. **Two stations just past the least separation can put the animal close by.** With a bearing error of 50, (0, 0) at 75 and (25, 0) at 3524 are each about 7° off an animal 1 km north. They give (12.4, 94.3), within 109 m. README.md warns of a true angle under 15° that an error lifts over it.
6. **A long window gets round the ban on opt-outs.** With a window of a year, `locate` uses a bearing that's 300 days old. NOTES.md says so, and an earlier ticket settled it.

## 2027-01-07, a second look
One more bug, again in the ellipse, and none in the guards, the check or follow-ups. The code is the same as in the review above, so its findings still stand. The units, the settings and A, B and X are as they are there, but there's no tolerance unless one is given. The animal is at (0, 0).

### Tried, from a program that imports the package
- How often the ellipse holds the animal with the guards on and under `:shallow`, along roads, from two and three towers, from facing stations and when homing in. Then 1,200 random layouts that cross well, and 320,000 scenes of two to six stations.
- 290,000 scenes with and without one wild bearing, to compare the two ellipses.
- A corrected fix's ellipse, which held the animal 96 times in 100 from four, five and eight stations, with or without `:shallow`.
- Taking a suspect again, more than 40 good bearings, an animal that moves, and a station whose error stays the same.
- The largest and smallest corrections, times 35,000 years apart, the largest window and bearing error, printing and comparing a fix's parts, and `stet release` in a clone. None failed.
- Time: 1,800 sightings from three towers took 1.4 s with 500,000 stale ones after them, and 1.8 s when listed 200 times. 5,400 took 3 s and 1.5 GB.

### Bug: a wild bearing can shrink the ellipse, and leave the animal far outside it
- **Input.** (-800, -1200) at 337 and (300, 1000) at 1967 are true bearings. They give (-0.3, -0.9), with semi-axes of 515.1 m and 73.0 m. Add (-200, -800) at 3140, which should have been 140, so it's 60° out.
- **Right answer.** A wider ellipse. NOTES.md says that an outlier that isn't dropped "widens the ellipse instead". README.md says that a wild bearing "widens the ellipse, but not always enough". So a reader takes an ellipse that shrank as a sign that the new bearing was good.
- **What it did.** It gave (-382.8, -622.5), with semi-axes of 184.7 m and 47.6 m, and refused nothing. That's 731 m from the animal, which would take an ellipse 15 times the size to hold. With a tolerance of 60 the fix is disputed.

I added a bearing that was 20° to 60° out to two true ones, all from 500 to 1,500 m, in 167,144 scenes. Both axes shrank in 1,119, and every one of those ellipses missed the animal. With a tolerance of 60, only 94 of them were disputed. The three lines nearly meet at the wrong place, so it may be the promise that can't be kept.

### For the owner to decide
Each of these follows the rules as they're written, but could hurt a user.
1. **Taking a suspect again can get the good bearing blamed.** The ticket's case 2 is A, (0, 1000) at 1800, B, and (-1000, 0) at 600, with a tolerance of 60. It's disputed, with suspects 2 and 3, and README.md's example says to take them again. But the cliff is still there, so (-1000, 0) next reads 605. With that added, it's corrected to (0, 571.6), with semi-axes of 83 m and 34 m, and exact sighting 2 "bounced" by 29.8°. It's disputed again only once B is taken again too. Should the advice be to take a bearing from a new place?
2. **An animal that moves within the window is often outside the ellipse.** Take five bearings with 2° errors over nine minutes, from all round at 1 km, while it walks at 0.25 m/s. With a tolerance of 60, 97 fixes in 100 were confirmed, but only 57 held the animal at the fix's time. With 30 bearings, about 1 in 1,000 did. README.md's list of when the ellipse is too hopeful doesn't mention movement.
3. **A tower's many bearings hide a disagreement between the other stations.** A, B and X give (0, -430.5), with a semi-major axis of 1,117 m, which holds the animal. Take A 30 times, a second apart, and the position is the same, but the semi-axes are 204 m and 26 m. The ellipse then holds none of the crossings, which are over 400 m north and south, though A can't tell north from south along its own line. A tolerance of 60 makes it disputed, with no suspects. README.md only warns of a wild bearing among a few.
4. **A station whose error stays the same shrinks the ellipse with each reading,** as a misaligned tower would. With A and B each off by a steady error, drawn with a deviation of 2°, the ellipse held the animal 95 times in 100 from one reading each, 24 from ten, and 10 from thirty. NOTES.md says that sightings count as independent, but README.md only warns of altered copies.
5. **Past 40 kept sightings, good data is often disputed.** With README.md's simulated stations and no bounce, the share of disputed fixes was 1 in 100 from 40 bearings, 8 from 41, 20 from 100, and 53 from 300. They have no suspects, and for that README.md's example says "take more bearings", which makes it likelier.
6. **One near station and one far one can give a sliver of an ellipse.** With a bearing error of 50, (0, -2000) at 50 and (200, 0) at 2750 are each off by just that much, and cross squarely. The semi-axes are 429 m and 5.3 m, and the animal is 17 m to the side. With the first at 57, the short one is 8 cm. That layout held the animal 87 times in 100, and the worst that I found about 85. README.md's lowest figure for stations that cross well is 92.
