# Reviews

## 2027-01-08, at e165b9a
Unless a case says otherwise, it has a new default tablet and the default brush, upright, at force 0.5, calibrated with rest 600, threshold 615 and full 3200. Frames are of 16 ms with no pause, places are in millimeters, and "the sheet" is from (50, 10) to (230, 190).

### What I tried
I ran README.md's example and the demo, and then a separate program that imports the package. It compared points with the true tip, in polls and in frames of up to 33 ms, favoring edges and full leans. These showed nothing wrong, beyond what's listed below:
- 100,000 or more each of curved flicks, flicks and landings with a swinging handle, sudden starts, dead stops, light taps from the air, slow strokes at 60°, strokes across the tablet's edges, brushes that vanish and come back, and hold-ups at any reading or look at the clock.
- Brushes pressed beyond the tablet, and 25 hours of an unpressed one just above the paper. None left ink.
- 50,000 scribbles with three brushes, with and without a random sheet. No point was off the sheet, and the readings were as many. A stroke on it only differed where it grazed the edge, or came just after a movement of over 5 m/s.
- One frame of 45 minutes took 1.6 s, and one of 3 hours 6.2 s.

### Bug
**1. A brush that's calibrated as README.md shows can miss the promised lightest touch.**
- Input: `Tablet(236)`, and `Brush { loudness: 4500.0 }`, the faintest that the board is made for. Measure it as README.md's example does, at (50, 50) with `lift: 0.5` and then with `force: 1.0`, and calibrate. Place it at (100, 100) with no force for 20 ms, at force 0.01 for 2 ms, and with no force for 10 ms. Ask for frames.
- Right answer: one stroke, `lifted`. README.md says that "a followed brush's touch of 2 ms at 1% of full force leaves ink", and sets no condition on its calibration. NOTES.md's rules 5 and 10 promise the lightest touch too.
- What it did: only hovers. The calibration was accepted, with a threshold of 625, and the touch's phase is about 626. Single polls do give the stroke.
- It's rare at 0.5 mm, but common at heights that `measure` accepts. With `Tablet(2)` and the default brush measured at 2 mm, the threshold is 628, and even a whole second at force 0.01 leaves no ink, in frames or in polls. NOTES.md says that nearer is better, but nothing says at what height the promise stops, and nothing warns of it.

| Touches missed, of seeds 0 to 999, if measured at | 0 mm | 0.5 mm | 1 mm | 1.5 mm | 2 mm | 2.5 mm |
|-|-|-|-|-|-|-|
| the default brush | 0 | 0 | 0 | 13 | 203 | 714 |
| the faintest brush | 0 | 4 | 146 | 609 | 959 | 999 |

### Gaps, for the owner to decide
README.md or NOTES.md names all but the second. I saw each happen.
1. **A quick tap on a button is lost.** With the sheet set, a brush at (20, 100) has no force for 18 ms, is pressed for 12 ms, and has none for 18 ms. The three frames give hovers with phases of 600, 600 and 599. The way out, `thins: false`, also gives up thinning the ink.
2. **A brush in the air can seem to press a button.** README.md says to work buttons from a hover's position and phase. With no force, 9 mm above (20, 100), 31 of 624 frames had a phase past the threshold, and up to 625. At 6 mm none did. An app that goes by the threshold has to test `clearance` too, which README.md doesn't mention.
3. **Rests break a sharp hook.** A brush goes left at 1.5 m/s to (100, 100), and straight back at that speed. It broke for 512 of 1,000 times of turning, such as 20 ms, and for none with `frame_without_rests`.
4. **A line along the sheet's edge is dots.** From (50, 50) to (50, 150) in 1 s, it's 274 strokes, though the ticket counts the edge as on the sheet. It's whole at 0.02 mm inside.
5. **The longest allowed pause can break a brush that's found on the move.** A pressed, leaning brush appears 10 to 18 ms in, going at 2 m/s. With 4.6 ms between frames, 904 of 300,000 broke. With 3 ms, or at 1.5 m/s, none did. README.md's only rate for such pauses is 1 in a million, for a straight landing.
6. **A jump in the middle of a poll leaves a spur.** A brush at (100, 100) jumps to (108, 100) at 11.95 ms, in single polls. A line of 2.3 mm is drawn.
7. **A slightly slow tablet looks empty.** If each reading takes 57 µs, a frame of 1 s with a still, pressed brush gives only `no_brush`, with no sign of why.

### What's called proved
No claim says that a frame ends at its deadline. In a scratch copy, I halved the deadline in `frame_without_rests`, and had both kinds of frame poll on past it while a stroke was open. All 16 claims of `frame`, `frame_without_rests` and `poll_until` were still proved. README.md called it proved that a frame returns nothing exactly when its deadline has come, and didn't say that stopping on time is only tested.

## 2027-01-08, at c2a3252
The cases have the same defaults as above, with no sheet set. Tilts are in degrees along x and y, and "of 1,000 seeds" means `Tablet(0)` to `Tablet(999)`. The review above drew its trials at random, so I searched for the worst inputs within README.md's limits. Its bug is still open, and I didn't try its gaps again.

### What I tried
A separate program imported the package, and changed a flick, a landing or a sudden start step by step toward a break or a point off the tip. It varied place, lean, loudness, timing, pauses and frame length, in several thousand searches. Beyond what's listed below, these showed nothing wrong:
- Straight landings, and sudden starts from a brush that's already on the paper. None broke, or left a point over 0.5 mm off.
- Flicks and landings with two hold-ups of up to 5 ms. The worst point was 0.75 mm off.
- 1.4 million measurements, favoring edges and full leans, half of them with hold-ups. All succeeded up to 2.5 mm high. At 2.8 mm, 4 in 200,000 were refused, and at 2.9 mm about 0.2%.
- Still brushes, pressed or not, with a noise of 0 to 4, some exactly on or between coils. At the usual noise, tilt was within 2° and pressure within 24.
- 44 hours of unpressed brushes that were measured in one pose and held in another. None left ink.
- Brushes numbered 0 and 255, and ones whose phase reaches 0 or 4,095.

### Bugs
**1. The quickest flick can come out as a dot, a hole and a second stroke.**
- Input: a brush tilted (-45, 0) is placed 6 mm above (101, 101), and at once makes 100 movements of 0.5 ms. For movement i, let t = i / 100 and z = 6 - 12 sin²(πt). It goes to x = 101 + 40 (10t³ - 15t⁴ + 6t⁵), with a lift of max(z, 0) and a force of max(-z, 0) / 6. Take single polls, and pause after them for 4.6, 0.7, 4.1 and 0 ms by turns.
- Right answer: one stroke. README.md promises that for a flick of 40 mm in 50 ms that starts and ends 2 to 6 mm up, with pauses of up to 4.6 ms, and so does NOTES.md's rule 5. It lands at 0.75 m/s, which is what the project's own flicks reach.
- What it did: a dot at x = 105.4, which ends as `lost`, and then a stroke from 114.5. It breaks for 990 of 1,000 seeds.

The same flick breaks with every pause at 4.6 ms, in frames too, and at half force. The seed is 0, and the brush first rests in the air for the time given:

| From | Tilt | Rest | Also | Hole, in x | Of 1,000 seeds |
|-|-|-|-|-|-|
| (4, 193) | (45, -45) | 19 ms | single polls | 7.9 to 22.9 | 526 |
| (13.7, 193) | (-45, 45) | 5.25 ms | frames | 17.8 to 30.1 | 879 |
| (279.8, 11) | (43, 38) | 4 ms | single polls, loudness 4,500, leftward, z = 6 - 9 sin²(πt) | 272.4 to 256.2 | 414 |

README.md's trials admit to 1 break in 400,000, or 1 in 7 million at up to half force. But those are averages, and some places are far worse. On a grid of 154,752 flicks, mostly near edges, with single polls and pauses of 4.6 ms, the default brush broke 26 at full force and none at half. The faintest broke 205 and 13. In the middle of the tablet, I found no break with pauses of up to 4 ms.

A flick that stays on the paper broke too, though only for seed 0 of 100. It has loudness 4,500, tilt (-43, 44) and force 0.5, rests at (0, 7.2) for 11.15 ms, and heads 80° from x toward y. The pauses between single polls are 3.4, 4.5, 1.95, 4.6, 0, 4.6, 1.05, 3.95 and 4.6 ms by turns. The hole is from y = 8.0 to 13.4.

**2. In frames, a brush that sets off as it lands can lose the first 10 mm of its stroke.**
- Input: a brush tilted (45, 45) is placed 1 mm above (100, 101.6) with no force, and comes steadily down in 2 ms. It's then placed at force 0.5, and goes steadily to (100, 131.6) in 20 ms. Ask for frames, with no pause.
- Right answer: one stroke. README.md says that a brush that comes down at up to 0.5 m/s makes one, and that "a pressed brush that sets off at once at 1.5 m/s stays one stroke". NOTES.md's rule 7 promises the landing too.
- What it did: a dot at y = 101.4, which ends as `lost`, and then a stroke from 111.3. It breaks for all of 1,000 seeds, and for none with `frame_without_rests` or single polls.
- That brush is found just before it lands, and 149 of 200,000 such landings broke. It's much rarer for one that's already followed, but it happens: at (100, 102.2), after 1.1 ms at 5 mm up and a descent of 10 ms, 97 of 1,000 seeds break. From 2 to 15 mm up, about 1 in 10,000 has a point that's over 0.5 mm off, and up to 0.62 mm. If the brush waits 0.2 ms before it sets off, none of 800,000 broke or was that far off.

### Gaps, for the owner to decide
I saw each happen.
1. **A graze during calibration silently deadens the brush.** A child has to hold it just above the paper. It's measured while it sinks from 0.5 mm in 25 ms, presses up to force 0.1 and back in 4 ms, and rises again. `Calibration` accepts that, with a threshold of 1,356 where 612 is usual, and a whole second at force 0.25 then leaves no ink. A graze of only 0.01 gives 681, which is past the lightest touch.
2. **The hold-up that a frame "withstands" can cost a touch or a sudden start.** README.md promises all three in neighboring lines, and says only that the app mustn't pause. A brush that's followed at (100, 100) is held up for 1.5 ms, just before the first reading at or after the moment when it acts. Of 1,000 such moments, a touch of 2 ms at force 0.01 left no ink for 858, and a start at 1.5 m/s broke for 996, with a hole of up to 12 mm. Without rests it's 316 and 990. If a hold-up counts as the app's pause here, README.md should say so.
3. **An app that draws between frames misses light touches.** With the allowed pause of 4.6 ms, 153 of 1,000 touches of 2 ms left no ink. With 2 ms it's 23, and with 1 ms none.
4. **A `Timer` that oversleeps by 1 ms breaks sudden starts,** 106 of 160 at 1.5 m/s. README.md says that oversleeping adds to the pause, but not how much of it a frame can bear.
5. **A damaged saved calibration panics the app.** README.md says to keep its four numbers, but doesn't give the rule that they have to meet. Reading back rest 600, threshold 615 and full 320 into a `Calibration` stops the program.
