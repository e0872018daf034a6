# Reviews

## 2027-01-08, at e165b9a
Unless a case says otherwise, it has a new default tablet and the default brush, upright, at force 0.5, calibrated with rest 600, threshold 615 and full 3200. Frames are of 16 ms with no pause, places are in millimeters, and "the sheet" is from (50, 10) to (230, 190).

### What I tried
I ran README.md's example and the demo, and then a separate program that imports the package. It compared points with the true tip, in polls and in frames of up to 33 ms, favoring edges and full leans. These showed nothing wrong, beyond what's listed below:
- 100,000 or more each of curved flicks, flicks and landings with a swinging handle, sudden starts, dead stops, light taps from the air, slow strokes at 60°, strokes across the tablet's edges, brushes that vanish and come back, and hold-ups at any reading or look at the clock.
- Brushes pressed beyond the tablet, and 25 hours of an unpressed one just above the paper. None left ink.
- 50,000 scribbles with three brushes, with and without a random sheet. No point was off the sheet, and the readings were as many. A stroke on it only differed where it grazed the edge, or came just after a movement of over 5 m/s.
- One frame of 45 minutes took 1.6 s, and one of 3 hours 6.2 s.

### Bug
**1. A brush that's calibrated as README.md shows can miss the promised lightest touch.**
- Input: `Tablet(236)`, and `Brush { loudness: 4500.0 }`, the faintest that the board is made for. Measure it as README.md's example does, at (50, 50) with `lift: 0.5` and then with `force: 1.0`, and calibrate. Place it at (100, 100) with no force for 20 ms, at force 0.01 for 2 ms, and with no force for 10 ms. Ask for frames.
- Right answer: one stroke, `lifted`. README.md says that "a followed brush's touch of 2 ms at 1% of full force leaves ink", and sets no condition on its calibration. NOTES.md's rules 5 and 10 promise the lightest touch too.
- What it did: only hovers. The calibration was accepted, with a threshold of 625, and the touch's phase is about 626. Single polls do give the stroke.
- It's rare at 0.5 mm, but common at heights that `measure` accepts. With `Tablet(2)` and the default brush measured at 2 mm, the threshold is 628, and even a whole second at force 0.01 leaves no ink, in frames or in polls. NOTES.md says that nearer is better, but nothing says at what height the promise stops, and nothing warns of it.

| Touches missed, of seeds 0 to 999, if measured at | 0 mm | 0.5 mm | 1 mm | 1.5 mm | 2 mm | 2.5 mm |
|-|-|-|-|-|-|-|
| the default brush | 0 | 0 | 0 | 13 | 203 | 714 |
| the faintest brush | 0 | 4 | 146 | 609 | 959 | 999 |

### Gaps, for the owner to decide
README.md or NOTES.md names all but the second. I saw each happen.
1. **A quick tap on a button is lost.** With the sheet set, a brush at (20, 100) has no force for 18 ms, is pressed for 12 ms, and has none for 18 ms. The three frames give hovers with phases of 600, 600 and 599. The way out, `thins: false`, also gives up thinning the ink.
2. **A brush in the air can seem to press a button.** README.md says to work buttons from a hover's position and phase. With no force, 9 mm above (20, 100), 31 of 624 frames had a phase past the threshold, and up to 625. At 6 mm none did. An app that goes by the threshold has to test `clearance` too, which README.md doesn't mention.
3. **Rests break a sharp hook.** A brush goes left at 1.5 m/s to (100, 100), and straight back at that speed. It broke for 512 of 1,000 times of turning, such as 20 ms, and for none with `frame_without_rests`.
4. **A line along the sheet's edge is dots.** From (50, 50) to (50, 150) in 1 s, it's 274 strokes, though the ticket counts the edge as on the sheet. It's whole at 0.02 mm inside.
5. **The longest allowed pause can break a brush that's found on the move.** A pressed, leaning brush appears 10 to 18 ms in, going at 2 m/s. With 4.6 ms between frames, 904 of 300,000 broke. With 3 ms, or at 1.5 m/s, none did. README.md's only rate for such pauses is 1 in a million, for a straight landing.
6. **A jump in the middle of a poll leaves a spur.** A brush at (100, 100) jumps to (108, 100) at 11.95 ms, in single polls. A line of 2.3 mm is drawn.
7. **A slightly slow tablet looks empty.** If each reading takes 57 µs, a frame of 1 s with a still, pressed brush gives only `no_brush`, with no sign of why.

### What's called proved
No claim says that a frame ends at its deadline. In a scratch copy, I halved the deadline in `frame_without_rests`, and had both kinds of frame poll on past it while a stroke was open. All 16 claims of `frame`, `frame_without_rests` and `poll_until` were still proved. README.md called it proved that a frame returns nothing exactly when its deadline has come, and didn't say that stopping on time is only tested.
