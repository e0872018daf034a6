# Notes

## Open questions
- **May a poll that was held up take 16 readings?** If the computer is busy between two readings, they can't place the brush. I kept to 8 readings, so the stroke ends as lost and a new one begins about 2 ms later. Looking again would keep most such strokes whole.
- **Does rule 7 cover a brush that drifts sideways and stops dead as it lands?** I assumed not. With pauses of 3 ms it can be 2.5 mm from where it was expected, and leave a dot (README.md has the rates). A wider limit would join more real jumps. Shorter pauses are the other remedy.
- **Must the driver withstand a reading that's loud but wrong, or a brush that jumps in the middle of a poll?** I assumed not, since the simulator's coils don't do the first and no hand can do the second. Either can leave a spur of over 4 mm. With no pauses, a line joins 4% of jumps of 3 to 4.5 mm. With pauses it joins 1 in 400 of 5 to 7.5 mm, and 1 in 200,000 of 10 to 15 mm. Stricter tests of each look removed over nine in ten of those joins, but broke 1 real stroke in 450 at ten times the usual noise. Ruling them out would take more readings for each point.
- **How far do the children lean their brushes?** I assumed up to 45° on each axis. Slow strokes stay whole at 60° on one axis or 55° on both. At 65° they break at every coil, and following those would take another window.

## Rules that must always hold
1. Ink begins only when the pressure passes the calibrated threshold of the brush that I'm holding.
2. Every stroke ends exactly once, and has no ink before its beginning or after its end.
3. If the tablet loses my brush, the stroke ends, and no line joins it to where the brush is found.
4. No point lies outside the tablet.
5. My lightest touch and my quickest flick leave ink, where the tip was. That flick is one stroke: at the slowest polls, it's 40 mm in 50 ms, from rest to rest.
6. Following my brush takes only a few coil readings for each point, and nothing that the coils report can crash or hang the driver.
7. Setting my brush down within README.md's limits makes one stroke, which begins where the tip was.

## Other rules that a user would notice
- The driver is made for the one board in board.stet.
- Each brush sends a number with its signal, so that children can swap brushes at one tablet. Only one brush is in range at a time.
- A brush that's found again, still pressed, begins a new stroke where it's found.
- Once begun, a stroke goes on until the pressure falls to half of the threshold, or the tip is over 2 mm from the drawing area.
- A tip that's just past the edge draws on the edge. Farther out, the stroke ends.
- The faintest brush is followed up to about 9 mm above the paper, and the loudest to about 11 mm. An upright one is followed 3.5 mm past the edges, and a leaning one from 2 to 5 mm.
- A brush counts as lost if its signal fades, halves or doubles, it's 2.5 mm from where it was expected, or another brush takes its place. A signal that grows in a pause because the brush came down doesn't count as doubling.
- A brush that's silent for a single reading counts as lost too, unless that coil would have been faint anyway. A handle that swings at over 1,800° a second can be mistaken for that.
- A brush counts as lost if a poll is held up for longer than README.md allows. One in the air is taken to be sinking at 0.5 m/s, so for it that's 0.2 ms.
- A brush is measured for calibration within 3 mm of the paper. The nearer it's held, the lighter the touch that will count.
- Pressure is in proportion to the phase, from rest to the firm press of calibration. Pressing harder than that reads as full.
- Calibrating a brush again takes effect at the next poll, even during a stroke.
- A brush that's still pressed after `stop` begins a new stroke at the next poll, or the one after if it has gone unseen for over 5 ms.
- The simulator's clock stops after two thousand years. A wait or a movement that would run past that ends there, and the coils can still be read.
