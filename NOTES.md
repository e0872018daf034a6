# Notes

## Rules that must always hold
1. Ink begins only when the pressure passes the calibrated threshold of the brush that I'm holding.
2. However I mix frames, polls and stops, every stroke ends exactly once, and has no ink before its beginning or after its end.
3. If the tablet loses my brush, the stroke ends exactly once, and no line joins it to where the brush is found.
4. No point lies outside the tablet, and no ink lies off my sheet.
5. Within README.md's limits, my lightest touch and my quickest flick leave ink where the tip was, with any measured calibration that's accepted, and whether or not the driver rests. That flick is one stroke, even if it lands and lifts on the move. My unpressed brush leaves no ink.
6. Within README.md's limits, setting my brush down makes one stroke, which begins where the tip was, even if I write at once.
7. A hold-up within README.md's limits never breaks my stroke, and no hold-up draws a spur.
8. Following my brush takes only a few coil readings for each point, and nothing that the coils report can crash or hang the driver.
9. Thinning never changes my writing: I get the same strokes, with the same first points, last points and endings, and every point that's left out is close to the line that I'm given.
10. What I write wholly on the sheet comes out just as it would with no sheet set.

## Other rules that a user would notice
- The driver is made for the one board in board.stet.
- Each brush sends a number with its signal, so that children can swap brushes at one tablet. Only one brush is in range at a time.
- A brush that's found again, still pressed, begins a new stroke where it's found.
- Once begun, a stroke goes on until the pressure falls to half of the threshold, the tip is over 2 mm from the drawing area, or its position is off the sheet. A brush that's lifted or lost just as it leaves the sheet ends its stroke as `lifted` or `lost`.
- When a stroke runs off the sheet, the first poll off it gives `end(left_paper)`, and the hovers follow. A brush that comes back has to pass its threshold again.
- A tip that's just past the drawing area's edge draws on that edge, where the sheet reaches it. Farther out, the stroke ends.
- If a new sheet leaves out an open stroke's latest point, the next poll ends that stroke, even if the brush is by then on the new sheet. The line between the two would lie partly off it.
- The faintest brush is followed up to about 9 mm above the paper, and the loudest to about 11 mm. An upright one is followed 3.5 mm past the edges, and a leaning one from 2 to 5 mm.
- A brush counts as lost if its signal fades, halves or doubles, it's 2.5 mm sideways from where it was expected, or another brush takes its place. A signal that grows in a pause because the brush came down doesn't count as doubling.
- A handle that swings at over 1,800° a second can be mistaken for a missed reading, and the brush is then lost.
- Readings that were held up can't be taken again in a poll's second look, in a search, or if the brush would by then be unseen for over 5 ms. They then count only if the hold-up was at most 0.1 ms, and the brush moved at most 0.1 mm in it.
- The nearer to the paper a brush is measured at rest, the lighter the touch that will count, and the less likely it is to be refused as `unsteady`.
- Pressing harder than the firm press of calibration reads as full.
- Calibrating a brush again takes effect at the next poll, even during a stroke.
- A brush that's still pressed after `stop` begins a new stroke at the next poll, or the one after if it has gone unseen for over 5 ms.
- A frame takes the clock to have stopped or run backward as soon as a poll ends no later than the one before it did, or than the frame began. It then returns the events so far.
- The simulator's clock stops after two thousand years. A wait or a movement that would run past that ends there, and the coils can still be read.
