# How brushscan works
This page is for someone who's changing the package. Read README.md first, which has the promises, and says which of them are proved.

## From a reading to a stroke
Along each bank of coils, the brush's signal follows a known curve, which the code calls the *bell*. A *narrow look* reads two coils on each bank, and slides the last bell into place. A *wide look* reads four, and fits a whole new bell, which also gives the brush's height and tilt. That's a *refit*.

| File | Its job |
|-|-|
| board.stet | Describes the hardware, and declares its ports. |
| search.stet | Sweeps the coils for a brush that could be anywhere. |
| bell.stet | Fits and slides the curve. |
| window.stet, window/ | Chooses the coils of a look, and reads them. |
| tracker.stet, tracker/ | Chooses the kind of look, judges it, and gives a sighting of the brush. |
| calibration.stet, sheet.stet, ink.stet | Turn sightings into strokes. |
| thinning.stet, brushscan.stet | Make frames of them. |
| simulator.stet, script.stet, forecast.stet | Simulate a tablet. |
| proved.stet, proofs/ | Hold the claims about whole sessions, and the longer proofs. |

| A poll that | Readings | |
|-|-|-|
| hears no brush | 6 | It sweeps every eighth row. |
| hears one | up to 42 | It narrows down the loudest coils, and takes two wide looks. A brush that's just too high to follow costs nearly as much, at every poll. |
| follows it | 4 | It takes a narrow look. |
| also refits | 8 | That's every 3.4 ms, after a pause of over 0.2 ms, when the signal's strength changes, or when the last fit had the speed wrong or was of a sinking brush. |
| is held up while following | 12 or 16 | It drops the 4 or 8 that it took, and refits. |

In frames of 16 ms, a second takes about 2,200 readings of an empty tablet, 6,800 of a still brush, and 9,100 of one that's just too high to follow. Polling takes 20,000. The demo's 永 is 218 points, for 27,000 readings.

## Where the tests are
| Rule | Its tests |
|-|-|
| Plain strokes, stopping, swapping brushes, and the tablet's edges | brushscan.tests, ink.tests |
| Measuring and calibrating | calibration.tests |
| The lightest touch | tests/light_touches.tests |
| Landings, flicks and sudden starts | tests/landings.tests, tests/flicks.tests, tests/sudden_starts.tests |
| A lost brush, and missed readings | tests/losses.tests, tracker.tests |
| Hold-ups | tests/hold_ups.tests |
| Deadlines and rests | tests/frames.tests |
| Thinning | thinning.tests |
| The sheet and buttons | tests/sheet.tests |
| The tuned code gives the plain code's answers | tests/same_answers.tests, test/same_answers.stet |

The other modules' tests are beside them. Helpers that several files use are in tests/support, so look there before you write one. hands.tests scripts a hand, playing.tests runs a driver on that script, busy.tests holds it up, and strokes.tests checks the result.

tests/plain has the tracker and the simulator without their tuning. To change what either does, change its plain version too, but never share code with it.

test/drill.stet plays 45 minutes of straight strokes, at up to 2 m/s and with as little as 1% of full force. Each of the 5,324 has to come out as one stroke. Its 4.7 million points take 4.26 readings each, and miss the tip by 0.014 mm RMS, or 0.42 mm at worst.

## Speed
bench/ plays the *lesson*, which is 45 minutes of curves and hovering, in 10.5 million polls. A few of its curves pass 5 m/s, and break there. It prints a digest of the events, which tuning mustn't change.

    stet build bench/main.stet -o tmp/bench && tmp/bench live 3

On a shared 2 GHz Xeon with AVX-512, `live` takes about 2.2 s and 4.8 MB. `replay`, which is the driver alone, takes about 1 s, or 95 ns a poll. Time what `stet build` makes, since `stet run` and the tests use no vectors, and are many times slower.

- The driver does both axes at once, in the two lanes of a vector (pair.stet, proofs/lanes.stet).
- It works out the signal's strength only when a test of it could fail (tracker/slide.stet, proofs/band.stet).
- The simulator forecasts the brush for up to 128 readings, to within a millionth (forecast.stet, proofs/rounding.stet). It uses the exact formula for a reading that's close to rounding the other way, and for an unusual pose, such as a tilt of over 70°. The forecast counts on a fused multiply-add, so it won't be as quick where there's none, as in Wasm.
- The script keeps only what changes between keyframes. `pose_at` is quickest for a time in the movement that's playing.
- Thinning keeps only the range of slopes that a line may still have. So a frame's time is in proportion to its length, and its memory to what it gives.

## Earlier trials
These were run outside the tests, **on earlier versions of the code,** so they only show how rare a break was then. They favored edges, full leans, top speeds and the longest pauses.

| Trial | Broke |
|-|-|
| A straight landing | none in 5 million, or 1 in a million with pauses of up to 4.6 ms |
| A landing that glides on at up to 2 m/s | 1 in 300,000, or 1 in 5,000 if searches are held up |
| A landing that drifts and stops dead | 1 in a million at 0.25 m/s, and 1 in 3,000 at 0.5 m/s |
| A flick, with pauses of up to 3 ms | none in 10 million |
| A flick that lands on the move, with pauses of up to 4.6 ms | 1 in 7 million at up to half force, and 1 in 400,000 above that |
| A touch, a sudden start, a flick or a straight landing, in frames | none in 5 million of each |
| A brush that sets off as it lands | none in 5 million |

With one or two hold-ups of up to 6 ms, the worst point was 0.82 mm from the tip. After a missed reading of a moving brush, it was a little over 1.2 mm.
