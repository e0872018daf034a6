# brushscan
A driver for a simulated calligraphy tablet that can listen to only one buried coil at a time. It searches coarsely for the brush, follows it with two coils on each axis, and emits stroke points with position, tilt and calibrated pressure.

## Using it
Add it to your project with `stet add path/to/brushscan school/brushscan`.

```stet
import school/brushscan { Calibration, Driver, Sheet, Sighting }
import school/brushscan/board { Coils, Timer }
import school/brushscan/simulator { Pose, Tablet }

// Whether a brush that's off the sheet is pressing a button.
fn is_press(driver: Driver, seen: Sighting) -> Bool {
  driver.calibration_of(seen.brush) is some(brush)
    and seen.phase > brush.threshold
    and seen.clearance <= 1_000
}

fn main() {
  var tablet = Tablet(), driver = Driver()

  // Calibrate each brush once: just above the paper, and then pressed firmly.
  tablet.place(Pose { x: 50.0, y: 50.0, lift: 0.5 })
  resting = with Coils = edit tablet { brushscan.measure() }
  tablet.place(Pose { x: 50.0, y: 50.0, force: 1.0 })
  pressed = with Coils = edit tablet { brushscan.measure() }
  driver.calibrate(Calibration(resting, pressed))

  // Keep the ink off the buttons in the margins.
  driver.set_sheet(Sheet { left: 40_000, top: 10_000, right: 220_000, bottom: 190_000 })

  // Script a flick of 30 mm in 30 ms, which fades to nothing.
  tablet.move_to(Pose { x: 80.0, y: 50.0, tilt_x: 5.0 }, 30ms)
  tablet.hold(2ms)

  while tablet.is_playing() {
    deadline = tablet.time + 16_000
    events = with Coils, Timer = edit tablet { driver.frame(deadline) }
    for event in events {
      match event {
        :begin(point) | :draw(point) => Console.print("{point.position} at {point.pressure}")
        :end(why) => Console.print("ended: {why}")
        :uncalibrated(seen) => Console.print("brush {seen.brush} needs calibrating")
        :hover(seen) if is_press(driver, seen) => Console.print("pressed at {seen.position}")
        :hover(_) | :no_brush => {}
      }
    }
  }

  // This ends a stroke that's still open.
  if driver.stop() is some(:end(why)) { Console.print("ended: {why}") }
}
```

A stroke is a `begin`, any number of `draw`s, and an `end` that says why: `lifted`, `left_paper`, `lost` or `stopped`. It stays open between calls, and `frame`, `poll`, `stop`, `calibrate` and `set_sheet` mix in any order.

A point's position is in micrometers on a 280 × 200 mm area, its time in microseconds, its tilt in degrees, and its pressure from 1 to 10,000. The simulator's poses are in millimeters. A `Calibration` is four plain numbers, which you can keep for the next lesson.

The demo calibrates a brush, writes 永 on a square sheet, and prints the strokes as a picture:

    stet run demo/main.stet > yong.svg

### Calibration
`Calibration(resting, pressed)` makes a brush's threshold from its two measurements. That's clear of the noise at rest, but at most 20 above the mean there. It refuses them for the first of these that applies:
- `different_brushes`
- `press_too_light`, unless all of the press is past the threshold
- `unsteady`, if the lowest or highest phase at rest is more than 8 from the mean at rest, as it is if the brush grazed the paper. Measure again, close to the paper but not touching it.

If it's accepted, the lightest touch leaves ink, and an unpressed brush leaves none, within these limits:
- The touch raises the phase by at least 26, which is 1% of the default brush's full force.
- The tablet has the usual noise, which is the simulator's 2. A much noisier one is refused. Now and then, so is a faint brush that's held 2 mm up or more.
- The brush isn't pressed while it's measured at rest. A steady press can't be told from rest, so it's accepted, and only a harder one then leaves ink.
- Noise is random, and worst for the faintest brush in the tablet's very corners. There, up to 4 in 100,000 touches of 2 ms are missed. If it was measured at a full lean, and hovers just under 1 mm up there, it may leave a dot every few minutes.

A `Calibration` that's given as four numbers is taken as it is. It must have rest ≤ threshold < full, or building it panics.

### The sheet
`driver.set_sheet(sheet)` keeps every brush's ink on a rectangle, from the next poll on, and `driver.sheet()` returns it. A `Sheet` runs from (`left`, `top`) to (`right`, `bottom`), in micrometers, and its edges count as on it. A new driver's is `brushscan.whole_area`. A bad one fails as `wrong_way_round`, `empty` or `outside_drawing_area`, and the sheet stays as it was.
- Off the sheet, a calibrated brush gives `hover`, however hard it's pressed. Work your buttons from its position. A hover counts as a press only if its phase is past its brush's threshold and its `clearance` is at most 1 mm, as in the example, since the phase is noisy in the air. A thinned frame gives only the last of a run of hovers, so pass `thins: false` to catch a press that's shorter than a frame.
- A stroke that runs off the sheet ends as `left_paper`, at its last point on it. If the brush comes back pressed, it begins a new stroke.
- The sheet goes by the brush's position, which is a little noisy, so a stroke along its very edge breaks into dots. The promises below for touches, flicks and landings are for a tip that's at least 0.5 mm inside it, except at an edge of the drawing area.
- It changes no reading, and a brush can be measured anywhere.

### Frames
`driver.frame(deadline)` polls until a poll ends at or after the deadline, which is on the tablet's clock, and returns the events in order. So it may run over by one poll. If the deadline has already come, it reads and returns nothing, and if the clock stops or runs backward, it returns early. Pause for no more than 4.6 ms between calls, or 3 ms to keep flicks and landings whole.

**Thinning** only leaves events out. Pass `thins: false` to turn it off.
- It keeps every `begin` and `end`, and the last point of each stroke and of each frame.
- Another point may go if it's close to the straight blend, at its own time, of the points that you're given before and after it: within 0.1 mm and 2° on each axis, and in pressure within 20 plus 2% of its own.
- A still or steadily moving brush gives about one point a frame, so draw the lines between points, as the demo does.
- Of each unbroken run of `hover`, `uncalibrated` and `no_brush`, a frame gives only the last.

**Resting** lets time pass between a frame's polls, with no readings. Call `frame_without_rests` to turn it off. With both off, a frame gives exactly what polling would.
- A rest is at most 0.9 ms while a brush is followed, and 3 ms otherwise. There's none while a brush within 1 mm of the paper is changing its height, or has just changed its speed sharply. None is planned past the deadline, and a frame begins and ends with a poll.
- A rest counts as a pause, so the promises below for flicks and landings hold in frames. A poll that follows the brush after a rest withstands a hold-up of 1.5 ms.
- If the app doesn't pause, a followed brush's touch of 2 ms at 1% of full force leaves ink, and a pressed brush that sets off at once at 1.5 m/s stays one stroke. A sharper jolt can break a stroke that would be whole without rests. A hold-up, or a pause of over 1 ms between frames, can cost that touch, and a hold-up can also break that sudden start.
- If the app doesn't pause and isn't held up, a brush that comes straight down within the limits below, and sets off at once at up to 1.5 m/s, makes one stroke, with every point within 0.5 mm of the tip. That holds even if it was found just before it landed.

### Polls and pauses
`driver.poll()` returns one event. Poll at least every 5 ms, counting the 0.4 ms that following the brush may take, so pause for no more than 4.6 ms. (A poll that searches may take 2.1 ms.)

With pauses of up to 3 ms, a flick of 40 mm in 50 ms, from rest to rest, is one stroke anywhere on the tablet, with every point within 0.5 mm of the tip. That holds too if it starts and ends 2 to 6 mm above the paper, and lands and lifts on the move, though a brush that rises fast may end its stroke as `lost`. A more abrupt flick needs quicker polls. **Longer pauses can break a flick** into a dot, a hole of up to 16 mm and a second stroke. That's rare on average, but in some places, with some leans and timings, it nearly always happens.

A brush that comes down at up to 0.5 m/s, leaning up to 45° on each axis, makes one stroke, with every point within 0.5 mm of the tip. That holds for any pauses of up to 3 ms, even or uneven. With longer ones, or if the brush drifts sideways and stops dead as it lands, it can now and then leave a dot before its stroke. Slow strokes stay whole at a lean of 60° on one axis or 55° on both, but nothing is promised past 45°, and at 65° they break at every coil.

The computer may also hold a poll up between its readings. If the poll is following the brush, the spoiled readings count as a pause, and it looks again.
- If it's held up once, and that and the pause before it come to at most 2.5 ms, those flicks and landings stay whole, with every point within 0.5 mm of the tip.
- A longer hold-up, or a second in one poll, may end the stroke as `lost`, but leaves no point over 1 mm from the tip. A brush that's unseen for over 5 ms is always lost.
- A search that's held up may find nothing.
- Measuring a still brush succeeds through hold-ups of up to 2.5 ms that are at least 10 ms apart, wherever they fall.

The driver isn't made to withstand a reading that's loud but wrong, or a brush that jumps in the middle of a poll that isn't held up.

### Another tablet
To drive something other than the simulator, provide the `Coils` port of board.stet. That's enough for everything but `frame`, which also needs `Timer`. Its `wait` lets that many microseconds pass on the clock of `Coils`, with no readings:

```stet
MyTablet is Timer {
  fn wait(edit self, duration: board.Microseconds) {
    @sleep_until(@clock() + duration)  // however your tablet does these
  }
}
```

Any time that it oversleeps adds to the pause. Oversleeping by 0.5 ms can break a sudden start. At 0.2 ms, none broke in trials. A provider that can't wait can still have `frame_without_rests`.

A reading has to take exactly 50 µs, and any overrun counts as a hold-up. So a provider that's always a little slow takes 12 or 16 readings a point, and not 4 or 8. At 6 µs too slow, it only finds a brush that's moving at under about 1 m/s, and any slower, it finds none.

## How it works
A reading takes 50 µs, so readings are what the driver saves.

| A poll that | Readings | |
|-|-|-|
| hears no brush | 6 | It sweeps every eighth row (search.stet). |
| hears one | up to 42 | It narrows down the loudest coils, and looks twice. That's about 2 ms to the first point. A brush that's just too high to follow costs nearly as much, at every poll. |
| follows it | 4 | Two coils on each axis slide a known curve into place (window.stet, bell.stet). Their phase gives the pressure. |
| also refits | 8 | Two more on each axis give height and tilt, every 3.4 ms, after a pause of over 0.2 ms, when the signal's strength changes, or when the last fit had the speed wrong or was of a sinking brush. |
| is held up while following | 12 or 16 | It drops the 4 or 8 that it took, and refits. |

Tilt moves the signal's peak away from the tip, and the tracker moves it back. At an edge the window stops, reads its outer coils from one side, and allows for the weaker coil under the frame. Between refits, the tracker judges how far a brush has sunk or risen by how much louder or fainter it is. Sinking moves a leaning brush's peak too, and that's kept out of its sideways speed. Near the paper, a leaning brush's outer coils may both be read on its handle's side, where landing and setting off between two readings spoils the fit least.

With frames of 16 ms, a second takes about 2,200 readings of an empty tablet, 6,700 of a followed brush, and 9,100 of one that's just too high to follow, where polling takes 20,000. The demo's 永 is 218 points, for 27,000 readings. A followed brush's rests taper off toward the deadline, since a long rest just before two quick polls can lose a brush that has just set off. Thinning keeps only the range of slopes that a line may still have (thinning.stet), so a frame's time is in proportion to its length, and its memory to what it gives.

test/drill.stet plays a 45-minute drill: 5,324 strokes at up to 2 m/s, with up to 45° of tilt on each axis, and as little as 1% of full force. Each comes out as one stroke. Its 4.7 million points take 4.26 readings each, and miss the tip by 0.014 mm RMS, or 0.42 mm at worst.

## Speed
bench/ plays a 45-minute lesson, with curves and hovering: 5,115 strokes in 10.5 million polls. A few of its curves pass 5 m/s, and break there. In frames of 16 ms it's 223,000 events, for under a third of the readings, and breaks about 70 more times, at jolts of over 1.5 m/s.

    stet build bench/main.stet -o tmp/bench && tmp/bench live 3

| Load | Time | Memory |
|-|-|-|
| `live`, on the simulated tablet | 1.4 s, or 130 ns a poll | 4.8 MB, nearly all of it the script |
| `replay`, the driver alone | 0.6 s, or 57 ns a poll | 2.5 KB for the driver |

Those are from a 2.3 GHz Xeon with AVX-512, when nothing else is using its core. Time what `stet build` makes: `stet run` and the tests use no vectors, and there the driver takes about 2 µs a poll.

- The driver does both axes at once, in the two lanes of a vector (pair.stet). It works out the signal's strength only when a test of it could fail.
- The simulator forecasts the brush for up to 128 readings (forecast.stet). It uses the exact formula for a reading that's close to rounding the other way, and for an unusual pose, such as a tilt of over 70°. The forecast counts on a fused multiply-add, so it won't be as quick where there's none, as in Wasm.
- The script keeps only what changes between keyframes (script.stet). `pose_at` is quickest for a time in the movement that's playing, and otherwise takes 150 to 300 ns in a script of this size.

## What's proved
These hold whatever the coils report. They're about the brush as the driver sees it. That it sees the real tip, and notices when the brush is gone, is only tested.

**Strokes**
- Ink begins exactly when no stroke is open, and a calibrated brush is on the sheet, within 1 mm of the paper, and pressed past its own threshold. At least two clear readings of that brush have to show the press.
- However you mix frames, polls, stops, calibrations and changes of sheet, every stroke ends exactly once, as long as you finish with `stop`. Nothing is drawn outside a stroke, and each end gives the right reason (proved.stet).
- The poll that loses the brush ends its stroke, and a poll that searches never continues one.
- Before thinning, neighboring points of a stroke are from one brush, at most 5 ms apart, and no farther apart than 1 mm plus what 5 m/s would cover. A point's time is within 125 µs of what the clock showed during its poll.
- A stroke never goes on from readings that the clock shows were held up for over 0.1 ms.
- Every position is within the tablet.

**The sheet**
- Every point of ink is on the sheet that's set at the time, and so are both ends of each line.
- Before thinning, writing whose points are all on the sheet gives the same events as with no sheet, if the brush is seen the same way (proved.stet).
- A sheet is accepted exactly when it has width and height, is the right way round, and is within the drawing area. No refusal, poll, frame, stop or calibration changes it.

**Frames**
- A frame gives the events of its polls, unchanged and in order, and all of them if thinning is off. Thinning only leaves out a `draw` that's close to the line that you're given, by the limits above, or an event outside a stroke that's followed by another such.
- A rest is never over 1 ms while a brush is followed, or 3 ms otherwise. None is planned past the deadline, and each has a poll of its frame on both sides.
- A frame can't go on forever, even if the clock stops or runs backward. That it keeps to its deadline is only tested.

**Calibration**
- Measuring succeeds exactly when one brush is seen 256 times in a row, within 3 mm of the paper. It gives the lowest, mean and highest of those 256 phases, which are the tablet's raw measure of force. Each lies among the readings of its poll.
- Two measurements are accepted exactly when they're of one brush, its phases at rest are within 8 of their mean, and all of the press is past the threshold. Which refusal is given is only tested.
- No phase that was measured at rest passes the threshold that's made from it, and every phase that's over 20 above the mean at rest does.
- Pressure is in proportion to the phase, from the mean at rest to the mean of the press, and ink's pressure is never zero.

**Readings, hangs and crashes**
- A poll takes at most 8 readings while following, or 16 if the clock shows that it was held up. One that searches takes at most 42, and measuring at most 4,138.
- Polls, frames and measuring end and don't panic on the simulated tablet, whatever its script. With another provider, that holds if its own calls do the same.
- A poll allocates no memory, with the provider that replays test/drill.stet.
- No call of the simulator panics, unless it's given a negative duration, which is checked at run time.

Three parts of the tuning are proved to change no answer (proofs/):
- Fitting a bell, sliding it and lowering it give, in each lane, the very bits of the plain code (lanes.stet).
- If the simulator's forecast is within a millionth of its exact formula, its signal and phase are of an ordinary size, and a random number is within 100 standard deviations, then each signal and phase that's rounded from the forecast is the exact formula's, and so is the choice to garble a faint one (rounding.stet).
- If a bell has an ordinary height, lean and scale, and its scale stays in the tracker's band, give or take one part in a hundred million, then it would pass the tests of strength that the poll skips (band.stet). That every bell which the tracker accepts is so ordinary isn't proved.

## What's only tested
**That the tracker sees the brush as it really is:** finding it, its position, tilt and height, noticing that it's gone, and so catching light touches and flicks. The tests compare these with the simulator's true pose, and the search with a scan of every coil. They pin the heights, edges and changes at which a brush is lost, and play flicks with slow and uneven polls. The driver assumes the same signal curve as the simulator, so these figures say nothing about real hardware.

**That setting a brush down makes one stroke, at the tip.** The tests draw landings and pauses within the limits above, all over the tablet and on its edges, both straight down and gliding on at up to 2 m/s. They also expect a brush that comes from out of range to ink within one pause and 1 ms of touching. Trials outside the tests drew them in much the same way, favoring edges, full leans, top speeds and the longest pauses:

| A landing that | Broke |
|-|-|
| comes straight down | none in five million, and the worst point was 0.26 mm off |
| glides on at up to 2 m/s | 1 in 300,000 |
| drifts at 0.25 m/s, and stops dead | 1 in a million |
| drifts at 0.5 m/s, and stops dead | 1 in 3,000 |
| comes straight down, with pauses of up to 4.6 ms | 1 in a million |

**That the quickest flick is one stroke, even if it lands and lifts on the move.** The tests draw those as they do landings, with pauses of up to 4.6 ms. In trials, none of five million that stayed on the paper broke. Of those that swooped down to at most half of full force, 1 in 7 million broke. Of those that swooped to a harder press, sinking at up to 0.75 m/s, 1 in 400,000 broke. No point was over 0.45 mm off. With pauses of up to 3 ms, none of ten million broke, nor any in thousands of searches for the worst place, lean and timing.

**That a hold-up within the limits keeps a stroke whole, and that none leaves a spur.** The tests hold up any reading of any poll of those flicks and landings, and trials found them to break no more often than without. A held-up poll has to see exactly what it would after a pause as long. With one or two hold-ups of up to 6 ms, every point has to be within 1 mm of the tip, and the worst in trials was 0.82 mm. If searches are held up, about 1 in 5,000 gliding landings leaves a dot before its stroke. Measuring is tested with hold-ups too.

**That resting costs no touch or flick.** The tests draw those flicks and landings in frames of up to 16 ms, with pauses between them, and hold-ups of up to 1.5 ms after rests (tests/frames.tests). They draw light touches and sudden starts too. In five million trials of each, no touch was missed, and no sudden start, flick or straight landing broke. One gliding landing did, or 8 with hold-ups. No point was over 0.5 mm off.

**That a brush which sets off as it lands makes one stroke, from its head.** The tests draw those in frames and in single polls, and land them at each reading in turn. None broke in five million trials, or in 29,000 searches for the worst, and no point was over 0.48 mm off.

**That a hover only counts as a press when the brush is pressed,** by the example's rule, at any height.

**That an accepted brush inks at the lightest touch, and not without one,** through the simulator's noise. The tests measure brushes of any loudness, anywhere and up to 2.5 mm high, and then touch the paper somewhere else. They also draw grazes of any force and length.

**That a frame keeps to its deadline:** it goes on until then, runs over by at most one poll, and reads and returns nothing if the deadline has already come.

**That frames save points and readings,** and that thinning changes no reading.

**That a sheet changes no reading or sighting,** and that a stroke which is wholly on it is thinned just as it is with no sheet. The tests play scribbles across the edges of random sheets, with and without them, in polls and in frames (tests/sheet.tests).

**That a missed reading leaves no spur.** The tests take a still brush away for each reading in turn. Once it is being followed, it nearly always counts as lost. But a coil that would have been faint can't be told from a small swing of the handle, so a leaning tip may be off by up to 0.8 mm until the next refit, or 1.1 mm if the polls are slow. Trials outside the tests, with a moving brush, found a little over 1.2 mm. A reading that's loud but wrong is only caught if it makes the brush count as lost, and can leave a spur of over 4 mm. So can a simulated brush that jumps in the middle of a poll, and now and then its jump is drawn as a line.

**That the tuned tracker and simulator, as wholes, give exactly the answers of the plain ones** in tests/plain. They're compared on every reading of the benchmark's lesson (test/same_answers.stet), and on generated scripts, faulty readings and faulty clocks (tests/same_answers.tests). To change what either does, change its plain version too. Only tests cover:
- the forecast's bound of a millionth, which is tried on both banks and to the limits of every pose that's forecast (simulator.tests)
- that the quick test of the band agrees with working out the scale (bell.tests)
- the search, the windows, the table of degrees, that a packed script gives back its keyframes, and the code that joins the proved parts
