# brushscan
This package is a driver for a calligraphy tablet, on which children practice with an electronic brush. It turns the tablet's signals into strokes, whose points have a position, a tilt and a pressure. It comes with a simulated tablet, which plays a script of a hand's movements.

The tablet hears the brush through coils of wire under the paper. It can listen to only one coil at a time, and that *reading* takes 50 µs. So the driver *searches* coarsely for the brush, and then *follows* it with a few nearby coils. That's quick enough to catch a light touch or a flick.

## Getting your first strokes
Make a project, and add this package to it:

    stet new first tool empty
    cd first
    stet add path/to/brushscan school/brushscan

Put this in src/main.stet. It calibrates a brush, and then gets its strokes a frame at a time.

```stet
import school/brushscan { Calibration, Driver, Event }
import school/brushscan/board { Coils, Timer }
import school/brushscan/simulator { Pose, Tablet }

fn show(event: Event) {
  match event {
    :begin(point) | :draw(point) => {
      (x, y) = (point.position.x, point.position.y)
      Console.print("ink at ({x}, {y}) with pressure {point.pressure}")
    }
    :end(why) => Console.print("the stroke ended: {why.name}")
    :uncalibrated(seen) => Console.print("brush {seen.brush} needs calibrating")
    :hover(_) | :no_brush => {}
  }
}

fn main() {
  var tablet = Tablet(), driver = Driver()

  // Calibrate each brush once: measure it just above the paper, and then pressed firmly.
  tablet.place(Pose { x: 50.0, y: 50.0, lift: 0.5 })
  resting = with Coils = edit tablet { brushscan.measure() }
  tablet.place(Pose { x: 50.0, y: 50.0, force: 1.0 })
  pressed = with Coils = edit tablet { brushscan.measure() }
  driver.calibrate(Calibration(resting, pressed))

  // Have the simulated hand draw a line of 30 mm in 60 ms, which fades to nothing.
  tablet.move_to(Pose { x: 80.0, y: 50.0 }, 60ms)
  tablet.hold(2ms)

  // Ask for the events in frames of 16 ms.
  while tablet.is_playing() {
    deadline = tablet.time + 16_000
    events = with Coils, Timer = edit tablet { driver.frame(deadline) }
    for event in events { show(event) }
  }

  // This ends a stroke that's still open.
  if driver.stop() is some(end) { show(end) }
}
```

`stet run` then prints:

```text
ink at (50977, 50001) with pressure 9703
ink at (58002, 49999) with pressure 7350
ink at (66034, 49996) with pressure 4665
ink at (74069, 50000) with pressure 1984
ink at (79368, 49999) with pressure 223
the stroke ended: lifted
```

For a larger example, run `stet run demo/main.stet > yong.svg` in this package's folder. It writes the character 永, and prints it as a picture.

## Using the driver
A stroke is a `begin`, any number of `draw`s, and an `end` that says why: `lifted`, `left_paper`, `lost` or `stopped`. It stays open between calls. Outside a stroke, the events are `hover`, `uncalibrated` and `no_brush`.

A point's position is in micrometers on a drawing area of 280 × 200 mm. Its time is in microseconds, its tilt in degrees, and its pressure from 1 to 10,000. The simulator's poses are in millimeters.

### Calibration
The tablet's raw measure of force is called the *phase*, and it differs from brush to brush. `Calibration(resting, pressed)` turns two measurements into a *threshold*, which is the phase that ink has to pass. It refuses them for the first of these reasons that applies:
- `different_brushes` means that they aren't of one brush.
- `press_too_light` means that some of the press isn't past the threshold.
- `unsteady` means that the phase at rest strayed more than 8 from its mean, as it does if the brush grazes the paper. Measure again, close to the paper but not touching it.

A `Calibration` is four plain numbers, which you can save for the next lesson. One that you build from them is taken as it is, but **it must have rest ≤ threshold < full, or building it panics.**

### Frames and polls
`driver.poll()` takes a few readings, and returns one event. `driver.frame(deadline)` polls until a poll ends at or after the deadline, which is on the tablet's clock, and returns the events in order.

**Pause for no more than 3 ms between calls.** Up to 4.6 ms keeps the brush, but can break a quick stroke. A brush that's unseen for over 5 ms is always lost, and following it takes up to 0.4 ms of that. A poll that searches may take 2.1 ms.

A frame saves work in two ways. With both turned off, it gives exactly what polling would.
- It *thins* its events, by leaving out those that add nothing. A still or steadily moving brush gives about one point a frame, so draw the lines between points. Pass `thins: false` to turn that off.
- It *rests* between polls, and takes no readings meanwhile. Call `frame_without_rests` to turn that off.

### The sheet and buttons
`driver.set_sheet(sheet)` keeps every brush's ink on a rectangle from the next poll on, and `driver.sheet()` returns it. A `Sheet` has a `left`, `top`, `right` and `bottom` in micrometers, and its edges count as on it. A new driver's is `brushscan.whole_area`. A bad one is refused for the first that applies of `wrong_way_round`, `empty` and `outside_drawing_area`.

A stroke that runs off the sheet ends as `left_paper`, at its last point on it, and a brush that comes back pressed begins a new one. Off the sheet, a calibrated brush gives `hover` however hard it's pressed, so you can put buttons there. The phase is noisy in the air, so tell a press by this rule:

```stet
fn is_press(driver: Driver, seen: brushscan.Sighting) -> Bool {
  driver.calibration_of(seen.brush) is some(brush)
    and seen.phase > brush.threshold
    and seen.clearance <= 1_000  // It's within 1 mm of the paper.
}
```

To catch a press that's shorter than a frame, turn thinning off.

### Another tablet
To drive something other than the simulator, provide the `Coils` port of board.stet. Only `frame` also needs `Timer`, whose `wait` lets some microseconds pass on the clock of `Coils`.
- Any time that the timer oversleeps counts as a pause. Oversleeping by 0.5 ms can break a sudden start. At 0.2 ms, none broke in trials.
- A reading has to take exactly 50 µs. If each is a little slow, a point takes 12 or 16 of them, and not 4 or 8. At 6 µs too slow, the driver only finds a brush that's moving at under about 1 m/s, and any slower, it finds none.

## What's proved
These hold whatever the coils report. They're about the brush as the driver sees it. That it sees the real tip, and notices when the brush is gone, is only tested. A *hold-up* is a delay in the middle of a poll, when the computer is busy with something else.

**Strokes**
- Ink begins exactly when no stroke is open, and a calibrated brush is on the sheet, within 1 mm of the paper, and pressed past its own threshold. At least two clear readings of that brush have to show the press.
- However you mix frames, polls, stops, calibrations and changes of sheet, every stroke ends exactly once, as long as you finish with `stop`. Nothing is drawn outside a stroke, and each end gives the right reason.
- The poll that loses the brush ends its stroke, and a poll that searches never continues one.
- Before thinning, neighboring points of a stroke are from one brush, at most 5 ms apart, and no farther apart than 1 mm plus what 5 m/s would cover. A point's time is within 125 µs of what the clock showed during its poll.
- A stroke never goes on from readings that the clock shows were held up for over 0.1 ms.
- Every position is within the tablet.

**The sheet**
- Every point of ink is on the sheet that's set at the time, and so are both ends of each line.
- Before thinning, writing whose points are all on the sheet gives the same events as with no sheet, if the brush is seen the same way.
- A sheet is accepted exactly when it has width and height, is the right way round, and is within the drawing area. No refusal, poll, frame, stop or calibration changes it.

**Frames**
- A frame gives the events of its polls, unchanged and in order, and all of them if thinning is off.
- Thinning keeps every `begin` and `end`, and the last point of each stroke and of each frame. Any other point that it leaves out is close to the straight blend, at its own time, of the points that you're given before and after it. That's within 0.1 mm and 2° on each axis, and in pressure within 20 plus 2% of its own. An event outside a stroke is only left out if another such follows it.
- A rest is never over 1 ms while a brush is followed, or 3 ms otherwise. None is planned past the deadline, and each has a poll of its frame on both sides.
- A frame can't go on forever, even if the clock stops or runs backward.

**Calibration**
- Measuring succeeds exactly when one brush is seen 256 times in a row, within 3 mm of the paper. It gives the lowest, mean and highest of those phases, and each of them lies among the readings of its poll.
- Two measurements are accepted exactly when none of the three reasons above applies.
- No phase that was measured at rest passes the threshold, and every phase that's over 20 above the mean at rest does.
- Pressure is in proportion to the phase, from the mean at rest to the mean of the press, and ink's pressure is never zero.

**Readings, hangs and crashes**
- A poll takes at most 8 readings while following, or 16 if the clock shows that it was held up. One that searches takes at most 42, and measuring at most 4,138.
- Polls, frames and measuring end and don't panic on the simulated tablet, whatever its script. With another tablet, that holds if its own calls do the same.
- A poll allocates no memory, on a tablet that replays recorded readings.
- No call of the simulator panics, unless it's given a negative duration, which is checked at run time.

Three shortcuts that make the code faster are proved to change no answer, under conditions that proofs/ states. They are fitting the signal's curve on both axes at once, rounding a simulated reading from a close estimate, and skipping the tests of a steady signal's strength. That the estimate is close enough, and that a signal is rightly found steady, is only tested. That every signal which the driver accepts is ordinary enough for the last proof isn't proved.

## What's only tested
The tests compare the driver's answers with the simulator's true pose. The driver assumes the same kind of signal as the simulator, so none of this says anything about real hardware.

Below, a *whole* stroke is a single one, with every point within 0.5 mm of the tip. The promises are for a brush that leans up to 45° on each axis. Slow strokes stay unbroken at 60° on one axis or 55° on both, but at 65° they break at every coil. The tip also has to be 0.5 mm inside the sheet, except at an edge of the drawing area, since noise breaks a stroke along the sheet's very edge into dots.

**The lightest touch leaves ink, and an unpressed brush leaves none,** with any measured calibration that's accepted. That touch raises the phase by at least 26, which is 1% of the default brush's full force. If the brush is being followed, it need only last 2 ms.
- A hold-up, or a pause of over 1 ms between frames, can cost a touch of 2 ms.
- The tablet must have the usual noise, which is the simulator's 2. On a much noisier one, calibration is refused. Now and then, so is that of a faint brush that's held 2 mm up or more.
- A steady press while the brush is measured at rest can't be told from rest. It's accepted, and only a harder one then leaves ink.
- Noise is worst for the faintest brush in the tablet's very corners. There, up to 4 in 100,000 touches of 2 ms are missed. If it was measured at a full lean, and hovers just under 1 mm up there, it may leave a dot every few minutes.

**A landing is whole** if the brush comes down at up to 0.5 m/s, straight or gliding on at up to 2 m/s, with any pauses of up to 3 ms. One that comes straight down from out of range inks within one pause and 1 ms of touching. With longer pauses, or if the brush drifts sideways and stops dead as it lands, it can now and then leave a dot before its stroke. Very rarely, so can a glide.

**A flick of 40 mm in 50 ms is whole,** from rest to rest and anywhere on the tablet, with pauses of up to 3 ms. It may start and end 2 to 6 mm up, and land and lift on the move, though a brush that rises fast may end its stroke as `lost`. A more abrupt flick needs quicker polls. Longer pauses can break a flick into a dot, a hole of up to 16 mm and a second stroke. That's rare on average, but in some places, with some leans and timings, it nearly always happens.

**A sudden start at up to 1.5 m/s is whole,** if the app doesn't pause. The brush may be pressed already, or set off as it comes straight down, even if it was only just found. A hold-up can break a sudden start, and rests can break a sharper jolt.

**A short hold-up keeps landings and flicks whole.** A poll that's following the brush counts the spoiled readings as a pause, and takes them again. It withstands one hold-up, if that and the pause before it come to at most 2.5 ms, or one of 1.5 ms after a rest.
- A longer one, or a second in one poll, may end the stroke as `lost`, but leaves no point over 1 mm from the tip.
- A search that's held up may find nothing, and a gliding landing then rarely leaves a dot.
- Measuring a still brush succeeds through hold-ups of up to 2.5 ms that are at least 10 ms apart.

**A missed reading nearly always loses the brush, and so draws no spur.** If that coil would have been faint anyway, a still, leaning tip may instead be off for a few milliseconds, by up to 0.8 mm, or 1.1 mm if the polls are slow. A moving one can be a little farther off. The driver isn't made to withstand a reading that's loud but wrong, or a brush that jumps in the middle of a poll that isn't held up. Either can leave a spur of over 4 mm, and now and then such a jump is drawn as a line.

**A frame keeps to its deadline,** and runs over by at most one poll. It reads and returns nothing if the deadline has already come, and returns early if the clock stops or runs backward.

**Frames save points and readings.** Thinning changes no reading, and of each run of events outside a stroke, it gives only the last. Rests count as pauses, so the promises above hold in frames. They last at most 0.9 ms while a brush is followed, and there's none while one within 1 mm of the paper is changing its height, or has just changed its speed sharply.

These are only tested too:
- The driver finds the brush, gives its position, tilt and height, and notices when it's gone.
- The rule for buttons counts a hover as a press only when the brush is pressed, at any height.
- A sheet changes no reading, and nothing of how the brush is seen. A stroke that's wholly on it is thinned as it would be with no sheet. A brush can be measured anywhere.
- A refused calibration or sheet gives the right reason.
- The driver and the simulator, as wholes, give exactly the answers of their plain, slow versions in tests/plain.

## Changing the package
DESIGN.md says how the driver works, how fast it is, and where its tests are. NOTES.md lists the rules that must always hold, and the smaller ones that aren't given here.
