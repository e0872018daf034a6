import random { Rng }
import ./board { Coils }
import ./brushscan { Driver, Point }
import ./simulator { Brush, Pose, Tablet }
import ./tests/support/busy { Busy, HoldUp }
import ./tests/support/hands { any_spot, still, touch }
import ./tests/support/measuring { measured }
import ./tests/support/playing { App, Frames }

const usual_spot = Pose { x: 50.0, y: 50.0 }

// Measures the tablet's script as the brush at rest, and then a firm press at this spot.
fn calibrated(edit tablet: Tablet, spot: Pose = usual_spot) -> Calibration {
  resting = with Coils = edit tablet { measure() }
  tablet.place(Pose { ..spot, force: 1.0 })
  Calibration(resting, with Coils = edit tablet { measure() })
}

// ---- Measuring

test "a brush can't be measured unless it stays near the paper" {
  expect measured(none) fails :no_brush
  expect measured(Pose { x: 90.0, y: 60.0, lift: 5.0 }) fails :too_far

  var tablet = Tablet()
  tablet.place(Pose { x: 90.0, y: 60.0 })
  tablet.hold(20ms)
  tablet.place(Pose { x: 90.0, y: 60.0, brush: Brush { id: 2 } })
  with Coils = edit tablet { expect measure() fails :no_brush }
}

test "a brush is measured up to 3 mm from the paper, above it or past the edge" {
  expect measured(each(Pose { x: 90.0, y: 60.0, lift: 2.8 }, Pose { x: -2.8, y: 60.0 })) succeeds
  expect measured(
    each(Pose { x: 90.0, y: 60.0, lift: 3.1 }, Pose { x: -3.1, y: 60.0 })
  ) fails :too_far
}

test "a measurement has the lightest and the hardest press, whenever they come" {
  var tablet = Tablet(noise: 0.0)
  pose = Pose { x: 90.0, y: 60.0, force: 0.5 }
  tablet.place(pose)
  tablet.hold(each(0ms, 20ms, 50ms))
  for force in each([0.0, 1.0], [1.0, 0.0]) {
    tablet.place(Pose { ..pose, force })
    tablet.hold(2_500us)
  }

  tablet.place(pose)
  found = with Coils = edit tablet { measure() }
  expect (found.lowest, found.highest) == (600, 3_200) and (found.mean - 1_900).abs() < 60
  expect 55_000 < tablet.time < 57_000
}

// ---- Measuring through hold-ups

fn measured_when_busy(
  pose: Pose?,
  take hold_ups: List<HoldUp>,
  seed: Int = 0,
  noise: F64 = 2.0,
) -> Measurement {
  var busy = Busy { tablet: Tablet(seed, noise), hold_ups }
  if pose is some(held) { busy.tablet.place(held) }
  with Coils = edit busy { measure() }
}

test "a still brush is measured through a hold-up, even in the first search" {
  (time, delay) = each((20ms, 300us), (20ms, 2_500us), (1_500us, 2_500us))
  found = measured_when_busy(Pose { x: 50.0, y: 50.0, lift: 0.5 }, [HoldUp { time, delay }])
  expect found.brush == 1 and 598 <= found.mean <= 601
}

// Hold-ups of up to 2.5 ms, at least 10 ms apart. Half of the first ones are in the first search.
fn any_hold_ups(edit rng: Rng) -> List<HoldUp> {
  var hold_ups = List<HoldUp>(), time = rng.below([2_100, 10_000][rng.below(2)]) * 1us
  while time < 100ms {
    delay = min(rng.below([20, 1_200, 5_000][rng.below(3)]), 2_500) * 1us
    hold_ups.push(HoldUp { time, delay })
    time += 10ms + rng.below([1, 2_000][rng.below(2)]) * 1us
  }

  hold_ups
}

test "any still brush is measured through hold-ups that are 10 ms apart" (seed: u32) {
  set_time_limit(120s)
  var rng = random.new(seed)
  for _ in 0..5 {
    pose = any_spot(edit rng)
    for (lift, force, phase) in [(2.7 * rng.float(), 0.0, 600), (0.0, 1.0, 3_200)] {
      found = measured_when_busy(Pose { ..pose, lift, force }, any_hold_ups(edit rng), seed)
      expect found.brush == 1 and (found.mean - phase).abs() <= 2
    }
  }
}

test "a brush that's absent or too high is refused, with hold-ups too" (seed: u32) {
  var rng = random.new(seed)
  (pose, hold_ups) = (any_spot(edit rng), any_hold_ups(edit rng))
  expect measured_when_busy(none, hold_ups) fails :no_brush
  expect measured_when_busy(Pose { ..pose, lift: 15.0 }, hold_ups) fails :no_brush

  // Up there, noise can make a search find nothing, whether or not it's held up.
  high = Pose { ..pose, lift: 3.5 + 3.0 * rng.float() }
  expect measured_when_busy(high, hold_ups, noise: 0.0) fails :too_far
  expect measured_when_busy(high, hold_ups) fails :too_far | :no_brush
}

// ---- The threshold, and refusals

fn phases(lowest: Phase, mean: Phase, highest: Phase) -> Measurement {
  Measurement { brush: 1, lowest, mean, highest }
}

const firm = phases(3_197, 3_200, 3_203)

test "each brush gets a threshold under one percent of its own range" (seed: u8) {
  brush = each(Brush {}, Brush { id: 9, resting_phase: 1_500.0, pressed_phase: 3_900.0 })
  resting = measured(Pose { x: 90.0, y: 61.0, lift: 0.5, brush }, seed)
  pressed = measured(Pose { x: 90.0, y: 61.0, force: 1.0, brush }, seed)
  found = Calibration(resting, pressed)
  expect found.brush == brush.id
  expect F64(found.rest).is_near(brush.resting_phase, 1.0)
  expect F64(found.full).is_near(brush.pressed_phase, 1.0)
  expect 0 < found.threshold - found.rest < (found.full - found.rest) / 100
}

test "a brush that's held still just above the paper is accepted" {
  var tablet = Tablet()
  tablet.place(Pose { ..usual_spot, lift: 0.5 })
  expect calibrated(edit tablet) == Calibration { brush: 1, rest: 599, threshold: 612, full: 3_199 }
}

test "a measured threshold is at most 20 above rest, and the press is judged against that" {
  noisy = phases(592, 600, 608)
  expect Calibration(phases(598, 600, 603), firm).threshold == 613
  expect Calibration(noisy, firm).threshold == 620
  expect Calibration(noisy, phases(620, 700, 800)) fails :press_too_light
  expect Calibration(noisy, phases(621, 700, 800))
    == Calibration { brush: 1, rest: 600, threshold: 620, full: 700 }
}

test "the press has to be of the same brush, and clear of its noise" {
  resting = Measurement { brush: 1, lowest: 598, mean: 600, highest: 603 }
  pressed = Measurement { brush: 1, lowest: 614, mean: 700, highest: 800 }
  expect Calibration(resting, pressed)
    == Calibration { brush: 1, rest: 600, threshold: 613, full: 700 }
  expect Calibration(resting, Measurement { ..pressed, lowest: 613 }) fails :press_too_light
  expect Calibration(resting, Measurement { ..pressed, brush: 2 }) fails :different_brushes
  expect Calibration(pressed, resting) fails :press_too_light
}

test "a brush is unsteady once its phase at rest strays over 8 from its mean" {
  expect Calibration(phases(592, 600, 608), firm) succeeds
  expect Calibration(each(phases(597, 600, 609), phases(591, 600, 603)), firm) fails :unsteady
  expect "{CalibrationError.unsteady}".ends_with(
    "measure again, close to the paper but not touching it"
  )
}

test "another brush, and then a light press, are refused before an unsteady one" {
  (resting, pressed) = (phases(597, 600, 609), phases(620, 700, 800))
  expect Calibration(resting, pressed) fails :press_too_light
  expect Calibration(resting, Measurement { ..pressed, brush: 2 }) fails :different_brushes
}

test "a brush that grazes the paper while it's measured at rest is refused" {
  var tablet = Tablet()
  tablet.place(Pose { ..usual_spot, lift: 0.5 })
  tablet.move_to(usual_spot, 25ms)
  tablet.move_to(Pose { ..usual_spot, force: each(0.1, 0.01) }, 2ms)
  tablet.move_to(usual_spot, 2ms)
  tablet.move_to(Pose { ..usual_spot, lift: 0.5 }, 25ms)
  expect calibrated(edit tablet) fails :unsteady
}

// Two percent of the default brush's full force is a phase of 652.
test "no graze deadens a brush that's accepted, however hard, long or late it is" (seed: u32) {
  var rng = random.new(seed), tablet = Tablet(seed)
  tablet.place(usual_spot)
  tablet.hold(rng.between(3, 50) * 1ms)
  tablet.move_to(Pose { ..usual_spot, force: rng.float().powi(6) }, rng.below(10) * 1ms)
  tablet.hold(rng.below(50) * 1ms)
  tablet.move_to(usual_spot, rng.below(10) * 1ms)
  found = calibrated(edit tablet) catch _ { return }
  expect found.begins_ink(652) and not found.keeps_ink(600)
}

test "a much noisier tablet can measure a brush, but it's refused as unsteady" {
  var tablet = Tablet(each(0..100), noise: 10.0)
  tablet.place(Pose { ..usual_spot, lift: 0.5 })
  expect calibrated(edit tablet) fails :unsteady
}

// ---- Ink and pressure

test "any brush that's accepted inks at the lightest touch, and not without one" (seed: u32) {
  set_time_limit(120s)
  var rng = random.new(seed)
  for _ in 0..5 {
    pose = any_spot(edit rng)
    measured_at = Pose { ..any_spot(edit rng), brush: pose.brush }
    var tablet = Tablet(rng.below(1_000)), driver = Driver()
    tablet.place(Pose { ..measured_at, lift: 2.5 * rng.float() })
    driver.calibrate(calibrated(edit tablet, measured_at) catch :unsteady { continue })

    tablet.place(Pose { ..pose, lift: 1.2 })
    tablet.move_to(pose, rng.between(20_000, 36_000) * 1us)
    touched = tablet.script_end()
    touch(edit tablet, pose)
    tablet.hold(10ms)
    played = App(tablet, driver).play(Frames {})
    expect played.endings() == [:lifted] and played.strokes[0].points[0].time >= touched
  }
}

test "a brush that was measured faint or high up still inks at the lightest touch" {
  (seed, loudness, lift) = each((236, 4_500.0, 0.5), (2, 6_000.0, 2.0))
  measured_at = Pose { x: 50.0, y: 50.0, brush: Brush { loudness } }
  var tablet = Tablet(seed), driver = Driver()
  tablet.place(Pose { ..measured_at, lift })
  calibration = calibrated(edit tablet, measured_at)
  driver.calibrate(calibration)

  pose = Pose { ..measured_at, x: 100.0, y: 100.0 }
  tablet.place(pose)
  tablet.hold(20ms)
  touch(edit tablet, pose)
  tablet.hold(10ms)
  expect App(tablet, driver).play(Frames {}).endings() == [:lifted]
  expect calibration == Calibration { brush: 1, rest: 599, threshold: 619, full: 3_199 }
}

test "a steady press while a brush is measured at rest is accepted, and only a harder one inks" {
  var tablet = still(Pose { ..usual_spot, force: 0.1 }, 0s), driver = Driver()
  calibration = calibrated(edit tablet)
  expect calibration == Calibration { brush: 1, rest: 859, threshold: 872, full: 3_199 }
  driver.calibrate(calibration)

  (force, strokes) = each((0.1, 0), (0.2, 1))
  tablet.place(Pose { x: 100.0, y: 100.0, force })
  tablet.hold(48ms)
  expect App(tablet, driver).play(Frames {}).strokes.size == strokes
}

test "a brush calibrated where it's steadiest doesn't ink where it's noisiest" (seed: u8) {
  set_time_limit(120s)
  brush = Brush { loudness: 7_500.0 }
  leaning = Pose { x: 141.0, y: 101.0, tilt_x: 45.0, tilt_y: 45.0, brush }
  calibration = Calibration(measured(leaning), measured(Pose { ..leaning, force: 1.0 }))

  // The margin over the noisiest phase leaves room for an hour of hovering, and not only for 55 ms.
  var tablet = Tablet(seed)
  tablet.place(Pose { x: 140.0, y: 100.0, lift: 1.0, brush })
  hovering = with Coils = edit tablet { measure() }
  expect hovering.highest + 3 < calibration.threshold
}

test "a calibration that's given as four numbers is taken as it is" {
  (force, strokes) = each((0.1, 0), (0.2, 1))
  tablet = still(Pose { x: 100.0, y: 100.0, force }, 48ms)
  var driver = Driver()
  driver.calibrate(Calibration { brush: 1, rest: 600, threshold: 900, full: 3_200 })
  expect App(tablet, driver).play(Frames {}).strokes.size == strokes
}

test "pressure is in proportion between rest and a full press" {
  brush = Calibration { brush: 1, rest: 1_000, threshold: 1_010, full: 3_000 }
  expect [0, 1_000, 1_011, 2_000, 3_000, 4_095].map(phase => Int(brush.pressure(phase)))
    == [0, 0, 55, 5_000, 10_000, 10_000]
}

test "calibrating during a stroke changes its pressure at the next poll, and nothing else" {
  var app = App(Tablet(noise: 0.0))
  app.tablet().place(Pose { x: 50.0, y: 50.0, force: 0.5 })
  expect app.poll() is :begin(Point { pressure: 5_000, .. })

  app.driver.calibrate(Calibration { brush: 1, rest: 600, threshold: 615, full: 1_900 })
  before = app.tablet().reading_count
  expect app.poll() is :draw(Point { pressure: 10_000, .. })
  expect app.tablet().reading_count - before == 4
}
