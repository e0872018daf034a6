import random
import ./board { Coils }
import ./simulator { Brush, Pose, Tablet }
import ./tests/support/measuring { measured }

test "each brush gets a threshold under one percent of its own range" (seed: u8) {
  brush = each(Brush {}, Brush { id: 9, resting_phase: 1_500.0, pressed_phase: 3_900.0 })
  resting = measured(Pose { x: 90.0, y: 61.0, lift: 0.5, brush }, seed)
  pressed = measured(Pose { x: 90.0, y: 61.0, force: 1.0, brush }, seed)
  found = Calibration(resting, pressed)
  expect found.brush == brush.id
  expect F64(found.rest).is_near(brush.resting_phase, 1.0)
  expect F64(found.full).is_near(brush.pressed_phase, 1.0)
  expect 0 < found.threshold - found.rest < (found.full - found.rest) / 100
}

test "a brush can't be measured unless it stays near the paper" {
  expect measured(none) fails :no_brush
  expect measured(Pose { x: 90.0, y: 60.0, lift: 5.0 }) fails :too_far

  var tablet = Tablet()
  tablet.place(Pose { x: 90.0, y: 60.0 })
  tablet.hold(20ms)
  tablet.place(Pose { x: 90.0, y: 60.0, brush: Brush { id: 2 } })
  with Coils = edit tablet { expect measure() fails :no_brush }
}

test "a brush is measured up to 3 mm from the paper, above it or past the edge" {
  expect measured(each(Pose { x: 90.0, y: 60.0, lift: 2.8 }, Pose { x: -2.8, y: 60.0 })) succeeds
  expect measured(
    each(Pose { x: 90.0, y: 60.0, lift: 3.1 }, Pose { x: -3.1, y: 60.0 })
  ) fails :too_far
}

test "a measurement has the lightest and the hardest press, whenever they come" {
  var tablet = Tablet(noise: 0.0)
  pose = Pose { x: 90.0, y: 60.0, force: 0.5 }
  tablet.place(pose)
  tablet.hold(each(0ms, 20ms, 50ms))
  for force in each([0.0, 1.0], [1.0, 0.0]) {
    tablet.place(Pose { ..pose, force })
    tablet.hold(2_500us)
  }

  tablet.place(pose)
  found = with Coils = edit tablet { measure() }
  expect (found.lowest, found.highest) == (600, 3_200) and (found.mean - 1_900).abs() < 60
  expect 55_000 < tablet.time < 57_000
}

test "the press has to be of the same brush, and clear of its noise" {
  resting = Measurement { brush: 1, lowest: 598, mean: 600, highest: 603 }
  pressed = Measurement { brush: 1, lowest: 614, mean: 700, highest: 800 }
  expect Calibration(resting, pressed)
    == Calibration { brush: 1, rest: 600, threshold: 613, full: 700 }
  expect Calibration(resting, Measurement { ..pressed, lowest: 613 }) fails :press_too_light
  expect Calibration(resting, Measurement { ..pressed, brush: 2 }) fails :different_brushes
  expect Calibration(pressed, resting) fails :press_too_light
}

fn phases(lowest: Phase, mean: Phase, highest: Phase) -> Measurement {
  Measurement { brush: 1, lowest, mean, highest }
}

const firm = phases(3_197, 3_200, 3_203)

test "a measured threshold is at most 20 above rest, and the press is judged against that" {
  noisy = phases(592, 600, 608)
  expect Calibration(phases(598, 600, 603), firm).threshold == 613
  expect Calibration(noisy, firm).threshold == 620
  expect Calibration(noisy, phases(620, 700, 800)) fails :press_too_light
  expect Calibration(noisy, phases(621, 700, 800))
    == Calibration { brush: 1, rest: 600, threshold: 620, full: 700 }
}

test "a brush is unsteady once its phase at rest strays over 8 from its mean" {
  expect Calibration(phases(592, 600, 608), firm) succeeds
  expect Calibration(each(phases(597, 600, 609), phases(591, 600, 603)), firm) fails :unsteady
  expect "{CalibrationError.unsteady}".ends_with(
    "measure again, close to the paper but not touching it"
  )
}

test "another brush, and then a light press, are refused before an unsteady one" {
  (resting, pressed) = (phases(597, 600, 609), phases(620, 700, 800))
  expect Calibration(resting, pressed) fails :press_too_light
  expect Calibration(resting, Measurement { ..pressed, brush: 2 }) fails :different_brushes
}

test "pressure is in proportion between rest and a full press" {
  brush = Calibration { brush: 1, rest: 1_000, threshold: 1_010, full: 3_000 }
  expect [0, 1_000, 1_011, 2_000, 3_000, 4_095].map(phase => Int(brush.pressure(phase)))
    == [0, 0, 55, 5_000, 10_000, 10_000]
}

const usual_spot = Pose { x: 50.0, y: 50.0 }

// Measures the tablet's script as the brush at rest, and then a firm press at this spot.
pub fn calibrated(edit tablet: Tablet, spot: Pose = usual_spot) -> Calibration {
  resting = with Coils = edit tablet { measure() }
  tablet.place(Pose { ..spot, force: 1.0 })
  Calibration(resting, with Coils = edit tablet { measure() })
}

test "a brush that grazes the paper while it's measured at rest is refused" {
  var tablet = Tablet()
  tablet.place(Pose { ..usual_spot, lift: 0.5 })
  tablet.move_to(usual_spot, 25ms)
  tablet.move_to(Pose { ..usual_spot, force: each(0.1, 0.01) }, 2ms)
  tablet.move_to(usual_spot, 2ms)
  tablet.move_to(Pose { ..usual_spot, lift: 0.5 }, 25ms)
  expect calibrated(edit tablet) fails :unsteady
}

test "a brush that's held still just above the paper is accepted" {
  var tablet = Tablet()
  tablet.place(Pose { ..usual_spot, lift: 0.5 })
  expect calibrated(edit tablet) == Calibration { brush: 1, rest: 599, threshold: 612, full: 3_199 }
}

// Two percent of the default brush's full force is a phase of 652.
test "no graze deadens a brush that's accepted, however hard, long or late it is" (seed: u32) {
  var rng = random.new(seed), tablet = Tablet(seed)
  tablet.place(usual_spot)
  tablet.hold(rng.between(3, 50) * 1ms)
  tablet.move_to(Pose { ..usual_spot, force: rng.float().powi(6) }, rng.below(10) * 1ms)
  tablet.hold(rng.below(50) * 1ms)
  tablet.move_to(usual_spot, rng.below(10) * 1ms)
  found = calibrated(edit tablet) catch _ { return }
  expect found.begins_ink(652) and not found.keeps_ink(600)
}
