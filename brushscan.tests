import random { Rng }
import ./board { Coils }
import ./simulator { Brush, Pose, Tablet }
import ./tests/support/busy { Busy, HoldUp }
import ./tests/support/hands { any_spot, soft, stiff }
import ./tests/support/measuring { measured }
import ./tests/support/playing { App, measured_driver }
import ./tests/support/strokes { miss, tip_at }

test "a brush lands, draws a line with growing pressure, and lifts" {
  start = Pose { x: 60.0, y: 80.0, tilt_x: 25.0, tilt_y: -15.0, brush: each(soft, stiff) }
  var tablet = Tablet()
  tablet.place(Pose { ..start, lift: 20.0 })
  tablet.move_to(start, 100ms)
  tablet.move_to(Pose { ..start, x: 100.0, force: 0.8 }, 200ms)
  tablet.move_to(Pose { ..start, x: 102.0 }, 20ms)
  tablet.move_to(Pose { ..start, x: 110.0, lift: 20.0 }, 100ms)

  [stroke] = App(tablet, measured_driver()).play().strokes else panic("not one stroke")
  expect stroke.ending == :lifted and stroke.points.size > 950
  for point in stroke.points {
    tip = tip_at(tablet, point.time)
    expect tip.force > 0.0 and F64(point.pressure).is_near(tip.force * 10_000.0, 60.0)
    expect miss(point.position, tip) < 0.1 and point.brush == start.brush.id
  }
}

test "a touch of one percent is one unbroken stroke" (seed: u8) {
  set_time_limit(120s)
  start = Pose { x: 60.0, y: 80.0, force: 0.01, brush: each(soft, stiff) }
  var tablet = Tablet(seed)
  tablet.place(start)
  tablet.move_to(Pose { ..start, x: 75.0 }, 50ms)
  [stroke] = App(tablet, measured_driver()).play().strokes else panic("not one stroke")
  expect stroke.points[0].time < 2_200 and stroke.ending == :stopped
}

test "a brush that isn't pressed leaves no ink, at any height" {
  start = Pose { x: 0.0, y: 0.0, tilt_x: each(0.0, 40.0), brush: each(soft, stiff) }
  var tablet = Tablet()
  tablet.place(start)
  tablet.move_to(Pose { ..start, x: 140.0, y: 100.0, lift: 1.2 }, 1s)
  tablet.move_to(Pose { ..start, x: 280.0, y: 200.0, lift: 15.0 }, 1s)
  expect App(tablet, measured_driver()).play().strokes.is_empty()
}

test "calibrating during a stroke changes its pressure at the next poll, and nothing else" {
  var app = App(Tablet(noise: 0.0))
  app.tablet().place(Pose { x: 50.0, y: 50.0, force: 0.5 })
  expect app.poll() is :begin(Point { pressure: 5_000, .. })

  app.driver.calibrate(Calibration { brush: 1, rest: 600, threshold: 615, full: 1_900 })
  before = app.tablet().reading_count
  expect app.poll() is :draw(Point { pressure: 10_000, .. })
  expect app.tablet().reading_count - before == 4
}

test "a stroke that runs off the edge ends there, and doesn't follow the brush along it" {
  pose = Pose { x: 270.0, y: 50.0, force: 0.5, tilt_x: each(-30.0, 0.0, 30.0) }
  var tablet = Tablet()
  tablet.place(pose)
  tablet.move_to(Pose { ..pose, x: each(283.0, 290.0, 330.0) }, 100ms)
  tablet.move_to(Pose { ..pose, x: 284.0, y: 150.0 }, 200ms)
  tablet.move_to(Pose { ..pose, y: 150.0 }, 100ms)
  [out, back] = App(tablet).play().strokes else panic("not two strokes")
  expect out.points.last()?.position.x == board.width and back.points[0].position.x == board.width
  expect out.points.all(point => point.position.y < 50_100)
  expect back.points.all(point => point.position.y > 149_900)
}

test "a brush that's pressed on the frame leaves no ink" {
  (beyond, tilt) = (each(2.0, 3.0, 4.0, 6.0, 10.0), each(0.0, 30.0, 45.0))
  pose = Pose { x: 280.0 + beyond, y: 0.0, force: 0.5, tilt_x: tilt, brush: stiff }
  var tablet = Tablet()
  tablet.place(pose)
  tablet.move_to(Pose { ..pose, y: 200.0 + beyond, tilt_y: tilt }, 1s)
  tablet.hold(200ms)
  expect App(tablet, measured_driver()).play().strokes.is_empty()
}

// Past an edge, a wide window's error can feed the velocity, and grow from one poll to the next.
test "a brush that rests just past an edge leaves no ink, with a pause after each poll" {
  (x, tilt_x) = each((-1.8, -45.0), (281.8, 45.0))
  var tablet = Tablet()
  tablet.place(Pose { x, y: 100.0, force: 0.5, tilt_x, tilt_y: -45.0 })
  tablet.hold(200ms)
  expect App(tablet).play(pauses: [each(250us, 620us, 1ms, 3ms)]).strokes.is_empty()
}

test "a leaning brush that stops dead at the edge keeps its stroke" {
  pose = Pose { x: 100.0, y: 0.0, force: 0.5, tilt_x: 27.0, tilt_y: -45.0 }
  travel = 10ms + each(0..68) * 50us
  var tablet = Tablet()
  tablet.place(Pose { ..pose, y: 2.0 * F64(travel.micros()) / 1000.0 })
  tablet.move_to(pose, travel)
  tablet.hold(5ms)
  expect App(tablet).play().endings() == [:stopped]
}

test "a brush calibrated where it's steadiest doesn't ink where it's noisiest" (seed: u8) {
  set_time_limit(120s)
  brush = Brush { loudness: 7_500.0 }
  leaning = Pose { x: 141.0, y: 101.0, tilt_x: 45.0, tilt_y: 45.0, brush }
  calibration = Calibration(measured(leaning), measured(Pose { ..leaning, force: 1.0 }))

  // The margin over the noisiest phase leaves room for an hour of hovering, and not only for 55 ms.
  var tablet = Tablet(seed)
  tablet.place(Pose { x: 140.0, y: 100.0, lift: 1.0, brush })
  hovering = with Coils = edit tablet { measure() }
  expect hovering.highest + 3 < calibration.threshold
}

fn measured_when_busy(
  pose: Pose?,
  take hold_ups: List<HoldUp>,
  seed: Int = 0,
  noise: F64 = 2.0,
) -> Measurement {
  var busy = Busy { tablet: Tablet(seed, noise), hold_ups }
  if pose is some(held) { busy.tablet.place(held) }
  with Coils = edit busy { measure() }
}

test "a still brush is measured through a hold-up, even in the first search" {
  (time, delay) = each((20ms, 300us), (20ms, 2_500us), (1_500us, 2_500us))
  found = measured_when_busy(Pose { x: 50.0, y: 50.0, lift: 0.5 }, [HoldUp { time, delay }])
  expect found.brush == 1 and 598 <= found.mean <= 601
}

// Hold-ups of up to 2.5 ms, at least 10 ms apart. Half of the first ones are in the first search.
fn any_hold_ups(edit rng: Rng) -> List<HoldUp> {
  var hold_ups = List<HoldUp>(), time = rng.below([2_100, 10_000][rng.below(2)]) * 1us
  while time < 100ms {
    delay = min(rng.below([20, 1_200, 5_000][rng.below(3)]), 2_500) * 1us
    hold_ups.push(HoldUp { time, delay })
    time += 10ms + rng.below([1, 2_000][rng.below(2)]) * 1us
  }

  hold_ups
}

test "any still brush is measured through hold-ups that are 10 ms apart" (seed: u32) {
  set_time_limit(120s)
  var rng = random.new(seed)
  for _ in 0..5 {
    pose = any_spot(edit rng)
    for (lift, force, phase) in [(2.7 * rng.float(), 0.0, 600), (0.0, 1.0, 3_200)] {
      found = measured_when_busy(Pose { ..pose, lift, force }, any_hold_ups(edit rng), seed)
      expect found.brush == 1 and (found.mean - phase).abs() <= 2
    }
  }
}

test "a brush that's absent or too high is refused, with hold-ups too" (seed: u32) {
  var rng = random.new(seed)
  (pose, hold_ups) = (any_spot(edit rng), any_hold_ups(edit rng))
  expect measured_when_busy(none, hold_ups) fails :no_brush
  expect measured_when_busy(Pose { ..pose, lift: 15.0 }, hold_ups) fails :no_brush

  // Up there, noise can make a search find nothing, whether or not it's held up.
  high = Pose { ..pose, lift: 3.5 + 3.0 * rng.float() }
  expect measured_when_busy(high, hold_ups, noise: 0.0) fails :too_far
  expect measured_when_busy(high, hold_ups) fails :too_far | :no_brush
}
