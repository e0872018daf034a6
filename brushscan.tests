// The driver's plain strokes. Each of its other promises has a file in tests/, and the helpers that
// they share are in tests/support.

import ./board
import ./simulator { Brush, Pose, Tablet }
import ./tests/support/hands { pressed, soft, stiff, still }
import ./tests/support/playing { App, Frames, measured_driver }
import ./tests/support/strokes { miss, tip_at }

// ---- Strokes

test "a brush lands, draws a line with growing pressure, and lifts" {
  start = Pose { x: 60.0, y: 80.0, tilt_x: 25.0, tilt_y: -15.0, brush: each(soft, stiff) }
  var tablet = Tablet()
  tablet.place(Pose { ..start, lift: 20.0 })
  tablet.move_to(start, 100ms)
  tablet.move_to(Pose { ..start, x: 100.0, force: 0.8 }, 200ms)
  tablet.move_to(Pose { ..start, x: 102.0 }, 20ms)
  tablet.move_to(Pose { ..start, x: 110.0, lift: 20.0 }, 100ms)

  [stroke] = App(tablet, measured_driver()).play().strokes else panic("not one stroke")
  expect stroke.ending == :lifted and stroke.points.size > 950
  for point in stroke.points {
    tip = tip_at(tablet, point.time)
    expect tip.force > 0.0 and F64(point.pressure).is_near(tip.force * 10_000.0, 60.0)
    expect miss(point.position, tip) < 0.1 and point.brush == start.brush.id
  }
}

test "a brush that's still pressed after a stop begins a new stroke, once it's seen" {
  var app = App(still(pressed, 1s))
  expect app.poll() is :begin(_)
  expect app.poll() is :draw(_)
  expect app.stop() == :end(:stopped)
  if each(false, true) {
    app.tablet().stall(6ms)
    expect app.poll() == :no_brush
  }

  expect app.poll() is :begin(_)
}

test "a brush that takes another's place has its own stroke, and its own pressure" {
  second = Brush { id: 2, resting_phase: 1_400.0, pressed_phase: 3_900.0 }
  var app = App(still(pressed, 20ms))
  app.driver.calibrate(Calibration { brush: 2, rest: 1_400, threshold: 1_420, full: 3_900 })
  app.tablet().place(Pose { ..pressed, force: 0.2, brush: second })
  app.tablet().hold(20ms)

  played = app.play(Frames {})
  expect played.endings() == [:lost, :stopped]
  for i, (brush, pressure) in [(1, 5_000), (2, 2_000)] {
    for point in played.strokes[i].points {
      expect point.brush == brush and (point.pressure - pressure).abs() <= 20
    }
  }
}

// ---- The tablet's edges

test "a stroke that runs off the edge ends there, and doesn't follow the brush along it" {
  pose = Pose { x: 270.0, y: 50.0, force: 0.5, tilt_x: each(-30.0, 0.0, 30.0) }
  var tablet = Tablet()
  tablet.place(pose)
  tablet.move_to(Pose { ..pose, x: each(283.0, 290.0, 330.0) }, 100ms)
  tablet.move_to(Pose { ..pose, x: 284.0, y: 150.0 }, 200ms)
  tablet.move_to(Pose { ..pose, y: 150.0 }, 100ms)
  [out, back] = App(tablet).play().strokes else panic("not two strokes")
  expect out.points.last()?.position.x == board.width and back.points[0].position.x == board.width
  expect out.points.all(point => point.position.y < 50_100)
  expect back.points.all(point => point.position.y > 149_900)
}

test "a leaning brush that stops dead at the edge keeps its stroke" {
  pose = Pose { x: 100.0, y: 0.0, force: 0.5, tilt_x: 27.0, tilt_y: -45.0 }
  travel = 10ms + each(0..68) * 50us
  var tablet = Tablet()
  tablet.place(Pose { ..pose, y: 2.0 * F64(travel.micros()) / 1000.0 })
  tablet.move_to(pose, travel)
  tablet.hold(5ms)
  expect App(tablet).play().endings() == [:stopped]
}

test "a brush that's pressed on the frame leaves no ink" {
  (beyond, tilt) = (each(2.0, 3.0, 4.0, 6.0, 10.0), each(0.0, 30.0, 45.0))
  pose = Pose { x: 280.0 + beyond, y: 0.0, force: 0.5, tilt_x: tilt, brush: stiff }
  var tablet = Tablet()
  tablet.place(pose)
  tablet.move_to(Pose { ..pose, y: 200.0 + beyond, tilt_y: tilt }, 1s)
  tablet.hold(200ms)
  expect App(tablet, measured_driver()).play().strokes.is_empty()
}

// Past an edge, a wide window's error can feed the velocity, and grow from one poll to the next.
test "a brush that rests just past an edge leaves no ink, with a pause after each poll" {
  (x, tilt_x) = each((-1.8, -45.0), (281.8, 45.0))
  var tablet = Tablet()
  tablet.place(Pose { x, y: 100.0, force: 0.5, tilt_x, tilt_y: -45.0 })
  tablet.hold(200ms)
  expect App(tablet).play(pauses: [each(250us, 620us, 1ms, 3ms)]).strokes.is_empty()
}
