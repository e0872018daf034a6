// The lightest touch leaves ink, and an unpressed brush leaves none. calibration.tests tries the
// same with brushes that were measured in other ways.

import random
import ../simulator { Pose, Tablet }
import ./support/hands { any_spot, pressed, soft, stiff, still, touch }
import ./support/playing { App, Frames, measured_driver }
import ./support/strokes { strokes_in }

test "a touch of one percent is one unbroken stroke" (seed: u8) {
  set_time_limit(120s)
  start = Pose { x: 60.0, y: 80.0, force: 0.01, brush: each(soft, stiff) }
  var tablet = Tablet(seed)
  tablet.place(start)
  tablet.move_to(Pose { ..start, x: 75.0 }, 50ms)
  [stroke] = App(tablet, measured_driver()).play().strokes else panic("not one stroke")
  expect stroke.points[0].time < 2_200 and stroke.ending == :stopped
}

test "a followed brush's touch of 2 ms at one percent leaves ink, whenever it comes" (seed: u32) {
  set_time_limit(120s)
  var rng = random.new(seed)
  for _ in 0..20 {
    pose = any_spot(edit rng)
    var tablet = still(pose, rng.between(2_100, 35_000) * 1us)
    touch(edit tablet, pose)
    tablet.hold(2ms)
    expect App(tablet).play(Frames {}).endings() == [:lifted]
  }
}

test "one frame can hold two whole light touches" {
  var tablet = Tablet()
  for (force, duration) in [(0.0, 18ms), (0.01, 3ms), (0.0, 3ms), (0.01, 3ms), (0.0, 20ms)] {
    tablet.place(Pose { ..pressed, force })
    tablet.hold(duration)
  }

  [first, second, third] = App(tablet).play(Frames {}).calls else panic("not three frames")
  expect first is [:hover(_)] and third is [:hover(_)]
  expect strokes_in(second).map(stroke => stroke.ending) == [:lifted, :lifted]
  expect second.last_items(2) is [:end(_), :hover(_)]
}

test "a brush that isn't pressed leaves no ink, at any height" {
  start = Pose { x: 0.0, y: 0.0, tilt_x: each(0.0, 40.0), brush: each(soft, stiff) }
  var tablet = Tablet()
  tablet.place(start)
  tablet.move_to(Pose { ..start, x: 140.0, y: 100.0, lift: 1.2 }, 1s)
  tablet.move_to(Pose { ..start, x: 280.0, y: 200.0, lift: 15.0 }, 1s)
  expect App(tablet, measured_driver()).play().strokes.is_empty()
}
