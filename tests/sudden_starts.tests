// A brush that sets off at once, at up to 1.5 m/s, makes one stroke, though the driver rests. Those
// that set off during a hold-up are in hold_ups.tests.

import random
import ../simulator { Pose, Tablet }
import ./support/hands {
  Heading, QuickStart, any_heading, any_quick_start, any_spot, flicked, pressed, spot, still,
}
import ./support/playing { App, Frames, any_frame_length }

// ---- From the paper

// A pressed brush is still until the start, and then at once goes at 1.5 m/s. It's released after
// 20 mm.
fn expect_a_whole_dash(pose: Pose, heading: Heading, start: Duration) {
  halfway = flicked(pose, heading, 0.5)
  var tablet = still(Pose { ..pose, force: 0.5 }, start)
  tablet.move_to(Pose { ..halfway, force: 0.5 }, 13_333us)
  tablet.place(halfway)
  tablet.move_to(flicked(pose, heading, 1.0), 13_333us)
  expect App(tablet).play(Frames {}).endings_within(0.5) == [:lifted]
}

test "a pressed brush that sets off at once at 1.5 m/s stays one stroke" (seed: u32) {
  set_time_limit(120s)
  var rng = random.new(seed)
  for _ in 0..20 {
    from = any_spot(edit rng)
    expect_a_whole_dash(from, any_heading(edit rng, from), rng.below(25_000) * 1us)
  }
}

// With rests of 1 ms up to the deadline, the second frame's first poll would lose these.
test "a brush that sets off toward its handle just before a frame ends stays one stroke" {
  (x, start) = each((102.6, 14_500us), (102.7, 14_430us), (102.8, 14_370us))
  expect_a_whole_dash(spot(x, 100.0, -45.0, -45.0), 180, start)
}

test "a timer that oversleeps by 0.2 ms doesn't break a sudden start" {
  var app = App(still(pressed, 20ms + each(0..160) * 100us))
  app.tablet().move_to(Pose { ..pressed, x: 130.0 }, 20ms)
  app.busy.oversleep = 200us
  expect app.play(Frames {}).endings_within(0.5) == [:stopped]
}

// ---- As it lands

// The frames aren't thinned, so every point is checked. A frame of 1 µs is a single poll.
fn expect_a_whole_start(start: QuickStart, length: Int) {
  played = App(start.tablet()).play(Frames { length, thins: false })
  expect played.endings_within(0.5) == [:lifted]

  // A brush that was lost just as it landed would make one stroke too, but without its head.
  if played.events().first_where(event => event is not :no_brush) is some(:hover(_)) {
    landed = start.appears + start.stay + start.descent()
    expect played.strokes[0].points[0].time * 1us < landed + 1_800us
  }
}

test "any brush that sets off as it lands is one stroke, at whichever reading it does" (seed: u32) {
  set_time_limit(120s)
  var rng = random.new(seed)
  for _ in 0..5 {
    (start, length) =
      (any_quick_start(edit rng), if rng.chance(0.1) { 1 } else { any_frame_length(edit rng) })

    // These moments span a rest and a poll.
    for readings in 0..26 {
      expect_a_whole_start(QuickStart { ..start, stay: start.stay + readings * 50us }, length)
    }
  }
}

test "a brush that sets off as it lands keeps the head of its stroke" {
  set_time_limit(120s)
  (y, lift, stay, descent) = each((101.6, 1.0, 0us, 2ms), (102.2, 5.0, 1_100us, 10ms))
  pose = spot(100.0, y, 45.0, 45.0)
  for seed in 0..1_000 {
    var tablet = Tablet(seed)
    tablet.place(Pose { ..pose, lift })
    tablet.hold(stay)
    tablet.move_to(pose, descent)
    tablet.place(Pose { ..pose, force: 0.5 })
    tablet.move_to(Pose { ..pose, y: y + 30.0, force: 0.5 }, 20ms)
    expect App(tablet).play(Frames {}).endings_within(0.5) == [:stopped]
  }
}

test "a brush that lands between two readings, and sets off toward its handle, begins at the tip" {
  (pose, height, stay, length) = each(
    (spot(102.2, 100.0, 45.0, 45.0), 0.8, 1_500us, 16_000),
    (spot(102.2, 100.0, 45.0, 45.0), 0.05, 4_300us, 16_000),
    (spot(267.8, 100.0, -45.0, 45.0), 0.4, 2_000us, 16_000),
    (spot(6.3, 5.0, 45.0, 0.0), 0.7, 0us, 1),
  )

  for readings in 0..8 {
    heading = if pose.tilt_x > 0.0 { 0 } else { 180 }
    start = QuickStart { spot: pose, heading, height, stay: stay + readings * 50us }
    expect_a_whole_start(start, length)
  }
}

test "a brush that lands in a look isn't lost in a rest, whatever kind of look it is" {
  (pose, heading, height, stay, length) = each(
    (spot(103.5, 100.0, -45.0, 45.0), 180, 0.1, 1_550us, 16_000),
    (spot(6.29, 190.56, 40.7, -45.0), 0, 0.635, 15_560us, 15_428),
    (spot(271.26, 10.82, 45.0, -21.4), 180, 0.054, 3_618us, 3_593),
    (spot(280.0, 196.82, 34.7, 29.2), 270, 0.058, 1_942us, 16_000),
  )

  for seed in 0..20 {
    expect_a_whole_start(QuickStart { spot: pose, heading, height, stay, seed }, length)
  }
}

test "a brush that has just landed and set off isn't lost when its lean silences a coil" {
  (pose, heading, height, stay, length) = each(
    (spot(15.25, 177.94, -35.3, -45.0), 270, 0.147, 2_052us, 16_000),
    (spot(97.94, 12.94, -45.0, -45.0), 180, 0.074, 3_052us, 5_633),
  )

  for seed in 0..20 {
    expect_a_whole_start(QuickStart { spot: pose, heading, height, stay, seed }, length)
  }
}
