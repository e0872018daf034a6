// The quickest flick is one stroke, at the tip. Flicks whose single polls are held up are in
// hold_ups.tests.

import random
import ../brushscan { Ending }
import ../simulator { Pose, Tablet }
import ./support/hands { Heading, Lean, Swoop, any_swoop, flick, soft, spot, stiff, still }
import ./support/playing { App, Frames, any_pauses, measured_driver }

// ---- On the paper

fn expect_a_whole_flick(from: Pose, heading: Heading, duration: Duration, pauses: [Duration]) {
  var tablet = still(from, 10ms)
  flick(edit tablet, from, heading, duration)
  tablet.hold(10ms)
  played = App(tablet).play(pauses: pauses)
  expect played.endings_within(0.3) == [:stopped]
  points = played.strokes[0].points
  expect points[0].time < 10_000
  expect points.last() is some(last) and last.time > 10_000 + duration.micros()
}

type Pause = Int where 0 <= it <= 4_600

test "a smooth flick is one stroke, however unevenly it's polled" (
  heading: Heading,
  lean: [Lean; 2],
  pauses: [Pause; 7],
) {
  set_time_limit(120s)
  from = Pose { x: 140.0, y: 100.0, force: 0.5, tilt_x: F64(lean[0]), tilt_y: F64(lean[1]) }
  expect_a_whole_flick(from, heading, 50ms, pauses.map(pause => pause * 1us))
}

test "a smooth flick is one stroke, with the longest pause after each poll" {
  from = Pose { x: 100.0, y: 100.0, force: 0.5 }
  expect_a_whole_flick(from, each(0, 45, 90, 180), each(60ms, 50ms), [4_600us])
}

test "a leaning flick is one stroke, though it runs 1.8 mm ahead in a pause" {
  from = Pose { x: 104.0, y: 100.0, force: 0.5, tilt_x: -45.0, tilt_y: 45.0 }
  expect_a_whole_flick(from, 180, 50ms, [4_600us, 700us, 4_600us, 4_600us, 700us])
}

test "a leaning flick is one stroke, with quick polls between its pauses" {
  from = Pose { x: 101.4, y: 100.0, force: 0.5, tilt_x: -45.0, tilt_y: 45.0 }
  expect_a_whole_flick(from, 0, 50ms, [0s, 0s, 0s, 0s, 0s, 4_600us, 0s, 0s, 0s])
}

test "the quickest flick is one stroke after a rest, at the slowest polls" {
  from = Pose { x: 100.0, y: 100.0, force: 0.5 }
  var tablet = Tablet()
  tablet.place(from)
  tablet.hold(20ms)
  flick(edit tablet, from, 0, 50ms)
  tablet.hold(20ms)
  expect App(tablet).play(pauses: [4_600us]).endings() == [:stopped]
}

// ---- Landing and lifting on the move

// Expects one stroke, at the tip, and returns how it ended. A brush that rises fast may be lost.
fn ending_of_swoop(swoop: Swoop, pauses: [Duration]) -> Ending {
  played = App(swoop.tablet()).play(pauses: pauses)
  expect played.endings_within(0.5).size == 1

  // The stroke mustn't be cut short either: the brush is all but up by the poll after its last
  // point.
  last = played.strokes[0].points.last() else panic("an empty stroke")
  expect played.tablet.pose_at(last.time + 5_000) is some(pose) and pose.force < 0.01
  played.strokes[0].ending
}

test "any flick that lands and lifts on the move is one stroke, however it's polled" (seed: u32) {
  set_time_limit(120s)
  var rng = random.new(seed)
  for _ in 0..20 {
    swoop = any_swoop(edit rng)
    for pauses in [[4_600us], any_pauses(edit rng, 4_600)] {
      expect ending_of_swoop(swoop, pauses) is :lifted | :lost
    }
  }
}

test "a leaning flick that lands and lifts on the move is one stroke, at the slowest polls" {
  (rest, height, dip) = each((21ms, 4.0, 2.0), (23ms, 3.0, 3.0))
  swoop = Swoop { spot: spot(100.0, 100.0, -45.0, 0.0), rest, height, dip }
  expect ending_of_swoop(swoop, [4_600us]) == :lifted
}

test "a flick that dives toward its handle in a pause begins at the tip" {
  swoop = Swoop { spot: spot(101.6, 100.0, 45.0, 45.0), rest: 21_400us, height: 6.0, dip: 5.0 }
  _ = ending_of_swoop(swoop, [4_600us, 3ms, 0s, 4_600us])
}

test "a flick that lands between short pauses isn't lost in the next long one" {
  (x, rest, height, pauses) = each(
    (100.2, 17_200us, 4.0, [700us, 4_600us, 0s, 0s]),
    (100.9, 15_600us, 5.0, [700us, 700us, 4_600us, 4_600us]),
  )

  _ = ending_of_swoop(Swoop { spot: spot(x, 100.0, -45.0, 45.0), rest, height, dip: 5.0 }, pauses)
}

test "flicks that pauses of 4.6 ms can break are whole with pauses of up to 3 ms" (seed: u8) {
  (pose, rest, pauses) = each(
    (spot(101.0, 101.0, -45.0, 0.0), 0ms, [3ms, 700us, 3ms, 0s]),
    (spot(4.0, 193.0, 45.0, -45.0), 19ms, [3ms; 4]),
  )

  _ = ending_of_swoop(Swoop { spot: pose, rest, height: 6.0, dip: 6.0, seed }, pauses)
}

test "a flick that lifts between two quick polls ends at the tip" {
  pose = spot(102.0, 101.5, 45.0, 45.0)
  swoop = Swoop { spot: pose, rest: 300us, height: 5.9, dip: 6.0, heading: 180 }
  _ = ending_of_swoop(swoop, [2ms, 100us])
}

test "a flick that dives in and touches for 5 ms is caught" (heading: Heading, seed: u8) {
  set_time_limit(120s)
  (dx, dy) = (F64(heading).to_radians().cos(), F64(heading).to_radians().sin())
  pose = Pose { x: 140.0, y: 100.0, tilt_x: 30.0 * dx, tilt_y: 30.0 * dy, brush: each(soft, stiff) }

  // It travels at 2 m/s, and sinks and rises at 0.75 m/s.
  var tablet = Tablet(seed)
  tablet.place(Pose { ..pose, x: 140.0 - 45.0 * dx, y: 100.0 - 45.0 * dy, lift: 15.0 })
  tablet.move_to(Pose { ..pose, x: 140.0 - 5.0 * dx, y: 100.0 - 5.0 * dy }, 20ms)
  tablet.move_to(Pose { ..pose, force: 0.1 }, 2500us)
  tablet.move_to(Pose { ..pose, x: 140.0 + 5.0 * dx, y: 100.0 + 5.0 * dy }, 2500us)
  tablet.move_to(Pose { ..pose, x: 140.0 + 45.0 * dx, y: 100.0 + 45.0 * dy, lift: 15.0 }, 20ms)

  played = App(tablet, measured_driver()).play()
  expect played.endings_within(0.25) == [:lifted] and played.strokes[0].points.size >= 18
}

// ---- In frames

test "any flick within the limits is one stroke in frames, at the tip" (seed: u32) {
  set_time_limit(120s)
  var rng = random.new(seed)
  for _ in 0..10 {
    swoop = any_swoop(edit rng)
    expect App(swoop.tablet()).play_in_any_frames(4_600, edit rng).endings_within(0.5)
      is [:lifted | :lost]

    from = Pose { ..swoop.spot, force: 0.5 }
    var tablet = still(from, 10ms + swoop.rest)
    flick(edit tablet, from, swoop.heading, 50ms)
    expect App(tablet).play_in_any_frames(4_600, edit rng).endings_within(0.5) == [:stopped]
  }
}

test "a flick that pauses of 4.6 ms between frames can break is whole with 3 ms" (seed: u8) {
  pose = spot(13.7, 193.0, -45.0, 45.0)
  tablet = Swoop { spot: pose, rest: 5_250us, height: 6.0, dip: 6.0, seed }.tablet()
  expect App(tablet).play(Frames {}, [3ms]).endings_within(0.5) is [:lifted | :lost]
}

test "a swooping flick is one stroke, whatever the app does between frames" {
  (pause, polls) = each((0s, false), (4_600us, false), (0s, true))
  swoop = Swoop { spot: spot(100.0, 100.0, -45.0, 0.0), rest: 21ms, height: 4.0, dip: 2.0 }
  var app = App(swoop.tablet())
  while app.tablet().is_playing() {
    _ = app.next_frame()
    before = (app.tablet().reading_count, app.driver.last_point())
    expect app.frame(0).is_empty()
    expect (app.tablet().reading_count, app.driver.last_point()) == before
    app.tablet().stall(pause)
    if polls { _ = app.poll() }
  }

  expect app.finish().endings_within(0.5) == [:lifted]
}
