// Setting a brush down makes one stroke, which begins at the tip. One that sets off just as it
// lands is in sudden_starts.tests, and landings whose single polls are held up are in
// hold_ups.tests.

import random
import ../simulator { Pose, Tablet }
import ./support/hands { Glide, Landing, any_glide, any_landing, any_spot, spot }
import ./support/playing { App, any_pauses }
import ./support/strokes { miss, tip_at }

// ---- Straight down

fn expect_a_whole_landing(landing: Landing, pauses: [Duration]) {
  played = App(landing.tablet()).play(pauses: pauses)
  expect played.endings_within(0.5) == [:lifted]

  // A brush that came from out of range has been found by now, so its ink waits for just one pause.
  if landing.height == 15.0 and pauses.max() is some(longest) {
    expect played.strokes[0].points[0].time * 1us < landing.descent + longest + 1ms
  }
}

test "any landing within the limits is one stroke, at the tip" (seed: u32) {
  set_time_limit(120s)
  var rng = random.new(seed)
  for _ in 0..50 {
    expect_a_whole_landing(any_landing(edit rng), any_pauses(edit rng))
  }
}

test "a brush that's set down briskly between pauses leaves no stray dot" {
  (landing, pauses) = each(
    (Landing { spot: spot(102.0, 103.0, -30.0, 30.0), descent: 75ms }, [2ms, 2ms]),
    (Landing { spot: spot(104.0, 108.0, 20.0, 20.0), descent: 60ms }, [2_500us, 2_500us]),
    (Landing { spot: spot(102.0, 102.0, -30.0, 30.0), descent: 30ms }, [1_500us, 1_500us]),
    (Landing { spot: spot(108.0, 103.0, 20.0, 20.0), descent: 50ms }, [2ms, 2ms]),
    (Landing { spot: spot(107.0, 104.0, -30.0, 30.0), descent: 50ms }, [2ms, 3ms]),
  )

  expect_a_whole_landing(landing, pauses)
}

test "a brush that lands on an edge, leaning out over it, begins at the tip" {
  (x, tilt_x) = each((0.0, -45.0), (1.0, 45.0), (280.0, 45.0))
  (y, tilt_y) = each((0.0, -45.0), (200.0, 45.0))
  expect_a_whole_landing(Landing { spot: spot(x, y, tilt_x, tilt_y), descent: 30ms }, [
    each(0us, 100us),
  ])
}

test "a brush that's found just as it lands isn't lost in the next pause" {
  pose = each(spot(100.5, 102.0, 45.0, -45.0), spot(1.0, 5.0, -45.0, 45.0))
  expect_a_whole_landing(Landing { spot: pose, descent: 1_600us, height: 0.8, press: 1ms }, [3ms])
}

test "a brush that sinks between two quick polls begins at the tip" {
  pose = spot(1.5, 0.5, 45.0, -45.0)
  expect_a_whole_landing(Landing { spot: pose, descent: 32ms, press: 1ms }, [0us, 0us, 0us, 200us])
}

test "a quick poll as the brush lands doesn't lose it in the next pause" {
  pose = spot(100.5, 102.7, -45.0, -45.0)
  expect_a_whole_landing(Landing { spot: pose, descent: 5_600us, height: 2.8, press: 1ms }, [
    0ms,
    3ms,
  ])
}

test "a brush whose signal doubles as it lands keeps the head of its stroke" {
  expect_a_whole_landing(Landing { spot: spot(102.0, 101.0, 45.0, -45.0), descent: 30ms }, [3ms])
}

// ---- On the move

fn expect_a_whole_glide(glide: Glide, pauses: [Duration]) {
  expect App(glide.tablet()).play(pauses: pauses).endings_within(0.5) == [:lifted]
}

test "any landing that glides on at up to 2 m/s is one stroke, at the tip" (seed: u32) {
  set_time_limit(120s)
  var rng = random.new(seed)
  for _ in 0..50 {
    expect_a_whole_glide(any_glide(edit rng, 2.0), any_pauses(edit rng))
  }
}

test "a brush that's found on the move isn't lost in the next pause" {
  glide = Glide { spot: spot(100.0, 196.5, -45.0, -45.0), speed_x: 0.0, speed_y: -2.0 }
  expect_a_whole_glide(glide, [3ms])
}

test "a brush that glides on from its landing isn't lost after a few quick polls" {
  glide = Glide { spot: spot(101.9, 100.0, -45.0, 45.0), speed_x: 1.0, speed_y: 0.0, height: 2.6 }
  expect_a_whole_glide(glide, [3ms, 0s, 0s, 0s, 0s, 0s, 0s])
}

test "a brush that drifts in and lands during a pause isn't lost in the next one" {
  pose = spot(4.0, 100.0, 45.0, 45.0)
  var tablet = Tablet()
  tablet.place(Pose { ..pose, x: -11.0, lift: 15.0 })
  tablet.move_to(pose, 30ms)
  tablet.place(Pose { ..pose, force: 0.5 })
  tablet.hold(20ms)
  expect App(tablet).play(pauses: [3ms]).endings() == [:stopped]
}

// A look that doesn't know the brush's speed may be 0.5 mm off. Its error mustn't last, or the
// polls after it would take the correction for a change of speed.
test "a stroke that's found on the move is within 0.15 mm by its third point" (seed: u32) {
  set_time_limit(120s)
  var rng = random.new(seed)
  for _ in 0..10 {
    tablet = Glide { ..any_glide(edit rng, 2.0), height: 0.0 }.tablet()
    [stroke] = App(tablet).play().strokes else panic("not one stroke")
    for point in stroke.points[2..] {
      expect miss(point.position, tip_at(tablet, point.time)) < 0.15
    }
  }
}

// ---- In frames

test "any landing within the limits is one stroke in frames, at the tip" (seed: u32) {
  set_time_limit(120s)
  var rng = random.new(seed)
  for _ in 0..10 {
    for tablet in [any_landing(edit rng).tablet(), any_glide(edit rng, 2.0).tablet()] {
      expect App(tablet).play_in_any_frames(3_000, edit rng).endings_within(0.5) == [:lifted]
    }
  }
}

// ---- From out of range, already pressed

// The brush is out of range for this many readings, and then it's there, pressed.
fn expect_one_stroke_after(readings: Int, pose: Pose, pause: Duration) {
  var tablet = Tablet()
  tablet.hold(readings * 50us)
  tablet.place(Pose { ..pose, force: 0.5 })
  tablet.hold(25ms)
  expect App(tablet).play(pauses: [pause]).endings_within(0.15) == [:stopped]
}

test "a brush that comes back is one stroke, at whichever reading it does" (seed: u32) {
  set_time_limit(120s)
  var rng = random.new(seed)
  for _ in 0..20 {
    pose = any_spot(edit rng)
    for readings in 0..=6 { expect_one_stroke_after(readings, pose, 4_600us) }
  }
}

test "a brush that comes back partway through a search leaves no stray dot" {
  expect_one_stroke_after(4, Pose { x: 100.0, y: 105.0 }, 3ms)
}
