// A hold-up within the limits keeps a stroke whole, and none draws a spur. tracker.tests shows that
// one counts as a pause, and calibration.tests measures a brush through them.

import random { Rng }
import ../board
import ../brushscan { Ending }
import ../simulator { Pose, Tablet }
import ./support/busy { HoldUp }
import ./support/hands {
  Glide, Heading, any_glide, any_heading, any_landing, any_spot, any_swoop, flick, flicked, pressed,
  still, time_to_sink,
}
import ./support/playing { App, any_pauses }

// An upright brush goes steadily from (100, 100) to this y in 40 ms.
fn line_to(y: F64) -> Tablet {
  var tablet = still(pressed, 0s)
  tablet.move_to(Pose { ..pressed, y }, 40ms)
  tablet
}

// With no pauses, this reading is held up. A second delay comes eight readings later. Expects every
// point to be within 1 mm of the tip.
fn endings_if_held_up(
  glide: Glide,
  reading: Int,
  delay: Duration,
  second: Duration = 0s,
) -> List<Ending> {
  first = HoldUp { time: reading * 50us, delay }
  hold_ups: List<HoldUp> = [first, HoldUp { time: first.time + delay + 400us, delay: second }]
  App(glide.tablet(), hold_ups: hold_ups).play().endings_within(1.0)
}

// ---- Within the limits

test "a brief hold-up doesn't cut a stroke in two, whichever reading it comes before" {
  (y, delay, pause) = each(
    (112.0, 500us, 0ms),
    (180.0, 60us, 0ms),
    (180.0, 1ms, 0ms),
    (180.0, 2_500us, 0ms),
    (112.0, 1_500us, 1ms),
  )

  for later in 0..=80 {
    app = App(line_to(y), hold_ups: [HoldUp { time: 20ms + later * 50us, delay }])
    expect app.play(pauses: [pause]).endings_within(0.5) == [:stopped]
  }
}

// Holds up some or all of the polls that follow the brush, each before any one of its readings. A
// hold-up and the pause before it come to at most 2.5 ms.
fn endings_when_busy(take tablet: Tablet, pauses: [Duration], edit rng: Rng) -> List<Ending> {
  var app = App(tablet), polls = 0, pause = 0s
  chance = [0.05, 0.3, 1.0][rng.below(3)]
  while app.tablet().is_playing() {
    app.busy.hold_ups.clear()
    if app.driver.is_following() and pause < 2_500us and rng.chance(chance) {
      delay = min(rng.below([20, 250, 5_000][rng.below(3)]) * 1us, 2_500us - pause)
      app.busy.hold_up_soon(HoldUp { time: rng.below(8) * 50us, delay })
    }

    _ = app.poll()
    polls += 1
    pause = pauses[polls % pauses.size]
    app.tablet().stall(pause)
  }

  app.finish().endings_within(0.5)
}

test "any landing is one stroke, at the tip, through hold-ups within the limits" (seed: u32) {
  set_time_limit(120s)
  var rng = random.new(seed)
  for _ in 0..10 {
    for tablet in [any_landing(edit rng).tablet(), any_glide(edit rng, 2.0).tablet()] {
      expect endings_when_busy(tablet, any_pauses(edit rng), edit rng) == [:lifted]
    }
  }
}

test "any flick is one stroke, at the tip, through hold-ups within the limits" (seed: u32) {
  set_time_limit(120s)
  var rng = random.new(seed)
  for _ in 0..10 {
    (swoop, pauses) = (any_swoop(edit rng), any_pauses(edit rng, 4_600))
    expect endings_when_busy(swoop.tablet(), pauses, edit rng) is [:lifted | :lost]

    var tablet = Tablet(swoop.seed)
    from = Pose { ..swoop.spot, force: 0.5 }
    tablet.place(from)
    tablet.hold(10ms)
    flick(edit tablet, from, swoop.heading, 50ms)
    expect endings_when_busy(tablet, pauses, edit rng) == [:stopped]
  }
}

// ---- Beyond the limits

test "a brush is lost in a hold-up of 6 ms" {
  app = App(line_to(112.0), hold_ups: [HoldUp { time: 20ms, delay: 6ms }])
  expect app.play().endings_within(1.0) == [:lost, :stopped]
}

test "a poll that's held up for 3 ms leaves no spur" {
  glide = Glide { spot: Pose { x: 100.0, y: 100.0 }, speed_x: 0.3, speed_y: 0.0 }
  expect endings_if_held_up(glide, each(60..64), 3ms) == [:lifted]
}

test "no point is off the tip, wherever a poll is held up and for however long" (seed: u32) {
  set_time_limit(120s)
  var rng = random.new(seed)
  for _ in 0..20 {
    glide = any_glide(edit rng, [0.05, 0.3, 2.0][rng.below(3)])
    delay = rng.below([100, 1_000, 6_000][rng.below(3)]) * 1us

    // The readings are from just before the brush lands, until after its first refit.
    landing = time_to_sink(glide.height).micros() / board.reading_time
    reading = max(landing - 10, 0) + rng.below(130)
    second = rng.below([100, 1_000, 6_000][rng.below(3)]) * 1us
    expect endings_if_held_up(glide, reading, delay).last() == :lifted
    expect endings_if_held_up(glide, reading, delay, second).last() == :lifted
  }
}

// A still brush sets off at 2 m/s, at this time. Expects every point to be within 1 mm of the tip.
fn expect_no_spur(at: Pose, heading: Heading, start: Duration, take hold_ups: List<HoldUp>) {
  from = Pose { ..at, force: 0.5 }
  var tablet = still(from, start)
  tablet.move_to(flicked(from, heading, 1.0), 20ms)
  expect App(tablet, hold_ups: hold_ups).play().endings_within(1.0).last() == :stopped
}

test "a brush that sets off while a second look is held up leaves no spur" {
  (first, second) =
    (HoldUp { time: 10_100us, delay: 100us }, HoldUp { time: 10_450us, delay: 700us })
  expect_no_spur(Pose { x: 102.0, y: 100.0 }, 0, 10_350us, [first, second])
}

test "no point is off the tip, whenever a brush sets off among hold-ups" (seed: u32) {
  set_time_limit(120s)
  var rng = random.new(seed)
  for _ in 0..30 {
    // Half of these are in the search. The second comes in the look after the first's.
    time = (if rng.chance(0.5) { rng.below(30) } else { rng.between(50, 120) }) * 50us
    first = HoldUp { time, delay: 20us }
    second = HoldUp { time: time + rng.between(4, 12) * 50us, delay: rng.below(1_100) * 1us }
    from = any_spot(edit rng)
    start = second.time + rng.between(-200, 400) * 1us
    expect_no_spur(from, any_heading(edit rng, from), start, [first, second])
  }
}

// ---- Readings that can't be taken again

test "a stroke outlasts a second delay of up to 0.1 ms, in which the brush moves up to 0.1 mm" {
  (speed, delay, is_harmless) =
    each((0.0, 100us, true), (0.0, 101us, false), (2.0, 35us, true), (2.0, 55us, false))

  glide = Glide { spot: Pose { x: 100.0, y: 100.0 }, speed_x: 0.0, speed_y: speed }
  for reading in 50..120 {
    expect (endings_if_held_up(glide, reading, 500us, delay) == [:lifted]) == is_harmless
  }
}

test "a poll with no time to look again outlasts such a delay too" {
  (y, is_harmless) = each((112.0, true), (180.0, false))
  for later in 0..8 {
    var app = App(line_to(y))
    for _ in 0..2 {
      _ = app.poll()
      app.tablet().stall(4_500us)
    }

    app.busy.hold_up_soon(HoldUp { time: later * 50us, delay: 70us })
    expect (app.poll() is :draw(_)) == is_harmless
  }
}

test "a provider that's always a little slow takes more readings, and a slower one finds no brush" {
  (delay, y, is_found) =
    each((1us, 180.0, true), (6us, 136.0, true), (6us, 148.0, false), (7us, 100.0, false))

  var app = App(line_to(y), hold_ups: List.filled(700, HoldUp { time: 0s, delay }))
  _ = app.poll()
  for _ in 0..10 {
    before = app.tablet().reading_count
    event = app.poll()
    if is_found {
      expect event is :draw(_) and app.tablet().reading_count - before is 12 | 16
    } else {
      expect event == :no_brush
    }
  }
}
