import random { Rng }
import ../board { Coils, Microseconds, Timer }
import ../brushscan { Calibration, Driver, Ending, Event }
import ../demo/hand
import ../simulator { Brush, Pose, Tablet }
import ./support/hands { pressed, still }
import ./support/playing { App, Frames, usual_driver }
import ./support/strokes { is_near, strokes_in }
import ../thinning { expect_a_thinning }

test "with thinning and resting off, a frame polls until a poll ends at or after its deadline" {
  tablet = still(each(none, some(pressed)), 1s)
  var app = App(tablet), twin = App(tablet), polled = List<Event>()
  deadline = each(1, 299, 300, 301, 16_000)
  while twin.tablet().time < deadline { polled.push(twin.poll()) }
  expect app.frame(deadline, thins: false, rests: false) == polled
  expect app.tablet().time == twin.tablet().time
}

test "a frame whose deadline has come reads nothing, and leaves the stroke open" {
  var app = App(still(pressed, 1s))
  _ = app.frame(16_000)
  (time, last_point) = (app.tablet().time, app.driver.last_point())
  expect app.frame(each(Int.min_value(), 0, time - 1, time)).is_empty()
  expect app.tablet().time == time and app.driver.last_point() == last_point
  expect app.frame(time + 1) is [:draw(_)]
}

// From this time on, each microsecond moves the clock by the rate.
type BadClock { tablet: Tablet, from: Microseconds, rate: Int }

BadClock is Coils {
  fn now(self) -> Microseconds {
    min(@tablet.time, @from) + @rate * max(@tablet.time - @from, 0)
  }

  fn listen(edit self, coil: board.Coil) -> board.Reading {
    with Coils = edit @tablet { Coils.listen(coil) }
  }
}

BadClock is Timer {
  fn wait(edit self, duration: Microseconds) { @tablet.stall(duration * 1us) }
}

test "a frame returns as soon as the clock stops or runs backward, however far its deadline" {
  var coils = BadClock { tablet: still(pressed, 1s), from: 10_000, rate: each(0, -1) }
  var driver = usual_driver()
  (deadline, rests) = (each(16_000, Int.max_value()), each(false, true))
  var events = with Coils, Timer = edit coils {
    if rests { driver.frame(deadline) } else { driver.frame_without_rests(deadline) }
  }

  // The fault may lose the brush, so there may be one more rest and one search.
  expect 10_000 < coils.tablet.time < if rests { 17_000 } else { 11_000 }
  if driver.stop() is some(end) { events.push(end) }
  expect strokes_in(events).size == 1
}

test "a frame returns at the end of time" {
  var app = App(Tablet())
  app.tablet().stall(30_000_000h)
  expect app.frame(board.end_of_time + 16_000) == [:no_brush]
}

test "an empty tablet takes 2,500 readings a second, or 20,000 without rests" {
  expect App(still(none, 1s)).play(Frames {}).readings() <= 2_500
  expect App(still(none, 1s)).play(Frames { rests: false }).readings() >= 20_000
}

test "a still brush takes 8,000 readings a second" {
  tablet = still(each(pressed, Pose { x: 100.0, y: 100.0, lift: 3.0 }), 1s)
  expect App(tablet).play(Frames {}).readings() <= 8_000
}

test "rests are short, end by the deadline, and have a poll on each side" (length: u16) {
  (pose, longest) = each((none, 3_000), (some(pressed), 1_000))
  var app = App(still(pose, 1s))
  events = app.frame(length, thins: false)
  expect app.busy.rests.size == max(events.size - 1, 0) and app.tablet().time >= length

  var readings = 0
  for rest in app.busy.rests {
    expect rest.duration <= longest and rest.began + rest.duration <= length
    expect readings < rest.readings < app.tablet().reading_count
    readings = rest.readings
  }
}

// The brush draws three short lines far apart, and vanishes from each while it's pressed.
fn any_three_lines(edit rng: Rng) -> Tablet {
  var tablet = Tablet(rng.below(1_000))
  for x in [50.0, 100.0, 150.0] {
    tablet.place(Pose { x, y: 90.0, lift: 3.0 })
    tablet.move_to(Pose { ..pressed, x }, rng.below(2) * 15ms)
    tablet.move_to(Pose { x: x + 5.0, y: 104.0, force: rng.float(), tilt_x: 20.0 }, 20ms)
    tablet.take_away()
    tablet.hold(rng.between(500, 4_000) * 1us)
  }

  tablet
}

// Two apps make the same calls, and only the first one's frames are thinned.
test "thinning only leaves out what may go, however the calls are mixed" (seed: u32) {
  set_time_limit(120s)
  var rng = random.new(seed)
  tablet = any_three_lines(edit rng)
  var app = App(tablet), twin = App(tablet)
  while app.tablet().is_playing() {
    match rng.below(8) {
      0 => expect app.poll() == twin.poll()
      1 => expect app.stop() == twin.stop()
      2 => {
        full = rng.between(700, 4_000)
        calibration = Calibration { brush: 1, rest: 600, threshold: 615, full }
        app.driver.calibrate(calibration)
        twin.driver.calibrate(calibration)
      }
      else => {
        (deadline, rests) = (app.tablet().time + rng.between(-2_000, 20_000), rng.chance(0.7))
        earlier = app.driver.last_point()
        kept = app.frame(deadline, rests: rests)
        expect_a_thinning(earlier, twin.frame(deadline, thins: false, rests: rests), kept)
      }
    }

    expect app.tablet().time == twin.tablet().time
    expect app.tablet().reading_count == twin.tablet().reading_count
  }

  // A stroke that was over 6 mm wide would have joined two of the lines.
  for stroke in app.finish().strokes {
    first = stroke.points[0]
    expect stroke.points.all(point => (point.position.x - first.position.x).abs() < 6_000)
  }
}

test "a frame with no ink gives one event" {
  frames = Frames { rests: each(true, false) }
  hovering = still(Pose { x: 100.0, y: 100.0, lift: 3.0 }, 1s)
  expect App(still(none, 1s)).play(frames).calls.all(events => events == [:no_brush])
  expect App(hovering).play(frames).calls.all(events => events is [:hover(_)])
  expect App(hovering, Driver()).play(frames).calls.all(events => events is [:uncalibrated(_)])
}

test "a still brush gives about one point a frame, and the ink never lags" {
  var app = App(still(Pose { ..pressed, force: each(0.5, 0.01) }, 1s))
  while app.tablet().is_playing() {
    events = app.next_frame()
    expect events.last() is some(:draw(point)) and 0 <= app.tablet().time - point.time <= 1_000
  }

  played = app.finish()
  expect played.endings() == [:stopped] and played.strokes[0].points.size <= 70
  expect played.readings() <= 8_000
}

test "a frame of a minute gives just the two ends of a still brush's line" {
  var app = App(still(pressed, 60s))
  expect app.frame(60_000_000) is [:begin(_), :draw(_)]
  expect app.tablet().time >= 60_000_000
}

test "thinning keeps a corner" {
  var tablet = still(pressed, 0s)
  tablet.move_to(Pose { ..pressed, x: 130.0 }, 100ms)
  tablet.move_to(Pose { ..pressed, x: 130.0, y: 130.0 }, 100ms)
  (played, twin) = (App(tablet).play(Frames {}), App(tablet).play(Frames { thins: false }))
  [thinned] = played.strokes else panic("not one stroke")
  [whole] = twin.strokes else panic("not one stroke")
  expect thinned.points.size <= 25
    and thinned.points.any(point => is_near(point.position, 130.0, 100.0))
  expect whole.points.size > 130 and thinned.points.all(point => whole.points.has(point))
  expect played.readings() == twin.readings()
}

test "thinning keeps a brief press" {
  light = Pose { ..pressed, force: 0.2 }
  var tablet = still(light, 20ms)
  tablet.move_to(Pose { ..pressed, force: 0.6 }, 4ms)
  tablet.move_to(light, 4ms)
  tablet.hold(20ms)
  [stroke] = App(tablet).play(Frames {}).strokes else panic("not one stroke")
  expect stroke.points.size <= 15 and stroke.points.any(point => point.pressure > 5_000)
}

test "the demo's character takes few points and few readings" {
  var tablet = Tablet()
  hand.write_yong(edit tablet)
  played = App(tablet).play(Frames {})
  expect played.endings() == List.filled(5, Ending.lifted)
  expect played.strokes.sum(stroke => stroke.points.size) <= 400
  expect played.readings() <= 35_000
}

// The usual counts are those of a driver that rests even while a brush lands.
test "watching for a landing takes at most 5% more readings" {
  var yong = Tablet()
  hand.write_yong(edit yong)
  (script, usual) = each(
    (still(none, 1s), 2_232),
    (still(pressed, 1s), 6_832),
    (still(Pose { x: 100.0, y: 100.0, lift: 0.9, brush: Brush { loudness: 4_500.0 } }, 1s), 6_832),
    (yong, 27_043),
  )

  expect App(script).play(Frames {}).readings() * 100 <= usual * 105
}

test "with thinning and resting off, the demo's character is exactly that of single polls" {
  var tablet = Tablet()
  hand.write_yong(edit tablet)
  var twin = App(tablet)
  played = App(tablet).play(Frames { thins: false, rests: false })
  for event in played.events() { expect event == twin.poll() }
  expect played.readings() == twin.tablet().reading_count
}
