import random { Rng }
import ./board { Position }
import ./brushscan { Calibration, Driver }
import ./simulator { Pose, Tablet }
import ./tests/support/hands { pressed, still }
import ./tests/support/playing { App, Frames }
import ./tests/support/strokes { is_near }
import ./tracker { Sighting, Tilt }

// Expects the kept events to be the polled ones, less only some that may go. The earlier point is
// the last one that the app had before these.
fn expect_a_thinning(take earlier: Point?, polled: [Event], kept: [Event]) {
  // Equal events can follow each other, and the last of those is the one that's kept.
  var next = 0
  for i, event in polled {
    if has_no_ink(event) and polled.get(i + 1) is some(after) and has_no_ink(after) { continue }
    expect next < kept.size
    if event == kept[next] {
      earlier = if event is :begin(point) | :draw(point) { point } else { none }
      next += 1
    } else {
      expect earlier is some(from)
        and event is :draw(point)
        and kept[next] is :draw(to)
        and is_near_blend(from, point, to)
    }
  }

  expect next == kept.size
}

fn has_no_ink(event: Event) -> Bool { event is not :begin(_) | :draw(_) | :end(_) }

fn is_near_blend(from: Point, point: Point, to: Point) -> Bool {
  share = F64(point.time - from.time) / F64(to.time - from.time)
  limits = [100.0, 100.0, 2.0, 2.0, 20.0 + 0.02 * F64(point.pressure)]
  for i, limit in limits {
    blend = numbers(from)[i] * (1.0 - share) + numbers(to)[i] * share
    if (numbers(point)[i] - blend).abs() > limit + 1e-9 { return false }
  }

  true
}

fn numbers(point: Point) -> [F64; 5] {
  Point { position, tilt, pressure, .. } = point
  [F64(position.x), F64(position.y), F64(tilt.x), F64(tilt.y), F64(pressure)]
}

// ---- Made-up events

// How far a point is from an upright brush at (100, 100) with a pressure of 5,000.
data Offset { x: Int = 0, y: Int = 0, tilt_x: Int = 0, tilt_y: Int = 0, pressure: Int = 0 }

fn point_at(time: Microseconds, offset: Offset = Offset {}) -> Point {
  Point {
    time,
    brush: 1,
    position: Position { x: 100_000 + offset.x, y: 100_000 + offset.y },
    tilt: Tilt { x: offset.tilt_x, y: offset.tilt_y },
    pressure: 5_000 + offset.pressure,
  }
}

fn thinned(last_point: Point?, events: [Event]) -> List<Event> {
  var thinner = Thinner(is_on: true, last_point)
  for event in events { thinner.add(event) }
  kept = thinner.finish()
  expect_a_thinning(last_point, events, kept)
  kept
}

test "a point goes if it's just within a tolerance, and stays if it's just past it" {
  (within, past) = each(
    (Offset { x: 100 }, Offset { x: 101 }),
    (Offset { y: -100 }, Offset { y: -101 }),
    (Offset { tilt_x: -2 }, Offset { tilt_x: -3 }),
    (Offset { tilt_y: 2 }, Offset { tilt_y: 3 }),
    (Offset { pressure: 122 }, Offset { pressure: 123 }),
    (Offset { pressure: -117 }, Offset { pressure: -118 }),
  )

  last = Event.draw(point_at(1_000))
  expect thinned(point_at(0), [:draw(point_at(200, within)), last]) == [last]
  expect thinned(point_at(0), [:draw(point_at(200, past)), last]).size == 2
}

test "a point on the line stays if the brush wasn't there at that time" {
  (halfway, last) = (Offset { x: 1_000 }, Event.draw(point_at(1_000, Offset { x: 2_000 })))
  expect thinned(point_at(0), [:draw(point_at(500, halfway)), last]) == [last]
  expect thinned(point_at(0), [:draw(point_at(200, halfway)), last]).size == 2
}

test "a stroke keeps its first point, its last and its end, and a run with no ink keeps its last" {
  Point { position, tilt, .. } = point_at(0)
  seen = Sighting { time: 0, brush: 1, position, clearance: 0, tilt, phase: 600 }
  (first, last) = (Event.begin(point_at(200)), Event.draw(point_at(600)))
  before: List<Event> = [:no_brush, :uncalibrated(seen), :hover(seen)]
  stroke: List<Event> = [first, :draw(point_at(400)), last, :end(:lifted)]
  expect thinned(none, before + stroke + before.reversed())
    == [:hover(seen), first, last, :end(:lifted), :no_brush]
}

type Nudge = Int where -3 <= it <= 3

// Small steps add up, so a line has to stay close to all that it replaced, and not just the last.
test "every point that's left out of a wandering stroke is close" (nudges: [[Nudge; 5]; 40]) {
  var offset = Offset {}, events = List<Event>()
  for i, [x, y, tilt_x, tilt_y, pressure] in nudges {
    offset.x += 25 * x
    offset.y += 25 * y
    offset.tilt_x += tilt_x / 2
    offset.tilt_y += tilt_y / 2
    offset.pressure += 25 * pressure
    events.push(:draw(point_at(200 * (i + 1), offset)))
  }

  _ = thinned(point_at(0), events)
}

// ---- A driver's frames

// The brush draws three short lines far apart, and vanishes from each while it's pressed.
fn any_three_lines(edit rng: Rng) -> Tablet {
  var tablet = Tablet(rng.below(1_000))
  for x in [50.0, 100.0, 150.0] {
    tablet.place(Pose { x, y: 90.0, lift: 3.0 })
    tablet.move_to(Pose { ..pressed, x }, rng.below(2) * 15ms)
    tablet.move_to(Pose { x: x + 5.0, y: 104.0, force: rng.float(), tilt_x: 20.0 }, 20ms)
    tablet.take_away()
    tablet.hold(rng.between(500, 4_000) * 1us)
  }

  tablet
}

// Two apps make the same calls, and only the first one's frames are thinned.
test "thinning only leaves out what may go, however the calls are mixed" (seed: u32) {
  set_time_limit(120s)
  var rng = random.new(seed)
  tablet = any_three_lines(edit rng)
  var app = App(tablet), twin = App(tablet)
  while app.tablet().is_playing() {
    match rng.below(8) {
      0 => expect app.poll() == twin.poll()
      1 => expect app.stop() == twin.stop()
      2 => {
        full = rng.between(700, 4_000)
        calibration = Calibration { brush: 1, rest: 600, threshold: 615, full }
        app.driver.calibrate(calibration)
        twin.driver.calibrate(calibration)
      }
      else => {
        (deadline, rests) = (app.tablet().time + rng.between(-2_000, 20_000), rng.chance(0.7))
        earlier = app.driver.last_point()
        kept = app.frame(deadline, rests: rests)
        expect_a_thinning(earlier, twin.frame(deadline, thins: false, rests: rests), kept)
      }
    }

    expect app.tablet().time == twin.tablet().time
    expect app.tablet().reading_count == twin.tablet().reading_count
  }

  // A stroke that was over 6 mm wide would have joined two of the lines.
  for stroke in app.finish().strokes {
    first = stroke.points[0]
    expect stroke.points.all(point => (point.position.x - first.position.x).abs() < 6_000)
  }
}

test "a frame with no ink gives one event" {
  frames = Frames { rests: each(true, false) }
  hovering = still(Pose { x: 100.0, y: 100.0, lift: 3.0 }, 1s)
  expect App(still(none, 1s)).play(frames).calls.all(events => events == [:no_brush])
  expect App(hovering).play(frames).calls.all(events => events is [:hover(_)])
  expect App(hovering, Driver()).play(frames).calls.all(events => events is [:uncalibrated(_)])
}

test "a still brush gives about one point a frame, and the ink never lags" {
  var app = App(still(Pose { ..pressed, force: each(0.5, 0.01) }, 1s))
  while app.tablet().is_playing() {
    events = app.next_frame()
    expect events.last() is some(:draw(point)) and 0 <= app.tablet().time - point.time <= 1_000
  }

  played = app.finish()
  expect played.endings() == [:stopped] and played.strokes[0].points.size <= 70
  expect played.readings() <= 8_000
}

test "a frame of a minute gives just the two ends of a still brush's line" {
  var app = App(still(pressed, 60s))
  expect app.frame(60_000_000) is [:begin(_), :draw(_)]
  expect app.tablet().time >= 60_000_000
}

test "thinning keeps a corner" {
  var tablet = still(pressed, 0s)
  tablet.move_to(Pose { ..pressed, x: 130.0 }, 100ms)
  tablet.move_to(Pose { ..pressed, x: 130.0, y: 130.0 }, 100ms)
  (played, twin) = (App(tablet).play(Frames {}), App(tablet).play(Frames { thins: false }))
  [thinned] = played.strokes else panic("not one stroke")
  [whole] = twin.strokes else panic("not one stroke")
  expect thinned.points.size <= 25
    and thinned.points.any(point => is_near(point.position, 130.0, 100.0))
  expect whole.points.size > 130 and thinned.points.all(point => whole.points.has(point))
  expect played.readings() == twin.readings()
}

test "thinning keeps a brief press" {
  light = Pose { ..pressed, force: 0.2 }
  var tablet = still(light, 20ms)
  tablet.move_to(Pose { ..pressed, force: 0.6 }, 4ms)
  tablet.move_to(light, 4ms)
  tablet.hold(20ms)
  [stroke] = App(tablet).play(Frames {}).strokes else panic("not one stroke")
  expect stroke.points.size <= 15 and stroke.points.any(point => point.pressure > 5_000)
}
