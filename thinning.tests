import ./board { Position }
import ./tracker { Sighting, Tilt }

// Expects the kept events to be the polled ones, less only some that may go. The earlier point is
// the last one that the app had before these.
pub fn expect_a_thinning(take earlier: Point?, polled: [Event], kept: [Event]) {
  // Equal events can follow each other, and the last of those is the one that's kept.
  var next = 0
  for i, event in polled {
    if has_no_ink(event) and polled.get(i + 1) is some(after) and has_no_ink(after) { continue }
    expect next < kept.size
    if event == kept[next] {
      earlier = if event is :begin(point) | :draw(point) { point } else { none }
      next += 1
    } else {
      expect earlier is some(from)
        and event is :draw(point)
        and kept[next] is :draw(to)
        and is_near_blend(from, point, to)
    }
  }

  expect next == kept.size
}

fn has_no_ink(event: Event) -> Bool { event is not :begin(_) | :draw(_) | :end(_) }

fn is_near_blend(from: Point, point: Point, to: Point) -> Bool {
  share = F64(point.time - from.time) / F64(to.time - from.time)
  limits = [100.0, 100.0, 2.0, 2.0, 20.0 + 0.02 * F64(point.pressure)]
  for i, limit in limits {
    blend = numbers(from)[i] * (1.0 - share) + numbers(to)[i] * share
    if (numbers(point)[i] - blend).abs() > limit + 1e-9 { return false }
  }

  true
}

fn numbers(point: Point) -> [F64; 5] {
  Point { position, tilt, pressure, .. } = point
  [F64(position.x), F64(position.y), F64(tilt.x), F64(tilt.y), F64(pressure)]
}

// How far a point is from an upright brush at (100, 100) with a pressure of 5,000.
data Offset { x: Int = 0, y: Int = 0, tilt_x: Int = 0, tilt_y: Int = 0, pressure: Int = 0 }

fn point_at(time: Microseconds, offset: Offset = Offset {}) -> Point {
  Point {
    time,
    brush: 1,
    position: Position { x: 100_000 + offset.x, y: 100_000 + offset.y },
    tilt: Tilt { x: offset.tilt_x, y: offset.tilt_y },
    pressure: 5_000 + offset.pressure,
  }
}

fn thinned(last_point: Point?, events: [Event]) -> List<Event> {
  var thinner = Thinner(is_on: true, last_point)
  for event in events { thinner.add(event) }
  kept = thinner.finish()
  expect_a_thinning(last_point, events, kept)
  kept
}

test "a point goes if it's just within a tolerance, and stays if it's just past it" {
  (within, past) = each(
    (Offset { x: 100 }, Offset { x: 101 }),
    (Offset { y: -100 }, Offset { y: -101 }),
    (Offset { tilt_x: -2 }, Offset { tilt_x: -3 }),
    (Offset { tilt_y: 2 }, Offset { tilt_y: 3 }),
    (Offset { pressure: 122 }, Offset { pressure: 123 }),
    (Offset { pressure: -117 }, Offset { pressure: -118 }),
  )

  last = Event.draw(point_at(1_000))
  expect thinned(point_at(0), [:draw(point_at(200, within)), last]) == [last]
  expect thinned(point_at(0), [:draw(point_at(200, past)), last]).size == 2
}

test "a point on the line stays if the brush wasn't there at that time" {
  (halfway, last) = (Offset { x: 1_000 }, Event.draw(point_at(1_000, Offset { x: 2_000 })))
  expect thinned(point_at(0), [:draw(point_at(500, halfway)), last]) == [last]
  expect thinned(point_at(0), [:draw(point_at(200, halfway)), last]).size == 2
}

test "a stroke keeps its first point, its last and its end, and a run with no ink keeps its last" {
  Point { position, tilt, .. } = point_at(0)
  seen = Sighting { time: 0, brush: 1, position, clearance: 0, tilt, phase: 600 }
  (first, last) = (Event.begin(point_at(200)), Event.draw(point_at(600)))
  before: List<Event> = [:no_brush, :uncalibrated(seen), :hover(seen)]
  stroke: List<Event> = [first, :draw(point_at(400)), last, :end(:lifted)]
  expect thinned(none, before + stroke + before.reversed())
    == [:hover(seen), first, last, :end(:lifted), :no_brush]
}

type Nudge = Int where -3 <= it <= 3

// Small steps add up, so a line has to stay close to all that it replaced, and not just the last.
test "every point that's left out of a wandering stroke is close" (nudges: [[Nudge; 5]; 40]) {
  var offset = Offset {}, events = List<Event>()
  for i, [x, y, tilt_x, tilt_y, pressure] in nudges {
    offset.x += 25 * x
    offset.y += 25 * y
    offset.tilt_x += tilt_x / 2
    offset.tilt_y += tilt_y / 2
    offset.pressure += 25 * pressure
    events.push(:draw(point_at(200 * (i + 1), offset)))
  }

  _ = thinned(point_at(0), events)
}
