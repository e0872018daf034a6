// Gathers events into strokes, and compares them with the real tip. Lengths are in millimeters.

import /board { Position }
import /brushscan { Ending, Event, Point }
import /simulator { Pose, Tablet }

pub data Stroke { points: List<Point>, ending: Ending }

// Gathers the strokes, and expects each to begin once and end once.
pub fn strokes_in(events: [Event]) -> List<Stroke> {
  var strokes = List<Stroke>(), points = List<Point>()
  for event in events {
    expect points.is_empty() != (event is :draw(_) | :end(_))
    match event {
      :begin(point) | :draw(point) => points.push(point)
      :end(ending) => strokes.push(Stroke { points: replace(edit points, []), ending })
      :no_brush | :hover(_) | :uncalibrated(_) => {}
    }
  }

  expect points.is_empty()
  strokes
}

// Where the brush really was.
pub fn tip_at(tablet: Tablet, time: board.Microseconds) -> Pose {
  tablet.pose_at(time) else panic("no brush was there at {time}")
}

// How far a position is from a tip.
pub fn miss(position: Position, tip: Pose) -> F64 {
  (F64(position.x) / 1000.0 - tip.x).hypot(F64(position.y) / 1000.0 - tip.y)
}

pub fn is_near(position: Position, x: F64, y: F64) -> Bool { miss(position, Pose { x, y }) <= 0.5 }

// A script that has been played. There's a list of events for each poll or frame.
pub data Played { tablet: Tablet, calls: List<List<Event>>, strokes: List<Stroke> }

pub fn Played.events(self) -> List<Event> { @calls.flat_map(events => events) }

pub fn Played.readings(self) -> Int { @tablet.reading_count }

pub fn Played.endings(self) -> List<Ending> { @strokes.map(stroke => stroke.ending) }

// Expects every point to be within this distance of the tip, and returns how the strokes ended.
pub fn Played.endings_within(self, limit: F64) -> List<Ending> {
  for stroke in @strokes {
    for point in stroke.points {
      expect miss(point.position, tip_at(@tablet, point.time)) < limit
    }
  }

  @endings()
}
