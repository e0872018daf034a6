import brushscan { Tilt }
import system { FakeLog, FakeStdout }
import brushscan/board { Position }

test "the demo writes the five strokes of its character" {
  var stdout = FakeStdout.new(), log = FakeLog.new()
  code = with Console = edit stdout, Log = edit log { main() }
  expect code == 0
  expect stdout.out.utf8_lossy().count("<circle") > 1_000
  expect log.lines[0].starts_with("5 strokes, ")
}

fn point(position: Position, pressure: brushscan.Pressure) -> Point {
  Point { time: 0, brush: 1, position, tilt: Tilt { x: 0, y: 0 }, pressure }
}

test "dabs overlap and swell smoothly, however far apart the points are" (
  places: [Position; 3],
  pressure: brushscan.Pressure,
) {
  dabs = dabs_along([point(places[0], pressure), point(places[1], 1), point(places[2], 1)])
  expect dabs.first() == Dab(places[0].x, places[0].y, pressure)
  expect dabs.last() == Dab(places[2].x, places[2].y, 1)
  for i in 1..dabs.size {
    (a, b) = (dabs[i - 1], dabs[i])
    expect F64(a.x - b.x).hypot(F64(a.y - b.y)) < F64(a.radius + b.radius)
    expect (a.radius - b.radius).abs() <= 2
  }
}
