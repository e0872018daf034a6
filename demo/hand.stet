// A simulated hand that writes 永, the character whose five strokes hold all eight basic movements.
import brushscan/simulator { Pose, Tablet }

// Each knot has x and y in hundredths of the character's square, the force in percent, and the
// milliseconds that it takes to get there.
type Knot = (Int, Int, Int, Int)

const yong: List<List<Knot>> = [
  [(43, 7, 0, 0), (49, 10, 45, 80), (55, 16, 85, 100), (54, 18, 50, 80), (51, 19, 0, 30)],
  [
    (27, 33, 0, 0),
    (31, 34, 50, 70),
    (41, 32, 36, 120),
    (49, 30, 45, 100),
    (52, 32, 72, 90),
    (51, 41, 54, 100),
    (51, 62, 50, 200),
    (52, 84, 62, 200),
    (50, 92, 80, 120),
    (45, 89, 42, 40),
    (37, 83, 0, 8),
  ],
  [
    (9, 54, 0, 0),
    (14, 55, 52, 70),
    (25, 52, 34, 120),
    (35, 49, 38, 100),
    (38, 51, 64, 90),
    (33, 61, 52, 100),
    (23, 74, 36, 60),
    (7, 85, 0, 20),
  ],
  [(75, 29, 0, 0), (78, 34, 72, 90), (74, 39, 52, 70), (66, 46, 30, 30), (56, 52, 0, 10)],
  [
    (53, 45, 0, 0),
    (58, 55, 28, 100),
    (67, 67, 52, 150),
    (77, 77, 82, 150),
    (83, 81, 95, 150),
    (90, 82, 48, 60),
    (99, 82, 0, 15),
  ],
]

// Adds the character to the tablet's script. The brush leaves the coils' range between strokes.
pub fn write_yong(edit tablet: Tablet) {
  for i, knots in yong {
    start = pose_along(knots, 1, 0.0)
    tablet.move_to(Pose { ..start, lift: 20.0 }, if i == 0 { 0ms } else { 150ms })
    tablet.move_to(start, 80ms)
    for to in 1..knots.size {
      for step in 1..=10 {
        tablet.move_to(pose_along(knots, to, F64(step) / 10.0), knots[to].3 * 100us)
      }
    }

    // The hand follows through as it rises.
    (near_end, end) =
      (pose_along(knots, knots.size - 1, 0.5), pose_along(knots, knots.size - 1, 1.0))
    away = Pose { ..end, x: 3.0 * end.x - 2.0 * near_end.x, y: 3.0 * end.y - 2.0 * near_end.y }
    tablet.move_to(Pose { ..away, lift: 20.0 }, 60ms)
  }
}

// The pose at a fraction of the way to a knot. The wrist stays near the middle, so the handle leans
// more toward the sides.
fn pose_along(knots: [Knot], to: Int, t: F64) -> Pose {
  (a, b) = (knots[max(to - 2, 0)], knots[to - 1])
  (c, d) = (knots[to], knots[min(to + 1, knots.size - 1)])
  (x, y) = (spline(a.0, b.0, c.0, d.0, t), spline(a.1, b.1, c.1, d.1, t))
  Pose {
    x: 55.0 + 1.65 * x,
    y: 17.0 + 1.65 * y,
    force: spline(a.2, b.2, c.2, d.2, t) / 100.0,
    tilt_x: 10.0 + 0.5 * (50.0 - x),
    tilt_y: 15.0 + 0.4 * (50.0 - y),
  }
}

// The Catmull-Rom curve from b to c.
fn spline(a: Int, b: Int, c: Int, d: Int, t: F64) -> F64 {
  cubic = F64(3 * (b - c) + d - a)
  F64(b) + 0.5 * t * (F64(c - a) + t * (F64(2 * a - 5 * b + 4 * c - d) + t * cubic))
}
