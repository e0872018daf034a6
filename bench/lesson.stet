// The lesson that the package is tuned on: two brushes take turns at some 5,000 strokes.
import random
import brushscan/simulator { Brush, Pose, Tablet }
import /tests/support/classroom { brushes, somewhere }

pub const length = 45m

const pieces_in_a_curve = 24

// The hand moves to the pose, or is out of range if there's none.
pub data Move { pose: Pose?, duration: Duration }

pub fn add_moves(edit tablet: Tablet, moves: [Move]) {
  for move in moves {
    if move.pose is some(pose) {
      tablet.move_to(pose, move.duration)
    } else {
      tablet.take_away()
      tablet.hold(move.duration)
    }
  }
}

// One turn: the brush comes down, hovers, draws, rises, and is put away. It gets from one end of
// the stroke to the other at 0.05 to 2 m/s, so along a deep curve it's several times faster.
pub fn turn(edit rng: random.Rng, number: Size) -> List<Move> {
  brush = brushes[number % 2]
  from = leaning(edit rng, somewhere(edit rng, 280.0), somewhere(edit rng, 200.0), brush)
  (to, bend) = (nearby(edit rng, from, 65.0), nearby(edit rng, from, 40.0))
  (speed, force) = (0.05 * 40.0.pow(rng.float()), (0.1 + 0.9 * rng.float()).powi(2))
  distance = max((from.x - to.x).hypot(from.y - to.y), 20.0)
  travel = (1_000.0 * distance / speed).to_int() else panic("not a number")
  above = nearby(edit rng, from, 10.0)

  var moves: List<Move> = [
    Move { pose: Pose { ..above, lift: 15.0 }, duration: 0s },
    Move { pose: Pose { ..above, lift: 3.0 }, duration: rng.between(20, 80) * 1ms },
    Move { pose: from, duration: rng.between(40, 120) * 1ms },
    Move { pose: Pose { ..from, force }, duration: 3ms },
  ]

  pieces = if rng.chance(0.5) { pieces_in_a_curve } else { 1 }
  for piece in 1..=pieces {
    t = F64(piece) / F64(pieces)
    pose = blend(blend(from, bend, t), blend(bend, to, t), t)
    moves.push(Move { pose: Pose { ..pose, force }, duration: travel / pieces * 1us })
  }

  moves.push(Move { pose: to, duration: 3ms })
  moves.push(Move { pose: Pose { ..to, lift: 15.0 }, duration: rng.between(20, 100) * 1ms })
  moves.push(Move { pose: none, duration: rng.between(20, 150) * 1ms })
  moves
}

fn nearby(edit rng: random.Rng, pose: Pose, reach: F64) -> Pose {
  x = (pose.x + within(edit rng, reach)).clamp(0.0, 280.0)
  y = (pose.y + within(edit rng, reach)).clamp(0.0, 200.0)
  Pose {
    x,
    y,
    tilt_x: (pose.tilt_x + within(edit rng, 15.0)).clamp(-45.0, 45.0),
    tilt_y: (pose.tilt_y + within(edit rng, 15.0)).clamp(-45.0, 45.0),
    brush: pose.brush,
  }
}

fn leaning(edit rng: random.Rng, x: F64, y: F64, brush: Brush) -> Pose {
  Pose { x, y, tilt_x: within(edit rng, 45.0), tilt_y: within(edit rng, 45.0), brush }
}

fn within(edit rng: random.Rng, limit: F64) -> F64 { limit * (2.0 * rng.float() - 1.0) }

fn blend(a: Pose, b: Pose, t: F64) -> Pose {
  Pose {
    x: a.x + (b.x - a.x) * t,
    y: a.y + (b.y - a.y) * t,
    tilt_x: a.tilt_x + (b.tilt_x - a.tilt_x) * t,
    tilt_y: a.tilt_y + (b.tilt_y - a.tilt_y) * t,
    brush: a.brush,
  }
}
