// What the benchmark's lesson and the drill in test/ have in common. Each has its own strokes.

import random
import /simulator { Brush }

// The loudest and the faintest that the board is made for.
pub const brushes = [
  Brush { id: 1, loudness: 7_500.0 },
  Brush { id: 2, resting_phase: 1_400.0, pressed_phase: 3_900.0, loudness: 4_500.0 },
]

// A place along a side of this size. One in eight is at an end, so a quarter of the poses that are
// made from two of them are on an edge.
pub fn somewhere(edit rng: random.Rng, size: F64) -> F64 {
  if rng.chance(0.125) { size * F64(rng.below(2)) } else { size * rng.float() }
}
