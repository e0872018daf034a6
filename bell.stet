// Interpolation between coils. Across one bank, a brush's signal follows the curve
//
//     scale * (height - slope * d) / (d² + height²)
//
// where d is the distance from the resonator. Four readings give all of its unknowns. Its height
// and slope change slowly, so in between, two readings are enough to slide it along.
//
// Nothing needs the readings to lie on both sides of the brush, so this works up to the edges.
//
// Each number here is a pair, so the curves of both banks are worked out at once.

import ./pair { Mask, Pair, both }

// A reading, and where along the bank it was taken. Lengths are in micrometers.
pub data Sample { place: Pair, signal: Pair }

// The center and the height are the resonator's. The slope is the tangent of the brush's tilt.
// The lean and the offset follow from those, and are kept because sliding doesn't change them.
pub data Bell { center: Pair, height: Pair, slope: Pair, scale: Pair, lean: Pair, offset: Pair }

pub inline fn Bell.new(center: Pair, height: Pair, slope: Pair, scale: Pair) -> Bell {
  lean = 1.0 + (1.0 + slope * slope).sqrt()
  Bell { center, height, slope, scale, lean, offset: height * slope / lean }
}

// Where the signal is strongest. Noise can trade the center against the slope, but hardly moves
// this, so it's the place to follow.
pub inline fn Bell.peak(self) -> Pair { @center - @offset }

pub inline fn Bell.peak_signal(self) -> Pair { @scale * @lean / (2.0 * @height) }

pub inline fn Bell.signal_at(self, place: Pair) -> Pair {
  @scale * @top(place - @center) / @bottom(place - @center)
}

// The same brush's bell, once it has sunk this far, or risen if the drop is negative. The scale
// falls with the square of the height.
pub inline fn Bell.lowered(self, drop: Pair) -> Bell {
  height = @height - drop
  Bell(@center, height, @slope, @scale * (@height * @height) / (height * height))
}

// How far the peak moves if the brush sinks straight down. It moves toward the handle.
pub inline fn Bell.shift_of(self, drop: F64) -> Pair { drop * @slope / @lean }

// Returns the bell through four samples, of which a and b should be the strongest. If they aren't
// from a bell, the result is nonsense, and may not be finite.
pub inline fn fit(a: Sample, b: Sample, c: Sample, d: Sample) -> Bell {
  // Measure u from a, and write the denominator as u² + p u + q. The signal times that is a
  // straight line. So c and d are on the line through a and b, which gives two linear equations in
  // p and q.
  span = b.place - a.place
  first = off_the_line(a, b, c)
  second = off_the_line(a, b, d)
  inverse = both(1.0) / (first.p * second.q - second.p * first.q)
  p = (second.constant * first.q - first.constant * second.q) * inverse
  q = (second.p * first.constant - first.p * second.constant) * inverse

  center = -0.5 * p
  height = (q - center * center).sqrt()
  gradient = (b.signal * (span * span + p * span + q) - a.signal * q) / span
  scale = (a.signal * q + gradient * center) / height
  Bell(a.place + center, height, -gradient / scale, scale)
}

// The coefficients of an expression that's linear in p and q.
data Linear { constant: Pair, p: Pair, q: Pair }

inline fn off_the_line(a: Sample, b: Sample, other: Sample) -> Linear {
  (span, u) = (b.place - a.place, other.place - a.place)
  along = u / span
  Linear {
    constant: u * (other.signal * u - b.signal * span),
    p: u * (other.signal - b.signal),
    q: other.signal - (1.0 - along) * a.signal - along * b.signal,
  }
}

// What sliding a bell learns of its scale: how far each sample is from the center, and their sum.
pub data Weighing { to_a: Pair, to_b: Pair, total: Pair }

// Moves the bell so that, once it's rescaled, it passes through both samples. The search starts
// from a center that should be within half a coil of the answer.
pub inline fn Bell.slide_to(edit self, start: Pair, a: Sample, b: Sample) -> Weighing {
  @center = @nearer(@nearer(start, a, b), a, b)
  Weighing { to_a: a.place - @center, to_b: b.place - @center, total: a.signal + b.signal }
}

pub inline fn Bell.rescale(edit self, weighing: Weighing) {
  Weighing { to_a, to_b, total } = weighing
  @scale = total / (@top(to_a) / @bottom(to_a) + @top(to_b) / @bottom(to_b))
}

// Whether rescaling would give a scale between two positive ones, give or take its rounding. This
// takes no division.
pub inline fn Bell.weighs_between(self, weighing: Weighing, low: Pair, high: Pair) -> Mask {
  Weighing { to_a, to_b, total } = weighing
  (bottom_a, bottom_b) = (@bottom(to_a), @bottom(to_b))
  (heard, curve) = (total * bottom_a * bottom_b, @top(to_a) * bottom_b + @top(to_b) * bottom_a)
  (low * curve).below(heard).also(heard.below(high * curve))
}

// A step of Newton's method on the ratio of the two signals, with its fractions multiplied out.
pub inline fn Bell.nearer(self, center: Pair, a: Sample, b: Sample) -> Pair {
  (to_a, to_b) = (a.place - center, b.place - center)
  (top_a, top_b) = (@top(to_a), @top(to_b))
  (bottom_a, bottom_b) = (@bottom(to_a), @bottom(to_b))
  error = a.signal * bottom_a * top_b - b.signal * bottom_b * top_a
  change = a.signal * (bottom_a * @slope - 2.0 * to_a * top_b)
    - b.signal * (bottom_b * @slope - 2.0 * to_b * top_a)
  center - error / change
}

inline fn Bell.top(self, distance: Pair) -> Pair { @height - @slope * distance }

inline fn Bell.bottom(self, distance: Pair) -> Pair { distance * distance + @height * @height }
