// bell.stet without its tuning. The tests hold the tuned code to its answers.

// A reading, and where along the bank it was taken. Lengths are in micrometers.
pub data Sample { place: F64, signal: F64 }

// The center and the height are the resonator's. The slope is the tangent of the brush's tilt.
pub data Bell { center: F64, height: F64, slope: F64, scale: F64 }

// Where the signal is strongest. Noise can trade the center against the slope, but hardly moves
// this, so it's the place to follow.
pub fn Bell.peak(self) -> F64 { @center - @height * @slope / @lean() }

pub fn Bell.peak_signal(self) -> F64 { @scale * @lean() / (2.0 * @height) }

pub fn Bell.signal_at(self, place: F64) -> F64 {
  @scale * @top(place - @center) / @bottom(place - @center)
}

fn Bell.lean(self) -> F64 { 1.0 + (1.0 + @slope * @slope).sqrt() }

// The same brush's bell, once it has sunk this far. The scale falls with the square of the height.
pub fn Bell.lowered(self, drop: F64) -> Bell {
  height = @height - drop
  Bell { ..self, height, scale: @scale * (@height * @height) / (height * height) }
}

// How far the peak moves if the brush sinks straight down. It moves toward the handle.
pub fn Bell.shift_of(self, drop: F64) -> F64 { drop * @slope / @lean() }

// Returns the bell through four samples, of which a and b should be the strongest. If they aren't
// from a bell, the result is nonsense, and may not be finite.
pub fn fit(a: Sample, b: Sample, c: Sample, d: Sample) -> Bell {
  // Measure u from a, and write the denominator as u² + p u + q. The signal times that is a
  // straight line. So c and d are on the line through a and b, which gives two linear equations in
  // p and q.
  span = b.place - a.place
  first = off_the_line(a, b, c)
  second = off_the_line(a, b, d)
  inverse = 1.0 / (first.p * second.q - second.p * first.q)
  p = (second.constant * first.q - first.constant * second.q) * inverse
  q = (second.p * first.constant - first.p * second.constant) * inverse

  center = -0.5 * p
  height = (q - center * center).sqrt()
  gradient = (b.signal * (span * span + p * span + q) - a.signal * q) / span
  scale = (a.signal * q + gradient * center) / height
  Bell { center: a.place + center, height, slope: -gradient / scale, scale }
}

// The coefficients of an expression that's linear in p and q.
data Linear { constant: F64, p: F64, q: F64 }

fn off_the_line(a: Sample, b: Sample, other: Sample) -> Linear {
  (span, u) = (b.place - a.place, other.place - a.place)
  along = u / span
  Linear {
    constant: u * (other.signal * u - b.signal * span),
    p: u * (other.signal - b.signal),
    q: other.signal - (1.0 - along) * a.signal - along * b.signal,
  }
}

// Returns a bell of the same height and slope that passes through both samples. The search starts
// from this one, which should be within half a coil of the answer.
pub fn Bell.slide_to(self, a: Sample, b: Sample) -> Bell {
  center = @nearer(@nearer(@center, a, b), a, b)
  (to_a, to_b) = (a.place - center, b.place - center)
  expected = @top(to_a) / @bottom(to_a) + @top(to_b) / @bottom(to_b)
  Bell { ..self, center, scale: (a.signal + b.signal) / expected }
}

// A step of Newton's method on the ratio of the two signals, with its fractions multiplied out.
pub fn Bell.nearer(self, center: F64, a: Sample, b: Sample) -> F64 {
  (to_a, to_b) = (a.place - center, b.place - center)
  (top_a, top_b) = (@top(to_a), @top(to_b))
  (bottom_a, bottom_b) = (@bottom(to_a), @bottom(to_b))
  error = a.signal * bottom_a * top_b - b.signal * bottom_b * top_a
  change = a.signal * (bottom_a * @slope - 2.0 * to_a * top_b)
    - b.signal * (bottom_b * @slope - 2.0 * to_b * top_a)
  center - error / change
}

fn Bell.top(self, distance: F64) -> F64 { @height - @slope * distance }

fn Bell.bottom(self, distance: F64) -> F64 { distance * distance + @height * @height }
