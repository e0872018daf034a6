import ./pair { pair }
import ./tests/plain/bell as plain

type Offset = Int where -2_500 <= it <= 2_500
type Height = Int where 5_000 <= it <= 15_000
type Percent = Int where -100 <= it <= 100

fn Pair.is_near(self, other: Pair, tolerance: F64) -> Bool {
  @x().is_near(other.x(), tolerance) and @y().is_near(other.y(), tolerance)
}

// The plain curve, as the top of bell.stet gives it.
fn sample(bell: Bell, place: Pair) -> Sample {
  d = place - bell.center
  signal = bell.scale * (bell.height - bell.slope * d) / (d * d + bell.height * bell.height)
  Sample { place, signal }
}

// Two bells, which lean opposite ways, whose peaks are between the coils at 100 mm and 105 mm.
fn bell_at(offset: Offset, height: Height, slope: Percent) -> Bell {
  bell = Bell(both(0.0), both(F64(height)), pair(F64(slope), -F64(slope)) / 100.0, both(4e7))
  Bell { ..bell, center: both(102_500.0 + F64(offset)) - bell.peak() }
}

const inner = (both(100_000.0), both(105_000.0))

test "four samples give the bell back, even from one side" (at: Offset, h: Height, slope: Percent) {
  bell = bell_at(at, h, slope)
  (c, d) = each((90_000.0, 115_000.0), (110_000.0, 130_000.0), (75_000.0, 95_000.0))
  found =
    fit(sample(bell, inner.0), sample(bell, inner.1), sample(bell, both(c)), sample(bell, both(d)))
  expect found.center.is_near(bell.center, 0.001) and found.height.is_near(bell.height, 0.001)
  expect found.slope.is_near(bell.slope, 1e-6) and found.scale.is_near(bell.scale, 1.0)
}

test "two samples slide a bell into place" (at: Offset, h: Height, slope: Percent, miss: Offset) {
  bell = bell_at(at, h, slope)
  var found = Bell { ..bell, scale: both(1.0) }
  start = bell.center + both(F64(miss) / 2.0)
  weighing = found.slide_to(start, sample(bell, inner.0), sample(bell, inner.1))
  found.rescale(weighing)
  expect found.center.is_near(bell.center, 10.0)
  expect (found.scale / bell.scale).is_near(both(1.0), 0.005)

  (under, over) = (found.scale * (1.0 - 1e-9), found.scale * (1.0 + 1e-9))
  expect found.weighs_between(weighing, under, over).holds()
  expect not found.weighs_between(weighing, over, 2.0 * over).holds()
  expect not found.weighs_between(weighing, 0.5 * under, under).holds()
}

test "the peak is the top of the curve" (at: Offset, h: Height, slope: Percent) {
  bell = bell_at(at, h, slope)
  top = sample(bell, bell.peak()).signal
  expect bell.peak_signal().is_near(top, 1e-6)
  expect sample(bell, bell.peak() - 1.0).signal.below(top).holds()
  expect sample(bell, bell.peak() + 1.0).signal.below(top).holds()
}

fn Bell.matches(self, lane: Int, model: plain.Bell) -> Bool {
  numbers = [@center, @height, @slope, @scale, @peak(), @peak_signal()]
  expected = [
    model.center,
    model.height,
    model.slope,
    model.scale,
    model.peak(),
    model.peak_signal(),
  ]
  numbers.map(number => number.lanes[lane].bits()) == expected.map(number => number.bits())
}

test "each lane has the plain bell's very bits" (
  at: Offset,
  h: Height,
  slope: Percent,
  noise: [i8; 6],
) {
  bell = bell_at(at, h, slope)
  var samples = List<Sample>()
  for i, place in [100_000.1, 105_000.2, 90_000.3, 115_000.4, 100_007.5, 104_992.6] {
    exact = sample(bell, both(place))
    samples.push(Sample { ..exact, signal: exact.signal + both(F64(noise[i])) })
  }

  lane = each(0, 1)
  singles =
    samples.map(it => plain.Sample { place: it.place.lanes[lane], signal: it.signal.lanes[lane] })
  var found = fit(samples[0], samples[1], samples[2], samples[3])
  model = plain.fit(singles[0], singles[1], singles[2], singles[3])
  expect found.matches(lane, model)
  weighing = found.slide_to(copy found.center, samples[4], samples[5])
  found.rescale(weighing)
  expect found.matches(lane, model.slide_to(singles[4], singles[5]))
}
