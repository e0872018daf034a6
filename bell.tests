type Offset = Int where -2_500 <= it <= 2_500
type Height = Int where 5_000 <= it <= 15_000
type Percent = Int where -100 <= it <= 100

// The plain curve, as the top of bell.stet gives it.
fn sample(bell: Bell, place: F64) -> Sample {
  d = place - bell.center
  signal = bell.scale * (bell.height - bell.slope * d) / (d * d + bell.height * bell.height)
  Sample { place, signal }
}

// A bell whose peak is between the coils at 100 mm and 105 mm.
fn bell_at(offset: Offset, height: Height, slope: Percent) -> Bell {
  bell = Bell { center: 0.0, height: F64(height), slope: F64(slope) / 100.0, scale: 4e7 }
  Bell { ..bell, center: 102_500.0 + F64(offset) - bell.peak() }
}

test "four samples give the bell back, even from one side" (at: Offset, h: Height, slope: Percent) {
  bell = bell_at(at, h, slope)
  (c, d) = each((90_000.0, 115_000.0), (110_000.0, 130_000.0), (75_000.0, 95_000.0))
  found = fit(sample(bell, 100_000.0), sample(bell, 105_000.0), sample(bell, c), sample(bell, d))
  expect found.center.is_near(bell.center, 0.001) and found.height.is_near(bell.height, 0.001)
  expect found.slope.is_near(bell.slope, 1e-6) and found.scale.is_near(bell.scale, 1.0)
}

test "two samples slide a bell into place" (at: Offset, h: Height, slope: Percent, miss: Offset) {
  bell = bell_at(at, h, slope)
  guess = Bell { ..bell, center: bell.center + F64(miss) / 2.0, scale: 1.0 }
  found = guess.slide_to(sample(bell, 100_000.0), sample(bell, 105_000.0))
  expect found.center.is_near(bell.center, 10.0)
  expect (found.scale / bell.scale).is_near(1.0, 0.005)
}

test "the peak is the top of the curve" (at: Offset, h: Height, slope: Percent) {
  bell = bell_at(at, h, slope)
  top = sample(bell, bell.peak()).signal
  expect bell.peak_signal().is_near(top, 1e-6)
  expect sample(bell, bell.peak() - 1.0).signal < top
  expect sample(bell, bell.peak() + 1.0).signal < top
}
