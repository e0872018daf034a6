test "the table agrees with the arctangent around every step and every bin's start" {
  halves = List.filled_by(90, whole => (F64(whole) + 0.5).to_radians().tan())
  starts = List.filled_by(bin_count + 1, bin => F64(bin) / F64(bins_per_unit))
  for place in halves + starts {
    for off in [-1e-4, -2e-9, -1e-15, 0.0, 1e-15, 2e-9, 1e-4] {
      for slope in [place + off, -place - off] { expect degrees(slope) == by_arctangent(slope) }
    }
  }
}

test "the table agrees with the arctangent for any slope" (slope: F64, near: i16) {
  expect degrees(slope) == by_arctangent(slope)
  expect degrees(F64(near) / 10_000.0) == by_arctangent(F64(near) / 10_000.0)
}
