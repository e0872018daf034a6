import ./simulator { Pose, Tablet }

// The resonator of an upright brush on the paper is 7 mm above the coils.
fn is_upright_at(found: Estimate, x: F64) -> Bool {
  found.peak.is_near(x, 30.0)
    and found.bell.height.is_near(7_000.0, 100.0)
    and found.bell.slope.is_near(0.0, 0.02)
}

test "a wide window finds the bell at every column, with four readings" {
  for index in 0..=Bank.columns.last_coil {
    var tablet = Tablet(noise: 0.0)
    tablet.place(Pose { x: F64(index * 5) - 2.5, y: 100.0 })
    start = near(Coil { bank: :columns, index }, 0)
    found = with Coils = edit tablet { look(:columns, start, is_wide: true) }
    expect is_upright_at(found.estimate, F64(index * 5_000 - 2_500))
    expect tablet.reading_count == 4
  }
}

test "both windows allow for the brush moving between their readings" {
  var tablet = Tablet(noise: 0.0)
  tablet.place(Pose { x: 100.0, y: 100.0 })
  tablet.move_to(Pose { x: 130.0, y: 100.0 }, 10ms)
  start = Estimate { ..near(Coil { bank: :columns, index: 20 }, 0), velocity: 3.0 }
  wide = (with Coils = edit tablet { look(:columns, start, is_wide: true) }).estimate
  expect wide.time == 125 and is_upright_at(wide, 100_375.0)

  tablet.stall(2ms)
  narrow = (with Coils = edit tablet { look(:columns, wide, is_wide: false) }).estimate
  expect narrow.time == 2_225 and is_upright_at(narrow, 106_675.0)
  expect tablet.reading_count == 6
}
