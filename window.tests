import ./simulator { Pose, Tablet }

fn Window.look_wide(edit self, edit known: Estimate, fit: Fit = :refit(0.0)) -> Glimpse {
  scan = @scan_wide(known, Coils.now(), fit)
  @fit(edit known, scan)
}

// The resonator of an upright brush on the paper is 7 mm above the coils.
fn is_upright_at(found: Estimate, x: F64, y: F64) -> Bool {
  (found.peak - pair(x, y)).abs().at_most(both(30.0)).holds()
    and (found.bell.height - 7_000.0).abs().at_most(both(100.0)).holds()
    and found.bell.slope.abs().at_most(both(0.02)).holds()
}

test "a wide window finds the bell at every column and row, with four readings of each" {
  fit = each(Fit.refit(0.0), Fit.first_fit)
  for index in 0..=Bank.columns.last_coil {
    column = Coil { bank: :columns, index }
    row = Coil { bank: :rows, index: index % (Bank.rows.last_coil + 1) }
    var tablet = Tablet(noise: 0.0), window = Window(), found = Estimate.near(column, row, 0)
    tablet.place(Pose { x: F64(index * 5) - 2.5, y: F64(row.index * 5) - 2.5 })
    _ = with Coils = edit tablet { window.look_wide(edit found, fit) }
    expect is_upright_at(found, F64(index * 5_000 - 2_500), F64(row.index * 5_000 - 2_500))
    expect tablet.reading_count == 8
  }
}

test "both windows allow for the brush moving between their readings" {
  var tablet = Tablet(noise: 0.0), window = Window()
  tablet.place(Pose { x: 100.0, y: 100.0 })
  tablet.move_to(Pose { x: 130.0, y: 110.0 }, 10ms)
  var found = Estimate.near(Coil { bank: :columns, index: 20 }, Coil { bank: :rows, index: 20 }, 0)
  found.velocity = pair(3.0, 1.0)
  _ = with Coils = edit tablet { window.look_wide(edit found) }
  expect (found.x_time, found.y_time) == (125, 325) and is_upright_at(found, 100_375.0, 100_325.0)

  tablet.stall(1800us)
  scan = with Coils = edit tablet { window.scan(found, Coils.now()) }
  _ = window.slide(edit found, scan)
  expect (found.x_time, found.y_time) == (2_225, 2_325)
  expect is_upright_at(found, 106_675.0, 102_325.0) and tablet.reading_count == 12
}

test "a window that's read backward allows for the brush moving too" {
  var tablet = Tablet(noise: 0.0), window = Window()
  tablet.place(Pose { x: 0.0, y: 0.0 })
  tablet.move_to(Pose { x: 30.0, y: 20.0 }, 10ms)
  var found = Estimate.near(Coil { bank: :columns, index: 0 }, Coil { bank: :rows, index: 0 }, 0)
  found.velocity = pair(3.0, 2.0)
  _ = with Coils = edit tablet { window.look_wide(edit found) }
  expect is_upright_at(found, 375.0, 650.0)
  expect (found.peak - pair(375.0, 650.0)).abs().at_most(both(5.0)).holds()
}

test "the window changes coils exactly where dividing by the pitch would" {
  var window = Window()
  for index in [-1, 0, 1, 2, 1, 17, 55, 56, 57, 56, 58] {
    border = F64(index * board.coil_pitch)
    for along in [border.nextafter(-1e9), border, border.nextafter(1e9), F64.nan(), border] {
      window.move(:columns, along)
      expect window.column == (along / F64(board.coil_pitch)).to_int_clamped(0, 56)
      expect along.is_nan() or window.from.x() <= along < window.to.x()
    }
  }
}
