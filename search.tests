import ./simulator { Pose, Tablet }

type AcrossMm = Int where 0 <= it <= 280
type DownMm = Int where 0 <= it <= 200
type Lean = Int where -45 <= it <= 45

// The plain version listens to every coil.
fn loudest_signal(bank: Bank) -> F64 {
  var loudest = 0.0
  for index in 0..=bank.last_coil { loudest = max(loudest, signal_at(Coil { bank, index })) }
  loudest
}

fn signal_at(coil: Coil) -> F64 { F64(Coils.listen(coil).signal) / coil.gain() }

test "the search finds the coils that a full scan does" (x: AcrossMm, y: DownMm, a: Lean, b: Lean) {
  var tablet = Tablet(noise: 0.0)
  lift = each(0.0, 6.0)
  tablet.place(Pose { x: F64(x), y: F64(y), lift, tilt_x: F64(a), tilt_y: F64(b) })
  found = (with Coils = edit tablet { find_brush() }) else panic("the brush wasn't found")
  expect tablet.reading_count <= 26

  with Coils = edit tablet {
    expect signal_at(found.column) == loudest_signal(:columns)
    expect signal_at(found.row) == loudest_signal(:rows)
  }
}

test "an empty tablet costs six readings" {
  var tablet = Tablet()
  with Coils = edit tablet { expect find_brush() is none }
  expect tablet.reading_count == 6
}
