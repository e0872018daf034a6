import ./simulator { Pose, Tablet }
import ./tests/plain/search as plain
import ./tests/support/hands { Lean }

type AcrossMm = Int where 0 <= it <= 280
type DownMm = Int where 0 <= it <= 200

// The plain version listens to every coil.
fn loudest_signal(bank: Bank) -> F64 {
  var loudest = 0.0
  for index in 0..=bank.last_coil { loudest = max(loudest, signal_at(Coil { bank, index })) }
  loudest
}

fn signal_at(coil: Coil) -> F64 { F64(Coils.listen(coil).signal) / coil.gain() }

test "the search finds the coils that a full scan does" (x: AcrossMm, y: DownMm, a: Lean, b: Lean) {
  var tablet = Tablet(noise: 0.0)
  lift = each(0.0, 6.0)
  tablet.place(Pose { x: F64(x), y: F64(y), lift, tilt_x: F64(a), tilt_y: F64(b) })
  found = (with Coils = edit tablet { find_brush() }) else panic("the brush wasn't found")
  expect tablet.reading_count <= 26

  with Coils = edit tablet {
    expect signal_at(found.column) == loudest_signal(:columns)
    expect signal_at(found.row) == loudest_signal(:rows)
  }
}

test "an empty tablet costs six readings" {
  var tablet = Tablet()
  with Coils = edit tablet { expect find_brush() is none }
  expect tablet.reading_count == 6
}

// Coils that give whatever they're told to, and note which were read.
type Scripted { signals: List<i16>, asked: List<Coil> = [] }

Scripted is Coils {
  fn now(self) -> board.Microseconds { 0 }

  fn listen(edit self, coil: Coil) -> board.Reading {
    @asked.push(coil)
    board.Reading { signal: @signals[@asked.size - 1], phase: 0, brush: 0 }
  }
}

// These are few, so there are many ties. Under the frame, 60 is as loud as 80, and 90 as 120.
const close_calls: [i16; 10] = [-32_768, -1, 60, 61, 80, 81, 90, 91, 120, 32_767]

test "the search breaks ties as the plain one does" (picks: [u8; 26], choices: u8) {
  signals = picks.map(pick => close_calls[pick % (1 + choices % 10)])
  var coils = Scripted { signals }, twin = copy coils
  found = with Coils = edit coils { find_brush() }
  expected = with Coils = edit twin { plain.find_brush() }
  expect found?.column == expected?.column and found?.row == expected?.row
  expect coils.asked == twin.asked
}
