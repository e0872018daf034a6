// search.stet as it was before it was tuned. The tests hold the tuned code to its answers.

import /board { Bank, Coil, Coils }

// A brush is still heard 20 mm away, so a sweep can skip seven coils out of eight.
const stride = 8

// A sweep that hears nothing above this has found no brush.
const quiet = 80.0

pub data Found { column: Coil, row: Coil }

data Heard { coil: Coil, signal: F64 }

// Returns the loudest column and row. It takes 6 readings if there's no brush, and 26 at most.
pub fn find_brush() -> Found? {
  // The rows come first because there are fewer. Both sweeps come before either is narrowed down,
  // so that a quick brush has less time to move away from the answer.
  row = try sweep(:rows)
  column = try sweep(:columns)
  Found { column: narrow_down(column), row: narrow_down(row) }
}

fn sweep(bank: Bank) -> Heard? {
  var loudest = hear(Coil { bank, index: 0 })
  for step in 1..=bank.last_coil / stride { loudest = louder(loudest, step * stride) }

  if loudest.signal > quiet { loudest } else { none }
}

// The signal has one peak, which is less than a stride from the loudest coil of the sweep. Each
// pair of readings halves that distance.
fn narrow_down(start: Heard) -> Coil { climb(climb(climb(start, 4), 2), 1).coil }

fn climb(from: Heard, step: u8) -> Heard {
  before = louder(from, from.coil.index - step)
  if before.coil != from.coil { before } else { louder(from, from.coil.index + step) }
}

// Listens to another coil of the same bank, if it has one at that index, and keeps the louder.
fn louder(best: Heard, index: Int) -> Heard {
  bank = best.coil.bank
  if index < 0 or index > bank.last_coil { return best }
  other = hear(Coil { bank, index })
  if other.signal > best.signal { other } else { best }
}

fn hear(coil: Coil) -> Heard {
  Heard { coil, signal: F64(Coils.listen(coil).signal) / coil.gain() }
}
