// The coarse search, for a brush that could be anywhere.

import ./board { Bank, Coil, Coils }

// A brush is still heard 20 mm away, so a sweep can skip seven coils out of eight.
const stride = 8

// A sweep that hears no level above this, which is a signal of 80, has found no brush.
const quiet = 3 * 80

pub data Found { column: Coil, row: Coil }

// The level is three times the signal over the coil's gain, which makes it a whole number.
data Heard { coil: Coil, level: Int }

// Returns the loudest column and row. It takes 6 readings if there's no brush, and 26 at most.
pub inline fn find_brush() -> Found? {
  claim Coils.listen.calls.size <= 26

  // The rows come first because there are fewer. Both sweeps come before either is narrowed down,
  // so that a quick brush has less time to move away from the answer.
  row = try sweep(:rows)
  column = try sweep(:columns)
  Found { column: narrow_down(column), row: narrow_down(row) }
}

inline fn sweep(bank: Bank) -> Heard? {
  claim Coils.listen.calls.size <= 1 + bank.last_coil / stride

  // A rank has the level in its high bits, and in its low ones, favors the first coil in a tie.
  // Which coil is loudest is pure chance when there's no brush, so it mustn't be a branch.
  var best = Int.min_value()
  for step in 0..=bank.last_coil / stride {
    invariant best == Int.min_value() or 7 - (best & 7) < step

    best = max(best, hear(Coil { bank, index: step * stride }).level * 8 + (7 - step))
  }

  if best >> 3 <= quiet { return none }
  Heard { coil: Coil { bank, index: (7 - (best & 7)) * stride }, level: best >> 3 }
}

// The signal has one peak, which is less than a stride from the loudest coil of the sweep. Each
// pair of readings halves that distance.
simd fn narrow_down(start: Heard) -> Coil {
  claim Coils.listen.calls.size <= 6

  var best = start
  for step in [4, 2, 1] {
    if not best.try_coil(best.coil.index - step) { _ = best.try_coil(best.coil.index + step) }
  }

  best.coil
}

// Listens to another coil of the same bank, if it has one at that index, and moves if it's louder.
inline fn Heard.try_coil(edit self, index: Int) -> Bool {
  bank = @coil.bank
  if index < 0 or index > bank.last_coil { return false }
  other = hear(Coil { bank, index })
  if other.level <= @level { return false }
  self = other
  true
}

inline fn hear(coil: Coil) -> Heard {
  Heard { coil, level: Int(Coils.listen(coil).signal) * if coil.is_under_frame() { 4 } else { 3 } }
}
