// Which two inner coils a look reads on a bank. They're on either side of where the peak is
// expected, give or take what the brush may have done in a long pause.

part of window

// When one bank is looked at, where its peak is then expected, and its inner coils.
data Aim { time: Microseconds, expected: F64, first: Coil, second: Coil }

type Kind = narrow | wide(Fit)

// A bank's estimate is for the moment halfway between its two inner readings. That's this long
// after its first reading, since a wide look reads two outer coils before them.
const narrow_lead: u8 = board.reading_time / 2
const wide_lead: u8 = 2 * board.reading_time + narrow_lead

// A wide look sees the brush this long after it begins, which is the time of its rows. The four
// readings of the columns come first.
pub const wide_sighting_time = 4 * board.reading_time + Int(wide_lead)

inline fn Window.aim(edit self, bank: Bank, known: Estimate, kind: Kind) -> Aim {
  lane = Int(bank)
  time = min(Coils.now() + if kind is :narrow { narrow_lead } else { wide_lead }, board.end_of_time)
  elapsed = F64(time - if bank is :columns { known.x_time } else { known.y_time })
  expected = known.peak.lanes[lane] + known.velocity.lanes[lane] * elapsed
  var along = expected - F64(board.first_coil_place)
  if elapsed > F64(long_pause) {
    along = allow_for_leaning(along, bank, known)
    if kind is :wide(:refit(lift)) { along = allow_for_diving(along, bank, known, lift, elapsed) }
  }

  // This is a branch so that the processor can guess the coils, and go on before it has `expected`.
  if not (@from.lanes[lane] <= along < @to.lanes[lane]) { @move(bank, along) }

  index = if bank is :columns { @column } else { @row }
  Aim { time, expected, first: Coil { bank, index }, second: Coil { bank, index: index + 1 } }
}

// A leaning brush is silent in a coil about 7 mm from its peak, toward its handle. After a long
// pause it may be so far from where it's expected that an inner coil is there. So the window is
// then aimed the other way, by this share of the distance from the peak to the resonator.
const lean_allowance = 0.4

inline fn allow_for_leaning(along: F64, bank: Bank, known: Estimate) -> F64 {
  along - lean_allowance * known.peak_to_resonator(bank)
}

// But a brush in the air may have dived in that pause, at up to this many micrometers per
// microsecond, which moves its peak toward its handle. A sinking bell is fitted badly if its peak
// is past the inner coils on that side. So a refit's aim comes back by this many times that move.
const dive_speed = 1.0
const dive_allowance = 2.0

inline fn allow_for_diving(
  along: F64,
  bank: Bank,
  known: Estimate,
  lift: F64,
  elapsed: F64,
) -> F64 {
  if lift <= 0.0 { return along }
  along + dive_allowance * known.bell.shift_of(min(lift, dive_speed * elapsed)).lanes[Int(bank)]
}

inline fn Window.move(edit self, bank: Bank, along: F64) {
  // Near an edge, the window stops moving and the brush goes on.
  left = along.to_int_clamped(0, (bank.last_coil - 1) * board.coil_pitch) / board.coil_pitch
  if bank is :columns { @column = left } else { @row = left }

  lane = Int(bank)
  @from.lanes[lane] = if left == 0 { -F64.infinity() } else { F64(left * board.coil_pitch) }
  @to.lanes[lane] = if left == bank.last_coil - 1 {
    F64.infinity()
  } else {
    F64((left + 1) * board.coil_pitch)
  }

  for side in 0..2 {
    coil = Coil { bank, index: left + side }
    @places[side].lanes[lane] = coil.place()
    @gains[side].lanes[lane] = coil.gain()
  }
}
