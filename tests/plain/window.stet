// window.stet without its tuning. The tests hold the tuned code to its answers.

import ./bell { Bell, Sample }
import /board { Bank, Coil, Coils, Microseconds, Reading }

// A look that comes over this many microseconds after the last one follows a long pause.
pub const long_pause = 1_000

// A leaning brush is silent in a coil about 7 mm from its peak, toward its handle. After a long
// pause it may be so far from where it's expected that an inner coil is there. So the window is
// then aimed the other way, by this share of the distance from the peak to the resonator.
const lean_allowance = 0.4

// But a brush in the air may have dived in that pause, at up to this many micrometers per
// microsecond, which moves its peak toward its handle. A sinking bell is fitted badly if its peak
// is past the inner coils on that side. So the aim comes back by this many times that move.
const dive_speed = 1.0
const dive_allowance = 2.0

// A brush that's within this many micrometers of the paper may land and set off at any reading.
pub const near_paper = 1_000.0

// If it does that during a look, its bell is fitted badly even where its peak is short of the inner
// coil on its handle's side, by up to this share of the distance from the peak to the resonator.
const jolt_allowance = 0.5

// What's known of the brush along one bank. The strength is the signal at the peak, and the
// velocity is in micrometers per microsecond.
pub data Estimate { time: Microseconds, bell: Bell, peak: F64, strength: F64, velocity: F64 }

// A new estimate, and the readings of the window's two inner coils. It also has a narrow window's
// samples, or a wide window's outer ones.
pub data Glimpse {
  estimate: Estimate,
  first: Reading,
  second: Reading,
  narrow: [Sample; 2]? = none,
  outer: [Sample; 2]? = none,
}

// An estimate for a brush that's just been found, which is only good for a wide window.
pub fn near(coil: Coil, time: Microseconds) -> Estimate {
  bell = Bell { center: first_guess(coil), height: 0.0, slope: 0.0, scale: 0.0 }
  Estimate { time, bell, peak: first_guess(coil), strength: 0.0, velocity: 0.0 }
}

// Where to aim a first look, given the loudest coil. The second coil of a bank has no room for two
// more before it, so there the window at the edge is used.
fn first_guess(loudest: Coil) -> F64 {
  if loudest.index == 1 { F64(board.first_coil_place) } else { loudest.place() }
}

pub fn Estimate.peak_at(self, time: Microseconds) -> F64 { @peak + @velocity * F64(time - @time) }

// What would be known of the same brush, once it had sunk this far.
pub fn Estimate.lowered(self, drop: F64) -> Estimate { @updated(@time, @bell.lowered(drop)) }

// Takes two readings, or four if the window is wide. The velocity is passed on unchanged. The lift
// is how far above the paper the brush was.
pub fn look(
  bank: Bank,
  known: Estimate,
  is_wide: Bool,
  is_first: Bool = false,
  lift: F64 = 0.0,
) -> Glimpse {
  // The new estimate is for the moment halfway between the two inner readings.
  lead = if is_wide { 5 * board.reading_time / 2 } else { board.reading_time / 2 }
  time = min(Coils.now() + lead, board.end_of_time)
  expected = known.peak_at(time)
  var along = expected - F64(board.first_coil_place)
  if time - known.time > long_pause {
    along -= lean_allowance * (known.bell.center - known.peak)
    if is_wide and lift > 0.0 {
      drop = min(lift, dive_speed * F64(time - known.time))
      along += dive_allowance * known.bell.shift_of(drop)
    }
  }

  // Near an edge, the window stops moving and the brush goes on.
  pitches = along / F64(board.coil_pitch)
  left = pitches.to_int_clamped(0, bank.last_coil - 1)
  (first_coil, second_coil) = (Coil { bank, index: left }, Coil { bank, index: left + 1 })

  // The brush moves between readings, which is the same as the coils moving the other way.
  drift = known.velocity * F64(board.reading_time)

  if is_wide {
    // A brush that's near the paper may lean out over either side of the inner coils.
    leaning_to = expected + jolt_allowance * (known.bell.center - known.peak)
    is_before = lift < near_paper and leaning_to < first_coil.place()
    is_after = lift < near_paper and leaning_to > second_coil.place()
    (far_coil, near_coil) = outer_coils(bank, left, is_first, is_before, is_after)

    // The inner coils come last. If the brush vanishes partway through, they're sure to show it.
    (far, close) = (Coils.listen(far_coil), Coils.listen(near_coil))

    // The three neighboring coils are read in a row, which may be backward.
    (first, second, inner_drift) = if near_coil.index > left {
      earlier = Coils.listen(second_coil)
      (Coils.listen(first_coil), earlier, -drift)
    } else {
      (Coils.listen(first_coil), Coils.listen(second_coil), drift)
    }

    outer = [sample(far_coil, far, 2.5 * drift), sample(near_coil, close, 1.5 * drift)]
    fitted = bell.fit(
      sample(first_coil, first, 0.5 * inner_drift),
      sample(second_coil, second, -0.5 * inner_drift),
      outer[0],
      outer[1],
    )

    return Glimpse { estimate: known.updated(time, fitted), first, second, outer }
  }

  (first, second) = (Coils.listen(first_coil), Coils.listen(second_coil))
  guess = Bell { ..known.bell, center: known.bell.center + (expected - known.peak) }
  narrow = [sample(first_coil, first, 0.5 * drift), sample(second_coil, second, -0.5 * drift)]
  slid = guess.slide_to(narrow[0], narrow[1])
  Glimpse { estimate: known.updated(time, slid), first, second, narrow }
}

// Does a narrow look over, with a bell that's lower by this fraction.
pub fn Glimpse.slide_lower(edit self, fraction: F64) {
  [first, second] = @narrow else panic("a wide window needs no lowering")
  lower = @estimate.bell.lowered(@estimate.bell.height * fraction)
  @estimate = @estimate.updated(@estimate.time, lower.slide_to(first, second))
}

// The far outer coil, and the one that's next to the inner coils.
fn outer_coils(
  bank: Bank,
  left: Int,
  is_first: Bool,
  is_before: Bool,
  is_after: Bool,
) -> (Coil, Coil) {
  require 0 <= left < bank.last_coil

  last = bank.last_coil
  (a, b) = if left == 0 {
    (6, 2)
  } else if left == last - 1 {
    (last - 6, last - 2)
  } else if is_first {
    (max(left - 3, 0), left - 1)
  } else if left + 4 <= last {
    (left + 4, if is_after { left + 2 } else { left - 1 })
  } else {
    (left - 3, if is_before { left - 1 } else { left + 2 })
  }

  (Coil { bank, index: a }, Coil { bank, index: b })
}

fn sample(coil: Coil, reading: Reading, shift: F64) -> Sample {
  Sample { place: coil.place() + shift, signal: F64(reading.signal) / coil.gain() }
}

fn Estimate.updated(self, time: Microseconds, bell: Bell) -> Estimate {
  Estimate { time, bell, peak: bell.peak(), strength: bell.peak_signal(), velocity: @velocity }
}
