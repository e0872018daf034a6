// The small window of coils that follows the brush along each bank.
//
// A narrow look reads a bank's two inner coils, on either side of where the brush is expected. A
// wide look adds two outer coils, which tell the brush's height and tilt. Either goes in four
// steps:
//
// 1. `aim` chooses a bank's inner coils, just before they're read. That's an Aim.
// 2. `scan` reads both banks, and gives a Scan. `scan_wide` gives a WideScan, which adds the outer
//    coils. The Estimate hasn't changed yet, so the tracker can drop a scan that was held up.
// 3. `slide` updates the Estimate from a Scan, or `fit` from a WideScan. Each gives a Glimpse,
//    which says how far the brush was from where it was expected.
// 4. The tracker judges the Glimpse. If it's still of the same brush, all that's kept is a Look,
//    with the phase and the delay. That and the Estimate make a Sighting.

part window/inner_coils, window/outer_coils

import ./bell { Bell, Sample, Weighing }
import ./board { Bank, Coil, Coils, Microseconds, Reading }
import ./pair { Pair, both, pair }

// A look that comes over this many microseconds after the last one follows a long pause.
pub const long_pause = 1_000

// A brush that's within this many micrometers of the paper may land and set off at any reading.
pub const near_paper = 1_000.0

// What a wide look is for. A refit knows the brush's lift, which is how far above the paper it was.
pub type Fit = first_fit | refit(F64)

// What's known of the brush. The columns are read before the rows, so each has its own time. The
// velocity is in micrometers per microsecond.
pub data Estimate {
  x_time: Microseconds,
  y_time: Microseconds,
  bell: Bell,
  peak: Pair,
  velocity: Pair,
}

// How much longer a look took than its readings need, which is how long the computer held it up.
// It's negative if the clock stopped or went back.
pub type Delay = Int where -board.end_of_time - 8 * board.reading_time <= it <= board.end_of_time

// A look's readings of the inner coils, before anything is made of them.
pub data Scan {
  began: Microseconds,
  ended: Microseconds,
  delay: Delay,
  x_time: Microseconds,
  y_time: Microseconds,
  readings: [Reading; 4],
}

// The direction is -1 for a bank whose inner coils were read backward.
pub data WideScan { inner: Scan, direction: Pair, outer: [Sample; 2] }

// What a look heard in the inner coils, and how it changed the estimate.
pub data Glimpse {
  readings: [Reading; 4],
  x_elapsed: Int,
  y_elapsed: Int,
  elapsed: Pair,
  expected: Pair,
  surprise: Pair,
}

// The inner coils stay the same for many looks, so what follows from them is kept. They're right
// while the brush is expected at least `from` past the bank's first coil, and less than `to`.
pub type Window {
  column: Int = 0,
  row: Int = 0,
  from: Pair = both(0.0),
  to: Pair = both(0.0),
  places: [Pair; 2] = [both(0.0); 2],
  gains: [Pair; 2] = [both(0.0); 2],
} where 0 <= column < Bank.columns.last_coil and 0 <= row < Bank.rows.last_coil

pub fn Window.new() -> Window { Window {} }

// An estimate for a brush that's just been found, which is only good for a first fit.
pub inline fn Estimate.near(column: Coil, row: Coil, time: Microseconds) -> Estimate {
  (peak, zero) = (pair(first_guess(column), first_guess(row)), both(0.0))
  bell = Bell { center: peak, height: zero, slope: zero, scale: zero, lean: zero, offset: zero }
  Estimate { x_time: time, y_time: time, bell, peak, velocity: zero }
}

// Where to aim a first look, given the loudest coil. The second coil of a bank has no room for two
// more before it, so there the window at the edge is used.
inline fn first_guess(loudest: Coil) -> F64 {
  if loudest.index == 1 { F64(board.first_coil_place) } else { loudest.place() }
}

// What would be known of the same brush, once it had sunk this far.
pub inline fn Estimate.lowered(self, drop: Pair) -> Estimate {
  bell = @bell.lowered(drop)
  Estimate { ..self, bell, peak: bell.peak() }
}

// Takes two readings of each bank, in a look that began at this time.
pub inline fn Window.scan(edit self, known: Estimate, began: Microseconds) -> Scan {
  claim Coils.listen.calls.size == 4

  x = @aim(:columns, known, :narrow)
  (x_first, x_second) = (Coils.listen(x.first), Coils.listen(x.second))
  y = @aim(:rows, known, :narrow)
  (y_first, y_second) = (Coils.listen(y.first), Coils.listen(y.second))
  end_scan(began, 4, x, y, [x_first, x_second, y_first, y_second])
}

// Updates all of the estimate but its velocity and its scale, from the last scan.
pub inline fn Window.slide(self, edit known: Estimate, scan: Scan) -> (Glimpse, Weighing) {
  (first, second) = @inner_samples(scan.readings, known.drift())
  expected = known.peak + known.velocity * known.time_to(scan)
  weighing = known.bell.slide_to(known.bell.center + (expected - known.peak), first, second)
  (known.update(scan), weighing)
}

// Does the last `slide` over, with a bell that's lower by the drop, or higher if that's negative.
// It takes no more readings.
pub inline fn Window.slide_at_new_height(
  self,
  edit known: Estimate,
  glimpse: Glimpse,
  drop: Pair,
) -> Glimpse {
  (first, second) = @inner_samples(glimpse.readings, known.drift())
  known.bell = known.bell.lowered(drop)
  weighing = known.bell.slide_to(known.bell.center, first, second)
  known.bell.rescale(weighing)
  known.peak = known.bell.peak()
  Glimpse { ..glimpse, surprise: known.peak - glimpse.expected }
}

// Takes four readings of each bank, in a look that began at this time.
pub inline fn Window.scan_wide(
  edit self,
  known: Estimate,
  began: Microseconds,
  fit: Fit,
) -> WideScan {
  claim Coils.listen.calls.size == 8

  // The inner coils come last. If the brush vanishes partway through, they're sure to show it.
  x = @aim(:columns, known, :wide(fit))
  (x_far, x_near) = x.outer_coils(known, fit)
  (x_far_signal, x_near_signal) = (Coils.listen(x_far).signal, Coils.listen(x_near).signal)
  (x_first, x_second) = x.listen_after(x_near)
  y = @aim(:rows, known, :wide(fit))
  (y_far, y_near) = y.outer_coils(known, fit)
  (y_far_signal, y_near_signal) = (Coils.listen(y_far).signal, Coils.listen(y_near).signal)
  (y_first, y_second) = y.listen_after(y_near)

  drift = known.drift()
  WideScan {
    inner: end_scan(began, 8, x, y, [x_first, x_second, y_first, y_second]),
    direction: pair(x.direction_after(x_near), y.direction_after(y_near)),
    outer: [
      outer_sample(x_far, y_far, pair(F64(x_far_signal), F64(y_far_signal)), 2.5 * drift),
      outer_sample(x_near, y_near, pair(F64(x_near_signal), F64(y_near_signal)), 1.5 * drift),
    ],
  }
}

// Fits a whole new bell to the last scan.
pub inline fn Window.fit(self, edit known: Estimate, scan: WideScan) -> Glimpse {
  (first, second) = @inner_samples(scan.inner.readings, known.drift() * scan.direction)
  fitted = bell.fit(first, second, scan.outer[0], scan.outer[1])

  // A leaning brush's peak also moves as it sinks or rises. That part is no surprise, and mustn't
  // get into the velocity, since it stops dead when the brush lands.
  drop = known.bell.height - fitted.height
  known.peak += known.bell.shift_of(0.5 * (drop.x() + drop.y()))
  known.bell = fitted
  known.update(scan.inner)
}

inline fn end_scan(began: Microseconds, count: u8, x: Aim, y: Aim, readings: [Reading; 4]) -> Scan {
  require count <= 8

  ended = Coils.now()
  delay = ended - began - Int(count) * board.reading_time
  Scan { began, ended, delay, x_time: x.time, y_time: y.time, readings }
}

// This points toward the handle of a leaning brush.
inline fn Estimate.peak_to_resonator(self, bank: Bank) -> F64 {
  @bell.center.lanes[Int(bank)] - @peak.lanes[Int(bank)]
}

// The brush moves between readings, which is the same as the coils moving the other way.
inline fn Estimate.drift(self) -> Pair { @velocity * F64(board.reading_time) }

inline fn Window.inner_samples(self, readings: [Reading; 4], drift: Pair) -> (Sample, Sample) {
  first = pair(F64(readings[0].signal), F64(readings[2].signal))
  second = pair(F64(readings[1].signal), F64(readings[3].signal))
  shift = 0.5 * drift
  (
    Sample { place: @places[0] + shift, signal: first / @gains[0] },
    Sample { place: @places[1] - shift, signal: second / @gains[1] },
  )
}

inline fn outer_sample(column: Coil, row: Coil, signal: Pair, shift: Pair) -> Sample {
  Sample {
    place: pair(column.place(), row.place()) + shift,
    signal: signal / pair(column.gain(), row.gain()),
  }
}

inline fn Estimate.time_to(self, scan: Scan) -> Pair {
  pair(F64(scan.x_time - @x_time), F64(scan.y_time - @y_time))
}

// Brings the rest of the estimate into line with its new bell.
inline fn Estimate.update(edit self, scan: Scan) -> Glimpse {
  (peak, elapsed) = (@bell.peak(), @time_to(scan))
  expected = @peak + @velocity * elapsed
  glimpse = Glimpse {
    readings: scan.readings,
    x_elapsed: scan.x_time - @x_time,
    y_elapsed: scan.y_time - @y_time,
    elapsed,
    expected,
    surprise: peak - expected,
  }

  @x_time = scan.x_time
  @y_time = scan.y_time
  @peak = peak
  glimpse
}
