// Works out, in vectors, how the simulated brush will be placed for the next few readings. A coil's
// signal then costs one division.
//
// A forecast isn't exact, but for ordinary poses its signal is within 0.000001 of the simulator's
// own formula. That settles the rounding of nearly every reading.

import ./board { Bank, Coil, Microseconds }
import ./simulator { Pose }

// Signals and phases are multiplied by the unit, so that as integers they keep a fraction.
pub const fraction_bits = 16
pub const unit = 1 << fraction_bits

const lanes = 4
const capacity = 128
const least_batch = 8

type Count = Int where 0 <= it <= capacity
type Slot = Int where 0 <= it < capacity
type Horizon = Int where 0 <= it <= board.end_of_time - board.reading_time
type Row = [F64; capacity]

// The poses for which a forecast is good. The limits keep the resonator well above the coils, and
// every number small enough that its rounding doesn't matter.
pub fn is_ordinary(pose: Pose) -> Bool {
  max(pose.x.abs(), pose.y.abs()) <= 1_000.0
    and -0.5 <= pose.lift <= 1_000.0
    and max(pose.tilt_x.abs(), pose.tilt_y.abs()) <= 70.0
    and -0.5 <= pose.force <= 1.5
    and 0.0 <= pose.brush.resting_phase <= 4_096.0
    and 0.0 <= pose.brush.pressed_phase <= 4_096.0
    and pose.brush.loudness.abs() <= 20_000.0
}

// A number that changes steadily, from a movement's start at 0 to its end at 1.
data Ramp { start: F64 = 0.0, change: F64 = 0.0 }

fn ramp(start: F64, end: F64) -> Ramp { Ramp { start, change: end - start } }

inline fn Ramp.at(self, fraction: F64) -> F64 { @change.mul_add(fraction, @start) }

// A straight, steady movement. Lengths are in micrometers, and tilts in radians.
data Movement {
  start: Microseconds = 0,
  end: Microseconds = 0,
  pace: F64 = 0.0,
  x: Ramp = Ramp {},
  y: Ramp = Ramp {},
  tip_height: Ramp = Ramp {},
  tilt_x: Ramp = Ramp {},
  tilt_y: Ramp = Ramp {},
  phase: Ramp = Ramp {},
  power: F64 = 0.0,
}

// Each row has a slot for each reading, by its number modulo the capacity. The pairs of rows are
// for the two banks.
type Rows { centers: [Row; 2], leans: [Row; 2], uprights: Row, squared_heights: Row, phases: Row }

pub type Forecast {
  movement: Movement = Movement {},

  // The readings that begin before this time are in the rows.
  pub readonly until: Horizon = 0,

  // How many slots to fill next. It starts small, so that little is wasted on a caller that stalls
  // after each poll.
  batch: Count = least_batch,
  rows: Rows,
}

pub fn Forecast.new() -> Forecast {
  row = [0.0; capacity]
  Forecast {
    rows: Rows {
      centers: [row, row],
      leans: [row, row],
      uprights: row,
      squared_heights: row,
      phases: row,
    },
  }
}

// Sets the movement that `fill` follows.
pub fn Forecast.aim(edit self, from: Pose, to: Pose, start: Microseconds, end: Microseconds) {
  (depth, standing) = (F64(board.coil_depth), F64(board.coil_depth + board.tip_to_resonator))
  rest = from.brush.resting_phase
  range = from.brush.pressed_phase - rest
  @movement = Movement {
    start,
    end,
    pace: 1.0 / F64(end - start),
    x: ramp(1000.0 * from.x, 1000.0 * to.x),
    y: ramp(1000.0 * from.y, 1000.0 * to.y),
    tip_height: ramp(depth + 1000.0 * from.lift, depth + 1000.0 * to.lift),
    tilt_x: ramp(from.tilt_x.to_radians(), to.tilt_x.to_radians()),
    tilt_y: ramp(from.tilt_y.to_radians(), to.tilt_y.to_radians()),
    phase: ramp(F64(unit) * (rest + from.force * range), F64(unit) * (rest + to.force * range)),
    power: F64(unit) * from.brush.loudness * standing.powi(3),
  }
}

// Forecasts the reading with this number and time, and some that follow it without a pause.
pub inline fn Forecast.fill(edit self, number: Int, time: Microseconds) {
  slot = number & (capacity - 1)
  count = min(@batch, capacity - slot)
  @until = min(
    min(time + count * board.reading_time, @movement.end),
    board.end_of_time - board.reading_time,
  )
  @batch = min(2 * @batch, capacity)
  elapsed_at_slot_0 = time - @movement.start - slot * board.reading_time
  @rows.fill(@movement, F64(elapsed_at_slot_0), slot / lanes, (slot + count).ceil_div(lanes))
}

// When the movement that it's aimed at ends.
pub spec fn Forecast.end(self) -> Int { @movement.end }

pub fn Forecast.clear(edit self) {
  @until = 0
  @batch = least_batch
}

// The signal without noise, and the phase without jitter.
pub data Clean { signal: F64, phase: F64 }

pub inline fn Forecast.reading(self, number: Int, coil: Coil) -> Clean {
  slot = number & (capacity - 1)
  bank = Int(coil.bank)
  distance = @rows.centers[bank][slot] - places[coil.index]
  squared_height = @rows.squared_heights[slot]
  top = distance.mul_add(@rows.leans[bank][slot], @rows.uprights[slot])
  bottom = distance.mul_add(distance, squared_height) * squared_height
  Clean { signal: gains[bank][coil.index] * top / bottom, phase: @rows.phases[slot] }
}

const most_coils = board.width / board.coil_pitch + 2
const places = by_coil(:columns, coil => coil.place())  // The rows' are the same.
const gains = [by_coil(:columns, coil => coil.gain()), by_coil(:rows, coil => coil.gain())]

fn by_coil(bank: Bank, value_of: fn(Coil) -> F64) -> [F64; most_coils] {
  var all = [0.0; most_coils]
  for index in 0..=bank.last_coil { all[index] = value_of(Coil { bank, index }) }
  all
}

const slot_times = times_of_slots()

fn times_of_slots() -> Row {
  var times = [0.0; capacity]
  for slot in 0..capacity { times[slot] = F64(slot * board.reading_time) }
  times
}

type Group = Int where 0 <= it <= capacity / lanes

simd fn Rows.fill(edit self, movement: Movement, elapsed: F64, from: Group, to: Group) {
  if movement.tilt_x.change == 0.0 and movement.tilt_y.change == 0.0 {
    shaft = direction(movement.tilt_x.start, movement.tilt_y.start)
    for slot in from * lanes..to * lanes {
      @set(slot, movement, (elapsed + slot_times[slot]) * movement.pace, shaft)
    }

    return
  }

  for slot in from * lanes..to * lanes {
    fraction = (elapsed + slot_times[slot]) * movement.pace
    shaft = direction(movement.tilt_x.at(fraction), movement.tilt_y.at(fraction))
    @set(slot, movement, fraction, shaft)
  }
}

inline fn Rows.set(edit self, slot: Slot, movement: Movement, fraction: F64, shaft: Direction) {
  length = F64(board.tip_to_resonator)
  height = shaft.up.mul_add(length, movement.tip_height.at(fraction))
  @centers[0][slot] = shaft.x.mul_add(length, movement.x.at(fraction))
  @centers[1][slot] = shaft.y.mul_add(length, movement.y.at(fraction))
  @leans[0][slot] = movement.power * shaft.x
  @leans[1][slot] = movement.power * shaft.y
  @uprights[slot] = movement.power * shaft.up * height
  @squared_heights[slot] = height * height
  @phases[slot] = movement.phase.at(fraction)
}

// A vector of length 1, from the tip up the shaft.
data Direction { x: F64, y: F64, up: F64 }

inline fn direction(tilt_x: F64, tilt_y: F64) -> Direction {
  (top_x, bottom_x) = tangent(tilt_x)
  (top_y, bottom_y) = tangent(tilt_y)
  (x, y, up) = (top_x * bottom_y, top_y * bottom_x, bottom_x * bottom_y)
  shrink = inverse_root(x.mul_add(x, y.mul_add(y, up * up)))
  Direction { x: x * shrink, y: y * shrink, up: up * shrink }
}

// Good to 13 digits. An F32's root and a step of Newton's method are quicker than an F64's root.
inline fn inverse_root(square: F64) -> F64 {
  guess = F64(1.0 / F32(square).sqrt())
  guess * (square * guess).mul_add(-0.5 * guess, 1.5)
}

// The top and bottom of nine terms of Lambert's continued fraction, which up to 70° is the tangent
// of an angle that's less than 1e-14 away.
inline fn tangent(angle: F64) -> (F64, F64) {
  s = angle * angle
  top = (s - 990.0).mul_add(s, 135_135.0).mul_add(s, -4_729_725.0).mul_add(s, 34_459_425.0)
  bottom = s.mul_add(45.0, -13_860.0).mul_add(s, 945_945.0).mul_add(s, -16_216_200.0)
  (angle * top, bottom.mul_add(s, 34_459_425.0))
}
