// A simulated tablet, with a brush that follows a script.
//
// Time passes only while a coil is being read, or in a wait or a stall. So the brush moves between
// one reading and the next, and a driver that takes more readings sees less of a quick stroke.
//
// signal_from and phase_from define a reading. Most readings are rounded from a forecast instead,
// but only where that's sure to give the same integers.

pub module

must not panic

part proofs/rounding

import random
import ./board { BrushId, Coil, Coils, Microseconds, Phase, Reading, Timer }
import ./forecast { Forecast, fraction_bits, unit }
import ./script { Keyframe, Leg, Script }

// No two brushes are made quite alike. The loudness is the signal under the brush when it stands
// upright on the paper, and the board is made for 4,500 to 7,500.
pub data Brush {
  id: BrushId = 1,
  resting_phase: F64 = 600.0,
  pressed_phase: F64 = 3200.0,
  loudness: F64 = 6000.0,
}

// How a brush is held. x, y and lift place its tip, in millimeters. A positive tilt, in degrees,
// leans the handle toward larger x or y. The force runs from 0 to 1.
pub data Pose {
  x: F64,
  y: F64,
  lift: F64 = 0.0,
  force: F64 = 0.0,
  tilt_x: F64 = 0.0,
  tilt_y: F64 = 0.0,
  brush: Brush = Brush {},
}

// Only an ordinary stretch can be forecast.
type Kind = away | ordinary | unusual

// The part of the script that's playing, from one keyframe to the next.
data Stretch { leg: Leg, end: Microseconds = 0, kind: Kind = :away, brush: BrushId = 0 }

pub type Tablet {
  script: Script,
  rng: random.Rng,
  noise: F64,

  // What the noise does to a signal and a phase, in the forecast's units.
  signal_noise: F64,
  phase_noise: F64,
  stretch: Stretch,
  pub readonly time: Microseconds = 0,
  pub readonly reading_count: Int = 0,
  forecast: Forecast,
}
  claim @script.has_leg(@stretch.leg) and @stretch.leg.from.time <= @time
  claim (@stretch.kind is :away) == (@stretch.leg.from.pose is none)

  // These are what proofs/rounding.stet takes the noise to be.
  claim identical((@signal_noise, @phase_noise), (signal_noise_of(@noise), phase_noise_of(@noise)))
  claim if @stretch.kind is :ordinary { @noise.abs() < 1e9 }

  // A forecast is only used during the ordinary stretch that it was made for.
  claim if @stretch.kind is :ordinary { @stretch.end == 0 or @forecast.end() == @stretch.end }
  claim if @time < @forecast.until {
    @stretch.kind is :ordinary and @forecast.until <= @stretch.end
  }

// The noise is the standard deviation of a reading's signal. A seed always gives the same noise.
pub fn Tablet.new(seed: Int = 0, noise: F64 = 2.0) -> Tablet {
  Tablet {
    script: Script(),
    stretch: Stretch { leg: Leg.first() },
    rng: random.new(seed),
    noise,
    signal_noise: signal_noise_of(noise),
    phase_noise: phase_noise_of(noise),
    forecast: Forecast(),
  }
}

fn signal_noise_of(noise: F64) -> F64 { noise * F64(unit) }

fn phase_noise_of(noise: F64) -> F64 { noise * phase_jitter * F64(unit) * F64(unit) }

// Adds a straight, steady movement to the script. A brush that was away appears when it's over.
pub fn Tablet.move_to(edit self, pose: Pose, duration: Duration) {
  require duration >= 0s

  @extend(pose, duration)
}

// Adds a jump that takes no time to the script.
pub fn Tablet.place(edit self, pose: Pose) { @extend(pose, 0s) }

// Adds a time in which nothing moves to the script.
pub fn Tablet.hold(edit self, duration: Duration) {
  require duration >= 0s

  @extend(@script.last.pose, duration)
}

// Adds to the script that the brush vanishes.
pub fn Tablet.take_away(edit self) { @extend(none, 0s) }

// Lets time pass now with no readings, as if the computer were busy with something else.
pub fn Tablet.stall(edit self, duration: Duration) {
  require duration >= 0s

  @time = board.after(@time, duration.micros())
  if duration > 0s { @forecast.clear() }
}

// When the script ends. After that, the brush stays as it was left.
pub fn Tablet.script_end(self) -> Microseconds { @script.last.time }

pub fn Tablet.is_playing(self) -> Bool { @time < @script_end() }

// Where the brush really is at a time, or none if it's away.
pub fn Tablet.pose_at(self, time: Microseconds) -> Pose? {
  if @stretch.leg.from.time <= time < @stretch.end { return pose_in(@stretch.leg, time) }
  pose_in(@script.leg_at(time), time)
}

pub Tablet is Coils {
  fn now(self) -> Microseconds { @time }

  inline fn listen(edit self, coil: Coil) -> Reading {
    if @time >= @forecast.until { return @listen_unforeseen(coil) }
    reading = @listen_as_foreseen(coil)
    @tick()
    reading
  }
}

pub Tablet is Timer {
  fn wait(edit self, duration: Microseconds) { @stall(duration * 1us) }
}

// Below this signal, the phase and the brush's number are garbage.
const faintest_readable = 50.0

// Noise as large as the signal itself would move the phase by this much.
const phase_jitter = 4000.0

// A forecast that's within this many units of rounding the other way isn't trusted. That's 0.00024.
// The forecast's error is far less, but in a faint signal's jitter, it can grow to half of that.
const doubt = 16

// The random numbers for the signal and the phase are the hiss and the wobble. Each path draws the
// same ones, in the same order.
inline fn Tablet.listen_as_foreseen(edit self, coil: Coil) -> Reading {
  proved require @stretch.kind is not :away

  clean = @forecast.reading(@reading_count, coil)
  hiss = @rng.normal()
  strength = clean.signal.abs()
  signal = foreseen_signal(clean.signal, @signal_noise, hiss) else return @exact_reading(coil, hiss)

  if not is_surely_readable(strength) { return @faint_reading(coil, hiss, strength, i16(signal)) }

  wobble = @rng.normal()
  phase =
    foreseen_phase(clean.phase, strength, @phase_noise, wobble) else @exact_phase(coil, wobble)

  Reading { signal: i16(signal), phase, brush: @stretch.brush }
}

simd fn Tablet.faint_reading(
  edit self,
  coil: Coil,
  hiss: F64,
  strength: F64,
  signal: i16,
) -> Reading {
  proved require @stretch.kind is not :away

  if is_surely_garbled(strength) { return @garbled(signal) }
  @exact_reading(coil, hiss)
}

inline fn is_surely_readable(strength: F64) -> Bool {
  strength > faintest_readable * F64(unit) + F64(doubt)
}

inline fn is_surely_garbled(strength: F64) -> Bool {
  strength < faintest_readable * F64(unit) - F64(doubt)
}

inline fn foreseen_signal(signal: F64, signal_noise: F64, hiss: F64) -> Int? {
  rounded(hiss.mul_add(signal_noise, signal), -32_768, 32_767)
}

inline fn foreseen_phase(phase: F64, strength: F64, phase_noise: F64, wobble: F64) -> Int? {
  rounded((phase_noise / strength).mul_add(wobble, phase), 0, 4095)
}

// Rounds a number of units to a whole number from low to high, or returns none if it's in doubt.
inline fn rounded(units: F64, low: i16, high: i16) -> Int? {
  require low <= high

  raised = units.to_int_clamped(Int(low) * unit, Int(high) * unit) + (unit / 2 + doubt)
  if (raised & (unit - 2 * doubt)) == 0 { none } else { raised >> fraction_bits }
}

// An empty tablet needs no forecast. Its readings are many, so they have a short path of their own.
simd fn Tablet.listen_unforeseen(edit self, coil: Coil) -> Reading {
  proved require @time >= @forecast.until

  reading = if @time < @stretch.end and @stretch.kind is :away {
    @garbled(signal_of(@noise * @rng.normal()))
  } else {
    @listen_afresh(coil)
  }

  @tick()
  reading
}

simd fn Tablet.listen_afresh(edit self, coil: Coil) -> Reading {
  proved require @time >= @forecast.until

  if @time >= @stretch.end { @find_stretch() }
  if @stretch.kind is :ordinary { @forecast.fill(@reading_count, @time) }
  if @time < @forecast.until { return @listen_as_foreseen(coil) }
  hiss = @rng.normal()
  if @stretch.kind is :away {
    @garbled(signal_of(@noise * hiss))
  } else {
    @exact_reading(coil, hiss)
  }
}

// Time only goes forward, so this starts from the last stretch.
fn Tablet.find_stretch(edit self) {
  proved require @time >= @forecast.until

  leg = @script.leg_after(@stretch.leg, @time)
  (from, to) = (leg.from, leg.to else Keyframe { time: board.end_of_time, pose: none })
  @stretch = Stretch { leg, end: to.time }

  start = from.pose else return
  end = to.pose else start
  is_ordinary = forecast.is_ordinary(start) and forecast.is_ordinary(end) and @noise.abs() < 1e9
  @stretch.kind = if is_ordinary { :ordinary } else { :unusual }
  @stretch.brush = start.brush.id
  @forecast.aim(start, end, from.time, to.time)
}

inline fn Tablet.tick(edit self) {
  @time = board.after(@time, board.reading_time)

  // Readings go on after the clock has stopped, so nothing else limits their count.
  @reading_count +%= 1
}

// Works out the reading that's being taken, whose first random number was hiss.
fn Tablet.exact_reading(edit self, coil: Coil, hiss: F64) -> Reading {
  proved require @stretch.kind is not :away

  held = @held_pose()
  clean = signal_from(held, coil)
  signal = signal_of(clean + @noise * hiss)
  if not (clean.abs() >= faintest_readable) { return @garbled(signal) }
  Reading { signal, phase: phase_from(held, clean, @noise, @rng.normal()), brush: held.brush.id }
}

fn Tablet.exact_phase(self, coil: Coil, wobble: F64) -> Phase {
  proved require @stretch.kind is not :away

  held = @held_pose()
  phase_from(held, signal_from(held, coil), @noise, wobble)
}

fn Tablet.held_pose(self) -> Pose {
  proved require @stretch.kind is not :away

  pose_in(@stretch.leg, @time) else panic("the brush is away")
}

inline fn Tablet.garbled(edit self, signal: i16) -> Reading {
  Reading { signal, phase: @rng.below(4096), brush: u8(@rng.below(256)) }
}

inline fn signal_of(value: F64) -> i16 { i16(value.round().to_int_clamped(-32_768, 32_767)) }

fn pose_in(leg: Leg, time: Microseconds) -> Pose? {
  start = try leg.from.pose
  to = leg.to else return start
  between(start, to.pose else start, F64(time - leg.from.time) / F64(to.time - leg.from.time))
}

fn Tablet.extend(edit self, pose: Pose?, duration: Duration) {
  require duration >= 0s

  // The last stretch was taken to go on forever.
  if not @is_playing() {
    @stretch.end = 0
    @forecast.clear()
  }

  // If the script has run out, the new part starts now.
  if @script_end() < @time { @script.push(Keyframe { ..@script.last, time: @time }) }
  @script.push(Keyframe { time: board.after(@script_end(), duration.micros()), pose })
}

fn between(from: Pose, to: Pose, fraction: F64) -> Pose {
  Pose {
    x: from.x + (to.x - from.x) * fraction,
    y: from.y + (to.y - from.y) * fraction,
    lift: from.lift + (to.lift - from.lift) * fraction,
    force: from.force + (to.force - from.force) * fraction,
    tilt_x: from.tilt_x + (to.tilt_x - from.tilt_x) * fraction,
    tilt_y: from.tilt_y + (to.tilt_y - from.tilt_y) * fraction,
    brush: from.brush,
  }
}

// Across a bank, the signal is a bell around the resonator. It fades and widens as the brush rises.
// As the brush tilts, it grows on the side that the tip points to, and turns negative on the other.
fn signal_from(pose: Pose, coil: Coil) -> F64 {
  (slope_x, slope_y) = (pose.tilt_x.to_radians().tan(), pose.tilt_y.to_radians().tan())
  upward = 1.0 / (1.0 + slope_x * slope_x + slope_y * slope_y).sqrt()
  (tip, sideways) = match coil.bank {
    :columns => (pose.x * 1000.0, slope_x * upward)
    :rows => (pose.y * 1000.0, slope_y * upward)
  }

  shaft = F64(board.tip_to_resonator)
  standing = F64(board.coil_depth) + shaft
  height = F64(board.coil_depth) + pose.lift * 1000.0 + shaft * upward
  distance = coil.place() - (tip + shaft * sideways)
  bell =
    standing * (height * upward - distance * sideways) / (distance * distance + height * height)
  pose.brush.loudness * coil.gain() * (standing / height).powi(2) * bell
}

fn phase_from(pose: Pose, clean: F64, noise: F64, wobble: F64) -> Phase {
  Brush { resting_phase, pressed_phase, .. } = pose.brush
  jittered(resting_phase + pose.force * (pressed_phase - resting_phase), clean, noise, wobble)
}

fn jittered(phase: F64, clean: F64, noise: F64, wobble: F64) -> Phase {
  (phase + noise * phase_jitter / clean.abs() * wobble).round().to_int_clamped(0, 4095)
}
