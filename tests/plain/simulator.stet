// simulator.stet without its tuning. The tests hold the tuned code to its answers.

import random
import /board { BrushId, Coil, Coils, Microseconds, Reading }
import /simulator { Brush, Pose }

// The pose is none while the brush is away.
type Keyframe { time: Microseconds, pose: Pose? }

pub type Tablet {
  script: List<Keyframe>,
  rng: random.Rng,
  noise: F64,
  pub readonly time: Microseconds = 0,
  pub readonly reading_count: Int = 0,
}

// The noise is the standard deviation of a reading's signal. A seed always gives the same noise.
pub fn Tablet.new(seed: Int = 0, noise: F64 = 2.0) -> Tablet {
  Tablet { script: [Keyframe { time: 0, pose: none }], rng: random.new(seed), noise }
}

// Adds a straight, steady movement to the script. A brush that was away appears when it's over.
pub fn Tablet.move_to(edit self, pose: Pose, duration: Duration) { @extend(pose, duration) }

// Adds a jump that takes no time to the script.
pub fn Tablet.place(edit self, pose: Pose) { @extend(pose, 0s) }

// Adds a time in which nothing moves to the script.
pub fn Tablet.hold(edit self, duration: Duration) { @extend(@last_keyframe().pose, duration) }

// Adds to the script that the brush vanishes.
pub fn Tablet.take_away(edit self) { @extend(none, 0s) }

// Lets time pass now with no readings, as if the computer were busy with something else.
pub fn Tablet.stall(edit self, duration: Duration) {
  require duration >= 0s

  @time = min(@time + duration.micros(), board.end_of_time)
}

// When the script ends. After that, the brush stays as it was left.
pub fn Tablet.script_end(self) -> Microseconds { @last_keyframe().time }

pub fn Tablet.is_playing(self) -> Bool { @time < @script_end() }

// Where the brush really is at a time, or none if it's away.
pub fn Tablet.pose_at(self, time: Microseconds) -> Pose? {
  next = @script.partition_point(keyframe => keyframe.time <= time)
  from = @script[next - 1]
  start = try from.pose
  to = @script.get(next) else return start
  between(start, to.pose else start, F64(time - from.time) / F64(to.time - from.time))
}

pub Tablet is Coils {
  fn now(self) -> Microseconds { @time }

  fn listen(edit self, coil: Coil) -> Reading {
    pose = @pose_at(@time)
    @time = min(@time + board.reading_time, board.end_of_time)
    @reading_count += 1

    clean = if pose is some(held) { signal_from(held, coil) } else { 0.0 }
    signal = i16((clean + @noise * @rng.normal()).round().to_int_clamped(-32_768, 32_767))
    if pose is some(held) and clean.abs() >= faintest_readable {
      Brush { id, resting_phase, pressed_phase, .. } = held.brush
      jitter = @noise * phase_jitter / clean.abs() * @rng.normal()
      phase = resting_phase + held.force * (pressed_phase - resting_phase) + jitter
      return Reading { signal, phase: phase.round().to_int_clamped(0, 4095), brush: id }
    }

    Reading { signal, phase: @rng.below(4096), brush: u8(@rng.below(256)) }
  }
}

// Below this signal, the phase and the brush's number are garbage.
const faintest_readable = 50.0

// Noise as large as the signal itself would move the phase by this much.
const phase_jitter = 4000.0

fn Tablet.last_keyframe(self) -> Keyframe { @script[@script.size - 1] }

fn Tablet.extend(edit self, pose: Pose?, duration: Duration) {
  require duration >= 0s

  // If the script has run out, the new part starts now.
  if @script_end() < @time { @script.push(Keyframe { ..@last_keyframe(), time: @time }) }
  time = min(@script_end() + duration.micros(), board.end_of_time)
  @script.push(Keyframe { time, pose })
}

fn between(from: Pose, to: Pose, fraction: F64) -> Pose {
  Pose {
    x: from.x + (to.x - from.x) * fraction,
    y: from.y + (to.y - from.y) * fraction,
    lift: from.lift + (to.lift - from.lift) * fraction,
    force: from.force + (to.force - from.force) * fraction,
    tilt_x: from.tilt_x + (to.tilt_x - from.tilt_x) * fraction,
    tilt_y: from.tilt_y + (to.tilt_y - from.tilt_y) * fraction,
    brush: from.brush,
  }
}

// Across a bank, the signal is a bell around the resonator. It fades and widens as the brush rises.
// As the brush tilts, it grows on the side that the tip points to, and turns negative on the other.
fn signal_from(pose: Pose, coil: Coil) -> F64 {
  (slope_x, slope_y) = (pose.tilt_x.to_radians().tan(), pose.tilt_y.to_radians().tan())
  upward = 1.0 / (1.0 + slope_x * slope_x + slope_y * slope_y).sqrt()
  (tip, sideways) = match coil.bank {
    :columns => (pose.x * 1000.0, slope_x * upward)
    :rows => (pose.y * 1000.0, slope_y * upward)
  }

  shaft = F64(board.tip_to_resonator)
  standing = F64(board.coil_depth) + shaft
  height = F64(board.coil_depth) + pose.lift * 1000.0 + shaft * upward
  distance = coil.place() - (tip + shaft * sideways)
  bell =
    standing * (height * upward - distance * sideways) / (distance * distance + height * height)
  pose.brush.loudness * coil.gain() * (standing / height).powi(2) * bell
}
