// Scripts of what a hand does with a brush. Lengths are in millimeters, and speeds in meters a
// second. Each `any_` function draws one at random, within README.md's limits.

import math { pi }
import random { Rng }
import /simulator { Brush, Pose, Tablet }

pub type Heading = Int where 0 <= it < 360

pub type Lean = Int where -45 <= it <= 45

pub const soft = Brush { id: 1 }
pub const stiff = Brush { id: 2, resting_phase: 1_400.0, pressed_phase: 3_900.0, loudness: 4_500.0 }

pub const pressed = Pose { x: 100.0, y: 100.0, force: 0.5 }

pub fn spot(x: F64, y: F64, tilt_x: F64, tilt_y: F64) -> Pose { Pose { x, y, tilt_x, tilt_y } }

// A brush of any loudness that rests on the paper, unpressed, at any place and lean.
pub fn any_spot(edit rng: Rng) -> Pose {
  Pose {
    x: any_place(edit rng, 280.0),
    y: any_place(edit rng, 200.0),
    tilt_x: any_tilt(edit rng),
    tilt_y: any_tilt(edit rng),
    brush: Brush { loudness: F64(rng.between(4_500, 7_500)) },
  }
}

// Half of the places are within 5 mm of an edge, and some are on it.
fn any_place(edit rng: Rng, length: F64) -> F64 {
  if rng.chance(0.5) { return length * rng.float() }
  inset = max(6.0 * rng.float() - 1.0, 0.0)
  if rng.chance(0.5) { inset } else { length - inset }
}

// Half of the tilts are at the limit.
fn any_tilt(edit rng: Rng) -> F64 { (180.0 * rng.float() - 90.0).clamp(-45.0, 45.0) }

// Any heading that keeps a flick from this spot over the paper. Four in ten are along an axis.
pub fn any_heading(edit rng: Rng, from: Pose) -> Heading {
  turn = rng.between(-30, 120).clamp(0, 90)
  across = if from.x < 140.0 { turn } else { 180 - turn }
  if from.y < 100.0 { across } else { (360 - across) % 360 }
}

// Any height below this one, in whole micrometers.
fn any_height(edit rng: Rng, limit: F64) -> F64 { (1000.0 * limit * rng.float()).floor() / 1000.0 }

// How long it takes to come down from a height, to the next microsecond.
pub fn time_to_sink(height: F64, speed: F64 = 0.5) -> Duration {
  (((1000.0 * height).round() / speed).ceil().to_int() else panic("it never lands")) * 1us
}

// A tablet whose brush is still, or away, for this long.
pub fn still(pose: Pose?, duration: Duration) -> Tablet {
  var tablet = Tablet()
  if pose is some(held) { tablet.place(held) }
  tablet.hold(duration)
  tablet
}

// Adds the lightest touch that's promised to leave ink.
pub fn touch(edit tablet: Tablet, pose: Pose) {
  tablet.place(Pose { ..pose, force: 0.01 })
  tablet.hold(2ms)
  tablet.place(pose)
}

// Partway through a flick of 40 mm from rest to rest, which is the smoothest that there is: it has
// least jerk.
pub fn flicked(from: Pose, heading: Heading, t: F64) -> Pose {
  (dx, dy) = (F64(heading).to_radians().cos(), F64(heading).to_radians().sin())
  gone = 40.0 * t.powi(3) * (10.0 - 15.0 * t + 6.0 * t * t)
  Pose { ..from, x: from.x + gone * dx, y: from.y + gone * dy }
}

// Adds the whole flick to the script.
pub fn flick(edit tablet: Tablet, from: Pose, heading: Heading, duration: Duration) {
  for step in 1..=100 {
    tablet.move_to(flicked(from, heading, F64(step) / 100.0), duration / 100)
  }
}

// A brush comes steadily down on a spot from a height. It's then pressed, held and released.
pub data Landing {
  spot: Pose,
  descent: Duration,
  height: F64 = 15.0,
  press: Duration = 10ms,
  seed: Int = 0,
}

pub fn Landing.tablet(self) -> Tablet {
  var tablet = Tablet(@seed)
  tablet.place(Pose { ..@spot, lift: @height })
  tablet.move_to(@spot, @descent)
  tablet.move_to(Pose { ..@spot, force: 0.5 }, @press)
  tablet.hold(40ms)
  tablet.move_to(@spot, 10ms)
  tablet.hold(10ms)
  tablet
}

// Half are at the top speed of 0.5 m/s, and half start so low that the brush may be found just as
// it lands.
pub fn any_landing(edit rng: Rng) -> Landing {
  height = if rng.chance(0.5) { 15.0 } else { any_height(edit rng, 3.0) }
  quickest = time_to_sink(height)
  Landing {
    spot: any_spot(edit rng),
    descent: if rng.chance(0.5) { quickest } else { quickest * rng.between(100, 400) / 100 },
    height,
    press: rng.below(11) * 1ms,
    seed: rng.below(1_000),
  }
}

// A brush that's moving sideways comes down on a spot from a height, at 0.5 m/s. It draws for
// 25 ms, and is released without stopping.
pub data Glide { spot: Pose, speed_x: F64, speed_y: F64, height: F64 = 0.0, seed: Int = 0 }

fn Glide.after(self, milliseconds: F64) -> Pose {
  Pose { ..@spot, x: @spot.x + @speed_x * milliseconds, y: @spot.y + @speed_y * milliseconds }
}

pub fn Glide.tablet(self) -> Tablet {
  var tablet = Tablet(@seed)
  tablet.place(Pose { ..@after(-2.0 * @height), lift: @height })
  tablet.move_to(@spot, time_to_sink(@height))
  tablet.place(Pose { ..@spot, force: 0.1 })
  tablet.move_to(@after(25.0), 25ms)
  tablet.move_to(@after(35.0), 10ms)
  tablet
}

// Any glide at up to this speed that stays on the paper. Half are at the top speed.
pub fn any_glide(edit rng: Rng, top_speed: F64) -> Glide {
  from = any_spot(edit rng)
  speed = top_speed * min(2.0 * rng.float(), 1.0)
  heading = (150.0 * rng.float() - 30.0).clamp(0.0, 90.0).to_radians()
  Glide {
    spot: from,
    speed_x: heading.cos() * if from.x < 140.0 { speed } else { -speed },
    speed_y: heading.sin() * if from.y < 100.0 { speed } else { -speed },
    height: [0.0, any_height(edit rng, 3.0), 15.0][rng.below(3)],
    seed: rng.below(1_000),
  }
}

// A brush appears at a height above a spot, stays there, and comes straight down. It's then
// pressed, and at once sets off.
pub data QuickStart {
  spot: Pose,
  heading: Heading,
  height: F64,
  appears: Duration = 0s,
  stay: Duration = 0s,
  sinking_speed: F64 = 0.5,
  speed: F64 = 1.5,
  seed: Int = 0,
}

pub fn QuickStart.descent(self) -> Duration { time_to_sink(@height, @sinking_speed) }

fn QuickStart.after(self, milliseconds: F64) -> Pose {
  (angle, gone) = (F64(@heading).to_radians(), @speed * milliseconds)
  Pose { ..@spot, x: @spot.x + gone * angle.cos(), y: @spot.y + gone * angle.sin() }
}

// It draws for 8 ms, and is released without stopping.
pub fn QuickStart.tablet(self) -> Tablet {
  var tablet = Tablet(@seed)
  tablet.move_to(Pose { ..@spot, lift: @height }, @appears)
  tablet.hold(@stay)
  tablet.move_to(@spot, @descent())
  tablet.place(Pose { ..@spot, force: 0.5 })
  tablet.move_to(Pose { ..@after(8.0), force: 0.5 }, 8ms)
  tablet.place(@after(8.0))
  tablet.move_to(@after(10.0), 2ms)
  tablet
}

// Most are at the top speeds, and from so low that the whole descent fits in a rest or a search.
pub fn any_quick_start(edit rng: Rng) -> QuickStart {
  (from, highest) = (any_spot(edit rng), [0.2, 1.0, 15.0][rng.below(3)])
  QuickStart {
    spot: from,
    heading: any_heading(edit rng, from),
    height: any_height(edit rng, highest),
    appears: rng.below(2) * rng.below(3_300) * 1us,
    stay: rng.below([2_000, 20_000][rng.below(2)]) * 1us,
    sinking_speed: min(0.1 + rng.float(), 0.5),
    speed: min(5.0 * rng.float(), 1.5),
    seed: rng.below(1_000),
  }
}

// A brush rests at a height above a spot. It then makes the quickest flick, and on the way it
// swoops down and up again. It's pressed by as much as it would have dipped below the paper.
pub data Swoop {
  spot: Pose,
  rest: Duration,
  height: F64,
  dip: F64,
  heading: Heading = 0,
  seed: Int = 0,
}

pub fn Swoop.tablet(self) -> Tablet {
  var tablet = Tablet(@seed)
  tablet.place(Pose { ..@spot, lift: @height })
  tablet.hold(@rest)
  for step in 1..=100 {
    t = F64(step) / 100.0
    z = @height - (@height + @dip) * (pi * t).sin().powi(2)
    pose = Pose { ..flicked(@spot, @heading, t), lift: max(z, 0.0), force: max(-z, 0.0) / 6.0 }
    tablet.move_to(pose, 500us)
  }

  tablet
}

// Any swoop that stays over the paper, from 2 to 6 mm above it, with a light or a firm press.
pub fn any_swoop(edit rng: Rng) -> Swoop {
  from = any_spot(edit rng)
  Swoop {
    spot: from,
    rest: rng.below(25_000) * 1us,
    height: (1.0 + 6.0 * rng.float()).clamp(2.0, 6.0),
    dip: 0.5 + 5.5 * rng.float(),
    heading: any_heading(edit rng, from),
    seed: rng.below(1_000),
  }
}
