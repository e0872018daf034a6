import ./simulator { Brush, Pose, Tablet }
import ./tests/support/busy { Busy, HoldUp }
import ./tests/support/hands { Heading, Lean }
import ./tests/support/strokes { miss, tip_at }

// Generated places are in tenths of a millimeter.
type Across = Int where 0 <= it <= 2_800
type Down = Int where 0 <= it <= 2_000
type Loudness = Int where 4_500 <= it <= 7_500

data Grip { tilt_x: Lean, tilt_y: Lean, loudness: Loudness }

fn Grip.at(self, x: F64, y: F64) -> Pose {
  Pose {
    x,
    y,
    tilt_x: F64(@tilt_x),
    tilt_y: F64(@tilt_y),
    brush: Brush { loudness: F64(@loudness) },
  }
}

fn Tracker.step(edit self, edit tablet: Tablet) -> Sighting? {
  with Coils = edit tablet { @next() }
}

// ---- Placing the tip

// Plays the rest of the script, and expects the brush to be seen at every step. Returns the worst
// errors of the position in millimeters, and of the tilt in degrees.
fn worst_errors(edit tablet: Tablet) -> (F64, F64) {
  var tracker = Tracker(), distance = 0.0, angle = 0.0
  while tablet.time < tablet.script_end() - 400 {
    seen = tracker.step(edit tablet) else panic("no brush at {tablet.time}")
    truth = tip_at(tablet, seen.time)
    distance = max(distance, miss(seen.position, truth))
    angle = max(angle, (F64(seen.tilt.x) - truth.tilt_x).abs())
    angle = max(angle, (F64(seen.tilt.y) - truth.tilt_y).abs())
  }

  (distance, angle)
}

test "a still tip is placed anywhere, however it leans" (x: Across, y: Down, grip: Grip, seed: u8) {
  var tablet = Tablet(seed)
  tablet.place(grip.at(F64(x) / 10.0, F64(y) / 10.0))
  tablet.hold(10ms)
  (distance, angle) = worst_errors(edit tablet)
  expect distance < 0.1 and angle < 1.5
  if 100 <= x <= 2_700 and 100 <= y <= 1_900 { expect distance < 0.06 and angle < 1.0 }
}

test "without noise, the corners are as exact as the middle" {
  var tablet = Tablet(noise: 0.0)
  leans = [-45, 0, 45]
  tablet.place(
    Grip { tilt_x: each(leans), tilt_y: each(leans), loudness: 6_000 }.at(
      each(0.0, 1.5, 280.0),
      each(0.0, 198.5, 200.0),
    )
  )
  tablet.hold(5ms)
  expect worst_errors(edit tablet).0 < 0.06
}

test "a brush at 2 m/s is found at once and followed" (heading: Heading, grip: Grip, seed: u8) {
  angle = F64(heading).to_radians()
  var tablet = Tablet(seed)
  tablet.place(grip.at(140.0, 100.0))
  tablet.move_to(grip.at(140.0 + 40.0 * angle.cos(), 100.0 + 40.0 * angle.sin()), 20ms)
  expect worst_errors(edit tablet).0 < 0.25
}

test "the tip stays put while the handle swings over it" {
  var tablet = Tablet()
  tablet.place(Pose { x: 101.0, y: 99.0, tilt_x: -45.0, tilt_y: 20.0 })
  tablet.move_to(Pose { x: 101.0, y: 99.0, tilt_x: 45.0, tilt_y: -20.0 }, 200ms)
  (distance, angle) = worst_errors(edit tablet)
  expect distance < 0.15 and angle < 2.5
}

// In micrometers. The quickest flick rises or sinks by about this much between two quick polls.
type Rise = Int where -300 <= it <= 300

test "a tip stays put if it rises or sinks between two quick polls" (
  x: Across,
  y: Down,
  grip: Grip,
  rise: Rise,
) {
  pose = Pose { ..grip.at(F64(x) / 10.0, F64(y) / 10.0), lift: F64(max(-rise, 0)) / 1000.0 }
  var tablet = Tablet(), tracker = Tracker()
  tablet.place(pose)
  expect tracker.step(edit tablet) is not none
  tablet.stall(200us)
  tablet.place(Pose { ..pose, lift: F64(max(rise, 0)) / 1000.0 })

  // Height is judged from strength by a straight line, which fits a rise better than a drop.
  limit = if rise >= 0 { 0.25 } else { 0.32 }
  expect tracker.step(edit tablet) is some(seen) and miss(seen.position, pose) < limit
}

test "the clearance tells how far the tip is above the paper, or past the edge" {
  (pose, clearance) = each(
    (Pose { x: 50.0, y: 50.0, tilt_y: 40.0 }, 0),
    (Pose { x: 50.0, y: 50.0, lift: 3.0 }, 3_000),
    (Pose { x: -1.5, y: 50.0 }, 1_500),
    (Pose { x: 50.0, y: 201.5 }, 1_500),
  )

  var tablet = Tablet(noise: 0.0), tracker = Tracker()
  tablet.place(pose)
  expect tracker.step(edit tablet) is some(seen) and (seen.clearance - clearance).abs() < 50
}

test middle_phase {
  600, 600, 600, 4095 => 600
  0, 602, 604, 606    => 603
  4095, 604, 0, 602   => 603
}

// ---- Readings for each point

test "a steady stroke costs four and a quarter readings a point" {
  var tablet = Tablet(), tracker = Tracker()
  tablet.place(Pose { x: 20.0, y: 20.0, tilt_x: 20.0 })
  tablet.move_to(Pose { x: 200.0, y: 150.0, tilt_x: 20.0 }, 400ms)
  _ = tracker.step(edit tablet)
  start = tablet.reading_count
  for _ in 0..1_600 { expect tracker.step(edit tablet) is not none }
  expect tablet.reading_count - start == 6_800
}

test "a point takes eight readings after a pause of over 0.2 ms" {
  (pause, readings) = each((0us, 4), (200us, 4), (201us, 8), (4_600us, 8))
  var tablet = Tablet(), tracker = Tracker()
  tablet.place(Pose { x: 20.0, y: 20.0 })
  _ = tracker.step(edit tablet)
  tablet.stall(pause)
  start = tablet.reading_count
  expect tracker.step(edit tablet) is not none
  expect tablet.reading_count - start == readings
}

// ---- Where a brush is found and followed

// Moves a brush slowly out of range, and returns where it was last seen before it was lost.
fn last_seen(from: Pose, to: Pose) -> Pose {
  var tablet = Tablet(noise: 0.0), tracker = Tracker(), last = from
  tablet.place(from)
  tablet.move_to(to, 100ms)
  while tracker.step(edit tablet) is some(seen) {
    expect tablet.is_playing()
    last = tip_at(tablet, seen.time)
  }

  last
}

fn is_found(pose: Pose) -> Bool {
  var tablet = Tablet(noise: 0.0), tracker = Tracker()
  tablet.place(pose)
  tracker.step(edit tablet) is not none
}

test "a brush is found and followed up to 9 mm above the paper, and a loud one a little higher" {
  (loudness, highest) = each((4_500.0, 8.7), (6_000.0, 10.2), (7_500.0, 11.6))
  pose = Pose { x: each(0.0, 51.0), y: 17.5, brush: Brush { loudness } }
  expect last_seen(pose, Pose { ..pose, lift: 15.0 }).lift.is_near(highest, 0.1)
  expect is_found(Pose { ..pose, lift: highest - 0.2 })
  expect not is_found(Pose { ..pose, lift: highest + 0.2 })
}

test "the faintest brush is followed above 8 mm, however it leans" (
  x: Across,
  y: Down,
  grip: Grip,
) {
  pose = Grip { ..grip, loudness: 4_500 }.at(F64(x) / 10.0, F64(y) / 10.0)
  expect 8.0 < last_seen(pose, Pose { ..pose, lift: 15.0 }).lift < 9.1
}

test "a brush is followed past each edge, and farther if its handle leans back over the paper" {
  (outward, farthest) = each((45.0, 2.3), (0.0, 3.5), (-45.0, 4.7))
  (dx, dy) = each((1.0, 0.0), (-1.0, 0.0), (0.0, 1.0), (0.0, -1.0))
  edge = Pose {
    x: 140.0 + 140.0 * dx,
    y: 100.0 + 100.0 * dy,
    tilt_x: outward * dx,
    tilt_y: outward * dy,
  }

  last = last_seen(edge, Pose { ..edge, x: edge.x + 10.0 * dx, y: edge.y + 10.0 * dy })
  expect (last.x - edge.x).hypot(last.y - edge.y).is_near(farthest, 0.1)
}

// A tablet whose rows hear more or less than they should.
type Lopsided { tablet: Tablet, factor: F64 }

Lopsided is Coils {
  fn now(self) -> Microseconds { @tablet.time }

  fn listen(edit self, coil: board.Coil) -> Reading {
    real = with Coils = edit @tablet { Coils.listen(coil) }
    if coil.bank is :columns { return real }
    Reading { ..real, signal: i16((F64(real.signal) * @factor).to_int_clamped(-32_768, 32_767)) }
  }
}

test "a signal whose banks disagree by over 15% isn't taken for a brush" {
  (factor, is_brush) = each((0.85, false), (0.89, true), (1.15, true), (1.2, false))
  var coils = Lopsided { tablet: Tablet(), factor }, tracker = Tracker()
  coils.tablet.place(Pose { x: 51.0, y: 52.0 })
  expect ((with Coils = edit coils { tracker.next() }) is not none) == is_brush
}

// ---- Changes that lose it

type Mishap = vanishes | jumps | rises | is_swapped | goes_unwatched

test "a loss is reported before the brush is seen again" {
  pose = Pose { x: 50.0, y: 50.0 }
  var tablet = Tablet(), tracker = Tracker()
  tablet.place(pose)
  for _ in 0..each(1, 2, 16) { expect tracker.step(edit tablet) is not none }

  match each(Mishap.all) {
    :vanishes => tablet.take_away()
    :jumps => tablet.place(Pose { ..pose, x: each(20.0, 47.0, 53.0, 55.0, 60.0, 70.0, 250.0) })
    :rises => tablet.place(Pose { ..pose, lift: 15.0 })
    :is_swapped => tablet.place(Pose { ..pose, brush: Brush { id: 2 } })
    :goes_unwatched => tablet.stall(5ms)
  }

  expect tracker.step(edit tablet) is none and not tracker.is_following()
  tablet.place(pose)
  expect tracker.step(edit tablet) is not none
}

// Whether a brush that changes between two polls is still followed, by either kind of window.
fn is_kept(from: Pose, to: Pose, pause: Duration) -> Bool {
  var tablet = Tablet(noise: 0.0), tracker = Tracker()
  tablet.place(from)
  for _ in 0..2 { expect tracker.step(edit tablet) is not none }
  tablet.stall(pause)
  tablet.place(to)
  tracker.step(edit tablet) is not none
}

test "a brush is lost once its signal halves or doubles" {
  (factor, is_similar) = each((0.49, false), (0.51, true), (1.98, true), (2.02, false))
  pose = Pose { x: 51.0, y: 52.0, lift: each(0.0, 2.0) }
  changed = Pose { ..pose, brush: Brush { loudness: 6_000.0 * factor } }
  expect is_kept(pose, changed, each(0ms, 4ms)) == is_similar
}

test "a signal may double because the brush sank, but only in a pause" {
  pose = Pose { x: 51.0, y: 52.0, tilt_x: 45.0 }
  (pause, is_possible) = each((0ms, false), (3ms, true))
  expect is_kept(Pose { ..pose, lift: 2.0 }, pose, pause) == is_possible
}

test "a brush is lost once it's 2.5 mm from where it was expected" {
  (jump, is_near) = each((-2.6, false), (-2.4, true), (2.4, true), (2.6, false))
  pose = Pose { x: 50.0, y: 50.0 }
  moved = each(Pose { ..pose, x: 50.0 + jump }, Pose { ..pose, y: 50.0 + jump })
  expect is_kept(pose, moved, each(0ms, 4ms)) == is_near
}

test "a brush may stray that far in a pause, wherever it is and however it leans" (
  x: Across,
  y: Down,
  grip: Grip,
) {
  set_time_limit(120s)
  (jump, is_near) = each((-2.6, false), (-2.4, true), (2.4, true), (2.6, false))

  // These steps cross a whole pitch, and stay on the paper.
  for step in 0..20 {
    shift = 2.6 + 0.25 * F64(step)
    pose = grip.at(F64(min(x, 2_700)) / 10.0 + shift, F64(min(y, 1_900)) / 10.0 + shift)
    expect is_kept(pose, Pose { ..pose, x: pose.x + jump }, 4ms) == is_near
    expect is_kept(pose, Pose { ..pose, y: pose.y + jump }, 4ms) == is_near
  }
}

// ---- Missed readings

// Plays the script, and returns how far the worst sighting is from a tip that's at this pose.
fn worst_miss(edit tablet: Tablet, pose: Pose) -> F64 {
  var tracker = Tracker(), worst = 0.0
  while tablet.is_playing() {
    seen = tracker.step(edit tablet) else continue
    worst = max(worst, miss(seen.position, pose))
  }

  expect tracker.is_following()
  worst
}

// The 120 readings cover the search, the two looks that confirm it, and the first refit.
fn worst_miss_after_any_silence(pose: Pose, readings: Int) -> F64 {
  var worst = 0.0
  for before in 0..120 {
    var tablet = Tablet()
    tablet.place(pose)
    tablet.hold(before * 50us)
    tablet.take_away()
    tablet.hold(readings * 50us)
    tablet.place(pose)
    tablet.hold(5ms)
    worst = max(worst, worst_miss(edit tablet, pose))
  }

  worst
}

test "an upright tip stays put, whichever reading misses it" {
  pose = Pose { x: each(0.0, 5.0, 141.0, 279.0), y: each(1.0, 52.0) }
  is_at_edge = pose.x < 2.5 or pose.x > 277.5 or pose.y < 2.5
  expect worst_miss_after_any_silence(pose, 1) < if is_at_edge { 0.25 } else { 0.06 }
}

// A silent coil that would have been faint can't be told from a small swing of the handle, and a
// silence during the search can spoil the first look.
test "no tip moves by 0.8 mm, whichever readings miss it" (x: Across, y: Down, grip: Grip) {
  set_time_limit(120s)
  pose = grip.at(F64(x) / 10.0, F64(y) / 10.0)
  expect worst_miss_after_any_silence(pose, each(1, 3)) < 0.8
}

test "a missed reading of a faint coil isn't taken for a swing of 9°" {
  pose = Grip { tilt_x: 8, tilt_y: 45, loudness: 6_270 }.at(52.1, 0.0)
  expect worst_miss_after_any_silence(pose, 1) < 0.8
}

test "no tip moves by 1.1 mm, whichever reading of a late poll misses it" (
  x: Across,
  y: Down,
  grip: Grip,
) {
  pose = grip.at(F64(x) / 10.0, F64(y) / 10.0)
  var tablet = Tablet(), tracker = Tracker()
  tablet.place(pose)
  expect tracker.step(edit tablet) is not none
  tablet.stall(4_600us)
  tablet.hold(each(0..8) * 50us)
  tablet.take_away()
  tablet.hold(50us)
  tablet.place(pose)
  if tracker.step(edit tablet) is some(seen) { expect miss(seen.position, pose) < 1.1 }
}

test "a first look that misses a reading doesn't throw the first sighting off" {
  pose = each(
    Grip { tilt_x: 35, tilt_y: 0, loudness: 4_500 }.at(6.3, 0.0),
    Grip { tilt_x: 37, tilt_y: 6, loudness: 6_000 }.at(192.0, 97.8),
  )

  expect worst_miss_after_any_silence(pose, 1) < 0.6
}

test "a coil that a swinging handle silences isn't a loss" (x: Across, y: Down, heading: Heading) {
  (tilt_x, tilt_y) =
    (45.0 * F64(heading).to_radians().cos(), 45.0 * F64(heading).to_radians().sin())
  pose = Pose { x: F64(x) / 10.0, y: F64(y) / 10.0, tilt_x, tilt_y }
  var tablet = Tablet(), tracker = Tracker()
  tablet.place(pose)
  tablet.move_to(Pose { ..pose, tilt_x: -tilt_x, tilt_y: -tilt_y }, 50ms)
  pause = each(0s, 3ms, 4_600us)
  while tablet.is_playing() {
    expect tracker.step(edit tablet) is not none
    tablet.stall(pause)
  }
}

// ---- Hold-ups

// In microseconds.
type Delay = Int where 1 <= it <= 6_000

test "a look that's held up counts as a pause, and changes nothing else" (
  grip: Grip,
  delay: Delay,
  seed: u8,
) {
  set_time_limit(120s)
  var tablet = Tablet(noise: 0.0), tracker = Tracker()
  tablet.place(Pose { ..grip.at(100.0, 100.0), lift: F64(seed % 4) })
  tablet.move_to(grip.at(100.0 + F64(seed) / 8.0, 110.0), 20ms)
  for _ in 0..1 + seed % 20 { expect tracker.step(edit tablet) is not none }
  tablet.stall(each(0us, 1_500us))

  var twin = copy tracker, undisturbed = copy tablet
  _ = twin.step(edit undisturbed)
  readings = undisturbed.reading_count - tablet.reading_count

  var paused = copy tablet, waiting = copy tracker
  paused.stall(readings * 50us + delay * 1us)
  expected = waiting.step(edit paused)

  for before in 0..readings {
    var held = copy tracker, busy = Busy { tablet }
    busy.hold_up_soon(HoldUp { time: before * 50us, delay: delay * 1us })
    expect (with Coils = edit busy { held.next() }) == expected
    expect held.track?.known == waiting.track?.known
  }
}
