// Compares the tuned code with the plain code, on the kinds of input that a lesson lacks. Each test
// draws its input from a seed, since a generated pose is almost never near a coil.
import random { Rng }
import /board { Bank, Coil, Coils, Microseconds, Reading }
import /simulator { Brush, Pose, Tablet }
import /tracker { Tracker }
import ./plain/simulator as plain_simulator
import ./plain/tracker as plain_tracker

const strange_numbers = [0.0, -0.0, -7.0, 90.0, -1e3, 4e4, 1e9, -1e300, F64.infinity(), F64.nan()]

// A number in its usual range, or with this chance, one that's far from it.
fn number(edit rng: Rng, low: F64, high: F64, strange: F64) -> F64 {
  if rng.chance(strange) { return strange_numbers[rng.below(strange_numbers.size)] }
  low + (high - low) * rng.float()
}

fn any_pose(edit rng: Rng, strange: F64) -> Pose {
  lean = if rng.chance(0.8) { 50.0 } else { 100.0 }
  Pose {
    x: number(edit rng, -10.0, 290.0, strange),
    y: number(edit rng, -10.0, 210.0, strange),
    lift: number(edit rng, -0.2, 3.5, strange).powi(if rng.chance(0.5) { 1 } else { 2 }),
    force: number(edit rng, -0.3, 1.5, strange),
    tilt_x: number(edit rng, -lean, lean, strange),
    tilt_y: number(edit rng, -lean, lean, strange),
    brush: Brush {
      id: u8(rng.below(3)),
      resting_phase: number(edit rng, 0.0, 1_500.0, strange),
      pressed_phase: number(edit rng, 2_500.0, 4_095.0, strange),
      loudness: number(edit rng, 2_000.0, 20_000.0, strange),
    },
  }
}

// A pose that a hand could reach from this one in a few milliseconds.
fn pose_near(edit rng: Rng, pose: Pose) -> Pose {
  (dx, dy) = (number(edit rng, -6.0, 6.0, 0.0), number(edit rng, -6.0, 6.0, 0.0))
  moved = Pose { ..pose, x: pose.x + dx, y: pose.y + dy }
  if rng.chance(0.3) { return moved }
  Pose {
    ..moved,
    lift: (pose.lift + number(edit rng, -1.0, 1.0, 0.0)).abs(),
    force: rng.float(),
    tilt_x: pose.tilt_x + number(edit rng, -5.0, 5.0, 0.0),
    tilt_y: pose.tilt_y + number(edit rng, -5.0, 5.0, 0.0),
  }
}

// Mostly a coil that's near the brush, where a reading's digits matter most.
fn any_coil(edit rng: Rng, pose: Pose?) -> Coil {
  bank = Bank.all[rng.below(2)]
  if pose is some(held) and rng.chance(0.8) {
    place =
      (if bank is :columns { held.x } else { held.y }) / 5.0 + number(edit rng, -3.0, 5.0, 0.0)
    return Coil { bank, index: place.to_int_clamped(0, bank.last_coil) }
  }

  Coil { bank, index: rng.below(bank.last_coil + 1) }
}

test "the tablet gives the plain one's readings and poses, whatever its script" (seed: u32) {
  set_time_limit(120s)
  var rng = random.new(seed), pose = any_pose(edit rng, 0.0)
  strange = if rng.chance(0.5) { 0.0 } else { 0.05 }
  noise = if rng.chance(0.3) { 0.0 } else { number(edit rng, 0.0, 60.0, strange) }
  var tuned = Tablet(seed, noise), plain = plain_simulator.Tablet(seed, noise)
  for _ in 0..40 {
    duration = rng.below([1, 120, 3_000, 12_000][rng.below(4)]) * 1us
    match rng.below(8) {
      0 => {
        tuned.take_away()
        plain.take_away()
      }
      1 => {
        tuned.hold(duration)
        plain.hold(duration)
      }
      2 => {
        tuned.stall(duration)
        plain.stall(duration)
      }
      else => {
        pose = if rng.chance(0.4) { any_pose(edit rng, strange) } else { pose_near(edit rng, pose) }
        tuned.move_to(pose, duration)
        plain.move_to(pose, duration)
      }
    }

    for _ in 0..rng.below([1, 6, 200][rng.below(3)]) {
      coil = any_coil(edit rng, plain.pose_at(plain.time))
      expected = with Coils = edit plain { Coils.listen(coil) }
      expect (with Coils = edit tuned { Coils.listen(coil) }) == expected
    }

    expect (tuned.time, tuned.reading_count) == (plain.time, plain.reading_count)
    expect (tuned.script_end(), tuned.is_playing()) == (plain.script_end(), plain.is_playing())
    for time in [plain.time, plain.script_end(), rng.below(plain.script_end() + 100)] {
      expect text_of(tuned.pose_at(time)) == text_of(plain.pose_at(time))
    }
  }
}

// Unlike ==, this finds a NaN equal to itself.
fn text_of(pose: Pose?) -> Text {
  if pose is some(held) { "{held}" } else { "away" }
}

// A tablet whose readings and clock go wrong now and then. It notes which coils were read.
type Flaky { tablet: Tablet, rng: Rng, trouble: F64, clock_error: Int = 0, asked: List<Coil> = [] }

Flaky is Coils {
  fn now(self) -> Microseconds { (@tablet.time + @clock_error).clamp(0, board.end_of_time) }

  fn listen(edit self, coil: Coil) -> Reading {
    @asked.push(coil)
    real = with Coils = edit @tablet { Coils.listen(coil) }
    if not @rng.chance(@trouble) { return real }
    match @rng.below(8) {
      0 => return Reading { ..real, signal: i16.wrap(@rng.next()) }
      1 => return Reading { ..real, signal: real.signal / 2 }
      2 => return Reading { ..real, phase: @rng.below(4096) }
      3 => return Reading { ..real, brush: u8(@rng.below(3)) }
      4 => @clock_error += @rng.between(-400, 400)
      5 => return Reading { ..real, signal: i16(@rng.between(-30, 30)) }
      6 => @tablet.stall(@rng.between(500, 4_700) * 1us)
      else => @clock_error = [0, -6_000, 4_700, board.end_of_time - 40_000][@rng.below(4)]
    }

    real
  }
}

test "the tracker reads the plain one's coils and sees the same, whatever they report" (seed: u32) {
  set_time_limit(120s)
  var rng = random.new(seed), tablet = Tablet(seed, noise: [0.0, 2.0, 30.0][rng.below(3)])
  for _ in 0..4 {
    var pose = any_pose(edit rng, 0.0)
    if rng.chance(0.3) { pose.x = 280.0 * F64(rng.below(2)) }
    if rng.chance(0.3) { pose.y = 200.0 * F64(rng.below(2)) }
    tablet.place(pose)
    for _ in 0..4 {
      pose = pose_near(edit rng, pose)
      tablet.move_to(pose, rng.between(1_500, 8_000) * 1us)
    }

    if rng.chance(0.5) { tablet.take_away() }
    tablet.hold(1ms)
  }

  expect_the_same(Flaky { tablet, rng, trouble: [0.0, 0.005, 0.05][rng.below(3)] })
}

test "the tracker judges a signal's strength as the plain one does, near each limit" (seed: u32) {
  set_time_limit(120s)
  var rng = random.new(seed), tablet = Tablet(seed, noise: [0.0, 2.0][rng.below(2)])
  for _ in 0..10 {
    var loudness = if rng.chance(0.3) { 395.0 + 25.0 * rng.float() } else { 4_000.0 }
    for _ in 0..3 {
      tablet.place(Pose { x: 51.0, y: 52.0, brush: Brush { loudness } })
      tablet.hold(rng.between(1, 12) * 200us)
      loudness *= [0.5, 0.98, 0.985, 1.015, 1.02, 2.0][rng.below(6)] * (0.99 + 0.02 * rng.float())
    }
  }

  expect_the_same(Flaky { tablet, rng, trouble: 0.0 })
}

fn expect_the_same(take flaky: Flaky) {
  var coils = copy flaky, twin = flaky
  var tuned = Tracker(), plain = plain_tracker.Tracker()
  while coils.tablet.is_playing() {
    is_patient = coils.tablet.reading_count % 2 == 1
    expect (with Coils = edit coils { tuned.next(is_patient) })
      == (with Coils = edit twin { plain.next(is_patient) })
    expect coils.asked == twin.asked and tuned.is_following() == plain.is_following()
    coils.asked.clear()
    twin.asked.clear()
  }
}

test "the tablet gives the plain one's readings up to the end of time, and after it" {
  (from, to) = (Pose { x: 47.0, y: 80.0 }, Pose { x: 52.0, y: 80.0, tilt_x: 30.0, force: 1.0 })
  var tuned = Tablet(), plain = plain_simulator.Tablet()
  (wait, travel) = ((board.end_of_time - each(1_000, 1_020)) * 1us, each(500us, 1ms, 2ms))
  tuned.place(from)
  plain.place(from)
  tuned.stall(wait)
  plain.stall(wait)
  tuned.move_to(to, travel)
  plain.move_to(to, travel)
  coil = Coil { bank: :columns, index: 10 }
  for _ in 0..30 {
    expected = with Coils = edit plain { Coils.listen(coil) }
    expect (with Coils = edit tuned { Coils.listen(coil) }) == expected
  }

  expect tuned.time == board.end_of_time and tuned.pose_at(tuned.time) == to
}
