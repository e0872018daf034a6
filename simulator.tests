fn column(pose: Pose, index: Int) -> Reading {
  var tablet = Tablet(noise: 0.0)
  tablet.place(pose)
  with Coils = edit tablet { Coils.listen(Coil { bank: :columns, index }) }
}

test "an upright brush makes an even bell, which fades as it rises" {
  pose = Pose { x: 47.5, y: 80.0 }
  expect [9, 10, 11].map(index => Int(column(pose, index).signal)) == [3973, 6000, 3973]
  expect column(Pose { ..pose, lift: 7.0 }, 10).signal == 750
}

test "a tilted brush is heard more on the side that its tip points to" {
  pose = Pose { x: 47.5, y: 80.0, tilt_x: 40.0 }
  expect column(pose, 7).signal > 0 and column(pose, 13).signal < 0
}

test "a coil at the edge hears less" {
  expect column(Pose { x: -2.5, y: 80.0 }, 0).signal == 4500
  expect column(Pose { x: 282.5, y: 80.0 }, 57).signal == 4500
}

test "the phase tells the force, on the brush's own scale" {
  brush = Brush { id: 7, resting_phase: 1000.0, pressed_phase: 2000.0 }
  reading = column(Pose { x: 47.5, y: 80.0, force: 0.25, brush }, 10)
  expect reading.phase == 1250 and reading.brush == 7
}

test "the brush follows the script while coils are read" {
  var tablet = Tablet()
  tablet.hold(1ms)
  tablet.place(Pose { x: 10.0, y: 10.0 })
  tablet.move_to(Pose { x: 20.0, y: 10.0 }, 2ms)
  tablet.take_away()
  expect tablet.pose_at(999) is none and tablet.pose_at(3000) is none
  expect tablet.pose_at(1000)?.x == 10.0 and tablet.pose_at(1500)?.x == 12.5

  while tablet.is_playing() {
    _ = with Coils = edit tablet { Coils.listen(Coil { bank: :rows, index: 0 }) }
  }

  expect tablet.time == 3000 and tablet.reading_count == 60
}

test "a script that has run out goes on from the present" {
  var tablet = Tablet()
  tablet.place(Pose { x: 10.0, y: 10.0 })
  tablet.stall(1s)
  tablet.move_to(Pose { x: 20.0, y: 10.0 }, 2ms)
  expect tablet.pose_at(1_000_000)?.x == 10.0 and tablet.pose_at(1_001_000)?.x == 15.0
}

test "the clock stops at the end of time, however long a wait is" {
  ages = 30_000_000h
  var tablet = Tablet(noise: 0.0)
  tablet.place(Pose { x: 47.5, y: 80.0 })
  tablet.hold(ages)
  tablet.stall(ages)
  reading = with Coils = edit tablet { Coils.listen(Coil { bank: :columns, index: 10 }) }
  expect reading.signal == 6_000 and tablet.reading_count == 1
  expect tablet.time == board.end_of_time and not tablet.is_playing()
}

// Half of the time, a number is at one of its limits, where a forecast is at its worst.
fn up_to(edit rng: random.Rng, low: F64, high: F64) -> F64 {
  low + (high - low) * (2.0 * rng.float() - 0.5).clamp(0.0, 1.0)
}

fn ordinary_pose(edit rng: random.Rng) -> Pose {
  Pose {
    x: up_to(edit rng, -1_000.0, 1_000.0),
    y: up_to(edit rng, -1_000.0, 1_000.0),
    lift: up_to(edit rng, -0.5, [1.0, 20.0, 1_000.0][rng.below(3)]),
    force: up_to(edit rng, -0.5, 1.5),
    tilt_x: up_to(edit rng, -70.0, 70.0),
    tilt_y: up_to(edit rng, -70.0, 70.0),
    brush: Brush {
      resting_phase: up_to(edit rng, 0.0, 4_096.0),
      pressed_phase: up_to(edit rng, 0.0, 4_096.0),
      loudness: up_to(edit rng, -20_000.0, 20_000.0),
    },
  }
}

// Expects what proofs/rounding.stet assumes, of every reading that's foreseen from this time.
fn expect_a_close_forecast(
  from: Pose,
  to: Pose,
  length: Int,
  elapsed: Int,
  number: Int,
  coil: Coil,
) {
  expect forecast.is_ordinary(from) and forecast.is_ordinary(to)
  var ahead = Forecast()
  ahead.aim(from, to, 1_000, 1_000 + length)
  for _ in 0..number % 5 + 1 { ahead.fill(number, 1_000 + elapsed) }
  expect ahead.until > 1_000 + elapsed
  for later in 0..(ahead.until - 1_000 - elapsed).ceil_div(board.reading_time) {
    pose = between(from, to, F64(elapsed + later * board.reading_time) / F64(length))
    Brush { resting_phase, pressed_phase, .. } = pose.brush
    (signal, phase) =
      (signal_from(pose, coil), resting_phase + pose.force * (pressed_phase - resting_phase))
    clean = ahead.reading(number + later, coil)
    expect signal.abs() <= 1e6 and (clean.signal / 65_536.0).is_near(signal, 1e-6)
    expect -2_049.0 <= phase <= 6_145.0 and (clean.phase / 65_536.0).is_near(phase, 1e-6)
  }
}

fn any_coil(edit rng: random.Rng) -> Coil {
  bank = board.Bank.all[rng.below(2)]
  Coil { bank, index: up_to(edit rng, 0.0, F64(bank.last_coil)).to_int_clamped() }
}

fn any_length(edit rng: random.Rng) -> Int { [130, 70_000, 3_600_000_000, 1 << 55][rng.below(4)] }

test "a forecast is within a millionth, at the limits of what's ordinary" (seed: u32) {
  set_time_limit(120s)
  var rng = random.new(seed)
  for _ in 0..40 {
    (from, coil, length) = (ordinary_pose(edit rng), any_coil(edit rng), any_length(edit rng))
    across = Pose { ..from, x: -from.x, y: -from.y }
    to = if rng.chance(0.5) { ordinary_pose(edit rng) } else { across }

    // The brush passes close by the coil.
    (start, end) = if coil.bank is :columns { (from.x, to.x) } else { (from.y, to.y) }
    passing = (coil.place() / 1000.0 + up_to(edit rng, -8.0, 8.0) - start) / (end - start)
    if not (0.0 <= passing <= 0.99) { continue }
    elapsed = (passing * F64(length)).to_int_clamped()
    expect_a_close_forecast(from, to, length, elapsed, rng.below(1_000), coil)
  }
}

// The signal is at its largest here, and the height is what's left of two large numbers.
test "a forecast is within a millionth, as a brush lands on a coil from afar" (seed: u32) {
  set_time_limit(120s)
  var rng = random.new(seed)
  for _ in 0..20 {
    (from, coil, length) = (ordinary_pose(edit rng), any_coil(edit rng), any_length(edit rng))
    place = coil.place() / 1000.0 + up_to(edit rng, -8.0, 8.0)
    to = Pose { ..ordinary_pose(edit rng), x: place, y: place, lift: -0.5 }
    elapsed = length - rng.between(1, 130)
    expect_a_close_forecast(from, to, length, elapsed, rng.below(1_000), coil)
  }
}

test "a pose that's just past a tested limit isn't forecast" {
  pose = Pose { x: 0.0, y: 0.0 }
  side = each(-1.0, 1.0, F64.nan())
  outside = each(
    Pose { ..pose, x: 1_000.1 * side },
    Pose { ..pose, y: 1_000.1 * side },
    Pose { ..pose, lift: each(-0.51, 1_000.1, F64.nan()) },
    Pose { ..pose, tilt_x: 70.1 * side },
    Pose { ..pose, tilt_y: 70.1 * side },
    Pose { ..pose, force: 0.5 + 1.01 * side },
    Pose { ..pose, brush: Brush { resting_phase: each(-0.1, 4_096.1) } },
    Pose { ..pose, brush: Brush { pressed_phase: each(-0.1, 4_096.1) } },
    Pose { ..pose, brush: Brush { loudness: 20_000.1 * side } },
  )

  expect forecast.is_ordinary(pose) and not forecast.is_ordinary(outside)
}

// This is the worst case for the margin of doubt: the faintest signal, with the widest jitter.
test "a phase that the forecast's error could round the other way is in doubt" {
  (clean, noise, steady) = (50.001, 75.0, -2_000.0)
  strength = 65_536.0 * (clean + each(-1e-6, 1e-6))
  for step in -40..=40 {
    wobble = (4_000.5 + F64(step) * 1e-5 - steady) * clean / (noise * 4_000.0)
    foreseen = foreseen_phase(65_536.0 * steady, strength, phase_noise_of(noise), wobble)
    expect foreseen is none or foreseen == jittered(steady, clean, noise, wobble)
    if step.abs() == 40 { expect foreseen is not none }
  }
}

test "a reading that's a hair from rounding the other way is still exact" {
  (hair, step) = each((-1e-9, 0), (1e-9, 1))
  pose = Pose { x: 47.5, y: 80.0 }
  expect column(Pose { ..pose, brush: Brush { loudness: 5_000.5 + hair } }, 10).signal
    == 5_000 + step
  expect column(Pose { ..pose, brush: Brush { resting_phase: 600.5 + hair } }, 10).phase
    == 600 + step
  faint = column(Pose { ..pose, brush: Brush { id: 7, loudness: 50.0 + hair } }, 10)
  expect (faint.brush == 7 and faint.phase == 600) == (step == 1)
}
