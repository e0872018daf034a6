fn column(pose: Pose, index: Int) -> Reading {
  var tablet = Tablet(noise: 0.0)
  tablet.place(pose)
  with Coils = edit tablet { Coils.listen(Coil { bank: :columns, index }) }
}

test "an upright brush makes an even bell, which fades as it rises" {
  pose = Pose { x: 47.5, y: 80.0 }
  expect [9, 10, 11].map(index => Int(column(pose, index).signal)) == [3973, 6000, 3973]
  expect column(Pose { ..pose, lift: 7.0 }, 10).signal == 750
}

test "a tilted brush is heard more on the side that its tip points to" {
  pose = Pose { x: 47.5, y: 80.0, tilt_x: 40.0 }
  expect column(pose, 7).signal > 0 and column(pose, 13).signal < 0
}

test "a coil at the edge hears less" {
  expect column(Pose { x: -2.5, y: 80.0 }, 0).signal == 4500
  expect column(Pose { x: 282.5, y: 80.0 }, 57).signal == 4500
}

test "the phase tells the force, on the brush's own scale" {
  brush = Brush { id: 7, resting_phase: 1000.0, pressed_phase: 2000.0 }
  reading = column(Pose { x: 47.5, y: 80.0, force: 0.25, brush }, 10)
  expect reading.phase == 1250 and reading.brush == 7
}

test "the brush follows the script while coils are read" {
  var tablet = Tablet()
  tablet.hold(1ms)
  tablet.place(Pose { x: 10.0, y: 10.0 })
  tablet.move_to(Pose { x: 20.0, y: 10.0 }, 2ms)
  tablet.take_away()
  expect tablet.pose_at(999) is none and tablet.pose_at(3000) is none
  expect tablet.pose_at(1000)?.x == 10.0 and tablet.pose_at(1500)?.x == 12.5

  while tablet.is_playing() {
    _ = with Coils = edit tablet { Coils.listen(Coil { bank: :rows, index: 0 }) }
  }

  expect tablet.time == 3000 and tablet.reading_count == 60
}

test "a script that has run out goes on from the present" {
  var tablet = Tablet()
  tablet.place(Pose { x: 10.0, y: 10.0 })
  tablet.stall(1s)
  tablet.move_to(Pose { x: 20.0, y: 10.0 }, 2ms)
  expect tablet.pose_at(1_000_000)?.x == 10.0 and tablet.pose_at(1_001_000)?.x == 15.0
}

test "the clock stops at the end of time, however long a wait is" {
  ages = 30_000_000h
  var tablet = Tablet(noise: 0.0)
  tablet.place(Pose { x: 47.5, y: 80.0 })
  tablet.hold(ages)
  tablet.stall(ages)
  reading = with Coils = edit tablet { Coils.listen(Coil { bank: :columns, index: 10 }) }
  expect reading.signal == 6_000 and tablet.reading_count == 1
  expect tablet.time == board.end_of_time and not tablet.is_playing()
}

// Half of the time, a number is at one of its limits, where a forecast is at its worst.
fn up_to(edit rng: random.Rng, low: F64, high: F64) -> F64 {
  low + (high - low) * (2.0 * rng.float() - 0.5).clamp(0.0, 1.0)
}

fn ordinary_pose(edit rng: random.Rng) -> Pose {
  Pose {
    x: up_to(edit rng, -1_000.0, 1_000.0),
    y: up_to(edit rng, -1_000.0, 1_000.0),
    lift: up_to(edit rng, -0.5, 1.0),
    force: up_to(edit rng, -0.5, 1.5),
    tilt_x: up_to(edit rng, -70.0, 70.0),
    tilt_y: up_to(edit rng, -70.0, 70.0),
    brush: Brush { resting_phase: 0.0, pressed_phase: 4_096.0, loudness: 20_000.0 },
  }
}

test "a forecast is within a millionth, at the limits of what's ordinary" (seed: u32) {
  var rng = random.new(seed), ahead = Forecast()
  for _ in 0..20 {
    from = ordinary_pose(edit rng)
    to = if rng.chance(0.5) { ordinary_pose(edit rng) } else { Pose { ..from, x: -from.x } }
    expect forecast.is_ordinary(from) and forecast.is_ordinary(to)

    // The brush passes close by the coil.
    coil = Coil { bank: :columns, index: rng.below(58) }
    passing = (coil.place() / 1000.0 + up_to(edit rng, -8.0, 8.0) - from.x) / (to.x - from.x)
    if not (0.0 <= passing <= 0.99) { continue }
    (time, number) = (1_000 + (passing * 70_000.0).to_int_clamped(), rng.below(1_000))
    ahead.aim(from, to, 1_000, 71_000)
    ahead.fill(number, time)
    expect ahead.until > time
    for later in 0..(ahead.until - time).ceil_div(board.reading_time) {
      pose = between(from, to, F64(time + later * board.reading_time - 1_000) / 70_000.0)
      clean = ahead.reading(number + later, coil)
      expect (clean.signal / F64(unit)).is_near(signal_from(pose, coil), 1e-6)
      expect (clean.phase / F64(unit)).is_near(4_096.0 * pose.force, 1e-6)
    }
  }
}

test "a reading that's a hair from rounding the other way is still exact" {
  (hair, step) = each((-1e-9, 0), (1e-9, 1))
  pose = Pose { x: 47.5, y: 80.0 }
  expect column(Pose { ..pose, brush: Brush { loudness: 5_000.5 + hair } }, 10).signal
    == 5_000 + step
  expect column(Pose { ..pose, brush: Brush { resting_phase: 600.5 + hair } }, 10).phase
    == 600 + step
  faint = column(Pose { ..pose, brush: Brush { id: 7, loudness: 50.0 + hair } }, 10)
  expect (faint.brush == 7 and faint.phase == 600) == (step == 1)
}
