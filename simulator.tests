fn column(pose: Pose, index: Int) -> Reading {
  var tablet = Tablet(noise: 0.0)
  tablet.place(pose)
  with Coils = edit tablet { Coils.listen(Coil { bank: :columns, index }) }
}

test "an upright brush makes an even bell, which fades as it rises" {
  pose = Pose { x: 47.5, y: 80.0 }
  expect [9, 10, 11].map(index => Int(column(pose, index).signal)) == [3973, 6000, 3973]
  expect column(Pose { ..pose, lift: 7.0 }, 10).signal == 750
}

test "a tilted brush is heard more on the side that its tip points to" {
  pose = Pose { x: 47.5, y: 80.0, tilt_x: 40.0 }
  expect column(pose, 7).signal > 0 and column(pose, 13).signal < 0
}

test "a coil at the edge hears less" {
  expect column(Pose { x: -2.5, y: 80.0 }, 0).signal == 4500
  expect column(Pose { x: 282.5, y: 80.0 }, 57).signal == 4500
}

test "the phase tells the force, on the brush's own scale" {
  brush = Brush { id: 7, resting_phase: 1000.0, pressed_phase: 2000.0 }
  reading = column(Pose { x: 47.5, y: 80.0, force: 0.25, brush }, 10)
  expect reading.phase == 1250 and reading.brush == 7
}

test "the brush follows the script while coils are read" {
  var tablet = Tablet()
  tablet.hold(1ms)
  tablet.place(Pose { x: 10.0, y: 10.0 })
  tablet.move_to(Pose { x: 20.0, y: 10.0 }, 2ms)
  tablet.take_away()
  expect tablet.pose_at(999) is none and tablet.pose_at(3000) is none
  expect tablet.pose_at(1000)?.x == 10.0 and tablet.pose_at(1500)?.x == 12.5

  while tablet.is_playing() {
    _ = with Coils = edit tablet { Coils.listen(Coil { bank: :rows, index: 0 }) }
  }

  expect tablet.time == 3000 and tablet.reading_count == 60
}

test "a script that has run out goes on from the present" {
  var tablet = Tablet()
  tablet.place(Pose { x: 10.0, y: 10.0 })
  tablet.stall(1s)
  tablet.move_to(Pose { x: 20.0, y: 10.0 }, 2ms)
  expect tablet.pose_at(1_000_000)?.x == 10.0 and tablet.pose_at(1_001_000)?.x == 15.0
}
