// Each number of a pose is one of a few, so that it's often the same as in the last.
data Entry { wait: u8, picks: [u8; 10], is_away: Bool }

fn Entry.pose(self) -> Pose {
  numbers = @picks.map(pick => [0.0, -0.0, 1.5, F64.nan()][pick % 4])
  brush = if @picks[6] % 4 != 0 { Brush {} } else { Brush { id: @picks[7], loudness: numbers[8] } }
  [x, y, lift, force, tilt_x, tilt_y, ..] = numbers else panic("too few numbers")
  Pose { x, y, lift, force, tilt_x, tilt_y, brush }
}

fn is_same(a: Keyframe?, b: Keyframe?) -> Bool {
  a?.time == b?.time and a?.pose.map(pose => words_of(pose)) == b?.pose.map(pose => words_of(pose))
}

test "a script gives back the keyframes that a list would" (entries: [Entry; 40]) {
  var script = Script(), list = [beginning].map(keyframe => keyframe), playing = Leg.first()
  for entry in entries {
    time = script.last.time + entry.wait % 3
    keyframe = Keyframe { time, pose: if entry.is_away { none } else { entry.pose() } }
    script.push(keyframe)
    list.push(keyframe)
    playing = script.leg_after(playing, time)
    expect is_same(playing.from, keyframe) and playing.to is none
  }

  playing = Leg.first()
  for time in 0..=script.last.time + 1 {
    next = list.partition_point(keyframe => keyframe.time <= time)
    playing = script.leg_after(playing, time)
    for leg in [playing, script.leg_at(time)] {
      expect is_same(leg.from, list[next - 1]) and is_same(leg.to, list.get(next))
    }
  }
}

test "a keyframe at the end of time keeps its time" {
  var script = Script()
  script.push(Keyframe { time: board.end_of_time, pose: Pose { x: 1.0, y: 2.0 } })
  expect is_same(script.leg_at(board.end_of_time).from, script.last)
}

test "a keyframe that changes one number takes two words" {
  var script = Script()
  script.push(Keyframe { time: 1, pose: Pose { x: 1.0, y: 2.0 } })
  before = script.words.size
  script.push(Keyframe { time: 2, pose: Pose { x: 1.0, y: 2.0, force: 0.5 } })
  expect script.words.size == before + 2
}
