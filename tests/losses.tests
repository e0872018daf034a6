// When the brush is lost, its stroke ends, and no line joins it to where it's found. tracker.tests
// pins what counts as a loss, and how far a missed reading can move the tip.

import ../board { Coils }
import ../brushscan { Event }
import ../simulator { Pose, Tablet }
import ./support/busy { HoldUp }
import ./support/hands { pressed, spot, still }
import ./support/playing { App, Frames, usual_driver }
import ./support/strokes { is_near, miss, strokes_in, tip_at }

// ---- Jumps

test "no line joins a lost brush to where it's found, whenever and wherever that is" {
  var tablet = Tablet()
  tablet.place(Pose { x: 50.0, y: 50.0, force: 0.5 })
  tablet.hold(5ms + each(0..12) * 50us)
  if each(false, true) {
    tablet.take_away()
    tablet.hold(1ms)
  }

  tablet.place(Pose { x: each(45.0, 56.0, 70.0, 250.0), y: 50.0, force: 0.5 })
  tablet.hold(10ms)
  played = App(tablet).play()
  expect played.endings() == [:lost, :stopped]
  for stroke in played.strokes {
    expect stroke.points.all(
      point => (point.position.x - stroke.points[0].position.x).abs() < 2_000
    )
  }
}

test "no line joins a brush that jumps between pauses to where it's found" {
  from = Pose { ..spot(102.0, 103.0, -30.0, 30.0), force: 0.5 }
  var tablet = Tablet()
  tablet.place(from)
  tablet.hold(20ms)
  tablet.place(Pose { ..from, x: 112.0 })
  tablet.hold(20ms)

  played = App(tablet).play(pauses: [2ms])
  expect played.endings() == [:lost, :stopped]
  for index, x in [102.0, 112.0] {
    expect played.strokes[index].points.all(point => miss(point.position, Pose { ..from, x }) < 0.5)
  }
}

test "a jump of 8 mm isn't taken for a flick, even in the longest pause" {
  var tablet = Tablet()
  for x in [100.0, 108.0] {
    tablet.place(Pose { x, y: 100.0, force: 0.5 })
    tablet.hold(20ms)
  }

  played = App(tablet).play(pauses: [4_600us])
  expect played.endings_within(0.5) == [:lost, :stopped]
  expect played.strokes[0].points.all(point => point.position.x <= 100_500)
  expect played.strokes[1].points.all(point => point.position.x >= 107_500)
}

test "no line joins a brush that jumps in a hold-up to where it's found" {
  var tablet = still(pressed, 21ms)
  tablet.place(Pose { x: 120.0, y: 100.0, force: 0.5 })
  tablet.hold(19ms)
  played = App(tablet, hold_ups: [HoldUp { time: 20ms, delay: 2ms }]).play()
  expect played.endings_within(0.5) == [:lost, :stopped]
  expect played.strokes[0].points.all(point => point.position.x < 100_500)
  expect played.strokes[1].points.all(point => point.position.x > 119_500)
}

test "no line joins a brush that's lost in a frame to where it's found" {
  var tablet = still(pressed, 19ms)
  tablet.take_away()
  tablet.move_to(Pose { ..pressed, x: 120.0 }, 2ms)
  tablet.hold(27ms)
  played = App(tablet).play(Frames {})
  expect played.endings() == [:lost, :stopped]
  expect played.strokes[0].points.all(point => is_near(point.position, 100.0, 100.0))
  expect played.strokes[1].points.all(point => is_near(point.position, 120.0, 100.0))
}

// ---- Long pauses

test "a busy computer may poll every 4 ms, but a longer gap breaks the stroke" {
  var tablet = Tablet()
  tablet.place(Pose { x: 50.0, y: 50.0, force: 0.5 })
  tablet.move_to(Pose { x: 150.0, y: 50.0, force: 0.5 }, 100ms)
  expect App(tablet).play(pauses: [4ms]).endings() == [:stopped]
  expect App(tablet).play(pauses: [6ms]).strokes.all(stroke => stroke.points.size == 1)
}

test "a pause of 4.6 ms is safe after any poll, and a longer one isn't" {
  (pause, is_safe) = each((4_600us, true), (4_601us, false))
  tablet = still(Pose { x: 50.0, y: 50.0, force: 0.5 }, 15ms)
  played = App(tablet).play(pauses: List.filled(each(1, 2, 5), 0s) + [pause])
  expect (played.endings() == [:stopped]) == is_safe
}

// ---- Missed readings and faults

test "a brush that vanishes partway through a window leaves no spur" {
  var tablet = Tablet()
  tablet.place(Pose { x: 51.0, y: 52.0, force: 0.5, tilt_x: 20.0 })
  tablet.hold(4500us + each(0..24) * 50us)
  tablet.take_away()
  tablet.hold(2ms)
  [stroke] = App(tablet).play().strokes else panic("not one stroke")
  expect stroke.ending == :lost
  for point in stroke.points {
    expect (point.position.x - 51_000).abs() < 60 and (point.position.y - 52_000).abs() < 60
  }
}

test "a brush that's silent for one reading of an outer coil ends its stroke, with no spur" {
  pose = Pose { x: 5.0, y: 52.0, force: 0.5 }
  var tablet = Tablet()
  tablet.place(pose)
  tablet.hold(5_150us)
  tablet.take_away()
  tablet.hold(50us)
  tablet.place(pose)
  tablet.hold(5ms)
  expect App(tablet).play().endings_within(0.06) == [:lost, :stopped]
}

// A tablet that's damaged now and then: a reading is replaced, or the clock jumps either way.
type Fault = reading(board.Reading) | clock(board.Microseconds)
type Faulty { tablet: Tablet, fault: Fault? = none }

Faulty is Coils {
  fn now(self) -> board.Microseconds {
    if @fault is some(:clock(time)) { time } else { @tablet.time }
  }

  fn listen(edit self, coil: board.Coil) -> board.Reading {
    real = with Coils = edit @tablet { Coils.listen(coil) }
    if @fault is some(:reading(bad)) and coil.bank == :rows and coil.index == 11 {
      bad
    } else {
      real
    }
  }
}

test "a bad coil or clock may break a stroke, but the driver recovers" (faults: List<Fault?>) {
  var faulty = Faulty { tablet: Tablet() }, driver = usual_driver(), events = List<Event>()
  faulty.tablet.place(Pose { x: 51.0, y: 51.0, force: 0.5 })
  for fault in faults + List.filled(40, none) {
    faulty.fault = fault
    events.push(with Coils = edit faulty { driver.poll() })
  }

  last = driver.last_point() else panic("the driver didn't recover")
  expect miss(last.position, tip_at(faulty.tablet, last.time)) < 0.06
  expect driver.stop() is some(end) and not strokes_in(events + [end]).is_empty()
}
