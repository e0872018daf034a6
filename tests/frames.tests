import ../brushscan { Calibration, Driver, Event, endings, strokes_in, usual_driver }
import ../board { Coils, Microseconds }
import ../simulator { Pose, Tablet }

const pressed = Pose { x: 100.0, y: 100.0, force: 0.5 }

// A tablet whose brush is still, or away, for this long.
fn still(pose: Pose?, duration: Duration) -> Tablet {
  var tablet = Tablet()
  if pose is some(held) { tablet.place(held) }
  tablet.hold(duration)
  tablet
}

fn poll(edit driver: Driver, edit tablet: Tablet) -> Event {
  with Coils = edit tablet { driver.poll() }
}

fn frame(edit driver: Driver, edit tablet: Tablet, deadline: Int) -> List<Event> {
  with Coils = edit tablet { driver.frame_without_rests(deadline) }
}

test "a frame polls until a poll ends at or after its deadline" {
  var tablet = still(each(none, some(pressed)), 1s), driver = usual_driver()
  var twin = copy tablet, twin_driver = usual_driver(), polled = List<Event>()
  deadline = each(1, 299, 300, 301, 16_000)
  while twin.time < deadline { polled.push(poll(edit twin_driver, edit twin)) }
  expect frame(edit driver, edit tablet, deadline) == polled and tablet.time == twin.time
}

test "a frame whose deadline has come reads nothing, and leaves the stroke open" {
  var tablet = still(pressed, 1s), driver = usual_driver()
  _ = frame(edit driver, edit tablet, 16_000)
  (time, last_point) = (tablet.time, driver.last_point())
  expect frame(edit driver, edit tablet, each(Int.min_value(), 0, time - 1, time)).is_empty()
  expect tablet.time == time and driver.last_point() == last_point
  expect frame(edit driver, edit tablet, time + 1) is [:draw(_)]
}

// From this time on, each microsecond moves the clock by the rate.
type BadClock { tablet: Tablet, from: Microseconds, rate: Int }

BadClock is Coils {
  fn now(self) -> Microseconds {
    min(@tablet.time, @from) + @rate * max(@tablet.time - @from, 0)
  }

  fn listen(edit self, coil: board.Coil) -> board.Reading {
    with Coils = edit @tablet { Coils.listen(coil) }
  }
}

test "a frame returns as soon as the clock stops or runs backward, however far its deadline" {
  var coils = BadClock { tablet: still(pressed, 1s), from: 10_000, rate: each(0, -1) }
  var driver = usual_driver()
  deadline = each(16_000, Int.max_value())
  var events = with Coils = edit coils { driver.frame_without_rests(deadline) }
  expect 10_000 < coils.tablet.time < 11_000
  if driver.stop() is some(end) { events.push(end) }
  expect strokes_in(events).size == 1
}

test "a frame returns at the end of time" {
  var tablet = Tablet(), driver = usual_driver()
  tablet.stall(30_000_000h)
  expect frame(edit driver, edit tablet, board.end_of_time + 16_000) == [:no_brush]
}
