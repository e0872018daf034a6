// A frame keeps to its deadline, and rests between its polls. thinning.tests has what it leaves
// out, and each kind of stroke is tried in frames in its own file.

import ../board { Coils, Microseconds, Timer }
import ../brushscan { Ending, Event }
import ../demo/hand
import ../simulator { Brush, Pose, Tablet }
import ./support/hands { pressed, still }
import ./support/playing { App, Frames, usual_driver }
import ./support/strokes { strokes_in }

// ---- With thinning and resting off

test "with thinning and resting off, a frame polls until a poll ends at or after its deadline" {
  tablet = still(each(none, some(pressed)), 1s)
  var app = App(tablet), twin = App(tablet), polled = List<Event>()
  deadline = each(1, 299, 300, 301, 16_000)
  while twin.tablet().time < deadline { polled.push(twin.poll()) }
  expect app.frame(deadline, thins: false, rests: false) == polled
  expect app.tablet().time == twin.tablet().time
}

test "with thinning and resting off, the demo's character is exactly that of single polls" {
  var tablet = Tablet()
  hand.write_yong(edit tablet)
  var twin = App(tablet)
  played = App(tablet).play(Frames { thins: false, rests: false })
  for event in played.events() { expect event == twin.poll() }
  expect played.readings() == twin.tablet().reading_count
}

// ---- The deadline

test "a frame whose deadline has come reads nothing, and leaves the stroke open" {
  var app = App(still(pressed, 1s))
  _ = app.frame(16_000)
  (time, last_point) = (app.tablet().time, app.driver.last_point())
  expect app.frame(each(Int.min_value(), 0, time - 1, time)).is_empty()
  expect app.tablet().time == time and app.driver.last_point() == last_point
  expect app.frame(time + 1) is [:draw(_)]
}

// From this time on, each microsecond moves the clock by the rate.
type BadClock { tablet: Tablet, from: Microseconds, rate: Int }

BadClock is Coils {
  fn now(self) -> Microseconds {
    min(@tablet.time, @from) + @rate * max(@tablet.time - @from, 0)
  }

  fn listen(edit self, coil: board.Coil) -> board.Reading {
    with Coils = edit @tablet { Coils.listen(coil) }
  }
}

BadClock is Timer {
  fn wait(edit self, duration: Microseconds) { @tablet.stall(duration * 1us) }
}

test "a frame returns as soon as the clock stops or runs backward, however far its deadline" {
  var coils = BadClock { tablet: still(pressed, 1s), from: 10_000, rate: each(0, -1) }
  var driver = usual_driver()
  (deadline, rests) = (each(16_000, Int.max_value()), each(false, true))
  var events = with Coils, Timer = edit coils {
    if rests { driver.frame(deadline) } else { driver.frame_without_rests(deadline) }
  }

  // The fault may lose the brush, so there may be one more rest and one search.
  expect 10_000 < coils.tablet.time < if rests { 17_000 } else { 11_000 }
  if driver.stop() is some(end) { events.push(end) }
  expect strokes_in(events).size == 1
}

test "a frame returns at the end of time" {
  var app = App(Tablet())
  app.tablet().stall(30_000_000h)
  expect app.frame(board.end_of_time + 16_000) == [:no_brush]
}

// ---- Rests, and the readings that they save

test "rests are short, end by the deadline, and have a poll on each side" (length: u16) {
  (pose, longest) = each((none, 3_000), (some(pressed), 1_000))
  var app = App(still(pose, 1s))
  events = app.frame(length, thins: false)
  expect app.busy.rests.size == max(events.size - 1, 0) and app.tablet().time >= length

  var readings = 0
  for rest in app.busy.rests {
    expect rest.duration <= longest and rest.began + rest.duration <= length
    expect readings < rest.readings < app.tablet().reading_count
    readings = rest.readings
  }
}

test "an empty tablet takes 2,500 readings a second, or 20,000 without rests" {
  expect App(still(none, 1s)).play(Frames {}).readings() <= 2_500
  expect App(still(none, 1s)).play(Frames { rests: false }).readings() >= 20_000
}

test "a still brush takes 8,000 readings a second" {
  tablet = still(each(pressed, Pose { x: 100.0, y: 100.0, lift: 3.0 }), 1s)
  expect App(tablet).play(Frames {}).readings() <= 8_000
}

test "the demo's character takes few points and few readings" {
  var tablet = Tablet()
  hand.write_yong(edit tablet)
  played = App(tablet).play(Frames {})
  expect played.endings() == List.filled(5, Ending.lifted)
  expect played.strokes.sum(stroke => stroke.points.size) <= 400
  expect played.readings() <= 35_000
}

// The usual counts are those of a driver that rests even while a brush lands.
test "watching for a landing takes at most 5% more readings" {
  var yong = Tablet()
  hand.write_yong(edit yong)
  (script, usual) = each(
    (still(none, 1s), 2_232),
    (still(pressed, 1s), 6_832),
    (still(Pose { x: 100.0, y: 100.0, lift: 0.9, brush: Brush { loudness: 4_500.0 } }, 1s), 6_832),
    (yong, 27_043),
  )

  expect App(script).play(Frames {}).readings() * 100 <= usual * 105
}
