import ../brushscan {
  Calibration, Driver, Ending, Event, Sheet, SheetError, Stroke, endings, usual_driver, whole_area,
}
import ../demo/hand
import ../simulator { Pose, Tablet }
import ./frames { Mode, frame, is_near, poll, pressed, still, stop }

// The corners are in millimeters.
fn sheet_of(left: Int, top: Int, right: Int, bottom: Int) -> Sheet {
  Sheet { left: 1_000 * left, top: 1_000 * top, right: 1_000 * right, bottom: 1_000 * bottom }
}

const square = sheet_of(50, 10, 230, 190)

fn driver_on(sheet: Sheet) -> Driver {
  var driver = usual_driver()
  driver.set_sheet(sheet)
  driver
}

test "a new driver's sheet is the whole drawing area" {
  expect Driver().sheet() == sheet_of(0, 0, 280, 200) and Driver().sheet() == whole_area
}

test "a sheet may be as large as the drawing area, or as small as a micrometer" {
  sheet = each(sheet_of(0, 0, 280, 200), Sheet { left: 7, top: 7, right: 8, bottom: 8 })
  var driver = driver_on(square)
  driver.set_sheet(sheet)
  expect driver.sheet() == sheet
}

test "a bad rectangle is refused, and the sheet stays as it was" {
  (sheet, why) = each<(Sheet, SheetError)>(
    (sheet_of(50, 10, 50, 190), :empty),
    (sheet_of(50, 10, 230, 10), :empty),
    (sheet_of(230, 10, 50, 190), :wrong_way_round),
    (sheet_of(50, 190, 230, 10), :wrong_way_round),
    (sheet_of(230, 190, 50, 10), :wrong_way_round),
    (sheet_of(50, 10, 281, 190), :outside_drawing_area),
    (Sheet { ..square, left: -1 }, :outside_drawing_area),
    (Sheet { ..square, top: -1 }, :outside_drawing_area),
    (Sheet { ..square, right: 280_001 }, :outside_drawing_area),
    (Sheet { ..square, bottom: 200_001 }, :outside_drawing_area),
    (Sheet { ..square, left: Int.min_value(), right: Int.max_value() }, :outside_drawing_area),
  )

  var driver = driver_on(square), refusal: SheetError? = none
  driver.set_sheet(sheet) catch e { refusal = e }
  expect refusal == why and driver.sheet() == square
}

test "stopping and calibrating leave the sheet as it is" {
  var driver = driver_on(square)
  _ = driver.stop()
  expect driver.sheet() == square
  driver.calibrate(Calibration { brush: 1, rest: 500, threshold: 520, full: 3_000 })
  expect driver.sheet() == square
}

// How the app asks for events: a poll at a time, or in frames of 16 ms.
type Asking = polls | frames(Mode)

// There's a list of events for each call, but for the last one, which stops.
data Played { calls: List<List<Event>>, strokes: List<Stroke>, readings: Int }

fn play(take tablet: Tablet, take driver: Driver, asking: Asking = :frames(Mode {})) -> Played {
  var calls = List<List<Event>>()
  while tablet.is_playing() {
    calls.push(match asking {
      :polls => [poll(edit driver, edit tablet)]
      :frames(mode) => frame(edit driver, edit tablet, tablet.time + 16_000, mode)
    })
  }

  strokes = stop(edit driver, calls.flat_map(events => events))
  Played { calls, strokes, readings: tablet.reading_count }
}

test "a brush that's pressed off the sheet only hovers, for the same readings" {
  (x, y) = each((20.0, 100.0), (49.5, 100.0), (230.5, 100.0), (100.0, 9.5), (100.0, 190.5))
  tablet = still(Pose { ..pressed, x, y }, 48ms)
  (played, plain) = (play(tablet, driver_on(square)), play(tablet, usual_driver()))
  expect played.calls.size == 3 and played.strokes.is_empty()
  expect plain.strokes.size == 1 and played.readings == plain.readings
  for events in played.calls {
    [:hover(seen)] = events else panic("not one hover")
    expect (F64(seen.position.x) / 1000.0 - x).hypot(F64(seen.position.y) / 1000.0 - y) <= 0.5
    expect seen.phase > 1_800
  }

  var uncalibrated = Driver()
  uncalibrated.set_sheet(square)
  expect play(tablet, uncalibrated).calls.all(events => events is [:uncalibrated(_)])
}

test "a brush just inside a corner of the sheet draws as it does with no sheet" {
  (x, y) = each((50.5, 10.5), (229.5, 189.5))
  tablet = still(Pose { ..pressed, x, y }, 48ms)
  played = play(tablet, driver_on(square))
  expect endings(played.strokes) == [:stopped] and played == play(tablet, usual_driver())
}

test "pressing a button and then the sheet leaves one stroke, and not two" {
  var tablet = still(Pose { ..pressed, x: 20.0 }, 20ms)
  tablet.move_to(Pose { x: 20.0, y: 100.0 }, 10ms)
  tablet.move_to(Pose { x: 100.0, y: 100.0 }, 200ms)
  tablet.move_to(pressed, 10ms)
  tablet.move_to(Pose { x: 100.0, y: 100.0 }, 10ms)
  tablet.hold(20ms)

  asking = each(Asking.polls, Asking.frames(Mode {}))
  [stroke] = play(tablet, driver_on(square), asking).strokes else panic("not one stroke")
  expect stroke.ending == :lifted and stroke.points.all(point => is_near(point.position, 100, 100))
  expect play(tablet, usual_driver(), asking).strokes.size == 2
}

test "a tip that's just past the drawing area draws on its edge, if the sheet reaches that" {
  tablet = still(Pose { ..pressed, x: -0.5 }, 48ms)
  played = play(tablet, driver_on(sheet_of(0, 0, 140, 200)))
  [stroke] = played.strokes else panic("not one stroke")
  expect stroke.points.all(point => point.position.x == 0)
  expect played == play(tablet, usual_driver())
}

test "a brush that's pressed in the margin inks as soon as the sheet takes it in" {
  var tablet = still(Pose { ..pressed, x: 20.0 }, 96ms), driver = driver_on(square)
  var calls = List<List<Event>>()
  while tablet.is_playing() {
    if calls.size == 3 { driver.set_sheet(whole_area) }
    calls.push(frame(edit driver, edit tablet, tablet.time + 16_000))
  }

  expect calls[3][0] is :begin(_)
  expect endings(stop(edit driver, calls.flat_map(events => events))) == [:stopped]
}

test "the demo's character is exactly what it is with no sheet" {
  var tablet = Tablet()
  hand.write_yong(edit tablet)
  played = play(tablet, driver_on(square))
  expect endings(played.strokes) == List.filled(5, Ending.lifted)
  expect played == play(tablet, usual_driver())
}
