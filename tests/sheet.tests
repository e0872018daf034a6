import random { Rng }
import ../board { Position }
import ../brushscan { Calibration, Driver, Ending, Sheet, SheetError, Sighting, whole_area }
import ../demo/hand
import ../simulator { Pose, Tablet }
import ./support/hands { any_spot, pressed, still }
import ./support/playing { App, Frames, single_polls, usual_driver }
import ./support/strokes { Played, is_near }

// The corners are in millimeters.
fn sheet_of(left: Int, top: Int, right: Int, bottom: Int) -> Sheet {
  Sheet { left: 1_000 * left, top: 1_000 * top, right: 1_000 * right, bottom: 1_000 * bottom }
}

const square = sheet_of(50, 10, 230, 190)

fn driver_on(sheet: Sheet) -> Driver {
  var driver = usual_driver()
  driver.set_sheet(sheet)
  driver
}

fn lies_on(sheet: Sheet, position: Position) -> Bool {
  position.x.clamp(sheet.left, sheet.right) == position.x
    and position.y.clamp(sheet.top, sheet.bottom) == position.y
}

// Plays the script in frames, and expects the same events and readings as with no sheet.
fn unchanged_on(sheet: Sheet, tablet: Tablet) -> Played {
  (played, plain) = (App(tablet, driver_on(sheet)).play(Frames {}), App(tablet).play(Frames {}))
  expect played.calls == plain.calls and played.strokes == plain.strokes
  expect played.readings() == plain.readings()
  played
}

const every_way: List<Frames?> = [
  single_polls,
  Frames {},
  Frames { thins: false },
  Frames { rests: false },
]

// A brush wanders within 5 mm of (100, 100). It's pressed and released, and at times it vanishes.
fn any_scribble(edit rng: Rng) -> Tablet {
  var tablet = Tablet(rng.below(1_000))
  for _ in 0..16 {
    (x, y) = (95.0 + 10.0 * rng.float(), 95.0 + 10.0 * rng.float())
    tablet.move_to(Pose { x, y, force: if rng.chance(0.6) { 0.0 } else { rng.float() } }, 12ms)
    if rng.chance(0.1) { tablet.take_away() }
  }

  tablet
}

// Its edges are each 1 to 6 mm from (100, 100), so most of them cut through a scribble.
fn any_sheet(edit rng: Rng) -> Sheet {
  (left, top) = (rng.between(94_000, 99_000), rng.between(94_000, 99_000))
  Sheet { left, top, right: rng.between(101_000, 106_000), bottom: rng.between(101_000, 106_000) }
}

// ---- Setting a sheet

test "a new driver's sheet is the whole drawing area" {
  expect Driver().sheet() == sheet_of(0, 0, 280, 200) and Driver().sheet() == whole_area
}

test "a sheet may be as large as the drawing area, or as small as a micrometer" {
  sheet = each(sheet_of(0, 0, 280, 200), Sheet { left: 7, top: 7, right: 8, bottom: 8 })
  var driver = driver_on(square)
  driver.set_sheet(sheet)
  expect driver.sheet() == sheet
}

test "a bad rectangle is refused, and the sheet stays as it was" {
  (sheet, why) = each<(Sheet, SheetError)>(
    (sheet_of(50, 10, 50, 190), :empty),
    (sheet_of(50, 10, 230, 10), :empty),
    (sheet_of(230, 10, 50, 190), :wrong_way_round),
    (sheet_of(50, 190, 230, 10), :wrong_way_round),
    (sheet_of(230, 190, 50, 10), :wrong_way_round),
    (sheet_of(50, 10, 281, 190), :outside_drawing_area),
    (Sheet { ..square, left: -1 }, :outside_drawing_area),
    (Sheet { ..square, top: -1 }, :outside_drawing_area),
    (Sheet { ..square, right: 280_001 }, :outside_drawing_area),
    (Sheet { ..square, bottom: 200_001 }, :outside_drawing_area),
    (Sheet { ..square, left: Int.min_value(), right: Int.max_value() }, :outside_drawing_area),

    // These have several faults, and the first that applies is given.
    (sheet_of(300, 10, 50, 10), :wrong_way_round),
    (sheet_of(300, 10, 300, 190), :empty),
  )

  var driver = driver_on(square), refusal: SheetError? = none
  driver.set_sheet(sheet) catch e { refusal = e }
  expect refusal == why and driver.sheet() == square
}

test "stopping and calibrating leave the sheet as it is" {
  var driver = driver_on(square)
  _ = driver.stop()
  expect driver.sheet() == square
  driver.calibrate(Calibration { brush: 1, rest: 500, threshold: 520, full: 3_000 })
  expect driver.sheet() == square
}

// ---- No ink lies off it

test "a brush that's pressed off the sheet only hovers, for the same readings" {
  (x, y) = each((20.0, 100.0), (49.5, 100.0), (230.5, 100.0), (100.0, 9.5), (100.0, 190.5))
  tablet = still(Pose { ..pressed, x, y }, 48ms)
  (played, plain) = (App(tablet, driver_on(square)).play(Frames {}), App(tablet).play(Frames {}))
  expect played.calls.size == 3 and played.strokes.is_empty()
  expect plain.strokes.size == 1 and played.readings() == plain.readings()
  for events in played.calls {
    [:hover(seen)] = events else panic("not one hover")
    expect is_near(seen.position, x, y)
    expect seen.phase > 1_800
  }

  var uncalibrated = Driver()
  uncalibrated.set_sheet(square)
  expect App(tablet, uncalibrated).play(Frames {}).calls.all(events => events is [:uncalibrated(_)])
}

test "pressing a button and then the sheet leaves one stroke, and not two" {
  var tablet = still(Pose { ..pressed, x: 20.0 }, 20ms)
  tablet.move_to(Pose { x: 20.0, y: 100.0 }, 10ms)
  tablet.move_to(Pose { x: 100.0, y: 100.0 }, 200ms)
  tablet.move_to(pressed, 10ms)
  tablet.move_to(Pose { x: 100.0, y: 100.0 }, 10ms)
  tablet.hold(20ms)

  frames = each(single_polls, some(Frames {}))
  [stroke] = App(tablet, driver_on(square)).play(frames).strokes else panic("not one stroke")
  expect stroke.ending == :lifted
    and stroke.points.all(point => is_near(point.position, 100.0, 100.0))
  expect App(tablet).play(frames).strokes.size == 2
}

test "a stroke that runs off the sheet and back is two, which each reach the edge" {
  var tablet = still(Pose { ..pressed, x: 60.0 }, 10ms)
  tablet.move_to(Pose { ..pressed, x: 40.0 }, 100ms)
  tablet.move_to(Pose { ..pressed, x: 40.0, y: 120.0 }, 100ms)
  tablet.move_to(Pose { ..pressed, x: 60.0, y: 120.0 }, 100ms)

  played = App(tablet, driver_on(square)).play(each(every_way))
  expect played.endings() == [:left_paper, :stopped]
  strokes = played.strokes
  expect strokes.all(stroke => stroke.points.all(point => lies_on(square, point.position)))
  expect strokes[0].points.last() is some(last) and is_near(last.position, 50.0, 100.0)
  expect is_near(strokes[1].points[0].position, 50.0, 120.0)
}

// ---- Writing on it is unchanged

test "a brush just inside a corner of the sheet draws as it does with no sheet" {
  (x, y) = each((50.5, 10.5), (229.5, 189.5))
  expect unchanged_on(square, still(Pose { ..pressed, x, y }, 48ms)).endings() == [:stopped]
}

test "a tip that's just past the drawing area draws on its edge, if the sheet reaches that" {
  tablet = still(Pose { ..pressed, x: -0.5 }, 48ms)
  played = unchanged_on(sheet_of(0, 0, 140, 200), tablet)
  [stroke] = played.strokes else panic("not one stroke")
  expect stroke.points.all(point => point.position.x == 0)
}

test "the demo's character is exactly what it is with no sheet" {
  var tablet = Tablet()
  hand.write_yong(edit tablet)
  expect unchanged_on(square, tablet).endings() == List.filled(5, Ending.lifted)
}

test "a stroke that's wholly on the sheet is unchanged, whatever is written around it" (seed: u32) {
  set_time_limit(120s)
  var rng = random.new(seed)
  (tablet, sheet) = (any_scribble(edit rng), any_sheet(edit rng))
  for frames in every_way {
    (played, plain) = (App(tablet, driver_on(sheet)).play(frames), App(tablet).play(frames))
    expect played.readings() == plain.readings()
    for stroke in plain.strokes {
      is_wholly_on = stroke.points.all(point => lies_on(sheet, point.position))
      expect played.strokes.has(stroke) == is_wholly_on
    }
  }
}

// ---- Changing it under the brush

test "a brush that's pressed in the margin inks as soon as the sheet takes it in" {
  var app = App(still(Pose { ..pressed, x: 20.0 }, 96ms), driver_on(square))
  for _ in 0..3 { _ = app.next_frame() }
  app.driver.set_sheet(whole_area)
  played = app.play(Frames {})
  expect played.calls[3][0] is :begin(_) and played.endings() == [:stopped]
}

test "setting a sheet during a stroke ends it at the next poll, unless the brush is on it" {
  var app = App(still(pressed, 1s))
  _ = app.frame(16_000)
  app.driver.set_sheet(square)
  expect app.frame(32_000) is [:draw(_)]
  app.driver.set_sheet(sheet_of(150, 10, 230, 190))
  expect app.driver.is_drawing()
  expect app.frame(48_000) is [:end(:left_paper), :hover(_)]
  expect app.driver.stop() is none
}

test "no line is drawn onto a new sheet from a point that's off it" {
  var app = App(still(pressed, 0s))
  app.tablet().move_to(Pose { ..pressed, x: 150.0 }, 100ms)
  _ = app.frame(16_000)
  last = app.driver.last_point() else panic("no stroke")
  app.driver.set_sheet(Sheet { ..square, left: last.position.x + 1_000 })
  app.tablet().stall(4ms)
  expect app.frame(32_000) is [:end(:left_paper), :begin(_), ..]
}

// The twin has no sheet and no calibration, so it passes on each sighting as it is.
test "as the sheet changes, ink stays on it, and the brush is seen as usual" (seed: u32) {
  set_time_limit(120s)
  var rng = random.new(seed)
  tablet = any_scribble(edit rng)
  var app = App(tablet), twin = App(tablet, Driver())
  while app.tablet().is_playing() {
    sheet = any_sheet(edit rng)
    app.driver.set_sheet(sheet)
    frames = Frames { length: rng.between(1, 8_000), thins: false, rests: rng.chance(0.5) }
    (polled, sighted) = (app.next_frame(frames), twin.next_frame(frames))
    expect polled.size == sighted.size
    expect app.tablet().time == twin.tablet().time
    expect app.tablet().reading_count == twin.tablet().reading_count
    for i, event in polled {
      if event is :begin(point) | :draw(point) { expect lies_on(sheet, point.position) }
      if event is :hover(seen) { expect sighted[i] == :uncalibrated(seen) }
      if sighted[i] is :uncalibrated(seen) and not lies_on(sheet, seen.position) {
        expect event is :hover(_) | :end(_)
      }
    }
  }

  _ = app.finish()
}

// ---- Buttons

// README.md's rule for working buttons.
fn is_press(driver: Driver, seen: Sighting) -> Bool {
  driver.calibration_of(seen.brush) is some(brush)
    and seen.phase > brush.threshold
    and seen.clearance <= 1_000
}

// Whether each hover of a brush that's off the sheet counts as a press. Expects no ink.
fn presses(take tablet: Tablet, frames: Frames = Frames {}) -> List<Bool> {
  (played, driver) = (App(tablet, driver_on(square)).play(frames), usual_driver())
  expect played.strokes.is_empty()
  played.events()
    .filter_map(event => if event is :hover(seen) { some(is_press(driver, seen)) } else { none })
}

const over_a_button = Pose { x: 20.0, y: 100.0 }

test "a brush in the air presses no button, and the lightest touch does" {
  in_the_air = presses(still(Pose { ..over_a_button, lift: 9.0 }, 10s))
  expect in_the_air.size > 600 and in_the_air.count(press => press) == 0
  expect presses(still(Pose { ..over_a_button, force: 0.01 }, 48ms)) == [true, true, true]
}

test "a press that's shorter than a frame is only seen with thinning off" {
  var tablet = Tablet()
  for (force, duration) in [(0.0, 18ms), (0.5, 12ms), (0.0, 18ms)] {
    tablet.place(Pose { ..over_a_button, force })
    tablet.hold(duration)
  }

  expect App(tablet, driver_on(square)).play(Frames {}).calls
    is [[:hover(_)], [:hover(_)], [:hover(_)]]
  expect presses(tablet) == [false, false, false]
  expect presses(tablet, Frames { thins: false }).count(press => press) == 9
}

test "any brush presses a button with the lightest touch, and at no height without one" (
  seed: u32,
) {
  set_time_limit(120s)
  var rng = random.new(seed)
  pose = Pose { ..any_spot(edit rng), x: 49.0 * rng.float() }
  every_hover = Frames { thins: false }
  touching = presses(still(Pose { ..pose, force: 0.01 }, 16ms), every_hover)
  expect touching.has(true) and not touching.has(false)

  var rising = still(pose, 0s)
  rising.move_to(Pose { ..pose, lift: 12.0 }, 200ms)
  expect not presses(rising, every_hover).has(true)
}
