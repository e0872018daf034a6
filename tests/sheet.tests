import ../brushscan { Calibration, Driver, Sheet, SheetError, usual_driver, whole_area }

// The corners are in millimeters.
fn sheet_of(left: Int, top: Int, right: Int, bottom: Int) -> Sheet {
  Sheet { left: 1_000 * left, top: 1_000 * top, right: 1_000 * right, bottom: 1_000 * bottom }
}

const square = sheet_of(50, 10, 230, 190)

fn driver_on(sheet: Sheet) -> Driver {
  var driver = usual_driver()
  driver.set_sheet(sheet)
  driver
}

test "a new driver's sheet is the whole drawing area" {
  expect Driver().sheet() == sheet_of(0, 0, 280, 200) and Driver().sheet() == whole_area
}

test "a sheet may be as large as the drawing area, or as small as a micrometer" {
  sheet = each(sheet_of(0, 0, 280, 200), Sheet { left: 7, top: 7, right: 8, bottom: 8 })
  var driver = driver_on(square)
  driver.set_sheet(sheet)
  expect driver.sheet() == sheet
}

test "a bad rectangle is refused, and the sheet stays as it was" {
  (sheet, why) = each<(Sheet, SheetError)>(
    (sheet_of(50, 10, 50, 190), :empty),
    (sheet_of(50, 10, 230, 10), :empty),
    (sheet_of(230, 10, 50, 190), :wrong_way_round),
    (sheet_of(50, 190, 230, 10), :wrong_way_round),
    (sheet_of(230, 190, 50, 10), :wrong_way_round),
    (sheet_of(50, 10, 281, 190), :outside_drawing_area),
    (Sheet { ..square, left: -1 }, :outside_drawing_area),
    (Sheet { ..square, top: -1 }, :outside_drawing_area),
    (Sheet { ..square, right: 280_001 }, :outside_drawing_area),
    (Sheet { ..square, bottom: 200_001 }, :outside_drawing_area),
    (Sheet { ..square, left: Int.min_value(), right: Int.max_value() }, :outside_drawing_area),
  )

  var driver = driver_on(square), refusal: SheetError? = none
  driver.set_sheet(sheet) catch e { refusal = e }
  expect refusal == why and driver.sheet() == square
}

test "stopping and calibrating leave the sheet as it is" {
  var driver = driver_on(square)
  _ = driver.stop()
  expect driver.sheet() == square
  driver.calibrate(Calibration { brush: 1, rest: 500, threshold: 520, full: 3_000 })
  expect driver.sheet() == square
}
