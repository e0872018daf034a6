// Brush 1 inks above 620 and lets go at 610. Brush 2 inks above 1,040 and lets go at 1,020.
fn calibrated_inker() -> Inker {
  var inker = Inker()
  inker.calibrate(Calibration { brush: 1, rest: 600, threshold: 620, full: 2_600 })
  inker.calibrate(Calibration { brush: 2, rest: 1_000, threshold: 1_040, full: 3_000 })
  inker
}

data Step { phase: Int = 1_600, brush: u8 = 1, clearance: Int = 0, dx: Int = 0, dt: Int = 200 }

// Gives each event's name, with the pressure of a point or the reason for an end.
fn story(steps: [Step?], sheet: Sheet = whole_area) -> Text {
  var inker = calibrated_inker(), time = 10_000, x = 100_000, words = List<Text>()
  inker.set_sheet(sheet)
  for step in steps {
    var sighting: Sighting? = none
    if step is some(seen) {
      Step { phase, brush, clearance, dx, dt } = seen
      (time, x) = (time + dt, x + dx)
      position = Position { x, y: 0 }
      sighting = Sighting { time, brush, position, clearance, tilt: Tilt { x: 0, y: 0 }, phase }
    }

    words.push(match inker.next(sighting) {
      :no_brush => "no_brush"
      :hover(_) => "hover"
      :uncalibrated(_) => "uncalibrated"
      :begin(point) => "begin:{point.pressure}"
      :draw(point) => "draw:{point.pressure}"
      :end(why) => "end:{why.name}"
    })
  }

  words.join(" ")
}

test "ink begins past the threshold, and lasts down to half of it" {
  steps = [620, 621, 611, 610, 620, 621].map(phase => some(Step { phase }))
  expect story(steps) == "hover begin:105 draw:55 end:lifted hover begin:105"
}

test "each brush has its own threshold, and one with none never inks" {
  expect story([Step { brush: 2, phase: 1_040 }, Step { phase: 1_040 }]) == "hover begin:2200"
  expect story([Step { brush: 3, phase: 4_095 }]) == "uncalibrated"
}

test "pressure away from the paper isn't ink" {
  steps = [1_001, 1_000, 2_000, 2_001, 2_000].map(clearance => some(Step { clearance }))
  expect story(steps) == "hover begin:5000 draw:5000 end:left_paper hover"
}

test "a lost brush ends its stroke once, and begins another when it's back" {
  expect story([Step {}, none, none, Step {}]) == "begin:5000 end:lost no_brush begin:5000"
}

test "a step that no hand could make ends the stroke" {
  odd = each(
    Step { dx: 2_001 },
    Step { dx: -2_001 },
    Step { dt: 5_001 },
    Step { dt: 0 },
    Step { dt: -200 },
    Step { brush: 2 },
    Step { brush: 3 },
  )

  expect story([Step {}, odd, Step {}]) == "begin:5000 end:lost begin:5000"
}

test "the longest steps that a hand could make are joined" {
  expect story([Step {}, Step { dx: 2_000 }, Step { dt: 5_000 }])
    == "begin:5000 draw:5000 draw:5000"
}

// A story starts on this sheet's right edge.
const left_part = Sheet { ..whole_area, right: 100_000 }

test "a stroke ends a micrometer off the sheet, and another begins back on its edge" {
  expect story([Step {}, Step {}, Step { dx: 1 }, Step {}, Step { dx: -1 }], left_part)
    == "begin:5000 draw:5000 end:left_paper hover begin:5000"
}

test "a brush that comes back to the sheet has to pass its threshold again" {
  steps: List<Step?> = [Step {}, Step { dx: 1 }, Step { dx: -1, phase: 620 }, Step { phase: 621 }]
  expect story(steps, left_part) == "begin:5000 end:left_paper hover begin:105"
}

test "a brush that's lifted or lost as it leaves the sheet ends as it would with no sheet" {
  sheet = each(left_part, whole_area)
  expect story([Step {}, Step { dx: 1, phase: 610 }], sheet) == "begin:5000 end:lifted"
  expect story([Step {}, Step { dx: 2_001 }], sheet) == "begin:5000 end:lost"
}

test "the sheet is the same for every brush, and one with no calibration still says so" {
  expect story([Step { dx: 1, phase: 4_095 }, Step { brush: 2 }, Step { brush: 3 }], left_part)
    == "hover hover uncalibrated"
}

test "a calibration is given back as it was, for its own brush alone" (calibration: Calibration) {
  var inker = Inker()
  inker.calibrate(calibration)
  expect inker.calibration_of(calibration.brush) == calibration
  expect inker.calibration_of(calibration.brush +% 1) is none
}
