// Turns sightings of the brush into strokes.

import ./board { BrushId, Microseconds, Position }
import ./calibration { Calibration, Pressure }
import ./sheet { Sheet, SheetError, whole_area }
import ./tracker { Sighting, Tilt }

// The phase is noisy in the air, so it only counts within this many micrometers of the drawing
// area. A stroke may stray farther than it may begin, so that one along the limit isn't broken into
// dots.
const clearance_to_begin = 1_000
const clearance_to_go_on = 2_000

// No hand moves a brush at over 5 m/s, which is 5 micrometers in a microsecond.
const top_speed = 5
const position_slack = 1_000

pub data Point {
  time: Microseconds,
  brush: BrushId,
  position: Position,
  tilt: Tilt,
  pressure: Pressure,
}

// left_paper means that the brush, still pressed, went off the sheet or into the air.
pub type Ending = lifted | left_paper | lost | stopped

// A stroke is one begin, any number of draws and one end, with no other event among them.
pub type Event =
  | no_brush
  | hover(Sighting)
  | uncalibrated(Sighting)
  | begin(Point)
  | draw(Point)
  | end(Ending)

// A calibration in a quarter of the bytes, since there's room for one of every brush.
data Packed { rest: u16, threshold: u16, full: u16 } where rest <= threshold < full <= 4095

// last_point is the latest point of the stroke that's being drawn, if there is one.
pub type Inker {
  calibrations: [Packed?; 256],
  pub readonly sheet: Sheet = whole_area,
  pub readonly last_point: Point? = none,
}

pub fn Inker.new() -> Inker { Inker { calibrations: [none; 256] } }

pub fn Inker.calibrate(edit self, calibration: Calibration) {
  Calibration { brush, rest, threshold, full } = calibration
  @calibrations[brush] = Packed { rest: u16(rest), threshold: u16(threshold), full: u16(full) }
}

pub inline fn Inker.calibration_of(self, brush: BrushId) -> Calibration? {
  Packed { rest, threshold, full } = try @calibrations[brush]
  Calibration { brush, rest, threshold, full }
}

pub fn Inker.set_sheet(edit self, sheet: Sheet) fails SheetError {
  sheet.check()
  @sheet = sheet
}

// The sighting is none if the brush is lost or away.
pub inline fn Inker.next(edit self, sighting: Sighting?) -> Event {
  event = @decide(sighting)
  @last_point = match event {
    :begin(point) | :draw(point) => point
    :no_brush | :hover(_) | :uncalibrated(_) | :end(_) => none
  }

  event
}

pub fn Inker.stop(edit self) -> Event? {
  if @last_point.take() is none { none } else { :end(:stopped) }
}

inline fn Inker.decide(self, sighting: Sighting?) -> Event {
  if @last_point is some(last) {
    seen = sighting else return :end(:lost)
    brush = @calibration_of(seen.brush) else return :end(:lost)
    if not can_join(last, seen) { return :end(:lost) }
    if not brush.keeps_ink(seen.phase) { return :end(:lifted) }
    if seen.clearance > clearance_to_go_on { return :end(:left_paper) }

    // The last point can be off the sheet too, if the sheet has just been changed.
    if not (@sheet.has(last.position) and @sheet.has(seen.position)) { return :end(:left_paper) }
    return :draw(point_of(seen, brush))
  }

  seen = sighting else return :no_brush
  brush = @calibration_of(seen.brush) else return :uncalibrated(seen)
  is_near_paper = seen.clearance <= clearance_to_begin
  if brush.begins_ink(seen.phase) and is_near_paper and @sheet.has(seen.position) {
    :begin(point_of(seen, brush))
  } else {
    :hover(seen)
  }
}

// Whether a hand could have drawn a line from the last point to this sighting. It doesn't rely on
// the tracker, so that a mistake there still can't draw a line across the page.
inline fn can_join(last: Point, seen: Sighting) -> Bool {
  elapsed = seen.time - last.time
  if seen.brush != last.brush or elapsed <= 0 or elapsed > tracker.longest_gap { return false }
  reach = position_slack + top_speed * elapsed
  (dx, dy) = (seen.position.x - last.position.x, seen.position.y - last.position.y)
  dx * dx + dy * dy <= reach * reach
}

inline fn point_of(seen: Sighting, calibration: Calibration) -> Point {
  Sighting { time, brush, position, tilt, phase, .. } = seen
  Point { time, brush, position, tilt, pressure: calibration.pressure(phase) }
}
