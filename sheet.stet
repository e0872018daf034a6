// The part of the drawing area that takes ink.

import ./board { Position }

// A rectangle from (left, top) to (right, bottom), in micrometers. The corners aren't Positions, so
// that an app which gives one outside the drawing area gets a refusal, and not a panic.
pub data Sheet { left: Int, top: Int, right: Int, bottom: Int }

pub const whole_area = Sheet { left: 0, top: 0, right: board.width, bottom: board.height }

pub type SheetError = wrong_way_round | empty | outside_drawing_area

SheetError is Shown {
  fn text(self) -> Text {
    match self {
      :wrong_way_round => "the sheet's corners are the wrong way round"
      :empty => "the sheet has no width or no height"
      :outside_drawing_area => "the sheet reaches outside the drawing area"
    }
  }
}

internal fn Sheet.check(self) fails SheetError {
  if @left > @right or @top > @bottom { fail :wrong_way_round }
  if @left == @right or @top == @bottom { fail :empty }
  if @left < 0 or @top < 0 or @right > board.width or @bottom > board.height {
    fail :outside_drawing_area
  }
}

// The edges count as on the sheet.
internal inline fn Sheet.has(self, position: Position) -> Bool {
  @left <= position.x <= @right and @top <= position.y <= @bottom
}
