// What one brush's phase means as pressure, and how that's measured.

import ./board { BrushId, Coils, Phase }
import ./tracker { Sighting, Tracker }

pub const full_pressure = 10_000

// From nothing, up to the firm press that the brush was calibrated with.
pub type Pressure = Int where 0 <= it <= full_pressure

// The phases of one brush at rest, at the lightest touch that isn't yet ink, and pressed firmly.
pub data Calibration { brush: BrushId, rest: Phase, threshold: Phase, full: Phase }
  where rest <= threshold < full

// The phases that a brush gave while it was held in one way.
pub data Measurement { brush: BrushId, lowest: Phase, mean: Phase, highest: Phase }
  where lowest <= mean <= highest

pub type CalibrationError = no_brush | too_far | different_brushes | press_too_light | unsteady

CalibrationError is Shown {
  fn text(self) -> Text {
    match self {
      :no_brush => "no brush stayed in range"
      :too_far => "the brush is more than 3 mm from the paper"
      :different_brushes => "the two measurements are of different brushes"
      :press_too_light => "the press can't be told from the brush at rest"
      :unsteady => "the brush was unsteady: measure again, close to the paper but not touching it"
    }
  }
}

const points_per_measurement = 256

// Higher up, the phase is too noisy to tell a light touch by.
const highest_measurement = 3_000

// A brush that's measured leaning has a steadier phase than it will have upright in the air.
const least_margin = 8

// The lightest touch raises the phase by 26, give or take its noise, and has to pass the threshold.
const most_above_rest = 20

// A phase that strays farther than this from its mean at rest shows a touch, or too much noise.
const largest_stray = 8

// Listens to a brush for about 55 ms, or longer if it's held up.
pub fn measure() -> Measurement fails CalibrationError {
  // Whatever the coils report, it ends.
  claim terminates
  claim Tracker.next.calls.size <= 256
  claim Coils.listen.calls.size <= 58 + 255 * 16

  // It succeeds exactly when the brush is seen 256 times in a row, within 3 mm of the paper.
  claim succeeds == every Tracker.next(_) returned sighting { is_measurable(sighting) }
  claim if succeeds { Tracker.next.calls.size == 256 }
  claim (fails :no_brush) == Tracker.next(_) returned none
  claim succeeds or fails :no_brush or fails :too_far

  // The sightings are all of the one brush, and the lowest and the highest are theirs.
  claim if succeeds {
    every Tracker.next(_) returned sighting {
      sighting is some(seen)
        and seen.brush == result.brush
        and result.lowest <= seen.phase <= result.highest
    }
  }

  claim if succeeds {
    any Tracker.next(_) returned sighting { sighting?.phase == result.lowest }
  }

  claim if succeeds {
    any Tracker.next(_) returned sighting { sighting?.phase == result.highest }
  }

  claim if succeeds { result.mean == total_phase(Tracker.next.calls) / 256 }

  var tracker = Tracker()
  first = next_near_paper(edit tracker)
  var lowest = first.phase, highest = first.phase, total: Int = first.phase
  for count in 1..points_per_measurement {
    invariant lowest * count <= total <= highest * count
    invariant total == total_phase(Tracker.next.calls)
    invariant tracker.brush() == first.brush
    invariant Coils.listen.calls.size <= 58 + (count - 1) * 16

    seen = next_near_paper(edit tracker)
    lowest = min(lowest, seen.phase)
    highest = max(highest, seen.phase)
    total += seen.phase
  }

  Measurement { brush: first.brush, lowest, mean: total / points_per_measurement, highest }
}

fn next_near_paper(edit tracker: Tracker) -> Sighting fails CalibrationError {
  seen = tracker.next(is_patient: true) else fail :no_brush
  if seen.clearance > highest_measurement { fail :too_far }
  seen
}

spec fn is_measurable(sighting: Sighting?) -> Bool {
  sighting is some(seen) and seen.clearance <= 3_000
}

spec fn total_phase(calls: [CallOf<Tracker.next>]) -> Int {
  calls.sum(call => if call.result is some(some(seen)) { seen.phase } else { 0 })
}

// Calibrates a brush from a measurement just above the paper, and one of a firm press. The steadier
// the brush is at rest, the lighter the touch that will count.
pub fn Calibration.new(resting: Measurement, pressed: Measurement) -> Calibration
    fails CalibrationError {
  spec past_noise = resting.highest + max(2 * (resting.highest - resting.lowest), 8)

  claim succeeds
    == (resting.brush == pressed.brush
      and pressed.lowest > min(past_noise, resting.mean + 20)
      and resting.mean - 8 <= resting.lowest
      and resting.highest <= resting.mean + 8)

  // Pressure runs from the mean at rest to the mean of the press, and ink begins at the margin.
  claim if succeeds {
    (result.rest, result.full) == (resting.mean, pressed.mean)
      and result.threshold == min(past_noise, resting.mean + 20)
  }

  // Nothing that the brush did at rest would begin a stroke, or keep one going, and all of the
  // press would.
  claim if succeeds {
    result.brush == resting.brush
      and not result.begins_ink(resting.highest)
      and not result.keeps_ink(resting.highest)
      and result.begins_ink(pressed.lowest)
  }

  // However it was measured, a touch that raises the phase by 26 inks, even if noise takes 5 off.
  claim if succeeds {
    every phase: Phase { phase < resting.mean + 26 - 5 or result.begins_ink(phase) }
  }

  if resting.brush != pressed.brush { fail :different_brushes }

  // The margin allows for rarer noise than a short measurement meets.
  margin = max(2 * (resting.highest - resting.lowest), least_margin)
  threshold = min(resting.highest + margin, resting.mean + most_above_rest)
  if pressed.lowest <= threshold { fail :press_too_light }
  stray = max(resting.mean - resting.lowest, resting.highest - resting.mean)
  if stray > largest_stray { fail :unsteady }
  Calibration { brush: resting.brush, rest: resting.mean, threshold, full: pressed.mean }
}

pub fn Calibration.begins_ink(self, phase: Phase) -> Bool { phase > @threshold }

// A stroke goes on down to half of the threshold, so that noise doesn't break a faint one into
// dots.
pub fn Calibration.keeps_ink(self, phase: Phase) -> Bool { phase > (@rest + @threshold) / 2 }

pub fn Calibration.pressure(self, phase: Phase) -> Pressure {
  claim (result == 0) == (phase <= @rest)
  claim (result == full_pressure) == (phase >= @full)

  // In between, it's in proportion, rounded down.
  claim if @rest <= phase <= @full {
    0 <= 10_000 * (phase - @rest) - result * (@full - @rest) < @full - @rest
  }

  (phase.clamp(@rest, @full) - @rest) * full_pressure / (@full - @rest)
}

pub proof fn pressing_harder_never_reads_lighter(brush: Calibration, light: Phase, hard: Phase) {
  require light <= hard

  claim brush.pressure(light) <= brush.pressure(hard)
}
