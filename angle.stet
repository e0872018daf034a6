// Turns a slope into whole degrees by table, which is several times quicker than an arctangent.

import arrays
import hint

// A bin is under 0.9° wide, so the answer changes at most once inside it.
const bins_per_unit = 64
const bin_count = 3 * bins_per_unit

// The degrees at the start of each bin, and the slope above which each rounds to the next.
const degrees_at: [u8; bin_count] =
  arrays.filled_by(bin => u8(by_arctangent(F64(bin) / F64(bins_per_unit))))

const steps: [F64; bin_count] =
  arrays.filled_by(bin => (F64(degrees_at[bin]) + 0.5).to_radians().tan())

pub inline fn degrees(slope: F64) -> Int {
  steepness = slope.abs()
  bin = (steepness * F64(bins_per_unit)).to_int_clamped(0, bin_count - 1)
  past_step = steepness - steps[bin]

  // Right at a step, the last bits of the arctangent decide.
  if not (steepness < 3.0 and past_step.abs() > 1e-9) {
    hint.cold_path()
    return by_arctangent(slope)
  }

  whole = Int(degrees_at[bin]) + Int(past_step > 0.0)
  whole * (1 - 2 * Int(slope < 0.0))
}

fn by_arctangent(slope: F64) -> Int {
  hint.no_inline()
  slope.atan().to_degrees().round().to_int_clamped(-90, 90)
}
