// Turns a slope into whole degrees by table, which is several times quicker than an arctangent.

// A bin is under 0.9° wide, so the answer changes at most once inside it.
const bins_per_unit = 64
const bin_count = 3 * bins_per_unit

// The degrees at the start of each bin, and the slope above which each rounds to the next.
data Bins { degrees: [u8; bin_count], steps: [F64; bin_count] }

const bins = make_bins()

fn make_bins() -> Bins {
  var all = Bins { degrees: [0; bin_count], steps: [0.0; bin_count] }
  for bin in 0..bin_count {
    whole = by_arctangent(F64(bin) / F64(bins_per_unit)).abs()
    all.degrees[bin] = u8(whole)
    all.steps[bin] = (F64(whole) + 0.5).to_radians().tan()
  }

  all
}

pub inline fn degrees(slope: F64) -> Int {
  steepness = slope.abs()
  bin = (steepness * F64(bins_per_unit)).to_int_clamped(0, bin_count - 1)
  past_step = steepness - bins.steps[bin]

  // Right at a step, the last bits of the arctangent decide.
  if not (steepness < 3.0 and past_step.abs() > 1e-9) { return by_arctangent(slope) }

  whole = Int(bins.degrees[bin]) + Int(past_step > 0.0)
  whole * (1 - 2 * Int(slope < 0.0))
}

fn by_arctangent(slope: F64) -> Int { slope.atan().to_degrees().round().to_int_clamped(-90, 90) }
