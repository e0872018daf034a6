// Why a poll whose scale is in the band may skip the tests of its strength.

part of tracker

// Whether a scale is in the band, give or take a rounding of one part in a hundred million.
spec fn is_in(band: Band, scale: Pair) -> Bool {
  every k in 0..2 {
    band.low.lanes[k] * 0.999_999_99 < scale.lanes[k] < band.high.lanes[k] * 1.000_000_01
  }
}

// The shape that a plausible bell has.
spec fn is_shapely(bell: Bell) -> Bool {
  every k in 0..2 {
    2_000.0 <= bell.height.lanes[k] <= 25_000.0
      and 1.9 <= bell.lean.lanes[k] <= 4.2
      and 1.0 <= bell.scale.lanes[k] <= 1e12
  }
}

// `before` and `after` are the scales at two polls since the bell was fitted.
pub proof fn the_band_passes_every_test(fitted: Bell, before: Pair, after: Pair) {
  spec strength = fitted.peak_signal()
  spec band = band_around(fitted.scale, strength)

  require is_shapely(fitted), is_in(band, before), is_in(band, after)

  spec old_strength = Bell { ..fitted, scale: before }.peak_signal()
  spec new_strength = Bell { ..fitted, scale: after }.peak_signal()
  claim is_same_signal(old_strength, new_strength).holds()
  claim not has_drifted(strength.x() + strength.y(), new_strength)

  stays_near(fitted, before)
  stays_near(fitted, after)
  near_is_enough(strength, old_strength, new_strength)
}

proof fn near_is_enough(strength: Pair, before: Pair, after: Pair) {
  require is_near(strength.x(), before.x()), is_near(strength.y(), before.y())
  require is_near(strength.x(), after.x()), is_near(strength.y(), after.y())

  claim is_same_signal(before, after).holds()
  claim not has_drifted(strength.x() + strength.y(), after)

  prove 400.0 <= after.x() and 0.5 * before.x() < after.x() < 2.0 * before.x()
  prove 400.0 <= after.y() and 0.5 * before.y() < after.y() < 2.0 * before.y()
}

proof fn stays_near(fitted: Bell, scale: Pair) {
  spec strength = fitted.peak_signal()

  require is_shapely(fitted), is_in(band_around(fitted.scale, strength), scale)

  spec later = Bell { ..fitted, scale }.peak_signal()
  claim is_near(strength.x(), later.x())
  claim is_near(strength.y(), later.y())

  lane_stays_near(fitted.scale.x(), scale.x(), fitted.lean.x(), fitted.height.x())
  lane_stays_near(fitted.scale.y(), scale.y(), fitted.lean.y(), fitted.height.y())
}

spec fn is_near(strength: F64, later: F64) -> Bool {
  400.0 <= strength * 0.98
    and strength < 1e6
    and 0.980_000_5 * strength <= later <= 1.019_999_5 * strength
}

proof fn lane_stays_near(fitted: F64, scale: F64, lean: F64, height: F64) {
  require 2_000.0 <= height <= 25_000.0, 1.9 <= lean <= 4.2, 1.0 <= fitted <= 1e12
  require fitted * (1.0 - refit_drift + 1e-6) * 0.999_999_99 < scale
  require scale < fitted * (1.0 + refit_drift - 1e-6) * 1.000_000_01

  spec strength = fitted * lean / (2.0 * height)
  claim 0.980_000_5 * strength <= scale * lean / (2.0 * height) <= 1.019_999_5 * strength
}
