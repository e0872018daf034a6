// Makes sense of a narrow look, which slides the last bell to a new place.

part of tracker

// Returns the phase that was heard, or none if the brush is lost.
inline fn Track.slide(edit self, scan: Scan) -> Phase? {
  (glimpse, weighing) = @window.slide(edit @known, scan)
  phase = try @phase_in(glimpse)
  is_steady = @known.bell.weighs_between(weighing, @band.low, @band.high)
  if is_on_course(glimpse, @known).also(is_steady).holds() {
    @weighing = weighing
    @correct_velocity(glimpse, damping_for(glimpse))
    return phase
  }

  @band = no_band
  @update_scale()
  old_strength = @known.bell.peak_signal()
  @known.bell.rescale(weighing)
  strength = @known.bell.peak_signal()
  if has_drifted(@posture.strength, strength) {
    @next_refit = scan.began
    growth = (strength.x() + strength.y()) / @posture.strength - 1.0
    if has_sunk(growth) or has_risen(glimpse, growth) {
      return if @accept_new_height(glimpse, old_strength, growth) { phase } else { none }
    }
  }

  if @accept(glimpse, old_strength, damping_for(glimpse)) { phase } else { none }
}

// Returns false if no brush could have got to the new estimate. Otherwise it corrects the velocity.
inline fn Track.accept(edit self, glimpse: Glimpse, old_strength: Pair, damping: F64) -> Bool {
  if not carries_on(glimpse, @known, old_strength) { return false }
  @correct_velocity(glimpse, damping)
  true
}

// A brisk landing changes the height even between quick polls. So if a narrow window's strength has
// grown by a fraction in this range, its bell is lowered by that fraction over growth_per_drop.
// Less growth hardly moves the tip, and more is too sudden for a hand.
const least_growth = 0.03
const most_growth = 0.25
const growth_per_drop = 2.7

inline fn has_sunk(growth: F64) -> Bool { least_growth < growth < most_growth }

// A bell whose strength has fallen by that much is raised in the same way. But a jump can look like
// that too, so the brush has to be this near to where it was expected.
const rising_surprise = 1_000.0

inline fn has_risen(glimpse: Glimpse, growth: F64) -> Bool {
  least_growth < -growth < most_growth
    and glimpse.surprise.abs().at_most(both(rising_surprise)).holds()
}

// A bell whose height was judged from its strength is placed less surely than one that was fitted.
const new_height_damping = 4.0

// Like `accept`, once the bell has been lowered or raised to suit its growth, and slid again.
inline fn Track.accept_new_height(
  edit self,
  glimpse: Glimpse,
  old_strength: Pair,
  growth: F64,
) -> Bool {
  drop = @known.bell.height * (growth / growth_per_drop)
  again = @window.slide_at_new_height(edit @known, glimpse, drop)
  is_plausible(@known).holds() and @accept(again, old_strength, new_height_damping)
}

// A steady narrow look puts off working out the bell's scale. This catches up.
inline fn Track.update_scale(edit self) {
  if @weighing.take() is some(weighing) { @known.bell.rescale(weighing) }
}

// A signal whose strength has changed by more than this fraction since the last refit needs
// another, because the brush has risen, sunk or tilted.
const refit_drift = 0.02

inline fn has_drifted(at_refit: F64, strength: Pair) -> Bool {
  not (strength.x() + strength.y()).is_near(at_refit, refit_drift * at_refit)
}

// While the bell's scale stays in the band after a refit, the brush is sure to pass every test of
// its strength, and so the strength needn't be worked out.
data Band { low: Pair, high: Pair }

const no_band = Band { low: both(0.0), high: both(0.0) }

// The band is a little narrower than refit_drift, which leaves ample room for rounding.
inline fn band_around(scale: Pair, strength: Pair) -> Band {
  (low, high) = (1.0 - refit_drift + 1e-6, 1.0 + refit_drift - 1e-6)
  is_usual = is_audible(strength * (1.0 - refit_drift)).also(strength.below(both(1e6)))
  if is_usual.holds() { Band { low: scale * low, high: scale * high } } else { no_band }
}
